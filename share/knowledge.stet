// What each character knows, at each point in story time.
import ./script { CharacterId, Scene, Script, Secret, SecretId }
import ./stage

// All that a character's knowledge depends on. The performance is left out on purpose.
pub data Story { scenes: List<Scene>, secrets: List<Secret> }

pub fn Story.new(script: Script) -> Story {
  claim result.is_of(script)

  Story { scenes: script.scenes_in(:story), secrets: script.secrets }
}

pub spec fn Story.is_of(self, script: Script) -> Bool {
  script.is_played_as(script.story, @scenes) and @secrets == script.secrets
}

// A point in story time, just as that beat of that scene begins. Both count from 0.
pub data Point { scene: Size, beat: Size = 0 }

pub fn Point.is_before(self, other: Point) -> Bool {
  claim result == ((@scene, @beat) < (other.scene, other.beat))

  @scene < other.scene or (@scene == other.scene and @beat < other.beat)
}

// The rule, as the brief words it. This is never run, and the code below is proved to agree with
// it.
pub spec fn Story.knows(self, who: CharacterId, secret: SecretId, now: Point) -> Bool {
  @holds(who, secret) or any i in 0..@scenes.size {
    any j in 0..@scenes[i].beats.size {
      (i, j) < (now.scene, now.beat) and @hears(who, secret, i, j)
    }
  }
}

pub spec fn Story.holds(self, who: CharacterId, secret: SecretId) -> Bool {
  any held in @secrets { held.id == secret and held.holders.has(who) }
}

pub spec fn Story.hears(self, who: CharacterId, secret: SecretId, i: Int, j: Int) -> Bool {
  0 <= i < @scenes.size and stage.hears(@scenes[i], who, secret, j)
}

// When a character first knows a secret.
pub type Learning = from_the_start | at(Point) | not_at_all

pub fn Learning.is_before(self, now: Point) -> Bool {
  match self {
    :from_the_start => true
    :at(point) => point.is_before(now)
    :not_at_all => false
  }
}

pub spec fn Story.learns(self, who: CharacterId, secret: SecretId, learning: Learning) -> Bool {
  every now: Point { learning.is_before(now) == @knows(who, secret, now) }
    and (learning is :from_the_start) == @holds(who, secret)
    and if learning is :at(point) { @hears(who, secret, point.scene, point.beat) }
}

pub fn Story.learning(self, who: CharacterId, secret: SecretId) -> Learning {
  claim @learns(who, secret, result)

  if @secrets.any(held => held.id == secret and held.holders.has(who)) { return :from_the_start }
  for i, scene in @scenes {
    if stage.first_hearing(scene, who, secret) is some(j) {
      return :at(Point { scene: i, beat: j })
    }
  }

  :not_at_all
}

// Nobody knows a secret on the strength of a later scene. If two
// stories agree up to a scene, so does what's known there.
pub proof fn only_the_past_counts(
  a: Story,
  b: Story,
  who: CharacterId,
  secret: SecretId,
  now: Point,
) {
  require a.secrets == b.secrets and now.scene < a.scenes.size and now.scene < b.scenes.size
  require every i in 0..=now.scene { a.scenes[i] == b.scenes[i] }
  claim a.learning(who, secret).is_before(now) == b.learning(who, secret).is_before(now)
}

pub proof fn nobody_forgets(story: Story, who: CharacterId, secret: SecretId, a: Point, b: Point) {
  require a.is_before(b) and story.learning(who, secret).is_before(a)
  claim story.learning(who, secret).is_before(b)
}
