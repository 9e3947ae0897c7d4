// What the audience knows, and where that's more than a character does.
import ./knowledge { Point, Story }
import ./script { CharacterId, Scene, SecretId }
import ./stage

// The rule: as a scene opens, the audience knows what it heard earlier in the performance.
pub spec fn knows(performance: [Scene], secret: SecretId, place: Int) -> Bool {
  any i in 0..performance.size {
    i < place and stage.audience_has_heard(performance[i], secret, performance[i].beats.size)
  }
}

// Returns the place in the performance of the scene where the audience learns the secret.
pub fn learning(performance: [Scene], secret: SecretId) -> Size? {
  claim every place: Int {
    knows(performance, secret, place) == (result is some(at) and at < place)
  }

  // A secret that's only ever whispered is never spoiled for the audience.
  claim if result is some(at) {
    any beat in performance[at].beats {
      beat.secret == secret and beat.kind is :revealed and beat.manner != :whispered
    }
  }

  performance.find_where(scene => stage.audiences_first_hearing(scene, secret) is not none)
}

// Says of each scene of the performance whether the audience is ahead of this character there.
pub fn is_ahead(
  performance: [Scene],
  story: Story,
  who: CharacterId,
  secret: SecretId,
) -> List<Bool> {
  claim result.size == performance.size
  claim every place in 0..performance.size {
    result[place] == is_ahead_at(performance, story, who, secret, place)
  }

  // Nobody is ever said to be in the dark about a secret of their own.
  claim if story.holds(who, secret) { not result.has(true) }

  revealed_at = learning(performance, secret) else performance.size
  unaware = story.scenes[..scenes_unaware(story, who, secret)]
  var answers = List<Bool>()
  for place, scene in performance {
    proof stays_behind(scene, who, secret)
    answers.push(
      revealed_at <= place
        and scene.present.has(who)
        and unaware.any(it => it.id == scene.id)
        and (revealed_at < place or falls_behind(scene, who, secret))
    )
  }

  answers
}

pub spec fn is_ahead_at(
  performance: [Scene],
  story: Story,
  who: CharacterId,
  secret: SecretId,
  place: Int,
) -> Bool {
  0 <= place < performance.size
    and enters_unaware(story, who, secret, performance[place])
    and is_ahead_within(performance[place], who, secret, knows(performance, secret, place))
}

// This is about someone who doesn't know as the scene opens. `knew` is whether the audience does.
pub spec fn is_ahead_within(scene: Scene, who: CharacterId, secret: SecretId, knew: Bool) -> Bool {
  any at in 0..scene.beats.size + 1 {
    stage.is_onstage(scene, who, at)
      and (knew or stage.audience_has_heard(scene, secret, at))
      and not stage.has_heard(scene, who, secret, at)
  }
}

// If the audience knows already, it's ahead of a late entrant too.
pub proof fn stays_behind(scene: Scene, who: CharacterId, secret: SecretId) {
  claim is_ahead_within(scene, who, secret, true) == scene.present.has(who)

  if scene.present.has(who) { stage.comes_on_having_heard_nothing(scene, who, secret) }
}

// Whether they're onstage at some point after the audience has heard it here, and before they have.
fn falls_behind(scene: Scene, who: CharacterId, secret: SecretId) -> Bool {
  claim result == is_ahead_within(scene, who, secret, false)

  from = stage.audiences_first_hearing(scene, secret) else return false
  until = stage.first_hearing(scene, who, secret) else scene.beats.size
  for at in from + 1..until + 1 {
    if stage.whereabouts(scene, who, at).is_onstage() { return true }
  }

  false
}

spec fn enters_unaware(story: Story, who: CharacterId, secret: SecretId, scene: Scene) -> Bool {
  any i in 0..story.scenes.size {
    story.scenes[i].id == scene.id and not story.knows(who, secret, Point { scene: i })
  }
}

// Returns how many of the story's scenes open before the character knows the secret.
fn scenes_unaware(story: Story, who: CharacterId, secret: SecretId) -> Size {
  claim result <= story.scenes.size
  claim every i in 0..story.scenes.size {
    (i >= result) == story.knows(who, secret, Point { scene: i })
  }

  match story.learning(who, secret) {
    :from_the_start => 0
    :at(point) => point.scene + 1
    :not_at_all => story.scenes.size
  }
}
