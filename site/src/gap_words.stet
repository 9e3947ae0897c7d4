// Saying why there's a gap, and what a move has done to the gaps.
import ../../share/gaps { Effect, Gap }
import ../../share/knowledge { Point, Story }
import ../../share/script { CharacterId, Scene, Script, SecretId }
import ../../share/stage
import ./outline

// When the character of a gap does learn the secret.
type Lesson = by_telling_it | later_in_scene | in_later_scene(Size) | not_at_all

// Why someone didn't hear a reveal.
type Miss = not_in_scene | not_entered | had_left | aside | whisper

// Points at the two usual mends, which are to move a scene and to let someone hear a reveal.
pub fn why(script: Script, story: Story, gap: Gap) -> Text {
  who = script.name_of(gap.who)
  learns = match lesson(story, gap) {
    :by_telling_it => "{who} hasn't learned it, so can't tell it."
    :later_in_scene => "{who} only learns it later in this scene."
    :in_later_scene(place) =>
      "{who} only learns it later in story time, in {mention(script, story, place)}."
    :not_at_all => "{who} never learns it."
  }

  missed = missed_reveal(story, gap) else return learns
  place = if missed.scene == gap.point.scene {
    " in this scene"
  } else {
    ", in {mention(script, story, missed.scene)}"
  }

  but = match miss(story.scenes[missed.scene], gap.who, missed.beat) {
    :not_in_scene => "{who} isn't there"
    :not_entered => "{who} hadn't entered"
    :had_left => "{who} had left"
    :aside => "in an aside that {who} doesn't hear"
    :whisper => "in a whisper that {who} doesn't hear"
  }

  "{learns} It comes out earlier{place}, but {but}."
}

fn lesson(story: Story, gap: Gap) -> Lesson {
  spec who = gap.who
  spec secret = gap.secret
  spec here = gap.point.scene
  claim if gaps.is_real(story, gap) {
    match result {
      :by_telling_it => story.hears(who, secret, here, gap.point.beat)
      :later_in_scene => not story.hears(who, secret, here, gap.point.beat)
        and any j in gap.point.beat + 1..story.scenes[here].beats.size {
          story.hears(who, secret, here, j)
        }
      :in_later_scene(place) => here < place < story.scenes.size
        and not story.knows(who, secret, Point { scene: place })
        and any j in 0..story.scenes[place].beats.size { story.hears(who, secret, place, j) }
      :not_at_all => every now: Point { not story.knows(who, secret, now) }
    }
  }

  match gap.learning {
    :at(point) if point == gap.point => :by_telling_it
    :at(point) if point.scene == gap.point.scene => :later_in_scene
    :at(point) => :in_later_scene(point.scene)
    else => :not_at_all
  }
}

// Returns the last reveal of the gap's secret that's earlier in story time.
fn missed_reveal(story: Story, gap: Gap) -> Point? {
  claim every i, scene in story.scenes {
    every j in 0..scene.beats.size {
      if (i, j) < (gap.point.scene, gap.point.beat) and stage.reveals(scene, gap.secret, j) {
        result is some(missed) and (i, j) <= (missed.scene, missed.beat)
      }
    }
  }

  // Nobody is said to have missed what they heard, or a beat where nothing came out.
  claim if result is some(missed) and gaps.is_real(story, gap) {
    missed.is_before(gap.point)
      and stage.reveals(story.scenes[missed.scene], gap.secret, missed.beat)
      and not story.hears(gap.who, gap.secret, missed.scene, missed.beat)
  }

  for i in reverse 0..gap.point.scene + 1 {
    beats = story.scenes[i].beats
    earlier = if i == gap.point.scene { beats[..gap.point.beat] } else { beats[..] }
    if earlier.find_last_where(beat => beat.reveals(gap.secret)) is some(j) {
      return Point { scene: i, beat: j }
    }
  }

  none
}

// Being offstage comes first.
fn miss(scene: Scene, who: CharacterId, at: Size) -> Miss {
  claim every secret: SecretId {
    if stage.reveals(scene, secret, at) and not stage.hears(scene, who, secret, at) {
      match result {
        :not_in_scene => not scene.present.has(who)
        :not_entered => scene.present.has(who) and stage.is_yet_to_enter(scene, who, at)
        :had_left => scene.present.has(who) and stage.has_left(scene, who, at)
        :aside => stage.is_onstage(scene, who, at) and scene.beats[at].manner is :aside
        :whisper => stage.is_onstage(scene, who, at) and scene.beats[at].manner is :whispered
      }
    }
  }

  match stage.whereabouts(scene, who, at) {
    :not_in_scene => :not_in_scene
    :yet_to_enter => :not_entered
    :gone => :had_left
    :in_view | :hidden => if scene.beats[at].manner is :aside { :aside } else { :whisper }
  }
}

fn mention(script: Script, story: Story, place: Size) -> Text {
  scene = story.scenes[place]
  "scene {outline.number(script, scene.id)} ({scene.title})"
}

pub fn news(effect: Effect) -> Text {
  Effect { closed, opened } = effect
  match (closed, opened) {
    (0, 0) => "The gaps are as they were."
    (_, 0) => "That closes {closed.with_noun("gap", "gaps")}."
    (0, _) => "That opens {opened.with_noun("gap", "gaps")}."
    else => "That closes {closed.with_noun("gap", "gaps")} and opens {opened}."
  }
}
