// Saying why there's a gap, and what a move has done to the gaps.
import ../../share/brief
import ../../share/gaps { Gap }
import ../../share/knowledge { Point, Story }
import ../../share/script { Script }
import ./outline

// When the character of a gap does learn the secret.
type Lesson = by_telling_it | later_in_scene | in_later_scene(Size) | not_at_all

// Points at the two usual mends, which are to move a scene and to bring someone into one.
pub fn why(script: Script, story: Story, gap: Gap) -> Text {
  who = script.name_of(gap.who)
  learns = match lesson(story, gap) {
    :by_telling_it => "{who} hasn't learned it, so can't tell it."
    :later_in_scene => "{who} only learns it later in this scene."
    :in_later_scene(place) =>
      "{who} only learns it later in story time, in {mention(script, story, place)}."
    :not_at_all => "{who} never learns it."
  }

  missed = missed_reveal(story, gap) else return learns
  "{learns} It comes out earlier, in {mention(script, story, missed)}, but {who} isn't there."
}

fn lesson(story: Story, gap: Gap) -> Lesson {
  spec who = gap.who
  spec secret = gap.secret
  spec here = gap.point.scene
  claim if gaps.is_real(story, gap) {
    match result {
      :by_telling_it => gap.beat.kind is :revealed
      :later_in_scene => gap.beat.kind is :acted_on
        and any j in gap.point.beat + 1..story.scenes[here].beats.size {
          story.hears(who, secret, here, j)
        }
      :in_later_scene(place) => here < place < story.scenes.size
        and not story.knows(who, secret, Point { scene: place })
        and any j in 0..story.scenes[place].beats.size { story.hears(who, secret, place, j) }
      :not_at_all => every now: Point { not story.knows(who, secret, now) }
    }
  }

  match story.learning(gap.who, gap.secret) {
    :at(point) if point == gap.point => :by_telling_it
    :at(point) if point.scene == gap.point.scene => :later_in_scene
    :at(point) => :in_later_scene(point.scene)
    else => :not_at_all
  }
}

// Returns the place in story time of the last scene before the gap's that reveals its secret.
fn missed_reveal(story: Story, gap: Gap) -> Size? {
  claim every i, scene in story.scenes {
    if i < gap.point.scene and brief.is_revealed(scene, gap.secret, scene.beats.size) {
      result is some(place) and i <= place
    }
  }

  // Nobody is said to have missed a scene that they're in, or one where nothing came out.
  claim if result is some(place) and gaps.is_real(story, gap) {
    scene = story.scenes[place]
    place < gap.point.scene
      and not scene.present.has(gap.who)
      and brief.is_revealed(scene, gap.secret, scene.beats.size)
  }

  earlier = story.scenes[..gap.point.scene]
  earlier.find_last_where(scene => scene.first_reveal(gap.secret) is not none)
}

fn mention(script: Script, story: Story, place: Size) -> Text {
  scene = story.scenes[place]
  "scene {outline.number(script, scene.id)} ({scene.title})"
}

pub fn effect(before: Script, after: Script) -> Text {
  old_ids = gaps.find(Story(before)).map(gap => gap.beat.id)
  new_ids = gaps.find(Story(after)).map(gap => gap.beat.id)
  closed = old_ids.count(id => not new_ids.has(id))
  opened = new_ids.count(id => not old_ids.has(id))
  match (closed, opened) {
    (0, 0) => "The gaps are as they were."
    (_, 0) => "That closes {closed.with_noun("gap", "gaps")}."
    (0, _) => "That opens {opened.with_noun("gap", "gaps")}."
    else => "That closes {closed.with_noun("gap", "gaps")} and opens {opened}."
  }
}
