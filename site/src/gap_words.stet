// Saying why there's a gap, and what a move has done to the gaps.
import ../../share/gaps { Gap }
import ../../share/knowledge { Story }
import ../../share/script { Script }
import ./outline

// Points at the two usual mends, which are to move a scene and to bring someone into one.
pub fn why(script: Script, story: Story, gap: Gap) -> Text {
  who = script.name_of(gap.who)
  learns = match story.learning(gap.who, gap.beat.secret) {
    :at(point) if point == gap.point => "{who} hasn't learned it, so can't tell it."
    :at(point) if point.scene == gap.point.scene => "{who} only learns it later in this scene."
    :at(point) =>
      "{who} only learns it later in story time, in {mention(script, story, point.scene)}."
    else => "{who} never learns it."
  }

  earlier = story.scenes[..gap.point.scene]
  missed = earlier.find_last_where(scene => scene.first_reveal(gap.beat.secret) is not none)
    else return learns
  "{learns} It comes out earlier, in {mention(script, story, missed)}, but {who} isn't there."
}

fn mention(script: Script, story: Story, place: Size) -> Text {
  scene = story.scenes[place]
  "scene {outline.number(script, scene.id)} ({scene.title})"
}

pub fn effect(before: Script, after: Script) -> Text {
  old_ids = gaps.find(Story(before)).map(gap => gap.beat.id)
  new_ids = gaps.find(Story(after)).map(gap => gap.beat.id)
  closed = old_ids.count(id => not new_ids.has(id))
  opened = new_ids.count(id => not old_ids.has(id))
  match (closed, opened) {
    (0, 0) => "The gaps are as they were."
    (_, 0) => "That closes {closed.with_noun("gap", "gaps")}."
    (0, _) => "That opens {opened.with_noun("gap", "gaps")}."
    else => "That closes {closed.with_noun("gap", "gaps")} and opens {opened}."
  }
}
