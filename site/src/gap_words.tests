import ../../share/drawn_scripts { DrawnScript }
import ../../share/moves
import ../../share/plain_reader
import ../../share/script { Order }

test "each gap's reason is the one that a plain reading gives" (drawn: DrawnScript) {
  script = drawn.script()
  story = Story(script)
  expect gaps.find(story).map(gap => why(script, story, gap))
    == plain_reader.reasons(script, script.story)
}

test "a move says how many gaps it closes and opens" (
  drawn: DrawnScript,
  order: Order,
  from: u8,
  to: u8,
) {
  before = drawn.script()
  if before.story.is_empty() { return }
  var after = copy before
  ids = before.story
  moves.move_scene(edit after, order, ids[Int(from) % ids.size], ids.get(Int(to) % (ids.size + 1)))

  (was, now) = (plain_reader.gap_ids(before), plain_reader.gap_ids(after))
  (closed, opened) = (was.count(id => not now.has(id)), now.count(id => not was.has(id)))
  words = news(gaps.effect(before, after))
  expect words.contains("closes {closed} gap") == (closed > 0)
  expect words.contains("opens {opened}") == (opened > 0)
  expect (words == "The gaps are as they were.") == (closed + opened == 0)
}
