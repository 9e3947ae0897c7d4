import ../../share/drawn_scripts { DrawnScript, secret_ids }
import ../../share/plain_reader
import ./outline

// The chart is proved, but only for calls that return, and against rules that could be misworded.
test "the chart is the one that a plain reading gives" (drawn: DrawnScript, order: Order) {
  script = drawn.script()
  scenes = plain_reader.playing(script, script.ids_in(order))
  for secret in secret_ids {
    for lane in for_secret(script, secret, order) {
      expect lane.marks.map(mark => mark.describe())
        == scenes.map(scene => plain_reader.mark(script, lane.who, secret, scene))
    }
  }

  for scene in scenes {
    expect outline.number(script, scene.id) == plain_reader.number(script, scene)
    expect outline.is_flashback(script, scene.id) == plain_reader.is_flashback(script, scene)
  }
}
