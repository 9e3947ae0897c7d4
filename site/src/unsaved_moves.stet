// A move shows at once, and goes back by itself if it can't be saved.
import ../../share/moves
import ../../src/beats
import ../../src/plays { OpenPlay }
import ../../src/scenes

// Returns the play as it will be once they're saved. Work out the gaps from this too, or they'd
// contradict the order beside them.
pub fn applied_to(play: OpenPlay) -> OpenPlay {
  var script = copy play.script
  for call in Server.scenes.move.pending {
    if call.args.play_id != play.id { continue }
    moves.move_scene(edit script, call.args.order, call.args.id, call.args.before)
  }

  for call in Server.beats.move.pending {
    if call.args.play_id != play.id { continue }
    if edit script.scenes.first_where(scene => scene.id == call.args.scene_id) is some(scene) {
      moves.move_beat(edit scene, call.args.id, call.args.before)
    }
  }

  OpenPlay { ..play, script }
}
