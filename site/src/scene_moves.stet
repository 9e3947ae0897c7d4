// Saving a scene's move, and offering to undo it.
import extra/sortable
import widgets/toasts
import ../../share/putting_back
import ../../share/script { Order, SceneId, Script }
import ../../src/plays
import ../../src/scenes
import ./gap_words

// `was` is that order as it stood before the move.
data SavedMove { play_id: Text, order: Order, id: SceneId, was: List<SceneId>, news: Text }

// Oldest first. Undo is only exact if the other scenes are where they were, so a move is offered
// once every later one has been undone.
var undoable: List<SavedMove> = []

pub action drop_scene(play_id: Text, script: Script, order: Order, move: sortable.Move<SceneId>) {
  overlap if running

  effect = await Server.scenes.move(play_id, order, move.id, move.before)
  news = "Moved “{script.scene(move.id)?.title else return}”. {gap_words.news(effect)}"
  @undoable.push(SavedMove { play_id, order, id: move.id, was: script.ids_in(order), news })
}

task offer_undo {
  run while not @undoable.is_empty() and not drop_scene.running and not undo_newest.running

  newest = @undoable.last() else panic("this only runs while there's a move")
  if await toasts.show_with_button(newest.news, "Undo") { undo_newest() } else { @undoable.clear() }
}

action undo_newest() {
  skip if running

  SavedMove { play_id, order, id, was, .. } = @undoable.pop() else panic("it was just offered")

  {
    // Another device may have moved, added or deleted scenes while that was showing.
    latest = await Server.plays.open(play_id)
    next = putting_back.neighbor_for_undo(was, latest.script.ids_in(order), id)
    _ = await Server.scenes.move(play_id, order, id, next)
  } catch error {
    @undoable.clear()  // This move may still stand, so the older ones can't be undone exactly.
    fail error
  }

  // The next Undo appears in the same place, where a double click would press it too.
  await sleep(1s)
}
