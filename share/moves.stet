// Moving a scene or a moment. The page does this too, to show a move before it's saved.
import ./script { BeatId, Order, Scene, SceneId, Script }

// Puts a scene just before another in one of the orders, or last.
pub fn move_scene(edit script: Script, order: Order, id: SceneId, before: SceneId?) {
  claim script.ids_in(order) == moved((old script).ids_in(order), id, before)

  // Nothing changes but that order.
  claim match order {
    :performance => identical(script, Script { ..old script, performance: script.performance })
    :story => identical(script, Script { ..old script, story: script.story })
  }

  match order {
    :performance => script.performance = moved(script.performance, id, before)
    :story => script.story = moved(script.story, id, before)
  }
}

// Puts a moment just before another in its scene, or last.
pub fn move_beat(edit scene: Scene, id: BeatId, before: BeatId?) {
  ids = moved(scene.beats.map(beat => beat.id), id, before)
  scene.beats.sort_by(beat => ids.find(beat.id) else panic("a move loses nothing"))
}

// A move is named by its neighbor, and not by a number, so that it still means what was intended
// if the order has changed meanwhile. If either id isn't there, nothing moves.
pub fn moved<T: Equal + Copy + Owned>(ids: [T], id: T, before: T?) -> List<T> {
  // Nothing is lost or repeated, and the others stay in order.
  claim is_permutation(result, ids)
  claim result.filter(other => other != id) == ids.filter(other => other != id)

  // It lands where it was sent.
  claim if ids.has(id) and before is none { result.last() == id }
  claim if ids.has(id) and before is some(next) and next != id and ids.has(next) {
    any i in 1..result.size { result[i - 1] == id and result[i] == next }
  }

  var rest: List<T> = copy ids
  from = ids.find(id) else return rest
  _ = rest.remove(from)
  prove rest == ids[..from] + ids[from + 1..] and ids == ids[..from] + [id] + ids[from + 1..]
  prove rest.filter(other => other != id) == ids.filter(other => other != id)
  to = if before is some(next) { rest.find(next) else return copy ids } else { rest.size }
  spec others = rest
  rest.insert(to, id)
  prove rest == others[..to] + [id] + others[to..] and others == others[..to] + others[to..]
  rest
}

expect moved([1, 2, 3, 4], 4, some(2)) == [1, 4, 2, 3]
expect moved([1, 2, 3, 4], 1, some(4)) == [2, 3, 1, 4]
expect moved([1, 2, 3, 4], 2, none) == [1, 3, 4, 2]
expect moved([1, 2, 3, 4], each(2, 9), some(each(2, 8))) == [1, 2, 3, 4]
