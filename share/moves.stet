// Moving a scene or a moment. The page does this too, to show a drag before it's saved.
import ./script { Beat, BeatId, Order, Scene, SceneId, Script }

// Puts a scene just before another in one of the orders, or last.
pub fn move_scene(edit script: Script, order: Order, id: SceneId, before: SceneId?) {
  claim script.ids_in(order) == moved((old script).ids_in(order), id, before)

  // Nothing changes but that order.
  claim match order {
    :performance => identical(script, Script { ..old script, performance: script.performance })
    :story => identical(script, Script { ..old script, story: script.story })
  }

  match order {
    :performance => script.performance = moved(script.performance, id, before)
    :story => script.story = moved(script.story, id, before)
  }
}

// Puts a moment just before another in its scene, or last.
pub fn move_beat(edit scene: Scene, id: BeatId, before: BeatId?) {
  // No moment is lost or altered, and nothing else in the scene changes.
  claim is_permutation(scene.beats, old scene.beats)
  claim identical(scene, Scene { ..old scene, beats: scene.beats })

  // The others stay in order, and it lands where it was sent. If that's nowhere, it stays.
  spec was = old scene.beats
  spec is_sent = has_beat(was, id)
    and (before is none or (before is some(next) and next != id and has_beat(was, next)))
  claim scene.beats.filter(beat => beat.id != id) == was.filter(beat => beat.id != id)
  claim if is_sent {
    any i in 0..scene.beats.size {
      scene.beats[i].id == id and scene.beats.get(i + 1)?.id == before
    }
  }

  claim if not is_sent { scene.beats == was }

  if before == id { return }
  beat = scene.beats.first_where(it => it.id == id) else return
  next = copy scene.beats.first_where(it => it.id == before)
  if before is not none and next is none { return }
  after = moved(scene.beats, beat, next)
  proof same_without_its_id(was, beat)
  scene.beats = after
}

// Takes a moment out of its scene, and puts it last in another. If any of the three isn't there,
// nothing moves.
pub fn transfer_beat(edit script: Script, scene_id: SceneId, id: BeatId, to: SceneId) {
  source = script.scenes.find_where(scene => scene.id == scene_id) else return
  target = script.scenes.find_where(scene => scene.id == to) else return
  index = script.scenes[source].beats.find_where(beat => beat.id == id) else return
  beat = script.scenes[source].beats.remove(index)
  script.scenes[target].beats.push(beat)
}

spec fn has_beat(beats: [Beat], id: BeatId) -> Bool {
  any beat in beats { beat.id == id }
}

proof fn same_without_its_id(beats: [Beat], beat: Beat) {
  claim beats.filter(it => it != beat).filter(it => it.id != beat.id)
    == beats.filter(it => it.id != beat.id)
}

// A move is named by its neighbor, and not by a number, so that it still means what was intended
// if the order has changed meanwhile. If either id isn't there, nothing moves.
pub fn moved<T: Equal + Copy + Owned>(ids: [T], id: T, before: T?) -> List<T> {
  // Nothing is lost or repeated, and the others stay in order.
  claim is_permutation(result, ids)
  claim result.filter(other => other != id) == ids.filter(other => other != id)

  // It lands where it was sent.
  claim if ids.has(id) and before is none { result.last() == id }
  claim if ids.has(id) and before is some(next) and next != id and ids.has(next) {
    any i in 1..result.size { result[i - 1] == id and result[i] == next }
  }

  // If it's sent nowhere, it stays.
  claim if not ids.has(id) or (before is some(next) and not ids.has(next)) { result == ids }
  claim if before == id and ids.all_distinct(it => it) { result == ids }

  var rest: List<T> = copy ids
  from = ids.find(id) else return rest
  _ = rest.remove(from)
  prove rest.filter(other => other != id) == ids.filter(other => other != id)
  to = if before is some(next) { rest.find(next) else return copy ids } else { rest.size }
  spec others = rest
  rest.insert(to, id)
  prove rest == others[..to] + [id] + others[to..] and others == others[..to] + others[to..]
  rest
}

expect moved([1, 2, 3, 4], 4, some(2)) == [1, 4, 2, 3]
expect moved([1, 2, 3, 4], 1, some(4)) == [2, 3, 1, 4]
expect moved([1, 2, 3, 4], 2, none) == [1, 3, 4, 2]
expect moved([1, 2, 3, 4], each(2, 9), some(each(2, 8))) == [1, 2, 3, 4]
