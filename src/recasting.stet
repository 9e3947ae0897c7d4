// What becomes of a scene when characters are taken out of it.
import ../share/script { Beat, CharacterId, Scene }

// Whoever is no longer present drops out of its beats. The caller has checked that they don't act
// or tell.
pub fn recast(scene: Scene, present: [CharacterId]) -> Scene {
  claim is_recast(scene, present, result)
  claim adds_nothing(scene, result)

  Scene { ..scene, present, beats: scene.beats.filter_map(beat => narrowed(beat, present)) }
}

// An entrance or an exit that's left with nobody goes. An aside or a whisper stays one.
fn narrowed(beat: Beat, present: [CharacterId]) -> Beat? {
  named = beat.named.filter(id => present.has(id))
  if beat.kind.is_direction() and named.is_empty() { return none }
  Beat { ..beat, named }
}

pub spec fn is_recast(was: Scene, present: [CharacterId], now: Scene) -> Bool {
  opaque

  kept =
    was.beats.filter(beat => not beat.kind.is_direction() or beat.named.any(id => present.has(id)))
  now == Scene { ..was, present: now.present, beats: now.beats }
    and now.present == present
    and now.beats.size == kept.size
    and every i, beat in kept {
      now.beats[i].named == beat.named.filter(id => present.has(id))
        and now.beats[i] == Beat { ..beat, named: now.beats[i].named }
    }
}

// This is all that the proofs of a script's soundness need to know.
pub spec fn adds_nothing(was: Scene, now: Scene) -> Bool {
  now.id == was.id
    and (not was.beats.all_distinct(it => it.id) or now.beats.all_distinct(it => it.id))
    and every beat in now.beats {
      any other in was.beats {
        other.id == beat.id and other.secret == beat.secret and other.character == beat.character
      }
    }
    and every beat in now.beats {
      every who in beat.named { now.present.has(who) }
    }
}
