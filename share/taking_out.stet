// Taking characters out of a scene, which leaves just those who are `present`. Whoever acts or
// tells there can't be taken out. Anyone else drops out of its entrances, exits, asides and
// whispers. The page asks her about those drops, and the server checks that she was asked.
import ./script { Beat, BeatId, CharacterId, Scene }

// Someone who would no longer be named by an entrance, an exit, an aside or a whisper.
pub data Drop { who: CharacterId, beat: BeatId }

// Returns the first who acts or tells in the scene, and so has to be present, but wouldn't be.
pub fn missing_actor(scene: Scene, present: [CharacterId]) -> CharacterId? {
  claim (result is none) == has_its_actors(scene.beats, present)

  scene.beats.filter_map(beat => beat.character).first_where(who => not present.has(who))
}

pub fn drops(scene: Scene, present: [CharacterId]) -> List<Drop> {
  claim every beat in scene.beats {
    every who in beat.named { present.has(who) or result.has(Drop { who, beat: beat.id }) }
  }

  claim every it in result {
    not present.has(it.who)
      and any beat in scene.beats { beat.id == it.beat and beat.named.has(it.who) }
  }

  scene.beats.flat_map(beat => {
    beat.named.filter(who => not present.has(who)).map(who => Drop { who, beat: beat.id })
  })
}

// A save that's going to be refused drops nobody, so there's nothing to ask.
pub fn drops_to_ask_about(scene: Scene, present: [CharacterId]) -> List<Drop> {
  if missing_actor(scene, present) is none { drops(scene, present) } else { [] }
}

// Returns the scene's beats after the drops. The caller has checked that no actor is missing.
pub fn beats_left(scene: Scene, present: [CharacterId]) -> List<Beat> {
  claim are_narrowed(scene.beats, present, result)
  claim adds_nothing(scene.beats, present, result)

  scene.beats.filter_map(beat => narrowed(beat, present))
}

// An entrance or an exit that's left with nobody goes. An aside or a whisper stays one.
fn narrowed(beat: Beat, present: [CharacterId]) -> Beat? {
  named = beat.named.filter(id => present.has(id))
  if beat.kind.is_direction() and named.is_empty() { return none }
  Beat { ..beat, named }
}

// ## The rules

pub spec fn has_its_actors(beats: [Beat], present: [CharacterId]) -> Bool {
  every beat in beats {
    if beat.character is some(who) { present.has(who) }
  }
}

// The beats change only by losing those who aren't present, and stay in order.
pub spec fn are_narrowed(was: [Beat], present: [CharacterId], now: [Beat]) -> Bool {
  opaque

  kept = was.filter(beat => not beat.kind.is_direction() or beat.named.any(id => present.has(id)))
  now.size == kept.size and every i, beat in kept {
    now[i].named == beat.named.filter(id => present.has(id))
      and now[i] == Beat { ..beat, named: now[i].named }
  }
}

// This is all that the proofs of a script's soundness need to know.
pub spec fn adds_nothing(was: [Beat], present: [CharacterId], now: [Beat]) -> Bool {
  (not was.all_distinct(it => it.id) or now.all_distinct(it => it.id))
    and every beat in now {
      any other in was {
        other.id == beat.id and other.secret == beat.secret and other.character == beat.character
      }
    }
    and every beat in now {
      every who in beat.named { present.has(who) }
    }
}
