// What's lost by taking characters out of a scene. The page asks her about it, and the server
// checks that she was asked.
import ./script { BeatId, CharacterId, Scene }

// Someone who would no longer be named by an entrance, an exit, an aside or a whisper.
pub data Drop { who: CharacterId, beat: BeatId }

pub fn find(scene: Scene, present: [CharacterId]) -> List<Drop> {
  claim every beat in scene.beats {
    every who in beat.named { present.has(who) or result.has(Drop { who, beat: beat.id }) }
  }

  claim every it in result {
    not present.has(it.who)
      and any beat in scene.beats { beat.id == it.beat and beat.named.has(it.who) }
  }

  scene.beats.flat_map(beat => {
    beat.named.filter(who => not present.has(who)).map(who => Drop { who, beat: beat.id })
  })
}
