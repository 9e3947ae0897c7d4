// What has to be true of every saved script. This shares no code with the mutations, so that a slip
// in one of them is caught here.
import ../share/script { BeatId, CharacterId, SceneId, Script, SecretId }

pub fn mentions_only_its_own(script: Script) -> Bool {
  script.secrets.all(secret => are_in_cast(script, secret.holders))
    and script.scenes.all(scene => are_in_cast(script, scene.present))
    and script.scenes.all(scene => scene.beats.all(beat => has_secret(script, beat.secret)))
    and script.cut.all(id => script.scenes.any(scene => scene.id == id))
}

pub fn has_each_actor_present(script: Script) -> Bool {
  script.scenes.all(scene => {
    scene.beats.filter_map(beat => beat.character).all(id => scene.present.has(id))
  })
}

pub fn places_each_scene_once(script: Script) -> Bool {
  is_an_order(script, script.performance) and is_an_order(script, script.story)
}

// A note finds its gap by the ids of a moment, a character and a secret.
pub fn has_its_own_ids(script: Script) -> Bool {
  beat_ids = script.scenes.flat_map(scene => scene.beats.map(beat => Int(beat.id)))
  are_issued_once(script, script.characters.map(character => Int(character.id)))
    and are_issued_once(script, script.secrets.map(secret => Int(secret.id)))
    and are_issued_once(script, script.scenes.map(scene => Int(scene.id)))
    and are_issued_once(script, beat_ids)
}

fn are_issued_once(script: Script, ids: [Int]) -> Bool {
  ids.all(id => id <= script.last_id) and Set.of(ids).size == ids.size
}

// Whatever is in `now` either was in `was`, or has an id that's never been given out. A moment has
// to have been in the same scene, since its notes are kept with that scene.
pub fn reuses_no_id(was: Script, now: Script) -> Bool {
  last = was.last_id
  now.last_id >= last
    and now.characters.all(
      it => Int(it.id) > last or was.characters.any(other => other.id == it.id)
    )
    and now.secrets.all(it => Int(it.id) > last or was.secrets.any(other => other.id == it.id))
    and now.scenes.all(it => Int(it.id) > last or was.scenes.any(other => other.id == it.id))
    and now.scenes.all(
      scene => scene.beats.all(it => Int(it.id) > last or has_beat(was, scene.id, it.id))
    )
}

fn has_beat(script: Script, scene_id: SceneId, id: BeatId) -> Bool {
  script.scenes.any(scene => scene.id == scene_id and scene.beats.any(beat => beat.id == id))
}

fn is_an_order(script: Script, ids: [SceneId]) -> Bool {
  ids.size == script.scenes.size
    and ids.all(id => script.scenes.any(scene => scene.id == id))
    and Set.of(ids).size == ids.size
}

fn are_in_cast(script: Script, ids: [CharacterId]) -> Bool {
  ids.all(id => script.characters.count(character => character.id == id) == 1)
}

fn has_secret(script: Script, id: SecretId) -> Bool {
  script.secrets.count(secret => secret.id == id) == 1
}
