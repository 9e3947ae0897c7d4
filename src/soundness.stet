// What has to be true of every saved script. This shares no code with the mutations, so that a slip
// in one of them is caught here.
import ../share/script { Beat, BeatId, CharacterId, SceneId, Script, SecretId }
import ./validity

pub fn mentions_only_its_own(script: Script) -> Bool {
  claim if result { validity.mentions_only_its_own(script) }

  script.secrets.all(secret => are_in_cast(script, secret.holders))
    and script.scenes.all(scene => are_in_cast(script, scene.present))
    and script.scenes.all(
      scene => scene.beats.all(beat => has_secret(script, beat.secret else return true))
    )
    and script.cuttings.all(cutting => script.scenes.any(scene => scene.id == cutting.id))
}

pub fn has_each_actor_present(script: Script) -> Bool {
  claim if result { validity.has_each_actor_present(script) }

  script.scenes.all(scene => {
    scene.beats.filter_map(beat => beat.character).all(id => scene.present.has(id))
  })
}

pub fn names_only_those_present(script: Script) -> Bool {
  claim if result { validity.names_only_those_present(script) }

  script.scenes.all(scene => scene.beats.all(beat => beat.named.all(id => scene.present.has(id))))
}

pub fn places_each_scene_once(script: Script) -> Bool {
  claim if result { script.places_each_scene_once() }

  is_an_order(script, script.performance) and is_an_order(script, script.story)
}

// A note finds its gap by the ids of a moment, a character and a secret.
pub fn has_its_own_ids(script: Script) -> Bool {
  claim if result { validity.has_its_own_ids(script) }

  are_issued_once(script, script.characters.map(character => Int(character.id)))
    and are_issued_once(script, script.secrets.map(secret => Int(secret.id)))
    and are_issued_once(script, script.scenes.map(scene => Int(scene.id)))
    and has_each_beat_once(script)
}

fn has_each_beat_once(script: Script) -> Bool {
  claim if result { validity.beats_have_own_ids(script.scenes, script.last_id) }

  var seen = Set<BeatId>()
  for i, scene in script.scenes {
    invariant every done in script.scenes[..i] {
      every beat in done.beats { seen.has(beat.id) }
    }

    if not are_issued_once(script, scene.beats.map(beat => Int(beat.id))) { return false }
    if scene.beats.any(beat => seen.has(beat.id)) { return false }
    for beat in scene.beats { seen.add(beat.id) }
  }

  true
}

fn are_issued_once(script: Script, ids: [Int]) -> Bool {
  ids.all(id => id <= script.last_id) and Set.of(ids).size == ids.size
}

// Whatever is in `now` either was in `was`, or has an id that's never been given out. An id only
// passes to another scene along with its moment, so that its notes can't come to be about another.
pub fn reuses_no_id(was: Script, now: Script) -> Bool {
  last = was.last_id
  now.last_id >= last
    and now.characters.all(
      it => Int(it.id) > last or was.characters.any(other => other.id == it.id)
    )
    and now.secrets.all(it => Int(it.id) > last or was.secrets.any(other => other.id == it.id))
    and now.scenes.all(it => Int(it.id) > last or was.scenes.any(other => other.id == it.id))
    and now.scenes.all(scene => {
      scene.beats.all(
        it => Int(it.id) > last or has_beat(was, scene.id, it.id) or has_moment(was, it)
      )
    })
}

fn has_beat(script: Script, scene_id: SceneId, id: BeatId) -> Bool {
  script.scenes.any(scene => scene.id == scene_id and scene.beats.any(beat => beat.id == id))
}

fn has_moment(script: Script, beat: Beat) -> Bool {
  not beat.kind.is_direction() and script.scenes.any(scene => scene.beats.has(beat))
}

fn is_an_order(script: Script, ids: [SceneId]) -> Bool {
  claim if result {
    script.is_an_order(ids) and script.scenes.all_distinct(scene => scene.id)
  }

  if Set.of(ids).size != ids.size { return false }
  if not ids.all(id => script.scenes.any(scene => scene.id == id)) { return false }
  proof pigeonhole(ids, id => id, script.scenes.map(scene => scene.id))
  ids.size == script.scenes.size
}

fn are_in_cast(script: Script, ids: [CharacterId]) -> Bool {
  ids.all(id => script.characters.count(character => character.id == id) == 1)
}

fn has_secret(script: Script, id: SecretId) -> Bool {
  script.secrets.count(secret => secret.id == id) == 1
}
