// What has to be true of every saved script. This shares no code with the mutations, so that a slip
// in one of them is caught here.
import ../share/script { CharacterId, SceneId, Script, SecretId }

pub fn mentions_only_its_own(script: Script) -> Bool {
  script.secrets.all(secret => are_in_cast(script, secret.holders))
    and script.scenes.all(scene => are_in_cast(script, scene.present))
    and script.scenes.all(scene => scene.beats.all(beat => has_secret(script, beat.secret)))
    and script.cut.all(id => script.scenes.any(scene => scene.id == id))
}

pub fn has_each_actor_present(script: Script) -> Bool {
  script.scenes.all(scene => {
    scene.beats.filter_map(beat => beat.character).all(id => scene.present.has(id))
  })
}

pub fn places_each_scene_once(script: Script) -> Bool {
  is_an_order(script, script.performance) and is_an_order(script, script.story)
}

fn is_an_order(script: Script, ids: [SceneId]) -> Bool {
  ids.size == script.scenes.size
    and ids.all(id => script.scenes.any(scene => scene.id == id))
    and Set.of(ids).size == ids.size
}

fn are_in_cast(script: Script, ids: [CharacterId]) -> Bool {
  ids.all(id => script.characters.count(character => character.id == id) == 1)
}

fn has_secret(script: Script, id: SecretId) -> Bool {
  script.secrets.count(secret => secret.id == id) == 1
}
