// Finding the parts of a script that a call names. The caller's screen may be out of date, so a
// part that has gone is refused in words.
import calls
import ../share/script { BeatId, CharacterId, Scene, SceneId, Script, SecretId }

pub fn character_index(script: Script, id: CharacterId) -> Size {
  script.characters.find_where(character => character.id == id)
    else fail calls.not_found("That character has been removed from the play.")
}

pub fn secret_index(script: Script, id: SecretId) -> Size {
  script.secrets.find_where(secret => secret.id == id)
    else fail calls.not_found("That secret has been removed from the play.")
}

pub fn scene_index(script: Script, id: SceneId) -> Size {
  script.scenes.find_where(scene => scene.id == id)
    else fail calls.not_found("That scene has been deleted.")
}

pub fn beat_index(scene: Scene, id: BeatId) -> Size {
  scene.beats.find_where(beat => beat.id == id)
    else fail calls.not_found("That moment has been removed from the scene, or moved to another.")
}

// Returns each of these characters once, in the order of the cast list. One who has been removed
// since the form was opened is left out, since the form no longer has a box to untick.
pub fn in_cast_order(script: Script, ids: [CharacterId]) -> List<CharacterId> {
  script.characters.map(character => character.id).filter(id => ids.has(id))
}

pub fn check_room(count: Size, limit: Int, things: Str) {
  if count >= limit {
    fail calls.invalid("There's only room for {limit} {things}.")
  }
}
