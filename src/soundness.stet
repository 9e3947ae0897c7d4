// What has to be true of every saved script. This shares no code with the mutations, so that a slip
// in one of them is caught here.
import ../share/script { CharacterId, Script }

pub fn mentions_only_its_own(script: Script) -> Bool {
  script.secrets.all(secret => are_in_cast(script, secret.holders))
}

fn are_in_cast(script: Script, ids: [CharacterId]) -> Bool {
  ids.all(id => script.characters.count(character => character.id == id) == 1)
}
