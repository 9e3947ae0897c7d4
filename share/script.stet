// A script, as the server saves it and the page draws it.
import json { Json }

// Each of these is unique within its script, and is never used again.
pub type CharacterId = distinct Int
pub type SecretId = distinct Int

// A form shows the message that follows each `where`.
pub type Title = Text
  where not it.is_blank() and it.char_count() <= 80, "Enter a title of up to 80 characters."

pub type CharacterName = Text
  where not it.is_blank() and it.char_count() <= 40, "Enter a name of up to 40 characters."

pub type Remark = Text where it.char_count() <= 300, "Keep this to 300 characters."

pub data Character { key id: CharacterId, name: CharacterName, description: Remark = "" }

// `holders` are those who hold it from the start.
pub data Secret { key id: SecretId, title: Title, holders: List<CharacterId> = [] }

pub data Script {
  title: Title,
  characters: List<Character> = [],
  secrets: List<Secret> = [],
  last_id: Int = 0,
}

// Whoever may open a play is sent the whole of its script, so put nothing in it that's only for
// the playwright.
pub Script is Json

pub fn Script.new_id(edit self) -> Int {
  @last_id += 1
  @last_id
}

pub fn Script.character(self, id: CharacterId) -> read Character? {
  @characters.first_where(character => character.id == id)
}

pub fn Script.secret(self, id: SecretId) -> read Secret? {
  @secrets.first_where(secret => secret.id == id)
}

// Returns the names in the order of the cast list.
pub fn Script.names_of(self, ids: [CharacterId]) -> List<Text> {
  @characters.filter(character => ids.has(character.id)).map(character => Text(character.name))
}
