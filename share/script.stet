// A script, as the server saves it and the page draws it. script_orders.stet reads its two orders,
// and script_versions.stet opens one that an earlier release saved.
part script_orders, script_versions

import bytes { Bytes, InStore }
import json { Json }

// Each of these is unique within its script, and is never used again.
pub type CharacterId = distinct Int
pub type SecretId = distinct Int
pub type SceneId = distinct Int
pub type BeatId = distinct Int

// A form shows the message that follows each `where`.
pub type Title = Text
  where not it.is_blank() and it.char_count() <= 80, "Enter a title of up to 80 characters."

pub type CharacterName = Text
  where not it.is_blank() and it.char_count() <= 40, "Enter a name of up to 40 characters."

pub type When = Text where it.char_count() <= 60, "Say when in up to 60 characters."
pub type Remark = Text where it.char_count() <= 300, "Keep this to 300 characters."

pub data Character { key id: CharacterId, name: CharacterName, description: Remark = "" }

// `holders` are those who hold it from the start.
pub data Secret { key id: SecretId, title: Title, holders: List<CharacterId> = [] }

pub type BeatKind = revealed | acted_on | entrance | hidden_entrance | exit

// A direction is an entrance or an exit.
pub fn BeatKind.is_direction(self) -> Bool { self is :entrance | :hidden_entrance | :exit }

// How a secret is revealed.
pub type Manner = aloud | aside | whispered

// What the page calls a moment, since `Moment` is Stet's name for a time, or else a direction.
// `character` is whoever tells the secret or acts on it. A secret may be revealed by nobody, as
// when a letter is found. `named` are those who enter or exit, or to whom an aside or a whisper is
// addressed.
pub data Beat {
  key id: BeatId,
  kind: BeatKind,
  secret: SecretId?,
  character: CharacterId?,
  description: Remark = "",
  manner: Manner = :aloud,
  named: List<CharacterId> = [],
}
  where match kind {
    :revealed => secret is not none
    :acted_on => secret is not none and character is not none
    else => secret is none and character is none and not named.is_empty()
  }

pub fn Beat.reveals(self, secret: SecretId) -> Bool { @kind is :revealed and @secret == secret }

// `when` is only a label, such as "Twenty years before". The script's `story` is what counts.
pub data Scene {
  key id: SceneId,
  title: Title,
  when: When = "",
  summary: Remark = "",
  present: List<CharacterId> = [],
  beats: List<Beat> = [],
}

pub table Order | label: Str {
  performance   | "Performance"
  story         | "Story time"
}

// The two orders as they were when a scene was cut. Those that were `already_cut` are where they'd
// have been restored to. It may name scenes that have been deleted since.
pub data Cutting {
  key id: SceneId,
  performance: List<SceneId>,
  story: List<SceneId>,
  already_cut: List<SceneId>,
}

pub fn Cutting.ids_in(self, order: Order) -> [SceneId] {
  if order is :story { @story } else { @performance }
}

// The order of `scenes` means nothing. Each has one place in `performance` and one in `story`.
// A scene is cut just when it has one of the `cuttings`, which are oldest first. It then stays in
// both orders, and keeps its notes, but counts for nothing.
pub data Script {
  title: Title,
  characters: List<Character> = [],
  secrets: List<Secret> = [],
  scenes: List<Scene> = [],
  performance: List<SceneId> = [],
  story: List<SceneId> = [],
  cuttings: List<Cutting> = [],
  last_id: Int = 0,
}

// Whoever may open a play is sent the whole of its script, so put nothing in it that's only for
// the playwright.
pub Script is Json

pub fn Script.new_id(edit self) -> Int {
  @last_id += 1
  @last_id
}

pub fn Script.character(self, id: CharacterId) -> read Character? {
  @characters.first_where(character => character.id == id)
}

pub fn Script.secret(self, id: SecretId) -> read Secret? {
  @secrets.first_where(secret => secret.id == id)
}

pub fn Script.scene(self, id: SceneId) -> read Scene? {
  @scenes.first_where(scene => scene.id == id)
}

pub fn Script.is_cut(self, id: SceneId) -> Bool { @cuttings.any(cutting => cutting.id == id) }
pub fn Script.cut_ids(self) -> List<SceneId> { @cuttings.map(cutting => cutting.id) }

// Returns the names in the order of the cast list.
pub fn Script.names_of(self, ids: [CharacterId]) -> List<Text> {
  @characters.filter(character => ids.has(character.id)).map(character => Text(character.name))
}

pub fn Script.name_of(self, id: CharacterId) -> Text {
  @character(id)?.name else panic("a script only mentions its own characters")
}

pub fn Script.title_of(self, id: SecretId) -> Text {
  @secret(id)?.title else panic("a script only mentions its own secrets")
}
