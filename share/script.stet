// A script, as the server saves it and the page draws it.
import bytes { Bytes, InStore }
import json { Json }
import ./words

// Each of these is unique within its script, and is never used again.
pub type CharacterId = distinct Int
pub type SecretId = distinct Int
pub type SceneId = distinct Int
pub type BeatId = distinct Int

// A form shows the message that follows each `where`.
pub type Title = Text
  where not it.is_blank() and it.char_count() <= 80, "Enter a title of up to 80 characters."

pub type CharacterName = Text
  where not it.is_blank() and it.char_count() <= 40, "Enter a name of up to 40 characters."

pub type When = Text where it.char_count() <= 60, "Say when in up to 60 characters."
pub type Remark = Text where it.char_count() <= 300, "Keep this to 300 characters."

pub data Character { key id: CharacterId, name: CharacterName, description: Remark = "" }

// `holders` are those who hold it from the start.
pub data Secret { key id: SecretId, title: Title, holders: List<CharacterId> = [] }

pub type BeatKind = revealed | acted_on | entrance | hidden_entrance | exit

// A direction is an entrance or an exit.
pub fn BeatKind.is_direction(self) -> Bool { self is :entrance | :hidden_entrance | :exit }

// How a secret is revealed.
pub type Manner = aloud | aside | whispered

// What the page calls a moment, since `Moment` is Stet's name for a time, or else a direction.
// `character` is whoever tells the secret or acts on it. A secret may be revealed by nobody, as
// when a letter is found. `named` are those who enter or exit, or to whom an aside or a whisper is
// addressed.
pub data Beat {
  key id: BeatId,
  kind: BeatKind,
  secret: SecretId?,
  character: CharacterId?,
  description: Remark = "",
  manner: Manner = :aloud,
  named: List<CharacterId> = [],
}
  where match kind {
    :revealed => secret is not none
    :acted_on => secret is not none and character is not none
    else => secret is none and character is none and not named.is_empty()
  }

pub fn Beat.reveals(self, secret: SecretId) -> Bool { @kind is :revealed and @secret == secret }

// `when` is only a label, such as "Twenty years before". The script's `story` is what counts.
pub data Scene {
  key id: SceneId,
  title: Title,
  when: When = "",
  summary: Remark = "",
  present: List<CharacterId> = [],
  beats: List<Beat> = [],
}

pub table Order | label: Str {
  performance   | "Performance"
  story         | "Story time"
}

// The two orders as they were when a scene was cut. Those that were `already_cut` are where they'd
// have been restored to. It may name scenes that have been deleted since.
pub data Cutting {
  key id: SceneId,
  performance: List<SceneId>,
  story: List<SceneId>,
  already_cut: List<SceneId>,
}

pub fn Cutting.ids_in(self, order: Order) -> [SceneId] {
  if order is :story { @story } else { @performance }
}

// The order of `scenes` means nothing. Each has one place in `performance` and one in `story`.
// A scene that's `cut` stays in those, and keeps its notes, but counts for nothing. Each of them
// has one of the `cuttings`, which are oldest first.
pub data Script {
  title: Title,
  characters: List<Character> = [],
  secrets: List<Secret> = [],
  scenes: List<Scene> = [],
  performance: List<SceneId> = [],
  story: List<SceneId> = [],
  cut: List<SceneId> = [],
  cuttings: List<Cutting> = [],
  last_id: Int = 0,
}

// Whoever may open a play is sent the whole of its script, so put nothing in it that's only for
// the playwright.
pub Script is Json

pub Script is Bytes<InStore> {
  version = 2

  // The orders that it was saved with are all that's known of where its cut scenes stood.
  fn upgrade(take old: ScriptV1) -> Script {
    ScriptV1 { title, characters, secrets, scenes, performance, story, cut, last_id } = take old
    cuttings = List.filled_by(cut.size, i => Cutting {
      id: cut[i],
      performance,
      story,
      already_cut: cut[..i],
    })

    Script { title, characters, secrets, scenes, performance, story, cut, cuttings, last_id }
  }
}

// A script as it was saved before there were cuttings.
data ScriptV1 {
  title: Title,
  characters: List<Character> = [],
  secrets: List<Secret> = [],
  scenes: List<Scene> = [],
  performance: List<SceneId> = [],
  story: List<SceneId> = [],
  cut: List<SceneId> = [],
  last_id: Int = 0,
}

pub ScriptV1 is Bytes<InStore>

pub fn Script.new_id(edit self) -> Int {
  @last_id += 1
  @last_id
}

pub fn Script.character(self, id: CharacterId) -> read Character? {
  @characters.first_where(character => character.id == id)
}

pub fn Script.secret(self, id: SecretId) -> read Secret? {
  @secrets.first_where(secret => secret.id == id)
}

pub fn Script.scene(self, id: SceneId) -> read Scene? {
  @scenes.first_where(scene => scene.id == id)
}

pub fn Script.ids_in(self, order: Order) -> [SceneId] {
  claim result == if order is :story { @story } else { @performance }

  match order {
    :performance => @performance
    :story => @story
  }
}

// Whether `a` has an earlier place than `b` in one of a script's orders.
pub spec fn comes_before(order: [SceneId], a: SceneId, b: SceneId) -> Bool {
  any j in 0..order.size {
    any i in 0..j { order[i] == a and order[j] == b }
  }
}

pub spec fn Script.places_each_scene_once(self) -> Bool {
  @scenes.all_distinct(scene => scene.id) and @is_an_order(@performance) and @is_an_order(@story)
}

pub spec fn Script.is_an_order(self, order: [SceneId]) -> Bool {
  order.all_distinct(id => id)
    and every id in order {
      any scene in @scenes { scene.id == id }
    }
    and every scene in @scenes { order.has(scene.id) }
}

// Whether these are the scenes of that order, with none missing but those that are cut.
pub spec fn Script.is_played_as(self, order: [SceneId], played: [Scene]) -> Bool {
  played.map(scene => scene.id) == order.filter(id => not @cut.has(id))
    and every scene in played { @scenes.has(scene) }
}

// These two leave out the scenes that are cut.
pub fn Script.playing_in(self, order: Order) -> List<SceneId> {
  claim result == @ids_in(order).filter(id => not @cut.has(id))

  without(@ids_in(order), @cut)
}

pub fn Script.scenes_in(self, order: Order) -> List<Scene> {
  claim @is_played_as(@ids_in(order), result)

  // No scene is played that was cut, none is lost, and none jumps ahead of another.
  claim every scene in result { not @cut.has(scene.id) }
  claim every id in @ids_in(order) {
    @cut.has(id) or any scene in result { scene.id == id }
  }

  claim every j in 0..result.size {
    every i in 0..j { comes_before(@ids_in(order), result[i].id, result[j].id) }
  }

  arranged(@scenes, @playing_in(order))
}

fn without(ids: [SceneId], cut: [SceneId]) -> List<SceneId> { ids.filter(id => not cut.has(id)) }

fn arranged(scenes: [Scene], ids: [SceneId]) -> List<Scene> {
  claim result.size == ids.size
  claim every i in 0..ids.size { result[i].id == ids[i] and scenes.has(result[i]) }

  ids.map(
    id => scenes.first_where(scene => scene.id == id)
      else panic("an order only has the script's scenes")
  )
}

// Returns the names in the order of the cast list.
pub fn Script.names_of(self, ids: [CharacterId]) -> List<Text> {
  @characters.filter(character => ids.has(character.id)).map(character => Text(character.name))
}

pub fn Script.name_of(self, id: CharacterId) -> Text {
  @character(id)?.name else panic("a script only mentions its own characters")
}

pub fn Script.title_of(self, id: SecretId) -> Text {
  @secret(id)?.title else panic("a script only mentions its own secrets")
}

pub fn Script.describe(self, beat: Beat) -> Text {
  what: Text = "“{@title_of(beat.secret else return @describe_direction(beat))}”"
  who = @name_of(beat.character else return "{what} comes to light")
  if beat.kind is :revealed { "{who} reveals {what}" } else { "{who} acts on {what}" }
}

fn Script.describe_direction(self, beat: Beat) -> Text {
  names = @names_of(beat.named)
  verb = if beat.kind is :exit { "exit" } else { "enter" }
  ending = if names.size == 1 { "s" } else { "" }
  how = if beat.kind is :hidden_entrance { " in hiding" } else { "" }
  "{words.joined(names)} {verb}{ending}{how}"
}
