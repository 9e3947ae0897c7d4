// Helpers that write and read a play through the server, by its parts' names.
import calls { Edit, ExportCall, Seen }
import test_tabs { BrowserTab, css }
import server/scenarios { TestClient }
import ../share/details { BeatDetails, CharacterDetails, SceneDetails, SecretDetails }
import ../share/gaps { Effect, Gap }
import ../share/knowledge { Story }
import ../share/script { BeatKind, Character, CharacterId, Manner, Order, Scene, Script, Secret }
import ../share/taking_out
import ../share/words
import ./advisers
import ./beats
import ./characters
import ./notes
import ./notes { ShownNote }
import ./plays
import ./plays { PlayDeletion }
import ./scenes
import ./scenes { Deletion }
import ./secrets
import ./users { joined }

// One person at work on one play.
pub data Desk { client: TestClient, id: Text }

pub fn empty_play(playwright: Str) -> Desk {
  client = joined(playwright)
  id = client.send(Server.plays.start("Low Water"))
  Desk { client, id }
}

pub fn sample_play(playwright: Str) -> Desk {
  client = joined(playwright)
  id = client.send(Server.plays.start_sample())
  Desk { client, id }
}

// Its scenes are empty, and in the same order in the performance and in story time.
pub fn play_of(scenes: [Str]) -> Desk {
  ann = empty_play("ann")
  for title in scenes { ann.add_scene(title) }
  ann
}

pub fn one_day() -> Desk { play_of(["Dawn", "Noon", "Dusk"]) }

pub const direction_kinds: List<BeatKind> = [:entrance, :hidden_entrance, :exit]

pub const plot = "The plot"

// Iago holds the plot from the start, and all three are in every scene.
pub fn othello(scenes: [Str]) -> Desk {
  ann = empty_play("ann")
  ann.add_characters(["Iago", "Othello", "Emilia"])
  ann.add_secret(plot, holders: ["Iago"])
  for title in scenes { ann.add_scene(title, present: ["Iago", "Othello", "Emilia"]) }
  ann
}

pub fn address(name: Str) -> Text { "{name}@example.com" }

// Has someone join, and accept the playwright's invitation.
pub fn Desk.adviser(self, name: Str) -> Desk {
  client = joined(name)
  @client.send(Server.advisers.invite(@id, address(name)))
  client.send(Server.advisers.accept(@id))
  Desk { client, id: @id }
}

pub fn Desk.script(self) -> Script { @client.send(Server.plays.open(@id)).script }

// `screen` is the rest of the address, such as "/cast".
pub fn Desk.open_tab(self, screen: Str = "", browser: Str = "") -> BrowserTab {
  @client.open_tab("/plays/" + @id + screen, browser: browser)
}

pub fn Desk.open_scene(self, title: Str, browser: Str = "") -> BrowserTab {
  @open_tab("/scenes/{Int(@scene(title).id)}", browser)
}

// Opens a screen just to look at it.
pub fn Desk.read(self, screen: Str, look: fn(BrowserTab) -> List<Text>) -> List<Text> {
  tab = @open_tab(screen)
  found = look(tab)
  tab.close()
  found
}

pub fn Desk.reasons(self) -> List<Text> { @read("", tab => tab.texts(css(".gap .why"))) }

// Gives what the scene's screen says of who hears each of its reveals.
pub fn Desk.hearing_in(self, scene: Str) -> List<Text> {
  @read("/scenes/{Int(@scene(scene).id)}", tab => tab.texts(css(".hearing")))
}

pub fn Desk.character(self, name: Str) -> Character {
  @script().characters.first_where(it => it.name == name) else panic("no such character")
}

pub fn Desk.secret(self, title: Str) -> Secret {
  @script().secrets.first_where(it => it.title == title) else panic("no such secret")
}

pub fn Desk.scene(self, title: Str) -> Scene {
  @script().scenes.first_where(it => it.title == title) else panic("no such scene")
}

pub fn Desk.titles_in(self, order: Order) -> List<Text> {
  @script().scenes_in(order).map(scene => Text(scene.title))
}

pub fn Desk.ids_of(self, names: [Str]) -> List<CharacterId> {
  names.map(name => @character(name).id)
}

pub fn Desk.add_characters(self, names: [Str]) {
  for name in names {
    _ = @client.send(Server.characters.add(@id, CharacterDetails { name }))
  }
}

pub fn Desk.remove_character(self, name: Str) {
  @client.send(Server.characters.remove(@id, Seen.of(@character(name))))
}

pub fn Desk.add_secret(self, title: Str, holders: [Str] = []) {
  _ = @client.send(Server.secrets.add(@id, SecretDetails { title, holders: @ids_of(holders) }))
}

pub fn Desk.remove_secret(self, title: Str) {
  @client.send(Server.secrets.remove(@id, Seen.of(@secret(title))))
}

pub fn Desk.add_scene(self, title: Str, present: [Str] = []) {
  _ = @client.send(Server.scenes.add(@id, SceneDetails { title, present: @ids_of(present) }))
}

pub fn Desk.add_beat(self, scene: Str, kind: BeatKind, secret: Str, by: Str?) {
  character = by.map(name => @character(name).id)
  details = BeatDetails { kind, secret: @secret(secret).id, character }
  @client.send(Server.beats.add(@id, @scene(scene).id, details))
}

// Acts on the plot.
pub fn Desk.acts(self, scene: Str, by: Str) { @add_beat(scene, :acted_on, plot, by: by) }

// Reveals the plot.
pub fn Desk.tell(self, scene: Str, manner: Manner, by: Str?, to: [Str] = []) {
  character = by.map(name => @character(name).id)
  details = BeatDetails { secret: @secret(plot).id, character, manner, named: @ids_of(to) }
  @client.send(Server.beats.add(@id, @scene(scene).id, details))
}

// Changes how the reveal at that place is told, counting from 0.
pub fn Desk.retell(self, title: Str, place: Int, manner: Manner, to: [Str]) {
  scene = @scene(title)
  was = BeatDetails(scene.beats[place])
  change = Edit.of(was, BeatDetails { ..was, manner, named: @ids_of(to) })
  _ = @client.send(Server.beats.update(@id, scene.id, scene.beats[place].id, change))
}

pub fn Desk.add_direction(self, scene: Str, kind: BeatKind, names: [Str]) {
  details = BeatDetails { kind, named: @ids_of(names) }
  @client.send(Server.beats.add(@id, @scene(scene).id, details))
}

pub fn Desk.beats_in(self, scene: Str) -> List<Text> {
  script = @script()
  @scene(scene).beats.map(beat => words.describe(script, beat))
}

pub fn Desk.take_out(self, name: Str, of: Str) {
  (was, id) = (SceneDetails(@scene(of)), @character(name).id)
  now = SceneDetails { ..was, present: was.present.filter(other => other != id) }
  agreed = taking_out.drops(@scene(of), now.present)
  _ = @client.send(Server.scenes.update(@id, @scene(of).id, Edit.of(was, now), agreed))
}

pub fn Desk.move(self, order: Order, title: Str, before: Str?) {
  before_id = before.map(other => @scene(other).id)
  _ = @client.send(Server.scenes.move(@id, order, @scene(title).id, before_id))
}

// Returns the call that moves the moment at that place, counting from 0, to another scene.
pub fn Desk.transfer_call(self, title: Str, place: Int, to: Str) -> ExportCall<Effect> {
  scene = @scene(title)
  Server.beats.transfer(@id, scene.id, scene.beats[place].id, @scene(to).id)
}

pub fn Desk.transfer(self, title: Str, place: Int, to: Str) {
  _ = @client.send(@transfer_call(title, place, to))
}

pub fn Desk.set_cut(self, title: Str, is_cut: Bool) {
  _ = @client.send(Server.scenes.set_cut(@id, @scene(title).id, is_cut))
}

// Returns the call that deletes the scene, as it and its notes stand now.
pub fn Desk.delete_call(self, title: Str) -> ExportCall<()> {
  scene = @scene(title)
  note_ids = @notes().filter(note => note.scene_id == scene.id).map(note => note.id)
  Server.scenes.delete(@id, Seen.of(Deletion { scene, note_ids }))
}

pub fn Desk.cut_and_delete(self, title: Str) {
  @set_cut(title, true)
  @client.send(@delete_call(title))
}

pub fn Desk.gaps(self) -> List<Gap> { gaps.find(Story(@script())) }
pub fn Desk.notes(self) -> List<ShownNote> { @client.send(Server.plays.open(@id)).notes }

pub fn Desk.note_on(self, gap: Gap, text: Str) {
  @client.send(Server.notes.add(@id, gap.scene_id, gap.key(), text))
}

// The play as it stands, for deleting it.
pub fn Desk.seen(self) -> Seen<PlayDeletion> {
  Script { title, last_id, .. } = @script()
  Seen.of(PlayDeletion { title, last_id, note_ids: @notes().map(note => note.id) })
}
