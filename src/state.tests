// These tests break each rule on purpose. The mutations never do, so nothing else would notice if
// a rule were weakened or removed.
import ../share/drawn_scripts { bare_cutting }
import ../share/script { Beat, BeatId, Character, CharacterId, Scene, SceneId, Secret, SecretId }

// Ann has written one play. Bo and Cy advise on it, and Di has been invited to. Bo has left
// a note on its scene.
fn sample_state() -> State {
  var sample = State {}
  sample.plays.insert("play", Play { playwright_id: "ann" })
  sample.scripts.insert("play", Private("play", one_scene()))
  sample.notes.insert(bos_note, note_by("bo"))
  for id in ["bo", "cy"] { sample.advisers.insert(("play", id), adviser()) }
  sample.invitations.insert(("play", "di@example.com"), invitation)
  sample
}

const bos_note: NoteKey = ("play", 3, "1")

fn note_by(author_id: Str, text: NoteText = "How does she know?") -> Private<Note> {
  Private("play", Note { author_id, written_at: Moment.epoch(), text })
}

const invitation = Invitation { made_at: Moment.epoch() }

fn adviser() -> Adviser { Adviser { address: "someone@example.com" } }

// Returns the name of the first rule that refuses the edit, or "" if none does. A test names the
// rule that it expects, since another may happen to refuse the same edit.
fn refusal(user_id: Str, role: Int = 0, make_edit: fn(edit State)) -> Text {
  before = sample_state()
  var after = copy before, tx = saved_state.fake_tx(user_id, Moment.epoch(), role)
  make_edit(edit after)
  saved_state.run_rules(before, after, edit tx)
  tx.broken_rule.map(rule => "{rule.text()}") else ""
}

test "only staff can set someone else's name" {
  rule = "only staff can set someone else's name"
  expect refusal("ann", db => db.names.put("ann", "Ann")) == ""
  expect refusal("bo", db => db.names.put("ann", "Ann")) == rule
  expect refusal("bo", Role.staff.rank(), db => db.names.put("ann", "Ann")) == ""
}

fn add_play(edit db: State, playwright_id: Str) {
  db.plays.put("another", Play { playwright_id })
  db.scripts.put("another", Private("another", Script { title: "Spring Tide" }))
}

test "a play never changes hands" {
  rule = "a play never changes hands"
  expect refusal("bo", db => add_play(edit db, "bo")) == ""
  expect refusal("bo", db => add_play(edit db, "ann")) == rule
  expect refusal(each("ann", "bo"), db => db.plays.put("play", Play { playwright_id: "bo" }))
    == rule
}

test "a play and its script go together" {
  rule = "a play and its script go together"
  expect refusal("bo", db => db.plays.put("another", Play { playwright_id: "bo" })) == rule
  expect refusal("ann", db => db.plays.remove("play")) == rule
  expect refusal("ann", db => db.scripts.remove("play")) == rule
  expect refusal("ann", db => db.scripts.put("play", Private("another", one_scene()))) == rule
}

// Deletes the play, but for the table that's `forgotten`.
fn delete_play(edit db: State, forgotten: Str) {
  db.plays.remove("play")
  db.scripts.remove("play")
  if forgotten != "notes" { db.notes.remove(bos_note) }
  if forgotten != "advisers" { _ = db.advisers.remove_range(:under("play")) }
  if forgotten != "invitations" { _ = db.invitations.remove_range(:under("play")) }
}

test "a deleted play leaves nothing behind" {
  expect refusal("ann", db => delete_play(edit db, "nothing")) == ""
  expect refusal("ann", db => delete_play(edit db, "notes")) == "a note's scene exists"
  expect refusal("ann", db => delete_play(edit db, each("advisers", "invitations")))
    == "an adviser's or an invitation's play exists"
}

// The other rules would refuse these first, so this tries them as a release that's starting would.
test "a release doesn't start with an adviser or an invitation that has no play" {
  var db = sample_state()
  expect state_rules.people_have_plays(State {}, db)
  if each(true, false) {
    db.advisers.put(("another", "bo"), adviser())
  } else {
    db.invitations.put(("another", "di@example.com"), invitation)
  }

  expect not state_rules.people_have_plays(State {}, db)
}

test "only the playwright changes her script" {
  rule = "only the playwright changes her script"
  retitled = Private("play", Script { ..one_scene(), title: "High Water" })
  expect refusal("ann", db => db.scripts.put("play", retitled)) == ""
  expect refusal("bo", Role.admin.rank(), db => db.scripts.put("play", retitled)) == rule
  expect refusal("bo", db => db.scripts.remove("play")) == rule
}

test "only the playwright invites" {
  rule = "only the playwright invites"
  ed = ("play", "ed@example.com")
  expect refusal("ann", db => db.invitations.put(ed, invitation)) == ""
  expect refusal(each("bo", "ed"), db => db.invitations.put(ed, invitation)) == rule
  expect refusal("bo", db => db.invitations.remove(("play", "di@example.com"))) == rule
}

test "nobody becomes an adviser but by their own invitation" {
  expect refusal(each("ann", "bo", "ed"), db => db.advisers.put(("play", "ed"), adviser()))
    == "nobody becomes an adviser but by their own invitation"
}

// These tests' users have no accounts, so this gives the rule Di's address itself.
test "an invitation is used up, and its adviser is listed by its address" {
  (is_used_up, listed) = (each(true, false), each("di@example.com", "ed@example.com"))
  var after = sample_state()
  after.advisers.put(("play", "di"), Adviser { address: listed })
  if is_used_up { after.invitations.remove(("play", "di@example.com")) }
  expect state_rules.advisers_were_invited(sample_state(), after, "di", "di@example.com")
    == (is_used_up and listed == "di@example.com")
}

test "only the playwright removes an adviser, unless they leave" {
  expect refusal(each("ann", "bo"), db => db.advisers.remove(("play", "bo"))) == ""
  expect refusal(each("cy", "ed"), db => db.advisers.remove(("play", "bo")))
    == "only the playwright removes an adviser, unless they leave"
}

test "only a play's company writes notes, each in their own name" {
  rule = "only a play's company writes notes, each in their own name"
  writer = each("ann", "cy")
  expect refusal(writer, db => db.notes.put(("play", 3, "2"), note_by(writer))) == ""
  expect refusal(writer, db => db.notes.put(("play", 3, "2"), note_by("bo"))) == rule
  expect refusal("di", db => db.notes.put(("play", 3, "2"), note_by("di"))) == rule
}

test "a note stays with its scene, as it was written" {
  rule = "a note stays with its scene, as it was written"
  expect refusal("bo", db => db.notes.remove(bos_note)) == ""
  expect refusal(each("ann", "cy"), db => db.notes.remove(bos_note)) == rule
  expect refusal("bo", db => db.notes.put(bos_note, note_by("bo", "Never mind."))) == rule
  expect refusal("ann", db => db.notes.put(bos_note, note_by("ann"))) == rule
}

test "a note's scene exists" {
  rule = "a note's scene exists"
  no_scenes = Private("play", Script { ..one_scene(), scenes: [], performance: [], story: [] })
  expect refusal("bo", db => db.notes.put(("play", 99, "2"), note_by("bo"))) == rule
  expect refusal("ann", db => db.scripts.put("play", no_scenes)) == rule
  expect refusal("ann", db => {
    db.scripts.put("play", no_scenes)
    db.notes.remove(bos_note)
  }) == ""
}

test "a release doesn't start with a note that its play's company couldn't read" {
  var db = sample_state()
  expect state_rules.notes_have_scenes(State {}, db)
  db.notes.put(bos_note, Private("another", Note {
    author_id: "bo",
    written_at: Moment.epoch(),
    text: "Hmm.",
  }))

  expect not state_rules.notes_have_scenes(State {}, db)
}

fn refusal_of(script: Script) -> Text {
  refusal("ann", db => db.scripts.put("play", Private("play", copy script)))
}

// Nora acts on the will, in the only scene. Ids 5 and 6 belonged to things that have been removed.
fn one_scene() -> Script {
  (nora, will, dawn) = (CharacterId(1), SecretId(2), SceneId(3))
  beat = Beat { id: BeatId(4), kind: :acted_on, secret: will, character: nora }
  Script {
    title: "Low Water",
    characters: [Character { id: nora, name: "Nora" }],
    secrets: [Secret { id: will, title: "The will" }],
    scenes: [Scene { id: dawn, title: "Dawn", present: [nora], beats: [beat] }],
    performance: [dawn],
    story: [dawn],
    last_id: 6,
  }
}

test "a script only mentions its own characters and secrets" {
  rule = "a script only mentions its own characters and secrets"
  expect refusal_of(one_scene()) == ""
  expect refusal_of(Script { ..one_scene(), characters: [] }) == rule
  expect refusal_of(Script { ..one_scene(), secrets: [] }) == rule
  expect refusal_of(Script { ..one_scene(), cuttings: [bare_cutting(SceneId(9))] }) == rule

  var script = one_scene()
  script.secrets[0].holders.push(CharacterId(9))
  expect refusal_of(script) == rule
}

test "whoever acts or tells in a scene is present in it" {
  var script = one_scene()
  script.scenes[0].present.clear()
  expect refusal_of(script) == "whoever acts or tells in a scene is present in it"
}

test "a scene's beats only name those who are present in it" {
  var script = with_another(:character, 7)
  script.last_id = 8
  script.scenes[0].beats.push(Beat {
    id: BeatId(8),
    kind: :exit,
    secret: none,
    character: none,
    named: [CharacterId(7)],
  })

  expect refusal_of(script) == "a scene's beats only name those who are present in it"
  script.scenes[0].present.push(CharacterId(7))
  expect refusal_of(script) == ""
}

test "every scene has one place in each order" {
  rule = "every scene has one place in each order"
  (one, two) = (SceneId(3), SceneId(7))
  scenes: List<Scene> = [Scene { id: one, title: "One" }, Scene { id: two, title: "Two" }]
  sound = Script {
    title: "Low Water",
    scenes,
    performance: [one, two],
    story: [two, one],
    last_id: 7,
  }

  expect refusal_of(sound) == ""

  wrong_orders: List<List<SceneId>> = [[one], [one, one], [one, SceneId(9)], [one, two, one]]
  for wrong in wrong_orders {
    expect refusal_of(Script { ..sound, story: wrong }) == rule
    expect refusal_of(Script { ..sound, performance: wrong }) == rule
  }
}

type Part = character | secret | scene | beat

// Adds a part to the script with this id, as though the ids up to 7 had then been given out.
fn with_another(part: Part, id: Int) -> Script {
  var script = Script { ..one_scene(), last_id: 7 }
  match part {
    :character => script.characters.push(Character { id: CharacterId(id), name: "Tom" })
    :secret => script.secrets.push(Secret { id: SecretId(id), title: "The debt" })
    :scene => {
      script.scenes.push(Scene { id: SceneId(id), title: "Dusk" })
      script.performance.push(SceneId(id))
      script.story.push(SceneId(id))
    }
    :beat => script.scenes[0].beats.push(Beat { ..script.scenes[0].beats[0], id: BeatId(id) })
  }

  script
}

test "an id is never used again" (part: Part) {
  rule = "an id is never used again"
  expect refusal_of(with_another(part, 7)) == ""
  expect refusal_of(with_another(part, 6)) == rule
  expect refusal_of(Script { ..one_scene(), last_id: 5 }) == rule
}

test "an id only passes to another scene with its moment, just as that was" {
  var script = with_another(:scene, 7)
  script.scenes[1] = Scene { ..script.scenes[0], id: SceneId(7) }
  expect refusal_of(script) == "each part of a script has an id of its own"
  script.scenes[0].beats.clear()
  expect refusal_of(script) == ""
  script.scenes[1].beats[0].description = "Something else happens."
  expect refusal_of(script) == "an id is never used again"
}

test "an entrance or an exit can't pass to another scene" {
  var was = with_another(:scene, 7)
  was.scenes[0].beats[0] = Beat {
    id: BeatId(4),
    kind: :exit,
    secret: none,
    character: none,
    named: [CharacterId(1)],
  }

  var now = copy was
  now.scenes[1] = Scene { ..was.scenes[0], id: SceneId(7) }
  now.scenes[0].beats.clear()
  expect soundness.reuses_no_id(was, was) and not soundness.reuses_no_id(was, now)
}

test "each part of a script has an id of its own" (part: Part) {
  rule = "each part of a script has an id of its own"
  expect refusal_of(with_another(part, 8)) == rule
  expect refusal_of(with_another(:beat, 4)) == rule

  // A new moment that's in two scenes.
  var script = with_another(:scene, 7)
  script.last_id = 8
  beat = Beat { id: BeatId(8), kind: :revealed, secret: SecretId(2), character: none }
  for edit scene in script.scenes { scene.beats.push(beat) }
  expect refusal_of(script) == rule

  // Two characters that nothing mentions.
  script = with_another(:character, 7)
  script.characters.push(Character { id: CharacterId(7), name: "Edith" })
  expect refusal_of(script) == rule
}
