// These tests break each rule on purpose. The mutations never do, so nothing else would notice if
// a rule were weakened or removed.
import ../share/script { Beat, BeatId, Character, CharacterId, Scene, SceneId, Secret, SecretId }

// Ann has written one play. Bo and Cy advise on it, and Di has been invited to. Bo has left
// a note on its scene.
fn sample_state() -> State {
  var sample = State {}
  sample.plays.insert("play", Play { playwright_id: "ann" })
  sample.scripts.insert("play", Private("play", one_scene()))
  sample.notes.insert(bos_note, note_by("bo"))
  for id in ["bo", "cy"] { sample.advisers.insert(("play", id), adviser()) }
  sample.invitations.insert(("play", "di@example.com"), invitation)
  sample
}

const bos_note: NoteKey = ("play", 3, "1")

fn note_by(author_id: Str, text: NoteText = "How does she know?") -> Private<Note> {
  Private("play", Note { author_id, written_at: Moment.epoch(), text })
}

const invitation = Invitation { made_at: Moment.epoch() }

fn adviser() -> Adviser { Adviser { address: "someone@example.com" } }

fn is_allowed(user_id: Str, role: Int = 0, make_edit: fn(edit State)) -> Bool {
  before = sample_state()
  var after = copy before, tx = saved_state.fake_tx(user_id, Moment.epoch(), role)
  make_edit(edit after)
  saved_state.run_rules(before, after, edit tx)
  tx.broken_rule is none
}

test "only staff can set someone else's name" {
  expect is_allowed("ann", current => current.names.put("ann", "Ann"))
  expect not is_allowed("bo", current => current.names.put("ann", "Ann"))
  expect is_allowed("bo", Role.staff.rank(), current => current.names.put("ann", "Ann"))
}

test "a play never changes hands" {
  expect is_allowed("bo", db => db.plays.put("another", Play { playwright_id: "bo" }))
  expect not is_allowed("bo", db => db.plays.put("another", Play { playwright_id: "ann" }))
  expect not is_allowed(each("ann", "bo"), db => db.plays.put("play", Play { playwright_id: "bo" }))
}

test "only the playwright changes her script" {
  retitled = Private("play", Script { ..one_scene(), title: "High Water" })
  expect is_allowed("ann", db => db.scripts.put("play", retitled))
  expect not is_allowed("bo", Role.admin.rank(), db => db.scripts.put("play", retitled))
  expect not is_allowed("bo", db => db.scripts.remove("play"))
}

test "only the playwright invites" {
  expect is_allowed("ann", db => db.invitations.put(("play", "ed@example.com"), invitation))
  expect not is_allowed(
    each("bo", "ed"),
    db => db.invitations.put(("play", "ed@example.com"), invitation),
  )
  expect not is_allowed("bo", db => db.invitations.remove(("play", "di@example.com")))
}

test "nobody becomes an adviser but by their own invitation" {
  expect not is_allowed(each("ann", "bo", "ed"), db => db.advisers.put(("play", "ed"), adviser()))
}

test "only the playwright removes an adviser, unless they leave" {
  expect is_allowed(each("ann", "bo"), db => db.advisers.remove(("play", "bo")))
  expect not is_allowed(each("cy", "ed"), db => db.advisers.remove(("play", "bo")))
}

test "only a play's company writes notes, each in their own name" {
  writer = each("ann", "cy")
  expect is_allowed(writer, db => db.notes.put(("play", 3, "2"), note_by(writer)))
  expect not is_allowed(writer, db => db.notes.put(("play", 3, "2"), note_by("bo")))
  expect not is_allowed("di", db => db.notes.put(("play", 3, "2"), note_by("di")))
}

test "a note stays with its scene, as it was written" {
  expect is_allowed("bo", db => db.notes.remove(bos_note))
  expect not is_allowed(each("ann", "cy"), db => db.notes.remove(bos_note))
  expect not is_allowed("bo", db => db.notes.put(bos_note, note_by("bo", "Never mind.")))
  expect not is_allowed("ann", db => db.notes.put(bos_note, note_by("ann")))
}

test "a note's scene exists" {
  no_scenes = Private("play", Script { title: "Low Water" })
  expect not is_allowed("bo", db => db.notes.put(("play", 99, "2"), note_by("bo")))
  expect not is_allowed("ann", db => db.scripts.put("play", no_scenes))
  expect is_allowed("ann", db => {
    db.scripts.put("play", no_scenes)
    db.notes.remove(bos_note)
  })
}

fn may_save(script: Script) -> Bool {
  is_allowed("ann", db => db.scripts.put("play", Private("play", copy script)))
}

// Nora acts on the will, in the only scene.
fn one_scene() -> Script {
  (nora, will, dawn) = (CharacterId(1), SecretId(2), SceneId(3))
  beat = Beat { id: BeatId(4), kind: :acted_on, secret: will, character: nora }
  Script {
    title: "Low Water",
    characters: [Character { id: nora, name: "Nora" }],
    secrets: [Secret { id: will, title: "The will" }],
    scenes: [Scene { id: dawn, title: "Dawn", present: [nora], beats: [beat] }],
    performance: [dawn],
    story: [dawn],
  }
}

test "a script only mentions its own characters and secrets" {
  expect may_save(one_scene())
  expect not may_save(Script { ..one_scene(), characters: [] })
  expect not may_save(Script { ..one_scene(), secrets: [] })

  var script = one_scene()
  script.secrets[0].holders.push(CharacterId(9))
  expect not may_save(script)
}

test "a script belongs to the play that it's saved under" {
  expect not is_allowed("ann", db => db.scripts.put("play", Private("another", one_scene())))
}

test "whoever acts or tells in a scene is present in it" {
  var script = one_scene()
  script.scenes[0].present.clear()
  expect not may_save(script)
}

test "every scene has one place in each order" {
  (one, two) = (SceneId(3), SceneId(4))
  scenes: List<Scene> = [Scene { id: one, title: "One" }, Scene { id: two, title: "Two" }]
  sound = Script { title: "Low Water", scenes, performance: [one, two], story: [two, one] }
  expect may_save(sound)

  wrong_orders: List<List<SceneId>> = [[one], [one, one], [one, SceneId(9)], [one, two, one]]
  for wrong in wrong_orders {
    expect not may_save(Script { ..sound, story: wrong })
    expect not may_save(Script { ..sound, performance: wrong })
  }
}
