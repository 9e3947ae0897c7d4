// Opens stores that earlier releases wrote. In each, the admin has started the sample play. Never
// write these files again.
import calls { Edit }
import test_tabs { css }
import server/scenarios { anonymous, checkpoint, TestClient }
import ../share/details { CharacterDetails, SecretDetails }
import ./account { mailed_code, signed_in }
import ./characters
import ./desk { Desk }
import ./main { play_with }
import ./plays
import ./reset
import ./sample
import ./secrets

// This is from before there were entrances, exits, asides and whispers. It has two notes.
const head: [u8] = embed "old_store/state.0"
const log: [u8] = embed "old_store/state.1"
const end: [u8] = embed "old_store/state.end"

// A scene doesn't hash passwords as the built server does, so it can't use the saved one.
fn returning_admin() -> TestClient {
  since = checkpoint()
  anonymous().send(Server.reset.send_link("admin@example.com"))
  anonymous().send(Server.reset.set_password(mailed_code("admin", since), "a-password"))
  signed_in("admin")
}

// The sample's own tests have its reasons, its chart and its audience's table in full.
test "an old play opens as the sample does, with its notes" with scenarios, test_tabs {
  play_with([("data/state.0", head), ("data/state.1", log), ("data/state.end", end)], () => {
    client = returning_admin()
    admin = Desk { client, id: client.send(Server.plays.list())[0].id }
    expect admin.script() == sample.low_water()
    expect admin.notes().map(note => note.text) == ["How does she know?", "Keep this."]
    expect admin.notes()[0].topic?.gap == admin.gaps()[0].key()

    tab = admin.open_tab()
    expect tab.texts(css(".gap .why")) == [
      "Nora only learns it later in story time, in scene 5 (The Linen Room). It comes out earlier, in scene 3 (A Christening Mug), but Nora isn't there.",
      "Tom never learns it. It comes out earlier, in scene 2 (The Counting House), but Tom isn't there.",
      "Nora hasn't learned it, so can't tell it. It comes out earlier, in scene 6 (The Night of the Storm), but Nora isn't there.",
    ]

    tab.visit("/plays/{admin.id}/audience")
    expect tab.count(css("tbody b")) == 18
  })
}

// This is from before a cut scene kept the orders that it left, and before look-alike names were
// refused. The Linen Room is cut, and has a note.
const second_head: [u8] = embed "old_store_2/state.0"
const second_log: [u8] = embed "old_store_2/state.1"
const second_end: [u8] = embed "old_store_2/state.end"

fn play_on_second_store(scene: fn(Desk)) {
  files: [(Str, [u8])] = [
    ("data/state.0", second_head),
    ("data/state.1", second_log),
    ("data/state.end", second_end),
  ]
  play_with(files, () => {
    client = returning_admin()
    scene(Desk { client, id: client.send(Server.plays.list())[0].id })
  })
}

test "a scene that was cut in an old play comes back to its places, with its note"
    with scenarios, test_tabs {
  is_dragged = each(false, true)
  play_on_second_store(admin => {
    if is_dragged {
      for next in ["The Reading", "Ashes"] { admin.move(:story, "The Slipway", before: next) }
      scenarios.kill()
      scenarios.start([])
    }

    tab = admin.open_scene("The Linen Room")
    tab.click("Restore The Linen Room")
    expect tab.is_visible("Scene 5 · 6th in story time · Tuesday night")
    expect tab.is_visible("Please keep the mug.")
  })
}

test "an old play keeps its look-alike names and secrets, and each can still be edited"
    with scenarios {
  play_on_second_store(admin => {
    for name in ["Mr Pryce", "Mr  Pryce", "The audience"] {
      character = admin.character(name)
      change = Edit.of(CharacterDetails(character), CharacterDetails { name, description: "New" })
      _ = admin.client.send(Server.characters.update(admin.id, character.id, change))
      expect admin.character(name).description == "New"
    }

    for title in ["Tom is Walter's son", "Tom is Walter’s son"] {
      (secret, holders) = (admin.secret(title), admin.ids_of(["The audience"]))
      change = Edit.of(SecretDetails(secret), SecretDetails { title, holders })
      _ = admin.client.send(Server.secrets.update(admin.id, secret.id, change))
      expect admin.secret(title).holders == holders
    }

    admin.add_characters(["The vicar"])
    expect admin.add_characters(["Mr   Pryce"]) fails e and e.field == "name"
  })
}
