// Opens stores that earlier releases wrote. In each, the admin has started the sample play. Never
// write these files again.
import calls { Edit }
import test_tabs { css }
import server/scenarios { anonymous, checkpoint, TestClient }
import ../share/details { CharacterDetails, SecretDetails }
import ./characters
import ./desk { Desk }
import ./main { play_with }
import ./plays
import ./reset
import ./sample
import ./secrets
import ./users { mailed_code, signed_in }

// This is from before there were entrances, exits, asides and whispers. It has two notes.
const first_store = embed "old_store/"

// This is from before a cut scene kept the orders that it left, and before look-alike names were
// refused. The Linen Room is cut, and has a note.
const second_store = embed "old_store_2/"

// This is from when a script listed its cut scenes twice. The Linen Room was cut, The Slipway was
// dragged past it and back, and then The Slipway was cut too.
const third_store = embed "old_store_3/"

fn play_on(store: [(Str, [u8])], steps: fn(Desk)) {
  paths = store.map(file => Text("data/{file.0}"))
  play_with(List.filled_by(store.size, i => (paths[i][..], store[i].1)), () => {
    client = returning_admin()
    steps(Desk { client, id: client.send(Server.plays.list())[0].id })
  })
}

// A test doesn't hash passwords as the built server does, so it can't use the saved one.
fn returning_admin() -> TestClient {
  since = checkpoint()
  anonymous().send(Server.reset.send_link("admin@example.com"))
  anonymous().send(Server.reset.set_password(mailed_code("admin", since), "a-password"))
  signed_in("admin")
}

// The sample's own tests have its reasons, its chart and its audience's table in full.
test "an old play opens as the sample does, with its notes" with scenarios, test_tabs {
  play_on(first_store, admin => {
    expect admin.script() == sample.low_water()
    expect admin.notes().map(note => note.text) == ["How does she know?", "Keep this."]
    expect admin.notes()[0].topic?.gap == admin.gaps()[0].key()

    tab = admin.open_tab()
    expect tab.texts(css(".gap .why")) == [
      "Nora only learns it later in story time, in scene 5 (The Linen Room). It comes out earlier, in scene 3 (A Christening Mug), but Nora isn't there.",
      "Tom never learns it. It comes out earlier, in scene 2 (The Counting House), but Tom isn't there.",
      "Nora hasn't learned it, so can't tell it. It comes out earlier, in scene 6 (The Night of the Storm), but Nora isn't there.",
    ]

    tab.visit("/plays/{admin.id}/audience")
    expect tab.count(css("tbody b")) == 18
  })
}

test "a scene that was cut in an old play comes back to its places, with its note"
    with scenarios, test_tabs {
  is_dragged = each(false, true)
  play_on(second_store, admin => {
    if is_dragged {
      for next in ["The Reading", "Ashes"] { admin.move(:story, "The Slipway", before: next) }
      scenarios.kill()
      scenarios.start([])
    }

    tab = admin.open_scene("The Linen Room")
    tab.click("Restore The Linen Room")
    expect tab.is_visible("Scene 5 · 6th in story time · Tuesday night")
    expect tab.is_visible("Please keep the mug.")
  })
}

test "an old play's cut scenes come back by the orders that were saved with them" with scenarios {
  titles = each(["The Linen Room", "The Slipway"], ["The Slipway", "The Linen Room"])
  play_on(third_store, admin => {
    expect admin.titles_in(:story)[3..] == ["The Counting House", "Ashes", "The Reading"]
    for title in titles { admin.set_cut(title, false) }
    expect admin.script() == sample.low_water()
  })
}

test "an old play keeps its look-alike names and secrets, and each can still be edited"
    with scenarios {
  play_on(second_store, admin => {
    for name in ["Mr Pryce", "Mr  Pryce", "The audience"] {
      character = admin.character(name)
      change = Edit.of(CharacterDetails(character), CharacterDetails { name, description: "New" })
      _ = admin.client.send(Server.characters.update(admin.id, character.id, change))
      expect admin.character(name).description == "New"
    }

    for title in ["Tom is Walter's son", "Tom is Walter’s son"] {
      (secret, holders) = (admin.secret(title), admin.ids_of(["The audience"]))
      change = Edit.of(SecretDetails(secret), SecretDetails { title, holders })
      _ = admin.client.send(Server.secrets.update(admin.id, secret.id, change))
      expect admin.secret(title).holders == holders
    }

    admin.add_characters(["The vicar"])
    expect admin.add_characters(["Mr   Pryce"]) fails e and e.field == "name"
  })
}
