// Opens a store that was written before there were entrances, exits, asides and whispers. In it,
// the admin has started the sample play and left two notes. Never write these files again.
import test_tabs { css }
import server/scenarios { anonymous, checkpoint, TestClient }
import ./account { mailed_code, signed_in }
import ./desk { Desk }
import ./main { play_with }
import ./plays
import ./reset
import ./sample

const head: [u8] = embed "old_store/state.0"
const log: [u8] = embed "old_store/state.1"
const end: [u8] = embed "old_store/state.end"

// A scene doesn't hash passwords as the built server does, so it can't use the saved one.
fn returning_admin() -> TestClient {
  since = checkpoint()
  anonymous().send(Server.reset.send_link("admin@example.com"))
  anonymous().send(Server.reset.set_password(mailed_code("admin", since), "a-password"))
  signed_in("admin")
}

// The sample's own tests have its reasons, its chart and its audience's table in full.
test "an old play opens as the sample does, with its notes" with scenarios, test_tabs {
  play_with([("data/state.0", head), ("data/state.1", log), ("data/state.end", end)], () => {
    client = returning_admin()
    admin = Desk { client, id: client.send(Server.plays.list())[0].id }
    expect admin.script() == sample.low_water()
    expect admin.notes().map(note => note.text) == ["How does she know?", "Keep this."]
    expect admin.notes()[0].topic?.gap == admin.gaps()[0].key()

    tab = admin.open_tab()
    expect tab.texts(css(".gap .why")) == [
      "Nora only learns it later in story time, in scene 5 (The Linen Room). It comes out earlier, in scene 3 (A Christening Mug), but Nora isn't there.",
      "Tom never learns it. It comes out earlier, in scene 2 (The Counting House), but Tom isn't there.",
      "Nora hasn't learned it, so can't tell it. It comes out earlier, in scene 6 (The Night of the Storm), but Nora isn't there.",
    ]

    tab.visit("/plays/{admin.id}/audience")
    expect tab.count(css("tbody b")) == 18
  })
}
