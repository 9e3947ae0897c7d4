// What a message says that a change did to the gaps, when the play isn't as her screen showed it.
import calls { Edit }
import test_tabs { becomes_true, BrowserTab, css }
import server/scenarios
import ../share/details { SecretDetails }
import ./board { drag }
import ./desk { Desk, sample_play }
import ./main { play }
import ./secrets

fn Desk.let_hold(self, name: Str, title: Str) {
  secret = @secret(title)
  now = SecretDetails { title, holders: secret.holders + @ids_of([name]) }
  _ = @client.send(Server.secrets.update(@id, secret.id, Edit.of(SecretDetails(secret), now)))
}

fn says_on_reconnecting(tab: BrowserTab, message: Str) -> Bool {
  tab.set_network(:ok)
  becomes_true(20s, () => tab.is_visible(message))
}

test "a moment's move doesn't claim a gap that another device has kept open"
    with scenarios, test_tabs {
  play(() => {
    ann = sample_play("ann")
    tab = ann.open_scene("The Counting House")
    tab.click("Move to another scene: Edith reveals “The boatyard is mortgaged”")
    tab.type("Move it to the end of", "Scene 1 · The Wake")
    tab.set_network(:offline)
    tab.click("Move")
    ann.move(:story, "The Slipway", before: "The Wake")
    expect says_on_reconnecting(tab, "Moved to “The Wake”. The gaps are as they were.")
    expect ann.beats_in("The Wake").size == 3 and ann.gaps().size == 3
  })
}

test "a drag doesn't claim a gap that another device has closed" with scenarios, test_tabs {
  play(() => {
    ann = sample_play("ann")
    tab = ann.open_tab()
    tab.set_network(:offline)
    drag(tab, :story, "The Linen Room", by: -1)
    ann.let_hold("Nora", "Tom is Walter's son")
    expect says_on_reconnecting(tab, "Moved “The Linen Room”. The gaps are as they were.")
    expect ann.titles_in(:story)[4] == "The Linen Room" and ann.gaps().size == 2
  })
}

test "a cut isn't blamed for a gap that another device has headed off" with scenarios, test_tabs {
  play(() => {
    ann = sample_play("ann")
    tab = ann.open_scene("The Counting House")
    tab.set_network(:offline)
    tab.click("Cut scene")
    ann.let_hold("Edith", "There is a second will")
    expect says_on_reconnecting(tab, "Cut. The gaps are as they were.")
    expect ann.script().cut.size == 1 and ann.gaps().size == 3
  })
}
