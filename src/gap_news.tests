// What a message says that a change did to the gaps, when the play isn't as her screen showed it.
import calls { Edit }
import random
import test_tabs { becomes_true, BrowserTab, css }
import server/scenarios
import ../share/details { SecretDetails }
import ../share/plain_reader
import ../share/script { Script }
import ./desk { Desk, sample_play }
import ./main { play }
import ./sample { ediths_reveal, pryces_reveal }
import ./screens { drag, pick_scene_for }
import ./secrets

fn Desk.let_hold(self, name: Str, title: Str) {
  secret = @secret(title)
  now = SecretDetails { title, holders: secret.holders + @ids_of([name]) }
  _ = @client.send(Server.secrets.update(@id, secret.id, Edit.of(SecretDetails(secret), now)))
}

fn says_on_reconnecting(tab: BrowserTab, message: Str) -> Bool {
  tab.set_network(:ok)
  becomes_true(20s, () => tab.is_visible(message))
}

test "a moment's move doesn't claim a gap that another device has kept open"
    with scenarios, test_tabs {
  play(() => {
    ann = sample_play("ann")
    tab = ann.open_scene("The Counting House")
    pick_scene_for(tab, ediths_reveal, to: "Scene 1 · The Wake")
    tab.set_network(:offline)
    tab.click("Move")
    ann.move(:story, "The Slipway", before: "The Wake")
    expect says_on_reconnecting(tab, "Moved to “The Wake”. The gaps are as they were.")
    expect ann.beats_in("The Wake").size == 3 and ann.gaps().size == 3
  })
}

test "a drag doesn't claim a gap that another device has closed" with scenarios, test_tabs {
  play(() => {
    ann = sample_play("ann")
    tab = ann.open_tab()
    tab.set_network(:offline)
    drag(tab, :story, "The Linen Room", by: -1)
    ann.let_hold("Nora", "Tom is Walter's son")
    expect says_on_reconnecting(tab, "Moved “The Linen Room”. The gaps are as they were.")
    expect ann.titles_in(:story)[4] == "The Linen Room" and ann.gaps().size == 2
  })
}

test "a cut isn't blamed for a gap that another device has headed off" with scenarios, test_tabs {
  play(() => {
    ann = sample_play("ann")
    tab = ann.open_scene("The Counting House")
    tab.set_network(:offline)
    tab.click("Cut scene")
    ann.let_hold("Edith", "There is a second will")
    expect says_on_reconnecting(tab, "Cut. The gaps are as they were.")
    expect ann.script().cuttings.size == 1 and ann.gaps().size == 3
  })
}

// ## Any change, after any others

table Change | message_opening: Str {
  transfer   | "Moved to “The Reading”."
  drag       | "Moved “A Christening Mug”."
  cut        | "Cut."
  restore    | "Restored."
}

// Returns the tab, which is offline with the change unsent.
fn Desk.make_offline(self, change: Change) -> BrowserTab {
  if change is :restore { @set_cut("The Counting House", true) }
  tab = if change is :drag { @open_tab() } else { @open_scene("The Counting House") }
  if change is :transfer {
    pick_scene_for(tab, pryces_reveal, to: "Scene 8 · The Reading")
  }

  tab.set_network(:offline)
  match change {
    :transfer => tab.click("Move")
    :drag => drag(tab, :story, "A Christening Mug", by: 5)
    :cut => tab.click("Cut scene")
    :restore => tab.click("Restore The Counting House")
  }

  tab
}

// Shuffles story time, gives someone a secret, and may cut or restore the scene that she's at.
fn Desk.meddle(self, edit rng: random.Rng) {
  Script { scenes, secrets, characters, cuttings, .. } = @script()
  for _ in 0..4 {
    @move(:story, scenes[rng.below(8)].title, before: scenes[rng.below(8)].title)
  }

  @let_hold(characters[rng.below(6)].name, secrets[rng.below(4)].title)
  if rng.below(4) == 0 { @set_cut("The Counting House", cuttings.is_empty()) }
}

fn plain_news(before: Script, after: Script) -> Text {
  (was, now) = (plain_reader.gap_ids(before), plain_reader.gap_ids(after))
  (closed, opened) = (was.count(id => not now.has(id)), now.count(id => not was.has(id)))
  if closed + opened == 0 { return "The gaps are as they were." }
  if closed == 0 { return "That opens {opened.with_noun("gap", "gaps")}." }
  "That closes {closed.with_noun("gap", "gaps")}{if opened > 0 { " and opens {opened}" } else { "" }}."
}

// A run takes seconds in Chromium, so this has a few seeds, and not a generated input.
test "each message says what its own change did to the saved play" with scenarios, test_tabs {
  set_time_limit(5m)
  seed = each(0..16)
  play(() => {
    ann = sample_play("ann")
    change = Change.all[seed % Change.all.size]
    (tab, opening) = (ann.make_offline(change), change.message_opening)
    var rng = random.new(seed)
    ann.meddle(edit rng)
    before = ann.script()
    tab.set_network(:ok)
    expect becomes_true(20s, () => tab.has_text(css("body"), "{opening} T"))
    expect tab.is_visible("{opening} {plain_news(before, ann.script())}")
  })
}
