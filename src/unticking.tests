// Taking someone out of a scene in Edit scene, when its entrances, exits, asides or whispers name
// them.
import random
import test_tabs { BrowserTab, css }
import server/scenarios
import ./desk { Desk, direction_kinds, othello, sample_play }
import ./main { play }

const box = "dialog .cast-picker label"
const summary = "Cold ham, and no Tom."

// Tom leaves The Wake before Edith reveals the mortgage there.
fn tom_leaves_early() -> Desk {
  ann = sample_play("ann")
  ann.add_direction("The Wake", :exit, ["Tom"])
  ann.transfer("The Counting House", 0, to: "The Wake")
  ann
}

fn Desk.untick(self, scene: Str, names: [Str]) -> BrowserTab {
  tab = @open_scene(scene)
  tab.click("Edit scene")
  tab.type("Summary", summary)
  for name in names { tab.click(css(box, text: name)) }
  tab
}

test "she's asked before an exit is dropped, and declining keeps the play and the form"
    with scenarios, test_tabs {
  play(() => {
    ann = tom_leaves_early()
    (was, tab) = (ann.script(), ann.untick("The Wake", ["Tom"]))
    tab.click("Save")
    expect tab.is_visible("Tom would be dropped from 1 exit.")
    if each(true, false) { tab.click("Keep editing") } else { tab.press("escape") }
    expect ann.script() == was
    expect tab.value("Summary") == summary
    expect tab.texts(css("{box}:has(:checked)")) == ["Edith", "Nora", "Agnes", "Mr Pryce"]

    // She mends her slip.
    tab.click(css(box, text: "Tom"))
    tab.click("Save")
    expect ann.scene("The Wake").summary == summary and ann.beats_in("The Wake").has("Tom exits")
  })
}

test "if she agrees, the scene is saved without him or his exit" with scenarios, test_tabs {
  play(() => {
    ann = tom_leaves_early()
    tab = ann.untick("The Wake", ["Tom"])
    tab.click("Save")
    tab.click("Drop and save")
    expect tab.is_visible(summary) and tab.count(css("dialog")) == 0
    expect ann.scene("The Wake").present == ann.ids_of(["Edith", "Nora", "Agnes", "Mr Pryce"])
    expect ann.beats_in("The Wake").size == 3 and not ann.beats_in("The Wake").has("Tom exits")
  })
}

test "nothing is asked if nobody would be dropped from one" with scenarios, test_tabs {
  play(() => {
    ann = sample_play("ann")
    if each(false, true) { ann.add_direction("The Wake", :exit, ["Nora"]) }
    tab = ann.untick("The Wake", ["Tom"])
    tab.click("Save")
    expect tab.count(css("dialog")) == 0 and ann.scene("The Wake").present.size == 4
  })
}

test "the question counts each kind, for each person who'd be dropped" with scenarios, test_tabs {
  play(() => {
    ann = othello(["Quay"])
    ann.add_direction("Quay", :hidden_entrance, ["Emilia"])
    ann.add_direction("Quay", :entrance, ["Iago", "Emilia"])
    ann.tell("Quay", :aside, by: "Iago", to: ["Emilia"])
    ann.tell("Quay", :whispered, by: "Iago", to: ["Othello", "Emilia"])
    ann.add_direction("Quay", :exit, ["Emilia"])
    tab = ann.untick("Quay", ["Othello", "Emilia"])
    tab.click("Save")
    expect tab.is_visible("Take 2 characters out of this scene?")
    expect tab.is_visible(
      "Othello would be dropped from 1 whisper. Emilia would be dropped from 2 entrances, 1 exit, 1 aside and 1 whisper."
    )

    // A save that's going to be refused drops nobody.
    tab.click("Keep editing")
    tab.click(css(box, text: "Iago"))
    tab.click("Save")
    expect tab.is_visible("Iago has a moment in this scene, so has to be present.")
  })
}

// ## Any unticking, however old her screen is

const cast: List<Text> = ["Iago", "Othello", "Emilia"]

// Adds an entrance, an exit, an aside or a whisper, and counts it for each of those whom it names.
fn Desk.name_some(self, edit rng: random.Rng, edit counts: List<Int>) {
  (first, second, kind) = (rng.below(3), rng.below(3), rng.below(5))
  names: [Str] = [cast[first], cast[second]]
  if kind < 3 {
    @add_direction("Quay", direction_kinds[kind], names)
  } else {
    @tell("Quay", if kind == 3 { :aside } else { :whispered }, by: none, to: names)
  }

  counts[first] += 1
  if second != first { counts[second] += 1 }
}

// Adds up the numbers in the question's sentence about someone.
fn count_for(tab: BrowserTab, name: Str) -> Int {
  sentence = tab.screen().cut_text("{name} would be dropped from ").1 else return 0
  sentence.cut('.').0.words().list().sum(word => word.to_int() else 0)
}

// A run takes seconds in Chromium, so this has a few seeds, and not a generated input.
test "nobody is dropped from anything until she has agreed to a question that counts it"
    with scenarios, test_tabs {
  set_time_limit(5m)
  seed = each(0..12)
  play(() => {
    ann = othello(["Quay"])
    var rng = random.new(seed), counts: List<Int> = [0, 0, 0]
    for _ in 0..seed % 4 { ann.name_some(edit rng, edit counts) }
    leavers = cast[..1 + seed / 4]
    tab = ann.untick("Quay", leavers.map(name => name[..]))

    // Another device names more of them, while her tab is offline.
    tab.set_network(:offline)
    for _ in 0..seed % 3 { ann.name_some(edit rng, edit counts) }
    was = ann.script()

    var agreed: List<Int> = [0, 0, 0]
    for _ in 0..2 {
      if ann.script() != was { break }
      tab.click("Save")
      if tab.is_visible("Drop and save") {
        expect ann.script() == was
        agreed = cast.map(name => count_for(tab, name))
        tab.click("Drop and save")
      }

      tab.set_network(:ok)
      test_tabs.wait(10s)
    }

    expect ann.scene("Quay").present.size == cast.size - leavers.size
    expect agreed == List.filled_by(3, i => if i < leavers.size { counts[i] } else { 0 })
  })
}
