// Taking someone out of a scene in Edit scene, when its entrances, exits, asides or whispers name
// them.
import test_tabs { BrowserTab, css }
import server/scenarios
import ./desk { Desk, sample_play }
import ./main { play }

const box = "dialog .cast-picker label"
const summary = "Cold ham, and no Tom."

// Tom leaves The Wake before Edith reveals the mortgage there.
fn tom_leaves_early() -> Desk {
  ann = sample_play("ann")
  ann.add_direction("The Wake", :exit, ["Tom"])
  ann.transfer("The Counting House", 0, to: "The Wake")
  ann
}

fn Desk.untick(self, scene: Str, names: [Str]) -> BrowserTab {
  tab = @open_scene(scene)
  tab.click("Edit scene")
  tab.type("Summary", summary)
  for name in names { tab.click(css(box, text: name)) }
  tab
}

test "she's asked before an exit is dropped, and declining keeps the play and the form"
    with scenarios, test_tabs {
  play(() => {
    ann = tom_leaves_early()
    (was, tab) = (ann.script(), ann.untick("The Wake", ["Tom"]))
    tab.click("Save")
    expect tab.is_visible("Tom would be dropped from 1 exit.")
    if each(true, false) { tab.click("Keep editing") } else { tab.press("escape") }
    expect ann.script() == was
    expect tab.value("Summary") == summary
    expect tab.texts(css("{box}:has(:checked)")) == ["Edith", "Nora", "Agnes", "Mr Pryce"]

    // She mends her slip.
    tab.click(css(box, text: "Tom"))
    tab.click("Save")
    expect ann.scene("The Wake").summary == summary and ann.beats_in("The Wake").has("Tom exits")
  })
}

test "if she agrees, the scene is saved without him or his exit" with scenarios, test_tabs {
  play(() => {
    ann = tom_leaves_early()
    tab = ann.untick("The Wake", ["Tom"])
    tab.click("Save")
    tab.click("Drop and save")
    expect tab.is_visible(summary) and tab.count(css("dialog")) == 0
    expect ann.scene("The Wake").present == ann.ids_of(["Edith", "Nora", "Agnes", "Mr Pryce"])
    expect ann.beats_in("The Wake").size == 3 and not ann.beats_in("The Wake").has("Tom exits")
  })
}

test "nothing is asked if nobody would be dropped from one" with scenarios, test_tabs {
  play(() => {
    ann = sample_play("ann")
    if each(false, true) { ann.add_direction("The Wake", :exit, ["Nora"]) }
    tab = ann.untick("The Wake", ["Tom"])
    tab.click("Save")
    expect tab.count(css("dialog")) == 0 and ann.scene("The Wake").present.size == 4
  })
}
