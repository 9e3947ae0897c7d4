// The example in README.md, step by step. Change them together.
import test_tabs { css, open_tab }
import server/scenarios
import ./main { play }
import ./sample { noras_act, noras_reveal, toms_act }
import ./users { join_by_form }

test "a newcomer joins, reads the sample's three gaps, and mends one by a drag"
    with scenarios, test_tabs {
  play(() => {
    tab = open_tab("/")
    join_by_form(tab, "ann")
    tab.click("Try the sample play")
    expect tab.texts(css(".timeline h2")) == ["Performance", "Story time"]
    expect tab.texts(css(".gap :is(.where, h3)")).chunks(2).map(gap => gap.join(": ")) == [
      "Scene 4 · The Slipway: {noras_act}",
      "Scene 4 · The Slipway: {toms_act}",
      "Scene 7 · Ashes: {noras_reveal}",
    ]

    expect tab.texts(css(".gap .why")).map(reason => Text(reason.cut('.').0)) == [
      "Nora only learns it later in story time, in scene 5 (The Linen Room)",
      "Tom never learns it",
      "Nora hasn't learned it, so can't tell it",
    ]

    tab.drag(css(".story li", showing: "The Linen Room"), css(".story li", showing: "The Slipway"))
    expect tab.is_visible("Moved “The Linen Room”. That closes 1 gap.")
    expect tab.texts(css(".gap h3")) == [toms_act, noras_reveal]
  })
}
