// The sample's gaps, as the page shows them. The answers were worked out by hand.
import test_tabs { BrowserTab, css }
import server/scenarios
import ./beats
import ./desk { sample_play }
import ./main { play }
import ./sample { agnes_act, noras_act, noras_reveal, toms_act }
import ./screens { carry, drag }

fn gaps_on(tab: BrowserTab) -> List<Text> { tab.texts(css(".gap h3")) }

test "each gap is listed with its scene and its reason" with scenarios, test_tabs {
  play(() => {
    tab = sample_play("ann").open_tab()
    expect tab.is_visible("3 gaps") and gaps_on(tab) == [noras_act, toms_act, noras_reveal]
    expect tab.texts(css(".gap .where"))
      == ["Scene 4 · The Slipway", "Scene 4 · The Slipway", "Scene 7 · Ashes"]
    expect tab.texts(css(".gap .why")) == [
      "Nora only learns it later in story time, in scene 5 (The Linen Room). It comes out earlier, in scene 3 (A Christening Mug), but Nora isn't there.",
      "Tom never learns it. It comes out earlier, in scene 2 (The Counting House), but Tom isn't there.",
      "Nora hasn't learned it, so can't tell it. It comes out earlier, in scene 6 (The Night of the Storm), but Nora isn't there.",
    ]

    expect tab.texts(css(".story .badge")) == ["2 gaps", "1 gap"]
    tab.click("Scene 7 · Ashes")
    expect tab.texts(css(".has-gap b")) == [noras_reveal]
  })
}

test "the gaps follow a scene while it's carried, and a move says what it did"
    with scenarios, test_tabs {
  play(() => {
    tab = sample_play("ann").open_tab()
    carry(tab, :story, "The Linen Room", by: -1)
    expect gaps_on(tab) == [toms_act, noras_reveal]
    tab.press("escape")
    expect gaps_on(tab) == [noras_act, toms_act, noras_reveal]

    drag(tab, :story, "The Linen Room", by: -1)
    expect gaps_on(tab) == [toms_act, noras_reveal]
    expect tab.is_visible("Moved “The Linen Room”. That closes 1 gap.")

    drag(tab, :story, "The Wake", by: -2)
    expect gaps_on(tab) == [agnes_act, toms_act, noras_reveal]
    expect tab.is_visible("Moved “The Wake”. That opens 1 gap.")
  })
}

test "a move in the performance changes no gap, but can change which is performed first"
    with scenarios, test_tabs {
  play(() => {
    ann = sample_play("ann")
    tab = ann.open_tab()
    ann.move(:performance, "Ashes", before: "The Wake")
    expect test_tabs.becomes_true(5s, () => tab.is_visible("Scene 1 · Ashes"))
    expect gaps_on(tab) == [noras_act, toms_act, noras_reveal]
    tab.click(css(".gaps button", text: "Performance"))
    expect gaps_on(tab) == [noras_reveal, noras_act, toms_act]
  })
}

test "bringing characters into the right scenes leaves no gaps" with scenarios, test_tabs {
  play(() => {
    ann = sample_play("ann")
    for (title, name) in [
      ("A Christening Mug", "Nora"),
      ("The Counting House", "Tom"),
      ("The Night of the Storm", "Nora"),
    ] {
      tab = ann.open_scene(title)
      tab.click("Edit scene")
      tab.click(css("dialog label", text: name))
      tab.click("Save")
    }

    expect ann.open_tab().is_visible("No gaps")
  })
}

test "a secret that's revealed too late in the same scene is explained" with scenarios, test_tabs {
  play(() => {
    ann = sample_play("ann")
    ann.add_beat("The Slipway", :revealed, "Tom is Walter's son", by: none)
    why = ann.open_scene("The Slipway").texts(css(".why"))[0]
    expect why.contains("Nora only learns it later in this scene.")
  })
}

test "a gap points to the nearest reveal that was missed" with scenarios, test_tabs {
  play(() => {
    ann = sample_play("ann")
    ann.add_beat("The Reading", :acted_on, "Tom is Walter's son", by: "Tom")
    [_, nora_tells, _, tom_acts] = ann.scene("The Reading").beats else never
    ann.client.send(
      Server.beats.move(ann.id, ann.scene("The Reading").id, tom_acts.id, nora_tells.id)
    )
    why = ann.open_scene("The Reading").texts(css(".why"))[0]
    expect why.ends_with("It comes out earlier, in scene 5 (The Linen Room), but Tom isn't there.")
  })
}

test "a move that closes some gaps and opens others counts both" with scenarios, test_tabs {
  play(() => {
    // Nora hears of Tom's father before The Slipway, but Agnes tells it before she has learned it.
    ann = sample_play("ann")
    ann.add_beat("The Slipway", :acted_on, "Tom is Walter's son", by: "Nora")
    tab = ann.open_tab()
    drag(tab, :story, "The Linen Room", by: -5)
    expect tab.is_visible("Moved “The Linen Room”. That closes 2 gaps and opens 1.")
  })
}
