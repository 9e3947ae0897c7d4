// Where a cut scene comes back, when the others have been moved meanwhile.
import test_tabs
import server/scenarios { kill, start }
import ../share/script { Order }
import ./desk { play_of, sample_play }
import ./main { play }
import ./sample
import ./screens { drag }

test "a scene comes back to its places after its neighbor is dragged away and back"
    with scenarios, test_tabs {
  set_time_limit(2m)
  (order, step) = (each(Order.story, Order.performance), each(1, -1))
  play(() => {
    ann = sample_play("ann")
    ann.set_cut("The Linen Room", true)
    tab = ann.open_tab()
    for by in [step, -step] { drag(tab, order, "The Slipway", by: by) }
    tab.click("Restore The Linen Room")
    expect tab.is_visible("Restored. That closes 1 gap.") and tab.is_visible("3 gaps")
    expect ann.open_scene("The Linen Room")
      .is_visible("Scene 5 · 6th in story time · Tuesday night")
    expect ann.script() == sample.low_water()
  })
}

test "two cut scenes come back in order after a restart, whichever is restored first"
    with scenarios {
  titles = each(["The Linen Room", "The Slipway"], ["The Slipway", "The Linen Room"])
  play(() => {
    ann = sample_play("ann")
    ann.set_cut("The Linen Room", true)
    for next in ["The Reading", "Ashes"] { ann.move(:story, "The Slipway", before: next) }
    ann.set_cut("The Slipway", true)
    kill()
    start([])
    for title in titles { ann.set_cut(title, false) }
    expect ann.script() == sample.low_water()
  })
}

test "a restored scene doesn't follow a neighbor that has gone, or mind a new scene"
    with scenarios {
  (moved, next, follows) = each(
    ("The Slipway", "A Christening Mug", "The Counting House"),
    ("The Reading", "A Christening Mug", "The Slipway"),
    ("Coda", "The Slipway", "The Slipway"),
  )

  play(() => {
    ann = sample_play("ann")
    ann.set_cut("The Linen Room", true)
    if moved == "Coda" { ann.add_scene("Coda") }
    ann.move(:story, moved, before: next)
    ann.set_cut("The Linen Room", false)
    expect ann.titles_in(:story).join(", ").contains("{follows}, The Linen Room, Ashes")
  })
}

test "two cut scenes come back on the same side of a scene that was added between the cuts"
    with scenarios {
  titles = each(["The Linen Room", "The Slipway"], ["The Slipway", "The Linen Room"])
  play(() => {
    ann = sample_play("ann")
    ann.set_cut("The Linen Room", true)
    ann.add_scene("Coda")
    ann.move(:story, "Coda", before: "The Slipway")
    ann.set_cut("The Slipway", true)
    for next in ["The Reading", "Ashes"] { ann.move(:story, "Coda", before: next) }
    for title in titles { ann.set_cut(title, false) }
    expect ann.titles_in(:story)[4..8] == ["Coda", "The Slipway", "The Linen Room", "Ashes"]
  })
}

test "an older cut scene doesn't come back where it would turn two newer scenes round"
    with scenarios {
  play(() => {
    ann = play_of(["Dawn", "Old"])
    ann.set_cut("Old", true)
    for title in ["Noon", "Dusk"] { ann.add_scene(title) }
    ann.set_cut("Noon", true)
    ann.move(:story, "Dusk", before: "Dawn")
    ann.move(:story, "Dawn", before: "Dusk")
    for (title, is_cut) in [("Old", false), ("Dusk", true), ("Noon", false), ("Dusk", false)] {
      ann.set_cut(title, is_cut)
    }

    expect ann.titles_in(:story) == ["Dawn", "Old", "Noon", "Dusk"]
  })
}

test "Undo still gives back the old order if a scene is restored first" with scenarios, test_tabs {
  (title, by) = each(("The Slipway", 1), ("Ashes", -1))
  play(() => {
    ann = sample_play("ann")
    ann.set_cut("The Linen Room", true)
    tab = ann.open_tab()
    drag(tab, :story, title, by: by)
    ann.set_cut("The Linen Room", false)
    tab.click("Undo")
    expect ann.script() == sample.low_water()
  })
}
