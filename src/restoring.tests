// Restoring a cut scene, and where it comes back. old_plays.tests restores those that were cut
// under an earlier release.
import test_tabs { css }
import server/scenarios { kill, start }
import ../share/details { SceneDetails }
import ../share/script { Order, SceneId, Script }
import ./desk { play_of, sample_play }
import ./main { play }
import ./notes
import ./sample
import ./sample { noras_reveal }
import ./scenes { add_scene, cut_or_restore, delete_scene, move_scene }
import ./screens { drag }

test "a restored scene comes back to its places with its notes" with scenarios, test_tabs {
  play(() => {
    ann = sample_play("ann")
    bo = ann.adviser("bo")
    bo.client.send(Server.notes.add(bo.id, bo.scene("A Christening Mug").id, none, "Lovely."))
    (was, tab) = (ann.script(), ann.open_scene("A Christening Mug"))
    for target in ["Cut scene", "Scenes", "Restore A Christening Mug"] { tab.click(target) }
    expect tab.is_visible("Restored. That closes 2 gaps.")
    expect ann.script() == was and ann.notes().size == 1
  })
}

test "a scene comes back to its places after its neighbor is dragged away and back"
    with scenarios, test_tabs {
  set_time_limit(2m)
  (order, step) = (each(Order.story, Order.performance), each(1, -1))
  play(() => {
    ann = sample_play("ann")
    ann.set_cut("The Linen Room", true)
    tab = ann.open_tab()
    for by in [step, -step] { drag(tab, order, "The Slipway", by: by) }
    tab.click("Restore The Linen Room")
    expect tab.is_visible("Restored. That closes 1 gap.") and tab.is_visible("3 gaps")
    expect ann.open_scene("The Linen Room")
      .is_visible("Scene 5 · 6th in story time · Tuesday night")
    expect ann.script() == sample.low_water()
  })
}

test "two cut scenes come back in order after a restart, whichever is restored first"
    with scenarios {
  titles = each(["The Linen Room", "The Slipway"], ["The Slipway", "The Linen Room"])
  play(() => {
    ann = sample_play("ann")
    ann.set_cut("The Linen Room", true)
    for next in ["The Reading", "Ashes"] { ann.move(:story, "The Slipway", before: next) }
    ann.set_cut("The Slipway", true)
    kill()
    start([])
    for title in titles { ann.set_cut(title, false) }
    expect ann.script() == sample.low_water()
  })
}

test "a restored scene doesn't follow a neighbor that has gone, or mind a new scene"
    with scenarios {
  (moved, next, follows) = each(
    ("The Slipway", "A Christening Mug", "The Counting House"),
    ("The Reading", "A Christening Mug", "The Slipway"),
    ("Coda", "The Slipway", "The Slipway"),
  )

  play(() => {
    ann = sample_play("ann")
    ann.set_cut("The Linen Room", true)
    if moved == "Coda" { ann.add_scene("Coda") }
    ann.move(:story, moved, before: next)
    ann.set_cut("The Linen Room", false)
    expect ann.titles_in(:story).join(", ").contains("{follows}, The Linen Room, Ashes")
  })
}

test "where no place fits, a restored scene stays on its side of the one that wasn't dragged"
    with scenarios, test_tabs {
  (title, by, news, middle) = each(
    ("Ashes", -1, "That closes 1 gap.", ["Ashes", "The Slipway", "The Linen Room"]),
    ("The Slipway", 1, "That closes 2 gaps.", ["The Linen Room", "Ashes", "The Slipway"]),
  )

  play(() => {
    ann = sample_play("ann")
    ann.set_cut("The Linen Room", true)
    tab = ann.open_tab()
    drag(tab, :story, title, by: by)
    tab.click("Restore The Linen Room")
    expect tab.is_visible("Restored. {news}")
    expect ann.titles_in(:story)[3..].join(", ")
      == "The Counting House, {middle.join(", ")}, The Reading"
  })
}

test "a scene comes back to its places when its neighbor has been deleted, even after a restart"
    with scenarios, test_tabs {
  play(() => {
    ann = sample_play("ann")
    ann.set_cut("The Linen Room", true)
    ann.cut_and_delete("The Slipway")
    kill()
    start([])
    tab = ann.open_tab()
    tab.click("Restore The Linen Room")
    expect tab.is_visible("Restored. That closes 1 gap.")
    expect tab.texts(css(".gap :is(.where, h3)")) == ["Scene 6 · Ashes", noras_reveal]
    expect ann.open_scene("The Linen Room")
      .is_visible("Scene 4 · 5th in story time · Tuesday night")
  })
}

test "two cut scenes come back on the same side of a scene that was added between the cuts"
    with scenarios {
  titles = each(["The Linen Room", "The Slipway"], ["The Slipway", "The Linen Room"])
  play(() => {
    ann = sample_play("ann")
    ann.set_cut("The Linen Room", true)
    ann.add_scene("Coda")
    ann.move(:story, "Coda", before: "The Slipway")
    ann.set_cut("The Slipway", true)
    for next in ["The Reading", "Ashes"] { ann.move(:story, "Coda", before: next) }
    for title in titles { ann.set_cut(title, false) }
    expect ann.titles_in(:story)[4..8] == ["Coda", "The Slipway", "The Linen Room", "Ashes"]
  })
}

test "an older cut scene doesn't come back where it would turn two newer scenes round"
    with scenarios {
  play(() => {
    ann = play_of(["Dawn", "Old"])
    ann.set_cut("Old", true)
    for title in ["Noon", "Dusk"] { ann.add_scene(title) }
    ann.set_cut("Noon", true)
    ann.move(:story, "Dusk", before: "Dawn")
    ann.move(:story, "Dawn", before: "Dusk")
    for (title, is_cut) in [("Old", false), ("Dusk", true), ("Noon", false), ("Dusk", false)] {
      ann.set_cut(title, is_cut)
    }

    expect ann.titles_in(:story) == ["Dawn", "Old", "Noon", "Dusk"]
  })
}

test "Undo still gives back the old order if a scene is restored first" with scenarios, test_tabs {
  (title, by) = each(("The Slipway", 1), ("Ashes", -1))
  play(() => {
    ann = sample_play("ann")
    ann.set_cut("The Linen Room", true)
    tab = ann.open_tab()
    drag(tab, :story, title, by: by)
    ann.set_cut("The Linen Room", false)
    tab.click("Undo")
    expect ann.script() == sample.low_water()
  })
}

// ## Any run of changes
// These edit a script with no server, so that they can try many runs. They go by what she can see,
// which is the order of the scenes that are in the play.

// Picks one of however many there are.
type Pick = Int where 0 <= it < 12

fn picked(ids: [SceneId], pick: Pick) -> SceneId? { ids.get(pick % max(ids.size, 1)) }

fn five_scenes() -> Script {
  var script = Script { title: "Five" }
  for _ in 0..5 {
    _ = add_scene(edit script, SceneDetails { title: "A scene" })
  }

  script.story = [2, 0, 4, 1, 3].map(place => script.performance[place])
  script
}

fn drag_picked(edit script: Script, order: Order, from: Pick, to: Pick) {
  shown = script.playing_in(order)
  id = picked(shown, from) else return
  move_scene(edit script, order, id, shown.get(to % (shown.size + 1)))
}

// How many of the scenes in `was` are on the other side of `id` in `now`.
fn crossings(was: [SceneId], now: [SceneId], id: SceneId) -> Int {
  (then, here) = (was.find(id) else never, now.find(id) else never)
  was[..then].count(other => now[here..].has(other))
    + was[then + 1..].count(other => now[..here].has(other))
}

type Rewrite = drag(Order, Pick, Pick) | cut(Pick) | restore(Pick) | delete(Pick) | add

test "a restored scene has the others on their old sides of it, or as many as any place would" (
  steps: [Rewrite; 40],
) {
  var script = five_scenes(), when_cut = Map<SceneId, Script>()
  for step in steps {
    was = copy script
    match step {
      :drag(order, from, to) => drag_picked(edit script, order, from, to)
      :add => _ = add_scene(edit script, SceneDetails { title: "A new scene" })
      :delete(pick) => delete_scene(edit script, picked(was.cut_ids(), pick) else continue)
      :cut(pick) => {
        id = picked(was.story, pick) else continue
        if not was.is_cut(id) { when_cut[id] = was }  // Another device may cut it again.
        cut_or_restore(edit script, id, true)
      }
      :restore(pick) => {
        id = picked(was.cut_ids(), pick) else continue
        cut_or_restore(edit script, id, false)
        for order in Order.all {
          then = (when_cut.get(id) else never).playing_in(order)
          (others, now) = (was.playing_in(order), script.playing_in(order))
          expect now.filter(other => other != id) == others
          for place in 0..=others.size {
            elsewhere = others[..place] + [id] + others[place..]
            expect crossings(then, now, id) <= crossings(then, elsewhere, id)
          }
        }
      }
    }
  }
}

// Some drags, and then as many as it takes to put the scenes back.
fn detour(edit script: Script, order: Order, drags: [(Pick, Pick)]) {
  was = script.playing_in(order)
  for (from, to) in drags { drag_picked(edit script, order, from, to) }
  for place, id in was {
    intruder = script.playing_in(order)[place]
    if intruder != id { move_scene(edit script, order, id, intruder) }
  }
}

type Trial = cut(Pick) | restore(Pick) | detour(Order, [(Pick, Pick); 3]) | insert(Order, Pick)

// A scene that's inserted is added, and dragged to its place at once.
test "cutting and restoring leave both orders as they were, however the others were put back" (
  steps: [Trial; 40],
) {
  var script = five_scenes(), seen_in_order = Set<(Order, SceneId, SceneId)>()
  for step in steps {
    for order in Order.all {
      shown = script.playing_in(order)
      for place, later in shown {
        for earlier in shown[..place] {
          expect not seen_in_order.has((order, later, earlier))
          seen_in_order.add((order, earlier, later))
        }
      }
    }

    match step {
      :cut(pick) => cut_or_restore(edit script, picked(script.story, pick) else never, true)
      :restore(pick) =>
        cut_or_restore(edit script, picked(script.cut_ids(), pick) else continue, false)
      :detour(order, drags) => detour(edit script, order, drags)
      :insert(order, pick) => {
        next = picked(script.playing_in(order), pick)
        id = add_scene(edit script, SceneDetails { title: "A new scene" })
        move_scene(edit script, order, id, next)
      }
    }
  }
}
