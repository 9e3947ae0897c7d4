import tasks
import test_tabs { css }
import server/scenarios { kill, start }
import ./desk { empty_play, one_day }
import ./main { play }

test "a move changes one order, and lasts through a restart" with scenarios {
  play(() => {
    ann = one_day()
    ann.move(:story, "Dusk", before: "Dawn")
    ann.move(:performance, "Dawn", before: none)
    kill()
    start([])
    expect ann.titles_in(:story) == ["Dusk", "Dawn", "Noon"]
    expect ann.titles_in(:performance) == ["Noon", "Dusk", "Dawn"]
  })
}

test "changes that are sent at the same time are all kept" with scenarios {
  play(() => {
    ann = one_day()
    (dawn, dusk) = (ann.scene("Dawn").id, ann.scene("Dusk").id)
    simulate(only: [], () => {
      _ = tasks.map_index(3, device => match device {
        0 => ann.client.post_call(Server.scenes.move(ann.id, :story, dusk, dawn))
        1 => ann.client.post_call(Server.scenes.move(ann.id, :performance, dusk, dawn))
        else => ann.client.post_call(Server.scenes.add(ann.id, SceneDetails { title: "Night" }))
      })
    })

    expect ann.titles_in(:story) == ["Dusk", "Dawn", "Noon", "Night"]
    expect ann.titles_in(:performance) == ["Dusk", "Dawn", "Noon", "Night"]
  })
}

test "a move that names a scene which isn't there is refused" with scenarios {
  play(() => {
    ann = one_day()
    (dawn, gone) = (ann.scene("Dawn").id, SceneId(99))
    expect ann.client.send(Server.scenes.move(ann.id, :story, gone, dawn)) fails e
      and e.message == "That scene has been deleted."
    expect ann.client.send(Server.scenes.move(ann.id, :story, dawn, gone)) fails e
      and e.message.contains("in front of has been deleted")
  })
}

test "a character who is removed leaves their scenes" with scenarios {
  play(() => {
    ann = empty_play("ann")
    ann.add_characters(["Nora", "Tom"])
    ann.add_scene("Dawn", present: ["Nora", "Tom"])
    ann.remove_character("Nora")
    expect ann.scene("Dawn").present == ann.ids_of(["Tom"])
  })
}

test "a scene's screen gives both of its places, and leads through the performance"
    with scenarios, test_tabs {
  play(() => {
    ann = one_day()
    ann.move(:story, "Dawn", before: none)
    tab = ann.open_scene("Dawn")
    expect tab.is_visible("Scene 1 · 3rd in story time") and not tab.is_visible("Previous")
    tab.click("Next")
    expect tab.texts(css("h1")) == ["Noon"] and tab.is_visible("Scene 2 · 1st in story time")
  })
}

test "an edit doesn't overwrite one from another device unless she says so"
    with scenarios, test_tabs {
  play(() => {
    ann = one_day()
    (laptop, phone) = (ann.open_scene("Dawn"), ann.open_scene("Dawn", browser: "phone"))
    for (tab, title) in [(laptop, "Sunrise"), (phone, "Daybreak")] {
      tab.click("Edit scene")
      tab.type("Title", title)
    }

    laptop.click("Save")
    phone.click("Save")
    expect phone.has_text(css("dialog"), "This changed to “Sunrise” while you were editing")
    expect ann.titles_in(:story)[0] == "Sunrise"
    phone.click("Keep mine")
    phone.click("Save")
    expect ann.titles_in(:story)[0] == "Daybreak"
  })
}

// ## Cutting and restoring
// These go by what she can see, which is the order of the scenes that are in the play.

// Picks one of however many there are.
type Pick = Int where 0 <= it < 12

fn picked(ids: [SceneId], pick: Pick) -> SceneId? { ids.get(pick % max(ids.size, 1)) }

fn five_scenes() -> Script {
  var script = Script { title: "Five" }
  for _ in 0..5 {
    _ = add_scene(edit script, SceneDetails { title: "A scene" })
  }

  script.story = [2, 0, 4, 1, 3].map(place => script.performance[place])
  script
}

fn drag(edit script: Script, order: Order, from: Pick, to: Pick) {
  shown = script.playing_in(order)
  id = picked(shown, from) else return
  move_scene(edit script, order, id, shown.get(to % (shown.size + 1)))
}

// How many of the scenes in `was` are on the other side of `id` in `now`.
fn crossings(was: [SceneId], now: [SceneId], id: SceneId) -> Int {
  (then, here) = (was.find(id) else never, now.find(id) else never)
  was[..then].count(other => now[here..].has(other))
    + was[then + 1..].count(other => now[..here].has(other))
}

type Rewrite = drag(Order, Pick, Pick) | cut(Pick) | restore(Pick) | delete(Pick) | add

test "a restored scene has the others on their old sides of it, or as many as any place would" (
  steps: [Rewrite; 40],
) {
  var script = five_scenes(), when_cut = Map<SceneId, Script>()
  for step in steps {
    was = copy script
    match step {
      :drag(order, from, to) => drag(edit script, order, from, to)
      :add => _ = add_scene(edit script, SceneDetails { title: "A new scene" })
      :delete(pick) => delete_scene(edit script, picked(was.cut, pick) else continue)
      :cut(pick) => {
        id = picked(was.story, pick) else continue
        if not was.cut.has(id) { when_cut[id] = was }  // Another device may cut it again.
        cut_or_restore(edit script, id, true)
      }
      :restore(pick) => {
        id = picked(was.cut, pick) else continue
        cut_or_restore(edit script, id, false)
        for order in Order.all {
          then = (when_cut.get(id) else never).playing_in(order)
          (others, now) = (was.playing_in(order), script.playing_in(order))
          expect now.filter(other => other != id) == others
          for place in 0..=others.size {
            elsewhere = others[..place] + [id] + others[place..]
            expect crossings(then, now, id) <= crossings(then, elsewhere, id)
          }
        }
      }
    }
  }
}

// Some drags, and then as many as it takes to put the scenes back.
fn detour(edit script: Script, order: Order, drags: [(Pick, Pick)]) {
  was = script.playing_in(order)
  for (from, to) in drags { drag(edit script, order, from, to) }
  for place, id in was {
    intruder = script.playing_in(order)[place]
    if intruder != id { move_scene(edit script, order, id, intruder) }
  }
}

type Trial = cut(Pick) | restore(Pick) | detour(Order, [(Pick, Pick); 3]) | insert(Order, Pick)

// A scene that's inserted is added, and dragged to its place at once.
test "cutting and restoring leave both orders as they were, however the others were put back" (
  steps: [Trial; 40],
) {
  var script = five_scenes(), seen_in_order = Set<(Order, SceneId, SceneId)>()
  for step in steps {
    for order in Order.all {
      shown = script.playing_in(order)
      for place, later in shown {
        for earlier in shown[..place] {
          expect not seen_in_order.has((order, later, earlier))
          seen_in_order.add((order, earlier, later))
        }
      }
    }

    match step {
      :cut(pick) => cut_or_restore(edit script, picked(script.story, pick) else never, true)
      :restore(pick) => cut_or_restore(edit script, picked(script.cut, pick) else continue, false)
      :detour(order, drags) => detour(edit script, order, drags)
      :insert(order, pick) => {
        next = picked(script.playing_in(order), pick)
        id = add_scene(edit script, SceneDetails { title: "A new scene" })
        move_scene(edit script, order, id, next)
      }
    }
  }
}
