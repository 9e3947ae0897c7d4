// What a screen says while a move is still on its way to the server.
import test_tabs { BrowserTab, css }
import server/scenarios
import ../share/script { Order }
import ./desk { Desk, sample_play }
import ./main { play }
import ./sample { toms_act }
import ./screens { drag, drag_moment }

test "a gap closes as soon as its reveal is shown ahead of it" with scenarios, test_tabs {
  play(() => {
    ann = sample_play("ann")
    ann.add_beat("The Slipway", :revealed, "Tom is Walter's son", by: none)
    tab = ann.open_scene("The Slipway")
    tab.set_network(:late_request(20s))
    drag_moment(tab, 3, by: -2)
    expect tab.texts(css(".beat b"))[0] == "“Tom is Walter's son” comes to light"
    expect tab.texts(css(".has-gap b")) == [toms_act]

    test_tabs.wait(25s)
    expect ann.gaps().size == 2
  })
}

// Whatever a screen says of a move that it shows early, it has to say the same once that's saved.
fn Desk.check_shown_early(self, tab: BrowserTab, parts: Str, move: fn()) {
  was = @script()
  tab.set_network(:late_request(20s))
  move()
  early = tab.texts(css(parts))
  expect @script() == was

  tab.set_network(:ok)
  test_tabs.wait(25s)
  expect @script() != was
  tab.reload()
  expect early == tab.texts(css(parts))
}

test "a scene's screen says the same of any moment's move before it's saved as after"
    with scenarios, test_tabs {
  set_time_limit(5m)
  (from, step) = (each(0..3), each(1, 2))
  play(() => {
    // Nora acts on it, hears it, and acts on it again, so most moves open or close a gap.
    ann = sample_play("ann")
    ann.add_scene("Coda", present: ["Nora"])
    ann.add_beat("Coda", :acted_on, "The boatyard is mortgaged", by: "Nora")
    ann.add_beat("Coda", :revealed, "The boatyard is mortgaged", by: none)
    ann.add_beat("Coda", :acted_on, "The boatyard is mortgaged", by: "Nora")
    tab = ann.open_scene("Coda")
    ann.check_shown_early(tab, ".beat, .opening td, .thread", () => {
      drag_moment(tab, from + 1, by: (from + step) % 3 - from)
    })
  })
}

test "the board says the same of a scene's move before it's saved as after"
    with scenarios, test_tabs {
  set_time_limit(5m)
  (order, by) = (each(Order.performance, Order.story), each(-2, 3))
  play(() => {
    ann = sample_play("ann")
    tab = ann.open_tab()
    ann.check_shown_early(tab, ".tile, .gap", () => drag(tab, order, "The Slipway", by: by))
  })
}

test "her own move of a moment doesn't stop her deleting its scene" with scenarios, test_tabs {
  play(() => {
    tab = sample_play("ann").open_scene("The Slipway")
    tab.click("Cut scene")
    tab.set_network(:late_request(2s))
    drag_moment(tab, 1, by: 1)
    tab.set_network(:ok)
    test_tabs.wait(5s)
    tab.click("Delete for good")
    tab.click("Delete")
    expect tab.count(css(".story li")) == 7
  })
}

test "a scene's screen says the same of an exit's move before it's saved as after"
    with scenarios, test_tabs {
  set_time_limit(5m)
  play(() => {
    ann = sample_play("ann")
    ann.add_direction("The Linen Room", :exit, ["Nora", "Agnes"])
    tab = ann.open_scene("The Linen Room")
    ann.check_shown_early(tab, ".beat", () => drag_moment(tab, 2, by: -1))
    expect tab.texts(css(".hearing")) == ["Aloud. Heard by the audience. Missed by Nora and Agnes."]
  })
}
