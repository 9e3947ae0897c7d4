// Undoing a scene's move, when the play may have changed since.
import random
import test_tabs { BrowserTab, css }
import server/scenarios
import ../share/script { Order }
import ./desk { Desk, play_of, sample_play }
import ./main { play }
import ./screens { drag }

fn five_scenes() -> Desk {
  play_of(["Scene A", "Scene B", "Scene C", "Scene D", "Scene E"])
}

fn Desk.letters_in(self, order: Order) -> Text { @titles_in(order).join("").replace("Scene ", "") }

test "Undo puts a scene back on its own side of one that's cut" with scenarios, test_tabs {
  play(() => {
    (ann, order) = (five_scenes(), each(Order.performance, Order.story))
    ann.set_cut("Scene C", true)
    (was, tab) = (ann.script(), ann.open_tab())
    drag(tab, order, each("Scene B", "Scene D"), by: each(-1, 1))
    expect ann.script() != was
    tab.click("Undo")
    expect ann.script() == was
  })
}

test "Undo doesn't follow a neighbor that has been moved since" with scenarios, test_tabs {
  play(() => {
    ann = five_scenes()
    tab = ann.open_tab()
    drag(tab, :story, "Scene B", by: 2)
    ann.move(:story, "Scene C", before: none)
    expect ann.letters_in(:story) == "ADBEC"
    tab.click("Undo")
    expect ann.letters_in(:story) == "ABDEC" and ann.letters_in(:performance) == "ABCDE"
  })
}

test "where no place fits, Undo takes the first of the best, and not the nearest"
    with scenarios, test_tabs {
  play(() => {
    ann = sample_play("ann")
    tab = ann.open_tab()
    drag(tab, :story, "The Linen Room", by: 2)
    ann.move(:story, "Ashes", before: "The Slipway")
    tab.click("Undo")
    expect ann.titles_in(:story)[3..]
      == ["The Counting House", "The Linen Room", "Ashes", "The Slipway", "The Reading"]
  })
}

test "Undo still works if the neighbor has been deleted" with scenarios, test_tabs {
  play(() => {
    ann = five_scenes()
    tab = ann.open_tab()
    drag(tab, :story, "Scene B", by: 3)
    ann.cut_and_delete("Scene C")
    tab.click("Undo")
    expect ann.letters_in(:story) == "ABDE"
  })
}

test "Undo leaves a scene that's been added since in last place" with scenarios, test_tabs {
  play(() => {
    ann = five_scenes()
    tab = ann.open_tab()
    drag(tab, :performance, "Scene E", by: -2)
    ann.add_scene("Scene F")
    tab.click("Undo")
    expect ann.letters_in(:performance) == "ABCDEF"
  })
}

test "Undo says so if its own scene has been deleted" with scenarios, test_tabs {
  play(() => {
    ann = five_scenes()
    tab = ann.open_tab()
    drag(tab, :story, "Scene B", by: 1)
    ann.cut_and_delete("Scene B")
    tab.click("Undo")
    expect tab.has_text(css("body"), "That scene has been deleted.")
    expect ann.letters_in(:story) == "ACDE"
  })
}

test "undoing moves on two devices, the last first, gives back the old order"
    with scenarios, test_tabs {
  play(() => {
    ann = five_scenes()
    laptop = ann.open_tab()
    drag(laptop, :story, "Scene B", by: 2)
    phone = ann.open_tab(browser: "phone")
    drag(phone, :story, "Scene C", by: 3)
    expect ann.letters_in(:story) == "ADBEC"
    for tab in [phone, laptop] { tab.click("Undo") }
    expect ann.letters_in(:story) == "ABCDE"
  })
}

test "undoing two moves in one tab gives back the old order" with scenarios, test_tabs {
  play(() => {
    ann = five_scenes()
    tab = ann.open_tab()
    drag(tab, :story, "Scene B", by: 3)
    drag(tab, :story, "Scene C", by: 3)
    expect ann.letters_in(:story) == "ADEBC"
    for _ in 0..2 { undo_when_offered(tab) }
    expect ann.letters_in(:story) == "ABCDE"
  })
}

// Only the newest move has an Undo, and the next takes a second to be offered.
fn undo_when_offered(tab: BrowserTab) {
  expect test_tabs.becomes_true(5s, () => tab.is_visible("Undo"))
  tab.click("Undo")
}

fn Desk.drag_at_random(self, tab: BrowserTab, edit rng: random.Rng) {
  order = if rng.below(4) == 0 { Order.performance } else { Order.story }
  from = rng.below(5)
  to = (from + 1 + rng.below(4)) % 5
  drag(tab, order, @titles_in(order)[from], by: to - from)
}

// A run takes seconds in Chromium, so this has a few seeds, and not a generated input.
test "any run of moves and Undos, once all of it is undone, leaves the play as it was"
    with scenarios, test_tabs {
  set_time_limit(5m)
  seed = each(0..8)
  play(() => {
    ann = five_scenes()
    (was, tab) = (ann.script(), ann.open_tab())
    var rng = random.new(seed), standing = 0
    for _ in 0..6 {
      if standing > 0 and rng.below(4) == 0 {
        undo_when_offered(tab)
        standing -= 1
      } else {
        ann.drag_at_random(tab, edit rng)
        standing += 1
      }
    }

    for _ in 0..standing { undo_when_offered(tab) }
    expect ann.script() == was
    expect not test_tabs.becomes_true(2s, () => tab.is_visible("Undo"))
  })
}

test "a double click on Undo undoes one move" with scenarios, test_tabs {
  play(() => {
    ann = five_scenes()
    tab = ann.open_tab()
    for title in ["Scene A", "Scene B"] { drag(tab, :story, title, by: 4) }
    tab.click("Undo")
    test_tabs.wait(500ms)
    expect ann.letters_in(:story) == "BCDEA" and not tab.is_visible("Undo")
  })
}

test "no Undo is offered while a later move is being saved, and it's back if that fails"
    with scenarios, test_tabs {
  play(() => {
    ann = five_scenes()
    tab = ann.open_tab()
    drag(tab, :story, "Scene A", by: 4)
    tab.set_network(:offline)
    drag(tab, :story, "Scene B", by: 4)
    expect not tab.is_visible("Undo")
    expect test_tabs.becomes_true(1m, () => tab.is_visible("Undo"))
    tab.set_network(:ok)
    tab.click("Undo")
    expect test_tabs.becomes_true(10s, () => ann.letters_in(:story) == "ABCDE")
  })
}

test "if the newest move isn't undone, no older one is offered" with scenarios, test_tabs {
  play(() => {
    tab = five_scenes().open_tab()
    for title in ["Scene A", "Scene B"] { drag(tab, :story, title, by: 4) }
    if each(true, false) {
      test_tabs.wait(11s)
    } else {
      tab.set_network(:offline)
      tab.click("Undo")
    }

    expect not test_tabs.becomes_true(45s, () => tab.is_visible("Undo"))
  })
}
