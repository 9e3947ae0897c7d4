// The page's two lists of scenes.
import test_tabs { css }
import server/scenarios { wait }
import ./desk { empty_play, one_day, sample_play }
import ./main { play }
import ./screens { drag, listed }

test "a new scene comes last in both orders" with scenarios, test_tabs {
  play(() => {
    ann = empty_play("ann")
    ann.add_characters(["Nora", "Tom", "Edith"])
    tab = ann.open_tab()
    expect tab.is_visible("No scenes yet")
    ann.add_scene("Dawn", present: ["Tom"])
    tab.click("New scene")
    tab.type("Title", "Noon")
    tab.type("When it happens", "Six hours later")
    tab.click(css("dialog label", text: "Edith"))
    tab.click(css("dialog label", text: "Nora"))
    tab.click("Add scene")
    expect listed(tab, :performance) == ["Dawn", "Noon"] and listed(tab, :story) == ["Dawn", "Noon"]
    expect tab.texts(css(".performance small")) == ["Tom", "Nora, Edith"]
    expect tab.texts(css(".story small")) == ["Tom", "Six hours later"]
  })
}

test "a scene that's moved back in story time is a flashback, until that's undone"
    with scenarios, test_tabs {
  play(() => {
    ann = one_day()
    tab = ann.open_tab()
    drag(tab, :story, "Dusk", by: -2)
    expect ann.titles_in(:story) == ["Dusk", "Dawn", "Noon"]
    expect listed(tab, :performance) == ["Dawn", "Noon", "Dusk"]
    expect tab.texts(css(".story .scene-number")) == ["3", "1", "2"]
    expect tab.texts(css(".performance .flashback")) == ["3"]
    expect tab.attribute(css("path.flashback"), "d") == "M0 2.5 C5 2.5 5 0.5 10 0.5"

    tab.click("Undo")
    expect ann.titles_in(:story) == ["Dawn", "Noon", "Dusk"] and tab.count(css(".flashback")) == 0
  })
}

test "a move shows at once, and goes back if it can't be saved" with scenarios, test_tabs {
  play(() => {
    tab = one_day().open_tab()
    tab.set_network(:offline)
    drag(tab, :performance, "Dawn", by: 1)
    expect listed(tab, :performance) == ["Noon", "Dawn", "Dusk"]
    wait(1m)
    expect listed(tab, :performance) == ["Dawn", "Noon", "Dusk"]
    expect tab.has_text(css("body"), "The server can't be reached")
  })
}

test "a scene is added once, whatever the network does" with scenarios, test_tabs {
  play(() => {
    ann = empty_play("ann")
    tab = ann.open_tab()
    tab.click("New scene")
    tab.type("Title", "Dawn")
    tab.set_network(each(:lost_request(1), :lost_reply(1), :repeat(5s)))
    tab.click("Add scene")
    wait(45s)
    expect ann.titles_in(:story) == ["Dawn"]
  })
}

test "a scene is dragged by the mouse, and its thread meets its row" with scenarios, test_tabs {
  play(() => {
    ann = one_day()
    tab = ann.open_tab()
    tab.drag(css(".story li", showing: "Dusk"), css(".story li", showing: "Dawn"))
    expect ann.titles_in(:story)[0] == "Dusk"

    (rows, threads) = (tab.bounding_box(css(".story .tiles")), tab.bounding_box(css(".threads")))
    expect (rows.y - threads.y).abs() < 1.0 and (rows.height - threads.height).abs() < 1.0
  })
}

test "no screen of a play is wider than a phone" with scenarios, test_tabs {
  play(() => {
    ann = sample_play("ann")
    tab = ann.open_tab()
    tab.resize(360, 740)
    for screen in ["", "/scenes/14", "/chart", "/audience", "/notes", "/cast", "/company"] {
      tab.visit("/plays/" + ann.id + screen)
      expect not tab.overflows_horizontally(css("html"))
    }
  })
}

test "no screen breaks, whatever is clicked and typed" with scenarios, test_tabs {
  set_time_limit(5m)
  play(
    () => sample_play("ann")
      .open_tab(each("", "/scenes/14", "/chart", "/cast"))
      .run_random_steps(60)
  )
}

test "a scene is a flashback even if only the one just before it happens later"
    with scenarios, test_tabs {
  play(() => {
    ann = one_day()
    ann.move(:story, "Dusk", before: "Noon")
    expect ann.open_tab().texts(css(".performance .flashback")) == ["3"]
  })
}

test "a flashback's label has a dot only if there are names after it" with scenarios, test_tabs {
  play(() => {
    ann = one_day()
    ann.add_characters(["Tom"])
    ann.add_scene("Night", present: ["Tom"])
    for title in ["Dusk", "Night"] { ann.move(:story, title, before: "Dawn") }
    expect ann.open_tab().texts(css(".performance small", showing: "Flashback"))
      == ["Flashback", "Flashback · Tom"]
  })
}
