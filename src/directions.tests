// Writing entrances and exits. What they do to who hears what is in hearing.tests.
import calls { Edit }
import test_tabs { css }
import server/scenarios { kill, start }
import ../share/details { BeatDetails }
import ../share/script { BeatKind }
import ./beats
import ./desk { direction_kinds, empty_play, othello, plot }
import ./main { play }
import ./screens { drag_moment }

test "entrances and exits are saved among the moments, even two in a row" with scenarios {
  play(() => {
    ann = othello(["Quay"])
    ann.add_direction("Quay", :hidden_entrance, ["Othello"])
    ann.add_beat("Quay", :revealed, plot, by: "Iago")
    ann.add_direction("Quay", :entrance, ["Othello"])
    ann.add_direction("Quay", :exit, ["Emilia", "Othello", "Emilia"])
    ann.add_direction("Quay", :exit, ["Emilia"])
    kill()
    start([])
    expect ann.scene("Quay").beats[3].named == ann.ids_of(["Othello", "Emilia"])
    expect ann.beats_in("Quay") == [
      "Othello enters in hiding",
      "Iago reveals “The plot”",
      "Othello enters",
      "Othello and Emilia exit",
      "Emilia exits",
    ]
  })
}

test "an entrance or an exit has to name someone, and only those in its scene" with scenarios {
  kind = each(BeatKind.entrance, BeatKind.hidden_entrance, BeatKind.exit)
  play(() => {
    ann = othello(["Quay"])
    ann.add_characters(["Cassio"])
    was = ann.script()
    expect ann.add_direction("Quay", kind, []) fails e and e.message == "Say who enters or exits."
    expect ann.add_direction("Quay", kind, ["Iago", "Cassio"]) fails e
      and e.message == "Choose only characters who are present in this scene."
    expect ann.script() == was
  })
}

test "a scene has room for 30 entrances and exits, besides its 20 moments" with scenarios {
  moments_come_first = each(true, false)
  play(() => {
    ann = othello(["Quay"])
    for is_moment in [moments_come_first, not moments_come_first] {
      if is_moment {
        for _ in 0..20 { ann.add_beat("Quay", :acted_on, plot, by: "Iago") }
      } else {
        for i in 0..30 { ann.add_direction("Quay", direction_kinds[i % 3], ["Iago"]) }
      }
    }

    was = ann.script()
    expect ann.add_direction("Quay", :exit, ["Iago"]) fails e
      and e.message == "There's only room for 30 entrances and exits in a scene."
    expect ann.add_beat("Quay", :revealed, plot, by: none) fails e
      and e.message == "There's only room for 20 moments in a scene."
    expect ann.script() == was
  })
}

test "an edit can't turn a moment into an entrance, which would get round those limits"
    with scenarios {
  (from, to) = each((0, 1), (1, 0))
  play(() => {
    ann = othello(["Quay"])
    ann.add_beat("Quay", :acted_on, plot, by: "Iago")
    ann.add_direction("Quay", :entrance, ["Emilia"])
    quay = ann.scene("Quay")
    change = Edit.of(BeatDetails(quay.beats[from]), BeatDetails(quay.beats[to]))
    expect ann.client.send(
      Server.beats.update(ann.id, quay.id, quay.beats[from].id, change)
    ) fails e and e.message.starts_with("A moment can't become an entrance or an exit")
  })
}

test "a playwright adds, edits, drags and removes entrances and exits" with scenarios, test_tabs {
  play(() => {
    ann = othello(["Quay"])
    ann.add_characters(["Cassio"])
    ann.add_beat("Quay", :revealed, plot, by: "Iago")
    tab = ann.open_scene("Quay")
    tab.click("New entrance or exit")
    expect tab.texts(css(".cast-picker label")) == ["Iago", "Othello", "Emilia"]
    tab.click("Add entrance or exit")
    expect tab.is_visible("Say who enters or exits.")
    tab.click("Othello")
    tab.click("They enter in hiding")
    tab.click("Add entrance or exit")

    tab.click("Edit: Othello enters in hiding")
    tab.click("They exit")
    tab.click("Emilia")
    tab.click("Save")
    drag_moment(tab, 2, by: -1)
    tab.reload()
    expect tab.texts(css(".beat b")) == ["Othello and Emilia exit", "Iago reveals “The plot”"]

    advisers_tab = ann.adviser("bo").open_scene("Quay")
    expect advisers_tab.texts(css(".beat b")) == tab.texts(css(".beat b"))
    expect advisers_tab.count(css(".beat button")) == 0
    expect not advisers_tab.is_visible("New entrance or exit")

    tab.click("Remove: Othello and Emilia exit")
    tab.click("Remove")
    expect ann.beats_in("Quay") == ["Iago reveals “The plot”"]
  })
}

test "a play with no secrets yet can have entrances" with scenarios, test_tabs {
  play(() => {
    ann = empty_play("ann")
    ann.add_characters(["Iago"])
    ann.add_scene("Quay", present: ["Iago"])
    tab = ann.open_scene("Quay")
    tab.click("New entrance or exit")
    tab.click(css("dialog label", text: "Iago"))
    tab.click("Add entrance or exit")
    expect ann.beats_in("Quay") == ["Iago enters"]
  })
}

test "a half-written entrance doesn't come back in the form for a moment"
    with scenarios, test_tabs {
  play(() => {
    tab = othello(["Quay"]).open_scene("Quay")
    tab.click("New entrance or exit")
    tab.click("They exit")
    tab.click("Emilia")
    test_tabs.wait(3s)
    tab.reload()
    tab.click("New moment")
    test_tabs.wait(3s)
    expect tab.is_checked("It's revealed")
    tab.click("Aside, to those you choose and the audience")
    expect tab.count(css(".cast-picker :checked")) == 0
  })
}

test "nor a half-written moment in the form for an entrance" with scenarios, test_tabs {
  play(() => {
    ann = othello(["Quay"])
    tab = ann.open_scene("Quay")
    tab.click("New moment")
    tab.click("Someone acts on it")
    tab.type("The line or the action", "He drops the handkerchief.")
    test_tabs.wait(3s)
    tab.reload()
    tab.click("New entrance or exit")
    test_tabs.wait(3s)
    tab.click("Emilia")
    tab.click("Add entrance or exit")
    expect ann.beats_in("Quay") == ["Emilia enters"]
  })
}
