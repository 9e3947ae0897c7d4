import test_tabs { css }
import server/scenarios
import ../share/details { SceneDetails }
import ./desk { Desk, empty_play }
import ./main { play }
import ./scenes
import ./screens { drag_moment }

// Nora acts on the will at dawn, with Tom there and Edith away.
fn one_moment() -> Desk {
  ann = empty_play("ann")
  ann.add_characters(["Nora", "Tom", "Edith"])
  ann.add_secret("The will")
  ann.add_scene("Dawn", present: ["Nora", "Tom"])
  ann.add_beat("Dawn", :acted_on, "The will", by: "Nora")
  ann
}

test "only someone who is present can act or tell" with scenarios {
  play(() => {
    ann = one_moment()
    expect ann.add_beat("Dawn", each(:acted_on, :revealed), "The will", by: "Edith") fails e
      and e.message == "Choose someone who is present in this scene."
    expect ann.add_beat("Dawn", :acted_on, "The will", by: none) fails e
      and e.message == "Say who acts on it."
    ann.add_beat("Dawn", :revealed, "The will", by: none)
  })
}

test "what a moment depends on can't be taken away until the moment has gone" with scenarios {
  play(() => {
    ann = one_moment()
    dawn = ann.scene("Dawn")
    without_nora = Edit.of(SceneDetails(dawn), SceneDetails { title: "Dawn" })
    expect ann.client.send(Server.scenes.update(ann.id, dawn.id, without_nora, [])) fails e
      and e.message == "Nora has a moment in this scene, so has to be present."
    expect ann.remove_character("Nora") fails e
      and e.message == "Nora still has a moment in “Dawn”. Change or remove that first."
    expect ann.remove_secret("The will") fails e and e.message.contains("a moment in “Dawn”")

    ann.client.send(Server.beats.remove(ann.id, dawn.id, Seen.of(dawn.beats[0])))
    _ = ann.client.send(Server.scenes.update(ann.id, dawn.id, without_nora, []))
    ann.remove_character("Nora")
    ann.remove_secret("The will")
  })
}

test "a moment can be moved in its scene" with scenarios {
  play(() => {
    ann = one_moment()
    ann.add_beat("Dawn", :acted_on, "The will", by: "Tom")
    ann.add_beat("Dawn", :revealed, "The will", by: none)
    Scene { id, beats, .. } = ann.scene("Dawn")
    ann.client.send(Server.beats.move(ann.id, id, beats[2].id, beats[0].id))
    expect ann.scene("Dawn").beats == [beats[2], beats[0], beats[1]]
  })
}

test "a playwright adds, edits, reorders and removes moments" with scenarios, test_tabs {
  play(() => {
    tab = one_moment().open_tab()
    tab.click(css(".story a", text: "Dawn"))
    tab.click("New moment")
    tab.type("Secret", "The will")
    expect tab.texts(css("dialog option")).all(option => option != "Edith")
    tab.click("Add moment")
    expect tab.texts(css(".beat b")) == ["Nora acts on “The will”", "“The will” comes to light"]

    tab.click("Edit: “The will” comes to light")
    tab.click("Someone acts on it")
    tab.click("Save")
    expect tab.is_visible("Say who acts on it.")
    tab.type("Who acts on it", "Tom")
    tab.click("Save")

    drag_moment(tab, 2, by: -1)
    tab.reload()
    expect tab.texts(css(".beat b")) == ["Tom acts on “The will”", "Nora acts on “The will”"]

    tab.click("Remove: Nora acts on “The will”")
    tab.click("Remove")
    expect tab.texts(css(".beat b")) == ["Tom acts on “The will”"]
  })
}
