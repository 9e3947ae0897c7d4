// Moving and editing a scene.
import tasks
import test_tabs { css }
import server/scenarios { kill, start }
import ./desk { one_day }
import ./main { play }

test "a move changes one order, and lasts through a restart" with scenarios {
  play(() => {
    ann = one_day()
    ann.move(:story, "Dusk", before: "Dawn")
    ann.move(:performance, "Dawn", before: none)
    kill()
    start([])
    expect ann.titles_in(:story) == ["Dusk", "Dawn", "Noon"]
    expect ann.titles_in(:performance) == ["Noon", "Dusk", "Dawn"]
  })
}

test "changes that are sent at the same time are all kept" with scenarios {
  play(() => {
    ann = one_day()
    (dawn, dusk) = (ann.scene("Dawn").id, ann.scene("Dusk").id)
    simulate(only: [], () => {
      _ = tasks.map_index(3, device => match device {
        0 => ann.client.post_call(Server.scenes.move(ann.id, :story, dusk, dawn))
        1 => ann.client.post_call(Server.scenes.move(ann.id, :performance, dusk, dawn))
        else => ann.client.post_call(Server.scenes.add(ann.id, SceneDetails { title: "Night" }))
      })
    })

    expect ann.titles_in(:story) == ["Dusk", "Dawn", "Noon", "Night"]
    expect ann.titles_in(:performance) == ["Dusk", "Dawn", "Noon", "Night"]
  })
}

test "a move that names a scene which isn't there is refused" with scenarios {
  play(() => {
    ann = one_day()
    (dawn, gone) = (ann.scene("Dawn").id, SceneId(99))
    expect ann.client.send(Server.scenes.move(ann.id, :story, gone, dawn)) fails e
      and e.message == "That scene has been deleted."
    expect ann.client.send(Server.scenes.move(ann.id, :story, dawn, gone)) fails e
      and e.message.contains("in front of has been deleted")
  })
}

test "a scene's screen gives both of its places, and leads through the performance"
    with scenarios, test_tabs {
  play(() => {
    ann = one_day()
    ann.move(:story, "Dawn", before: none)
    tab = ann.open_scene("Dawn")
    expect tab.is_visible("Scene 1 · 3rd in story time") and not tab.is_visible("Previous")
    tab.click("Next")
    expect tab.texts(css("h1")) == ["Noon"] and tab.is_visible("Scene 2 · 1st in story time")
  })
}

test "an edit doesn't overwrite one from another device unless she says so"
    with scenarios, test_tabs {
  play(() => {
    ann = one_day()
    (laptop, phone) = (ann.open_scene("Dawn"), ann.open_scene("Dawn", browser: "phone"))
    for (tab, title) in [(laptop, "Sunrise"), (phone, "Daybreak")] {
      tab.click("Edit scene")
      tab.type("Title", title)
    }

    laptop.click("Save")
    phone.click("Save")
    expect phone.has_text(css("dialog"), "This changed to “Sunrise” while you were editing")
    expect ann.titles_in(:story)[0] == "Sunrise"
    phone.click("Keep mine")
    phone.click("Save")
    expect ann.titles_in(:story)[0] == "Daybreak"
  })
}
