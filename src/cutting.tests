// The play while a scene is cut. What can follow is in restoring.tests and deleting.tests.
import test_tabs { css }
import server/scenarios
import ./desk { sample_play }
import ./main { play }
import ./notes
import ./screens { carry, drag, listed }

test "a scene that's cut teaches nobody, and keeps its notes" with scenarios, test_tabs {
  play(() => {
    ann = sample_play("ann")
    bo = ann.adviser("bo")
    bo.client.send(Server.notes.add(bo.id, bo.scene("A Christening Mug").id, none, "Lovely."))

    // Agnes is left acting on the secret in The Wake, and telling it in The Linen Room.
    tab = ann.open_scene("A Christening Mug")
    tab.click("Cut scene")
    expect tab.is_visible("Cut. That opens 2 gaps.") and tab.is_visible("Cut from the play")
    tab.click("Notes")
    expect tab.texts(css("main h2")) == ["Cut · A Christening Mug"]
    tab.click("Chart")
    expect tab.texts(css("th .scene-number")).join("") == "5123467"
    tab.click("Scenes")
    expect tab.is_visible("5 gaps") and tab.count(css(".performance li")) == 7
    expect tab.texts(css(".gap .where"))[..2] == ["Scene 1 · The Wake", "Scene 3 · The Slipway"]
  })
}

test "a scene can be dragged past one that's cut" with scenarios, test_tabs {
  play(() => {
    ann = sample_play("ann")
    ann.set_cut("The Counting House", true)
    tab = ann.open_tab()
    drag(tab, :performance, "The Wake", by: 1)
    expect listed(tab, :performance)[..3] == ["A Christening Mug", "The Wake", "The Slipway"]
  })
}

test "every open screen keeps up when its scenes are cut and deleted elsewhere"
    with scenarios, test_tabs {
  set_time_limit(5m)
  play(() => {
    ann = sample_play("ann")
    ann.note_on(ann.gaps()[0], "Look again.")
    (board, scene) = (ann.open_tab(), ann.open_scene("The Slipway"))
    (chart, audience, noted) =
      (ann.open_tab("/chart"), ann.open_tab("/audience"), ann.open_tab("/notes"))
    carry(board, :story, "The Slipway", by: 1)

    for gone in ann.script().scenes {
      ann.set_cut(gone.title, true)
      test_tabs.wait(500ms)
      ann.client.send(ann.delete_call(gone.title))
      test_tabs.wait(500ms)
    }

    test_tabs.wait(2s)  // Each tab is told of a change in its own time.
    expect board.is_visible("No scenes yet") and noted.is_visible("No notes yet")
    expect scene.is_visible("That scene has been deleted.")
    expect chart.count(css("table")) == 0 and audience.count(css("table")) == 0
  })
}

test "the other scenes are numbered without one that's cut" with scenarios, test_tabs {
  play(() => {
    ann = sample_play("ann")
    ann.set_cut("A Christening Mug", true)
    expect ann.open_scene("The Slipway")
      .is_visible("Scene 3 · 4th in story time · Tuesday afternoon")
  })
}

test "what only a cut scene uses still can't be removed" with scenarios {
  play(() => {
    ann = sample_play("ann")
    ann.set_cut("A Christening Mug", true)
    expect ann.remove_character("Walter") fails e
      and e.message
        == "Walter still has a moment in “A Christening Mug”. Change or remove that first."

    for title in ["The Night of the Storm", "Ashes", "The Reading"] { ann.set_cut(title, true) }
    expect ann.remove_secret("Edith put out the harbor light") fails e
      and e.message
        == "That secret still has a moment in “The Night of the Storm”. Change or remove that first."
  })
}
