import test_tabs { css, open_tab }
import server/scenarios { anonymous, kill }
import ./advisers
import ./desk { address, sample_play }
import ./main { play }
import ./users { join_by_form, joined }

test "a play is started once, even if that's sent again after the server is killed" with scenarios {
  play(() => {
    ann = joined("ann")
    same_call = ann.with_header("idempotency-key", "k1")
    id = same_call.send(Server.plays.start("Low Water"))
    kill()
    scenarios.start([])
    expect same_call.send(Server.plays.start("Low Water")) == id
    expect ann.send(Server.plays.list()).size == 1
    expect anonymous().send(Server.plays.list()) fails e and e.kind is :signed_out
  })
}

test "a playwright is told when she has no room for another play" with scenarios {
  play(() => {
    ann = joined("ann")
    for _ in 0..50 { _ = ann.send(Server.plays.start("Draft")) }
    expect ann.send(Server.plays.start("Draft")) fails e and e.message.contains("up to 50 plays")
    _ = joined("bo").send(Server.plays.start("Draft"))
  })
}

test "a newcomer starts plays, and sees only her own, newest first" with scenarios, test_tabs {
  play(() => {
    _ = joined("bo").send(Server.plays.start("Bo's play"))
    tab = open_tab("/")
    join_by_form(tab, "ann")
    expect tab.is_visible("The stage is empty")
    for title in ["Low Water", "The Understudy"] {
      tab.click("New play")
      tab.type("Title", title)
      tab.click("Start the play")
      tab.visit("/")
    }

    expect tab.texts(css(".playbill h2")) == ["The Understudy", "Low Water"]
  })
}

test "anyone can try the sample, which is listed with its scenes and gaps"
    with scenarios, test_tabs {
  play(() => {
    tab = joined("ann").open_tab("/")
    tab.click("Try the sample play")
    expect tab.title() == "Low Water"
    tab.visit("/")
    expect tab.texts(css(".playbill .row > *")) == ["8 scenes", "3 gaps"]
  })
}

test "a playwright renames her play, and deletes it for everyone" with scenarios, test_tabs {
  play(() => {
    (ann, other) = (sample_play("ann"), sample_play("di"))
    (bo, cy) = (ann.adviser("bo"), joined("cy"))
    for desk in [copy bo, copy other] { desk.note_on(desk.gaps()[0], "How does she know?") }
    ann.client.send(Server.advisers.invite(ann.id, address("cy")))

    (tab, before_renaming) = (ann.open_tab(), ann.seen())
    tab.click("More for this play")
    tab.click("Rename the play")
    tab.type("Title", "Spring Tide")
    tab.click("Save")
    expect bo.script().title == "Spring Tide"
    expect ann.client.send(Server.plays.delete(ann.id, before_renaming)) fails e
      and e.code == "changed_elsewhere"

    tab.click("More for this play")
    tab.click("Delete the play")
    tab.click("Delete")
    expect tab.is_visible("The stage is empty")
    expect bo.client.send(Server.plays.list()).is_empty()
    expect cy.send(Server.advisers.accept(ann.id)) fails e and e.kind is :not_found
    expect other.notes().size == 1
  })
}
