import tasks
import test_tabs { becomes_true, css }
import server/scenarios
import ./desk { address, Desk, sample_play }
import ./main { play }
import ./plays
import ./users { joined }

test "an invitation waits for its addressee to join, and works once, for them alone"
    with scenarios {
  play(() => {
    ann = sample_play("ann")
    ann.client.send(Server.advisers.invite(ann.id, address("BO")))
    (bo, mal) = (Desk { client: joined("bo"), id: ann.id }, joined("mal"))
    expect mal.send(Server.advisers.my_invitations()).is_empty()
    expect mal.send(Server.advisers.accept(ann.id)) fails e and e.kind is :not_found
    expect bo.script() fails e and e.kind is :not_found
    expect bo.client.send(Server.advisers.my_invitations())
      == [InvitedPlay { id: ann.id, title: "Low Water", playwright: "ann" }]

    bo.client.send(Server.advisers.accept(ann.id))
    expect bo.script() == ann.script()
    bo.client.send(Server.advisers.leave(ann.id))
    expect bo.client.send(Server.advisers.accept(ann.id)) fails e
      and e.message == "That invitation is no longer open."
  })
}

test "an adviser who is removed can't see the play" with scenarios {
  play(() => {
    ann = sample_play("ann")
    bo = ann.adviser("bo")
    bo_id = ann.client.send(Server.advisers.company(ann.id)).advisers[0].id
    ann.client.send(Server.advisers.remove(ann.id, bo_id))
    expect bo.script() fails e and e.kind is :not_found
    expect bo.client.send(Server.plays.list()).is_empty()
    expect ann.client.send(Server.advisers.remove(ann.id, bo_id)) fails e
      and e.message == "They've already left."
  })
}

test "a playwright is told why an invitation makes no sense" with scenarios {
  play(() => {
    ann = sample_play("ann")
    _ = ann.adviser("bo")
    expect ann.client.send(Server.advisers.invite(ann.id, address("ann"))) fails e
      and e.message == "That's your own address."
    expect ann.client.send(Server.advisers.invite(ann.id, address("Bo"))) fails e
      and e.message == "They already advise on this play."
    for number in 2..=12 {
      ann.client.send(Server.advisers.invite(ann.id, address("a{number}")))
    }

    expect ann.client.send(Server.advisers.invite(ann.id, address("cy"))) fails e
      and e.message == "There's only room for 12 advisers and invitations."
  })
}

test "if an invitation is accepted and withdrawn at once, just one of them works" with scenarios {
  play(() => {
    simulate(only: [], () => {
      (ann, bo) = (sample_play("ann"), joined("bo"))
      ann.client.send(Server.advisers.invite(ann.id, address("bo")))
      replies = tasks.map_index(2, i => if i == 0 {
        bo.post_call(Server.advisers.accept(ann.id))
      } else {
        ann.client.post_call(Server.advisers.withdraw_invitation(ann.id, "bo@example.com"))
      })

      expect replies.count(reply => reply.status() == 200) == 1
      expect bo.send(Server.plays.list()).is_empty() == (replies[1].status() == 200)
    })
  })
}

// ## Through the page

test "an adviser is invited, accepts, follows the playwright's moves, and leaves"
    with scenarios, test_tabs {
  play(() => {
    ann = sample_play("ann")
    (hers, his) = (ann.open_tab("/company"), joined("bo").open_tab("/"))
    hers.type("Their email", "Bo@example.com")
    hers.click("Invite")
    expect hers.texts(css(".company small")) == ["Playwright", "Invited"]
    expect becomes_true(5s, () => his.is_visible("ann has invited you to advise on Low Water."))
    his.click("Accept Low Water")
    expect his.is_visible("by ann · you advise")
    expect becomes_true(5s, () => hers.is_visible("Adviser · bo@example.com"))

    his.click("Low Water")
    expect his.is_visible("3 gaps")
    ann.move(:story, "The Linen Room", before: "The Slipway")
    expect becomes_true(5s, () => his.count(css(".gap")) == 2)

    his.click("Company")
    expect his.texts(css(".company small")) == ["Playwright", "Adviser"]
    his.click("Leave this play")
    his.click("Leave")
    expect his.is_visible("The stage is empty")
  })
}

test "an invitation can be declined or withdrawn" with scenarios, test_tabs {
  play(() => {
    ann = sample_play("ann")
    for name in ["bo", "cy"] {
      ann.client.send(Server.advisers.invite(ann.id, address(name)))
    }

    joined("bo").open_tab("/").click("Decline Low Water")
    hers = ann.open_tab("/company")
    hers.click("Withdraw the invitation to cy@example.com")
    expect hers.texts(css(".company b")) == ["ann"]
  })
}

test "an adviser's open screen goes when they're removed" with scenarios, test_tabs {
  play(() => {
    ann = sample_play("ann")
    (his, hers) = (ann.adviser("bo").open_tab(), ann.open_tab("/company"))
    hers.click("Remove bo")
    hers.click("Remove")
    expect becomes_true(
      5s,
      () => his.is_visible("That play has been deleted, or isn't shared with you."),
    )
    expect not his.screen().contains("Low Water")
  })
}

test "an adviser isn't offered the playwright's controls" with scenarios, test_tabs {
  play(() => {
    bo = sample_play("ann").adviser("bo")
    board = bo.open_tab()
    expect board.count(css(".tiles li")) == 16 and board.count(css(".tiles button")) == 0
    expect not board.is_visible("New scene")
    expect bo.open_tab("/cast").count(css("main button")) == 0
    scene = bo.open_scene("Ashes")
    expect scene.count(css(".beat")) == 2 and scene.count(css(".beats button")) == 0
    expect not scene.is_visible("Edit scene") and not scene.is_visible("New moment")
  })
}
