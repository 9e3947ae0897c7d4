import tasks
import server/scenarios
import ./account { joined }
import ./desk { address, Desk, sample_play }
import ./main { play }
import ./plays

test "an invitation waits for its addressee to join, and works once, for them alone"
    with scenarios {
  play(() => {
    ann = sample_play("ann")
    ann.client.send(Server.advisers.invite(ann.id, address("BO")))
    (bo, mal) = (Desk { client: joined("bo"), id: ann.id }, joined("mal"))
    expect mal.send(Server.advisers.my_invitations()).is_empty()
    expect mal.send(Server.advisers.accept(ann.id)) fails e and e.kind is :not_found
    expect bo.script() fails e and e.kind is :not_found
    expect bo.client.send(Server.advisers.my_invitations())
      == [InvitedPlay { id: ann.id, title: "Low Water", playwright: "ann" }]

    bo.client.send(Server.advisers.accept(ann.id))
    expect bo.script() == ann.script()
    bo.client.send(Server.advisers.leave(ann.id))
    expect bo.client.send(Server.advisers.accept(ann.id)) fails e
      and e.message == "That invitation is no longer open."
  })
}

test "an adviser who is removed can't see the play" with scenarios {
  play(() => {
    ann = sample_play("ann")
    bo = ann.adviser("bo")
    bo_id = ann.client.send(Server.advisers.company(ann.id)).advisers[0].id
    ann.client.send(Server.advisers.remove(ann.id, bo_id))
    expect bo.script() fails e and e.kind is :not_found
    expect bo.client.send(Server.plays.list()).is_empty()
  })
}

test "a playwright is told why an invitation makes no sense" with scenarios {
  play(() => {
    ann = sample_play("ann")
    _ = ann.adviser("bo")
    expect ann.client.send(Server.advisers.invite(ann.id, address("ann"))) fails e
      and e.message == "That's your own address."
    expect ann.client.send(Server.advisers.invite(ann.id, address("Bo"))) fails e
      and e.message == "They already advise on this play."
    for number in 2..=12 {
      ann.client.send(Server.advisers.invite(ann.id, address("a{number}")))
    }

    expect ann.client.send(Server.advisers.invite(ann.id, address("cy"))) fails e
      and e.message == "There's only room for 12 advisers and invitations."
  })
}

test "if an invitation is accepted and withdrawn at once, just one of them works" with scenarios {
  play(() => {
    simulate(only: [], () => {
      (ann, bo) = (sample_play("ann"), joined("bo"))
      ann.client.send(Server.advisers.invite(ann.id, address("bo")))
      replies = tasks.map_index(2, i => if i == 0 {
        bo.post_call(Server.advisers.accept(ann.id))
      } else {
        ann.client.post_call(Server.advisers.withdraw_invitation(ann.id, "bo@example.com"))
      })

      expect replies.count(reply => reply.status() == 200) == 1
      expect bo.send(Server.plays.list()).is_empty() == (replies[1].status() == 200)
    })
  })
}
