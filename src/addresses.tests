// Scenes about who an invitation reaches, when one mailbox can be spelled in several ways.
import email { Email }
import server/scenarios { TestClient, anonymous, as_user, becomes_true, checkpoint, last_as_reply }
import ./account
import ./advisers
import ./desk { sample_play }
import ./main { play }

// Joins by the code that's delivered to `mailbox`, which shows whose address `typed` is.
fn joined_as(typed: Str, mailbox: Str) -> TestClient {
  since = checkpoint()
  _ = anonymous().post_call(Server.account.join("Bo", typed, "a-password", none))
  expect becomes_true(20s, () => not since.outgoing_calls("MAIL {mailbox}").is_empty())
  code = Text(last_as_reply(since.outgoing_calls("MAIL {mailbox}")).body.lines()[0])
  as_user("bo")
    .with_login(anonymous().post_call(Server.account.join("Bo", typed, "a-password", code)))
}

test "someone whose domain has an accent finds their invitation" with scenarios {
  play(() => {
    (ann, bo) = (sample_play("ann"), joined_as("bo@bücher.example", "bo@xn--bcher-kva.example"))
    as_chrome_sends_it = Email.read("bo@xn--bcher-kva.example") else never
    ann.client.send(Server.advisers.invite(ann.id, as_chrome_sends_it))
    expect bo.send(Server.advisers.my_invitations()).size == 1
  })
}
