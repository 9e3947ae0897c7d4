// Who an invitation reaches, when one mailbox can be spelled in several ways.
import server/scenarios { TestClient, anonymous, as_user, becomes_true, checkpoint, last_as_reply }
import ./account
import ./advisers
import ./desk { sample_play }
import ./main { play }
import ./plays
import ./users { joined }

// Joins by the code that's delivered to `mailbox`, which shows whose address `typed` is.
fn joined_as(typed: Str, mailbox: Str) -> TestClient {
  since = checkpoint()
  _ = anonymous().post_call(Server.account.join("Bo", typed, "a-password", none))
  expect becomes_true(20s, () => not since.outgoing_calls("MAIL {mailbox}").is_empty())
  code = Text(last_as_reply(since.outgoing_calls("MAIL {mailbox}")).body.lines()[0])
  as_user("bo")
    .with_login(anonymous().post_call(Server.account.join("Bo", typed, "a-password", code)))
}

test "someone whose domain has an accent finds their invitation" with scenarios {
  play(() => {
    (ann, bo) = (sample_play("ann"), joined_as("bo@bücher.example", "bo@xn--bcher-kva.example"))
    as_chrome_sends_it = "bo@xn--bcher-kva.example"
    ann.client.send(Server.advisers.invite(ann.id, as_chrome_sends_it))
    expect bo.send(Server.advisers.my_invitations()).size == 1
  })
}

// What someone might type, and where its mail is delivered.
const spellings: List<(Text, Text)> = [
  ("kim@bucher.example", "kim@bucher.example"),
  ("KIM@Bucher.Example", "kim@bucher.example"),
  ("kim@bücher.example", "kim@xn--bcher-kva.example"),
  ("Kim@BÜCHER.example", "kim@xn--bcher-kva.example"),
  ("kim@bu\u{308}cher.example", "kim@xn--bcher-kva.example"),
  ("kim@xn--bcher-kva.example", "kim@xn--bcher-kva.example"),
]

// The first begins with the Kelvin sign, which Unicode's lower case would turn into k.
const look_alikes: List<(Text, Text)> = [
  ("\u{212a}im@bucher.example", "\u{212a}im@bucher.example"),
  ("\u{ff4b}im@bucher.example", "\u{ff4b}im@bucher.example"),
  ("kim@\u{ff42}ucher.example", "kim@\u{ff42}ucher.example"),
]

test "an invitation reaches whoever reads that mailbox, however it's spelled, and nobody else"
    with scenarios {
  set_time_limit(2m)
  (his, his_mailbox) = (spellings + look_alikes)[each(0..spellings.size + look_alikes.size)]
  play(() => {
    (ann, kim) = (joined("ann"), joined_as(his, his_mailbox))
    for (typed, mailbox) in spellings {
      id = ann.send(Server.plays.start("Low Water"))
      ann.send(Server.advisers.invite(id, typed))

      is_his = mailbox == his_mailbox
      expect kim.send(Server.advisers.my_invitations()).any(it => it.id == id) == is_his
      expect kim.post_call(Server.advisers.accept(id)).status() == if is_his { 200 } else { 404 }
    }
  })
}

test "what isn't an address can't be invited" with scenarios {
  play(() => {
    ann = sample_play("ann")
    for typed in [
      "",
      "bo",
      "bo@",
      "bo@example.com ",
      "a@b@example.com",
      "bo@{"é.".repeat(9_000)}com",
    ] {
      expect ann.client.send(Server.advisers.invite(ann.id, typed)) fails e and e.field == "email"
    }
  })
}
