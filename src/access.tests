import calls { Seen }
import server/access_test { Customer }
import server/scenarios { Call, TestClient, anonymous }
import server/two_worlds
import ./advisers
import ./beats
import ./desk { address, Desk, sample_play }
import ./every_change { no_such_play, Rehearsal }
import ./main { play }
import ./notes
import ./people
import ./plays
import ./scenes
import ./scenes { Deletion }
import ./users { invited, joined, signed_in }

// This fails if a user can see or change what's another's, or use what's only for staff. It finds
// each export by itself.
test "each route keeps users apart" with scenarios {
  set_time_limit(5m)
  access_test.run(play, set_up_users, [
    :shared("/_calls/account/join"),
    :shared("/_calls/reset/*"),
  ])
}

// two_worlds can't make up a Beat that fits its `where`, so it has to be shown these calls.
fn try_deleting(desk: Desk, outsiders: [TestClient]) {
  (ashes, seen) = (desk.scene("Ashes"), desk.seen())
  for outsider in outsiders {
    _ = outsider.post_call(Server.beats.remove(desk.id, ashes.id, Seen.of(ashes.beats[0])))
    _ = outsider.post_call(Server.scenes.delete(desk.id, Seen.of(Deletion {
      scene: ashes,
      note_ids: [],
    })))

    _ = outsider.post_call(Server.plays.delete(desk.id, seen))
  }
}

// The first test lets a `:shared` route send anything. This one plays a scene twice, changing only
// a secret, and fails if any route then sends an outsider something different.
test "only staff can tell what a member's email address is" with scenarios {
  set_time_limit(5m)
  two_worlds.run(play, worlds => {
    (admin, (bo, _)) = (signed_in("admin"), invited("bo"))
    try_deleting(sample_play("cy"), [bo, anonymous()])
    _ = worlds.secretly_either(
      owner: admin,
      outsiders: [bo, anonymous()],
      () => admin.post_call(Server.people.invite("Ann", "ann@example.com", :member)),
      () => admin.post_call(Server.people.invite("Ann", "amy@example.com", :member)),
    )
  })
}

test "nobody outside a play's company can tell what's in it, not even an admin" with scenarios {
  set_time_limit(5m)
  two_worlds.run(play, worlds => {
    (ann, invitee) = (sample_play("ann"), joined("cy"))
    (bo, scene) = (ann.adviser("bo"), ann.scene("Ashes").id)
    ann.client.send(Server.advisers.invite(ann.id, address("cy")))
    (outsiders, seen) =
      ([joined("mal"), invited("di").0, signed_in("admin"), anonymous()], ann.seen())
    _ = worlds.secretly(owner: ann.client, outsiders: outsiders, () => {
      ann.move(:story, "The Linen Room", before: "The Slipway")
      ann.add_secret("Walter is alive")
      bo.client.post_call(Server.notes.add(ann.id, scene, none, "Give Nora the last word."))
    })

    // This guess at the play is right in only one of the two worlds.
    for outsider in outsiders { _ = outsider.post_call(Server.plays.delete(ann.id, seen)) }
    try_deleting(ann, outsiders)

    expect invitee.send(Server.plays.open(ann.id)) fails e and e.kind is :not_found
  })
}

test "an outsider is refused in the same words, whether or not the play exists" with scenarios {
  play(() => {
    (ann, mal) = (sample_play("ann"), joined("mal"))
    ann.note_on(ann.gaps()[0], "How does she know?")
    note = copy ann.notes()[0]
    for id in [copy ann.id, "0".repeat(32)] {
      expect mal.send(Server.plays.open(id)) fails e and e.message == no_such_play
      expect mal.send(Server.plays.delete(id, ann.seen())) fails e and e.message == no_such_play
      expect mal.send(Server.notes.add(id, note.scene_id, none, "Hmm.")) fails e
        and e.message == no_such_play
      expect mal.send(Server.notes.withdraw(id, note.scene_id, note.id)) fails e
        and e.message == no_such_play
      expect mal.send(Server.advisers.accept(id)) fails e
        and e.message == "That invitation is no longer open."
      mal.send(Server.advisers.decline(id))
      mal.send(Server.advisers.leave(id))
    }
  })
}

test "an adviser can't tell who else has been invited" with scenarios {
  set_time_limit(5m)
  two_worlds.run(play, worlds => {
    // Bo chooses his password by a link, so that the test has a way to try that too.
    (ann, (bo, _)) = (sample_play("ann"), invited("bo"))
    ann.client.send(Server.advisers.invite(ann.id, address("bo")))
    bo.send(Server.advisers.accept(ann.id))
    try_deleting(ann, [bo])
    _ = worlds.secretly_either(
      owner: ann.client,
      outsiders: [bo],
      () => ann.client.post_call(Server.advisers.invite(ann.id, address("cy"))),
      () => ann.client.post_call(Server.advisers.invite(ann.id, address("di"))),
    )
  })
}

test "every change that the page offers only the playwright is refused to everyone else"
    with scenarios {
  play(() => {
    ann = sample_play("ann")
    ann.client.send(Server.advisers.invite(ann.id, address("cy")))
    _ = ann.adviser("di")
    di_id = ann.client.send(Server.advisers.company(ann.id)).advisers[0].id
    leaver = ann.adviser("ed").client
    leaver.send(Server.advisers.leave(ann.id))
    rehearsal = Rehearsal {
      desk: ann,
      word: "heron",
      others: [
        (ann.adviser("bo").client, :forbidden),
        (joined("cy"), :not_found),
        (leaver, :not_found),
        (signed_in("admin"), :not_found),
        (anonymous(), :signed_out),
      ],
    }

    rehearsal.make_every_change()
    rehearsal.send(Server.advisers.remove(ann.id, di_id))
    rehearsal.send(Server.plays.delete(ann.id, ann.seen()))
  })
}

// List what a lower role may use after `except`, so that a route that's added later is refused too.
const only_for_admins = """
  /_calls/people/* except /_calls/people/list /_calls/people/invite /_calls/people/withdraw
  /_calls/people/set_disabled
  """

// This is called for each of two users, on one server. If the test can't make an export work, it
// prints a line to add here, and a release waits for that.
fn set_up_users(name: Str) -> Customer {
  (user, signed_out, admin) = (joined(name), joined("old-{name}"), signed_in("admin"))
  joined("wary-{name}").send(Server.account.change_password("a-password", "another-password"))
  expect signed_out.post("/_calls/sign_out", "").status() == 204
  ((clerk, _), (leaver, leaver_id)) =
    (invited("clerk-{name}", :staff), invited("left-{name}", :staff))
  adviser = write_a_play(user, name)
  Customer {
    people: [user, copy adviser.0],
    staff: [copy admin, copy clerk],  // They may see every account, but no play.
    staff_only: ["/_calls/people/*"],
    refused: [(signed_out, "/_calls/account/my_name"), (clerk, only_for_admins)],
    leavers: [(leaver, admin.new_call(Server.people.set_disabled(leaver_id, true))), adviser],
  }
}

// The test spots a leak by finding `name` in someone else's reply. Returns one of the play's
// advisers, and the call that would remove them.
fn write_a_play(client: TestClient, name: Str) -> (TestClient, Call) {
  desk = Desk { client, id: client.send(Server.plays.start_sample()) }
  adviser = desk.adviser("adviser-{name}")
  for text in ["First for {name}", "Second for {name}"] { desk.note_on(desk.gaps()[0], text) }
  note = copy desk.notes()[0]
  client.send(Server.notes.withdraw(desk.id, note.scene_id, note.id))

  Rehearsal { desk, word: name }.make_every_change()
  be_invited(client, name)

  draft = Desk { client, id: client.send(Server.plays.start("Draft for {name}")) }
  client.send(Server.plays.delete(draft.id, draft.seen()))

  adviser_id = client.send(Server.advisers.company(desk.id)).advisers[0].id
  (adviser.client, client.new_call(Server.advisers.remove(desk.id, adviser_id)))
}

// Leaves the client with one invitation that they've accepted, and one that's waiting.
fn be_invited(client: TestClient, name: Str) {
  friend = joined("friend-{name}")
  ids = ["First", "Second"].map(which => friend.send(Server.plays.start("{which} for {name}")))
  for id in ids { friend.send(Server.advisers.invite(id, address(name))) }
  client.send(Server.advisers.accept(ids[0]))
}
