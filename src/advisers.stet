// Inviting advisers to a play, and their coming and going.
import calls
import email { Email }
import server/backend { Request, Tx, User }
import ./access
import ./account
import ./lookups
import ./state { Adviser, database, Invitation, State }

const max_advisers = 12

pub type InvitedPlay = access.InvitedPlay
pub data ListedAdviser { key id: Text, name: Text, address: Text? }
pub data Company { advisers: List<ListedAdviser>, invited: List<Text> }

export query company(user: User, db: State, play_id: Text) -> Company {
  // Only the playwright is given anyone's address.
  claim if succeeds and not db.is_playwright(play_id, user.id) {
    result.invited.is_empty() and every adviser in result.advisers { adviser.address is none }
  }

  seat = access.seat(db, user, play_id)
  advisers = seat.advisers(db)
    .map(((id, address)) => { ListedAdviser { id, name: account.name_of(db, id), address } })

  Company { advisers, invited: seat.invited_addresses(db) }
}

// An invitation is made to an address, and not to an account. So it can wait for someone to join,
// and it doesn't tell the playwright who has.
export mutation invite(user: User, edit db: State, edit tx: Tx, play_id: Text, email: Text) {
  seat = access.playwrights_seat(db, user, play_id)
  address = state.mailbox(email)
  if Email.read(address) is none {
    fail calls.invalid("Enter an email address, such as ann@example.com.", field: "email")
  }

  if address == state.address_of(tx.members, user.id) {
    fail calls.invalid("That's your own address.", field: "email")
  }

  if seat.advisers(db).any(((_, known)) => known == address) {
    fail calls.invalid("They already advise on this play.", field: "email")
  }

  if db.invitations.has((play_id, address)) { return }
  count = seat.advisers(db).size + seat.invited_addresses(db).size
  lookups.check_room(count, max_advisers, "advisers and invitations")
  db.invitations.insert((play_id, address), Invitation { made_at: tx.now })
}

export mutation withdraw_invitation(user: User, edit db: State, play_id: Text, address: Text) {
  seat = access.playwrights_seat(db, user, play_id)
  if seat.advisers(db).any(((_, known)) => known == address) {
    fail calls.invalid("They've just accepted. You can remove them from the advisers instead.")
  }

  db.invitations.remove((play_id, address))
}

// Their notes stay.
export mutation remove(user: User, edit db: State, play_id: Text, adviser_id: Text) {
  _ = access.playwrights_seat(db, user, play_id)
  if not db.advisers.has((play_id, adviser_id)) { fail calls.not_found("They've already left.") }
  db.advisers.remove((play_id, adviser_id))
}

// ## What an adviser does

export query my_invitations(user: User, request: Request) -> List<InvitedPlay> {
  address = state.address_of(database.members(), user.id)
  database.read(request, db => {
    keys = db.invitations.all_with_key(it => it.address, address).keys()
    keys.filter_map(key => access.invited_play(db, address, key.0))
  })
}

export mutation accept(user: User, edit db: State, edit tx: Tx, play_id: Text) {
  address = state.address_of(tx.members, user.id)
  if not db.invitations.has((play_id, address)) {
    fail calls.not_found("That invitation is no longer open.")
  }

  db.invitations.remove((play_id, address))
  db.advisers.put((play_id, user.id), Adviser { address })
}

export mutation decline(user: User, edit db: State, edit tx: Tx, play_id: Text) {
  db.invitations.remove((play_id, state.address_of(tx.members, user.id)))
}

export mutation leave(user: User, edit db: State, play_id: Text) {
  db.advisers.remove((play_id, user.id))
}
