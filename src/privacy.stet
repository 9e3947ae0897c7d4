// Proves that the queries about a play give nothing away. Nothing calls this code. Each function
// asks twice, changing only what's hidden, and compares the two replies or refusals.
import server/backend { User }
import server/private_rows { Private }
import ../share/script { Script }
import ./advisers
import ./plays
import ./state { Invitation, State }

type Outcome<T, E> = replied(T) | refused(E)

fn outcome<T, E>(ask: fn() -> T fails E) -> Outcome<T, E> {
  :replied(ask() catch refusal { return :refused(refusal) })
}

// Add each new query about one play.
fn agree(user: User, one: State, other: State, asked_id: Text) -> ProofOnly<Bool> fails nothing {
  opened = (
    outcome(() => plays.open(user, one, asked_id)),
    outcome(() => plays.open(user, other, asked_id)),
  )
  company = (
    outcome(() => advisers.company(user, one, asked_id)),
    outcome(() => advisers.company(user, other, asked_id)),
  )
  proof_only(identical(opened.0, opened.1) and identical(company.0, company.1))
}

// This doesn't call `is_in_company`, or a mistake there would change the rule along with the code.
fn is_outsider(user: User, db: State, play_id: Text) -> Bool {
  db.plays.get(play_id)?.playwright_id != user.id and not db.advisers.has((play_id, user.id))
}

// An outsider who asks about a play is told just what a server with no plays would tell them.
pub fn outsider_cannot_tell_it_exists(user: User, db: State, play_id: Text) -> ProofOnly<Bool>
    fails nothing {
  claim result

  if not is_outsider(user, db, play_id) { return proof_only(true) }
  agree(user, db, State {}, play_id)
}

// Whichever play an outsider asks about, the reply doesn't depend on this one's script.
pub fn script_is_hidden(
  user: User,
  edit db: State,
  asked_id: Text,
  play_id: Text,
  script: Script,
) -> ProofOnly<Bool> fails nothing {
  claim result

  if not is_outsider(user, db, play_id) { return proof_only(true) }
  before = copy db
  db.scripts.put(play_id, Private(play_id, copy script))
  agree(user, before, db, asked_id)
}

// What an adviser is told about a play doesn't depend on who has been invited to it.
pub fn invitations_are_hidden(
  user: User,
  edit db: State,
  play_id: Text,
  address: Text,
  invitation: Invitation?,
) -> ProofOnly<Bool> fails nothing {
  claim result

  if db.plays.get(play_id)?.playwright_id == user.id { return proof_only(true) }
  before = copy db
  if invitation is some(row) {
    db.invitations.put((play_id, address), row)
  } else {
    db.invitations.remove((play_id, address))
  }

  agree(user, before, db, play_id)
}
