// Who may see and do what. Queries and mutations get their rows from these functions, and don't
// test the user themselves.
import calls
import server/backend { User }
import server/private_rows { Private, Reader }
import ../share/gaps { Effect }
import ../share/script { Script }
import ./account
import ./state { Note, NoteKey, State }
import ./validity

// The right to read one play, which its playwright and its advisers have. Only `seat` makes one.
pub check Seat { reader: Reader, pub readonly is_playwright: Bool }

// A stranger is told just what they would be if there were no such play.
pub fn seat(db: State, user: User, play_id: Str) -> Seat {
  claim succeeds == db.is_in_company(play_id, user.id)
  claim if succeeds {
    result.reader.owner == play_id and result.is_playwright == db.is_playwright(play_id, user.id)
  }

  if not db.is_in_company(play_id, user.id) {
    fail calls.not_found("That play has been deleted, or isn't shared with you.")
  }

  Seat { reader: private_rows.read_as(play_id), is_playwright: db.is_playwright(play_id, user.id) }
}

pub fn playwrights_seat(db: State, user: User, play_id: Str) -> Seat {
  claim succeeds == db.is_playwright(play_id, user.id)

  found = seat(db, user, play_id)
  if not found.is_playwright { fail calls.forbidden("Only the playwright can change that.") }
  found
}

pub fn Seat.play_id(self) -> Str { @reader.owner }

// The ids of the plays that the user has a seat at, newest first.
pub fn play_ids(db: State, user: User) -> List<Text> {
  written = db.plays.all_with_key(it => it.playwright, user.id).keys()
  advised = db.advisers.all_with_key(it => it.person, user.id).keys().map(key => key.0)
  (written + advised).sorted().reversed()
}

// ## Scripts

pub fn Seat.script(self, db: State) -> Script {
  stored = db.scripts.get(@play_id()) else panic("every play has a script")
  stored.read(@reader) else panic("a script belongs to the play that it's saved under")
}

// Every change to a script goes through here. If `change` fails, nothing is saved.
pub fn revise<T, E>(
  edit db: State,
  user: User,
  play_id: Str,
  change: fn(edit Script) -> T fails E,
) -> T {
  var script = playwrights_seat(db, user, play_id).script(db)
  answer = change(edit script)
  db.scripts.put(play_id, Private(play_id, script))
  answer
}

// Only the server can say what a change did to the gaps, since her screen may be out of date.
pub fn revise_with_effect<E>(
  edit db: State,
  user: User,
  play_id: Str,
  change: fn(edit Script) fails E,
) -> Effect {
  revise(edit db, user, play_id, (edit script) => {
    was = copy script
    change(edit script)
    gaps.effect(was, script)
  })
}

// ## Notes

// Gives each scene's notes together, oldest first.
pub fn Seat.notes(self, db: State) -> List<(NoteKey, Note)> {
  db.notes.all().under(@play_id()).to_list().map(((key, stored)) => (key, @open_note(stored)))
}

fn Seat.open_note(self, stored: Private<Note>) -> Note {
  stored.read(@reader) else panic("a note belongs to the play that it's saved under")
}

pub fn is_own_note(user: User, note: Note) -> Bool { note.author_id == user.id }

pub fn check_may_withdraw(db: State, user: User, key: NoteKey) {
  found = seat(db, user, key.0)
  stored = db.notes.get(key) else fail calls.not_found("That note has already gone.")
  if not is_own_note(user, found.open_note(stored)) {
    fail calls.forbidden("Only its author can withdraw a note.")
  }
}

// ## People

pub fn Seat.playwright(self, db: State) -> Text { playwright_of(db, @play_id()) }

fn playwright_of(db: State, play_id: Str) -> Text {
  account.name_of(db, db.plays.get(play_id)?.playwright_id else panic("the play exists"))
}

// Gives each adviser's id, and for the playwright their address too.
pub fn Seat.advisers(self, db: State) -> List<(Text, Text?)> {
  db.advisers.all().under(@play_id()).to_list().map(((key, adviser)) => {
    (key.1, if @is_playwright { some(adviser.address) } else { none })
  })
}

pub fn Seat.invited_addresses(self, db: State) -> List<Text> {
  if not @is_playwright { return [] }
  db.invitations.all().under(@play_id()).keys().map(key => key.1)
}

// All that someone may see of a play before they accept.
pub data InvitedPlay { key id: Text, title: Text, playwright: Text }

pub fn invited_play(db: State, address: Str, play_id: Str) -> InvitedPlay? {
  claim if result is not none { db.invitations.row((play_id, address)) is not none }

  // They're given its title and its playwright's name, and nothing else of it.
  claim if result is some(shown) {
    validity.script_of(db, play_id) is some(script)
      and db.plays.row(play_id) is some(play)
      and shown == InvitedPlay {
        id: play_id,
        title: script.title,
        playwright: account.name_of(db, play.playwright_id),
      }
  }

  if not db.invitations.has((play_id, address)) { return none }
  stored = try db.scripts.get(play_id)
  title = try stored.read(private_rows.read_as(play_id))?.title
  InvitedPlay { id: play_id, title, playwright: playwright_of(db, play_id) }
}
