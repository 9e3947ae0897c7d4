// Who may see and do what. Queries and mutations get their rows from these functions, and don't
// test the user themselves.
import calls
import server/backend { User }
import server/private_rows { Private, Reader }
import ../share/script { Script }
import ./state { State }

// Someone's right to read one play. Only `seat` makes one.
pub check Seat { reader: Reader }

// A stranger is told just what they would be if there were no such play.
pub fn seat(db: State, user: User, play_id: Str) -> Seat {
  claim succeeds == db.is_playwright(play_id, user.id)
  claim if succeeds { result.reader.owner == play_id }

  if not db.is_playwright(play_id, user.id) {
    fail calls.not_found("That play has been deleted, or isn't shared with you.")
  }

  Seat { reader: private_rows.read_as(play_id) }
}

pub fn Seat.play_id(self) -> Str { @reader.owner }

pub fn Seat.script(self, db: State) -> Script {
  stored = db.scripts.get(@play_id()) else panic("every play has a script")
  stored.read(@reader) else panic("a script belongs to the play that it's saved under")
}

// The ids of the plays that the user has a seat at, newest first.
pub fn play_ids(db: State, user: User) -> List<Text> {
  db.plays.all_with_key(it => it.playwright, user.id).reversed().keys()
}

// Every change to a script goes through here. If `change` fails, nothing is saved.
pub fn revise<T, E>(
  edit db: State,
  user: User,
  play_id: Str,
  change: fn(edit Script) -> T fails E,
) -> T {
  var script = seat(db, user, play_id).script(db)
  answer = change(edit script)
  db.scripts.put(play_id, Private(play_id, script))
  answer
}
