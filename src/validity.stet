// What's always true of all the saved rows. state.stet proves that every mutation keeps it so, and
// its invariants check the same of the rows that a release starts with.
import ./state { State }

pub spec fn is_valid(db: State) -> Bool { plays_have_scripts(db) and people_have_plays(db) }

spec fn plays_have_scripts(db: State) -> Bool {
  every id: Text {
    if db.plays.row(id) is not none { db.scripts.row(id) is not none }
  }
    and every id: Text {
      if db.scripts.row(id) is some(stored) { stored.owner == id and db.plays.row(id) is not none }
    }
}

spec fn people_have_plays(db: State) -> Bool {
  every key: (Text, Text) {
    if db.advisers.row(key) is not none { db.plays.row(key.0) is not none }
  }
    and every key: (Text, Text) {
      if db.invitations.row(key) is not none { db.plays.row(key.0) is not none }
    }
}

pub proof fn new_state_is_valid() { claim is_valid(State {}) }

// This is why `Seat.script` and `playwright_of` can't panic.
pub proof fn a_seat_has_its_play(db: State, play_id: Text, user_id: Text) {
  require is_valid(db) and db.is_in_company(play_id, user_id)
  claim db.plays.row(play_id) is not none and db.scripts.row(play_id)?.owner == play_id
}
