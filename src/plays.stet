// Plays as a whole: starting, listing, opening, renaming and deleting them.
import calls { Edit, Seen }
import server/backend { Tx, User }
import server/private_rows { Private }
import ../share/gaps
import ../share/knowledge { Story }
import ../share/script { Script, Title }
import ./access
import ./notes
import ./notes { ShownNote }
import ./sample
import ./state { Play, State }
import ./validity { keeps_the_rules }

const max_plays = 50

pub data ListedPlay {
  key id: Text,
  title: Text,
  playwright: Text,
  is_playwright: Bool,
  scene_count: Int,
  gap_count: Int,
}

export query list(user: User, db: State) -> List<ListedPlay> {
  claim if succeeds {
    every play in result { db.is_in_company(play.id, user.id) }
  }

  access.play_ids(db, user).map(id => {
    seat = access.seat(db, user, id)
    script = seat.script(db)
    story = Story(script)
    ListedPlay {
      id,
      title: script.title,
      playwright: seat.playwright(db),
      is_playwright: seat.is_playwright,
      scene_count: story.scenes.size,
      gap_count: gaps.find(story).size,
    }
  })
}

// The page works out who knows what from the script, so that it can follow a drag.
pub data OpenPlay {
  id: Text,
  playwright: Text,
  is_playwright: Bool,
  script: Script,
  notes: List<ShownNote>,
}

export query open(user: User, db: State, play_id: Text) -> OpenPlay {
  seat = access.seat(db, user, play_id)
  OpenPlay {
    id: play_id,
    playwright: seat.playwright(db),
    is_playwright: seat.is_playwright,
    script: seat.script(db),
    notes: notes.shown(db, user, seat),
  }
}

// Returns the new play's id.
export mutation start(user: User, edit db: State, edit tx: Tx, title: Title) -> Text {
  add_play(user, edit db, edit tx, Script { title })
}

// Gives the user her own copy of the sample, to change as she likes.
export mutation start_sample(user: User, edit db: State, edit tx: Tx) -> Text {
  add_play(user, edit db, edit tx, sample.low_water())
}

fn add_play(user: User, edit db: State, edit tx: Tx, take script: Script) -> Text {
  if db.plays.count_by(it => it.playwright, user.id) >= max_plays {
    fail calls.invalid("You can have up to {max_plays} plays. Delete one to make room.")
  }

  id = tx.new_id()
  db.plays.insert(id, Play { playwright_id: user.id })
  db.scripts.insert(id, Private(id, script))
  id
}

export mutation rename(user: User, edit db: State, play_id: Text, title: Edit<Title>) -> Title {
  access.revise(edit db, user, play_id, (edit script) => retitle(edit script, title))
}

fn retitle(edit script: Script, title: Edit<Title>) -> Title {
  claim if succeeds { keeps_the_rules(old script, script) }

  script.title = title.over(script.title)
  script.title
}

// What she has been shown of a play, so that she can't delete what has been added since. A script
// can be too long to send back, and its `last_id` goes up with each part that it gains.
pub data PlayDeletion { title: Title, last_id: Int, note_ids: List<Text> }

export mutation delete(user: User, edit db: State, play_id: Text, seen: Seen<PlayDeletion>) {
  Script { title, last_id, .. } = access.playwrights_seat(db, user, play_id).script(db)
  note_ids = db.notes.all().under(play_id).keys().map(key => key.2)
  seen.check_unchanged(PlayDeletion { title, last_id, note_ids })

  db.plays.remove(play_id)
  db.scripts.remove(play_id)
  _ = db.notes.remove_range(:under(play_id))
  _ = db.advisers.remove_range(:under(play_id))
  _ = db.invitations.remove_range(:under(play_id))
}
