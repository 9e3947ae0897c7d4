// Starting plays, and listing them.
import calls
import server/backend { Tx, User }
import server/private_rows { Private }
import ../share/script { Script, Title }
import ./access
import ./state { Play, State }

const max_plays = 50

pub data ListedPlay { key id: Text, title: Text }

export query list(user: User, db: State) -> List<ListedPlay> {
  access.play_ids(db, user).map(id => {
    ListedPlay { id, title: access.seat(db, user, id).script(db).title }
  })
}

// Returns the new play's id.
export mutation start(user: User, edit db: State, edit tx: Tx, title: Title) -> Text {
  if db.plays.count_by(it => it.playwright, user.id) >= max_plays {
    fail calls.invalid("You can have up to {max_plays} plays. Delete one to make room.")
  }

  id = tx.new_id()
  db.plays.insert(id, Play { playwright_id: user.id })
  db.scripts.insert(id, Private(id, Script { title }))
  id
}
