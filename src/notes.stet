// Notes on a play's gaps and scenes.
import calls
import server/backend { Tx, User }
import server/private_rows { Private }
import ../share/gaps { GapKey }
import ../share/script { Scene, SceneId, Script }
import ../share/words
import ./access
import ./access { Seat }
import ./account
import ./lookups
import ./state { Note, State, Topic }

// This is for each person, so that nobody can use up another's room.
const max_notes = 300

pub type NoteText = state.NoteText

pub data ShownNote {
  key id: Text,
  scene_id: SceneId,
  topic: Topic?,
  author: Text,
  is_own: Bool,
  written_at: Moment,
  text: Text,
}

pub fn shown(db: State, user: User, seat: Seat) -> List<ShownNote> {
  seat.notes(db).map((((_, scene_id, id), note)) => ShownNote {
    id,
    scene_id: SceneId(scene_id),
    topic: note.topic,
    author: account.name_of(db, note.author_id),
    is_own: access.is_own_note(user, note),
    written_at: note.written_at,
    text: note.text,
  })
}

// With no `gap`, the note is about the scene as a whole.
export mutation add(
  user: User,
  edit db: State,
  edit tx: Tx,
  play_id: Text,
  scene_id: SceneId,
  gap: GapKey?,
  text: NoteText,
) {
  seat = access.seat(db, user, play_id)
  count = seat.notes(db).count(((_, note)) => access.is_own_note(user, note))
  lookups.check_room(count, max_notes, "of your notes in a play")

  script = seat.script(db)
  scene = script.scenes[lookups.scene_index(script, scene_id)]
  topic = gap.map(key => topic_for(script, scene, key))
  note = Note { author_id: user.id, written_at: tx.now, text, topic }
  db.notes.insert((play_id, Int(scene_id), tx.new_id()), Private(play_id, note))
}

// The gap needn't be open. A move may have closed it while the note was being written, and the next
// may open it again.
fn topic_for(script: Script, scene: Scene, gap: GapKey) -> Topic {
  beat = scene.beats.first_where(it => gap.is_about(it)) else fail calls.invalid(
    "That moment has been changed or removed, or is in another scene, so your note wasn't saved."
  )
  Topic { gap, words: words.describe(script, beat) }
}

export mutation withdraw(user: User, edit db: State, play_id: Text, scene_id: SceneId, id: Text) {
  key = (play_id, Int(scene_id), id)
  access.check_may_withdraw(db, user, key)
  db.notes.remove(key)
}
