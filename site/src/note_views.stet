// Showing notes, and writing one.
import icons { Icon }
import widgets/dialog
import widgets/relative_time { RelativeTime }
import ../../share/gaps { GapKey }
import ../../share/script { SceneId }
import ../../src/notes { ShownNote }
import ./buttons { IconButton }
import ./form_dialog { FormButtons, FormDialog }

// What a new note is to be about. The list above a gap keeps this, so that the form stays open if
// a move closes the gap meanwhile.
pub data Subject { scene_id: SceneId, gap: GapKey?, words: Text }

pub view NoteList(play_id: Str, shown: [ShownNote]) {
  <ul class="notes">
    for note in shown { <NoteRow play_id={play_id} note={note}/> }
  </ul>
}

view NoteRow(play_id: Str, note: ShownNote) {
  fn withdraw() {
    if await dialog.confirm("Withdraw your note?", accept: "Withdraw", is_destructive: true) {
      await Server.notes.withdraw(play_id, note.scene_id, note.id)
    }
  }

  <li class="note" tabindex="-1">
    <div>
      <small><b>{note.author}</b> " · " <RelativeTime at={note.written_at} is_past={true}/></small>
      <p>{note.text}</p>
    </div>
    if note.is_own {
      <IconButton icon={icons.trash_2} label="Withdraw this note" on.click={await withdraw()}/>
    }
  </li>
}

pub view NoteButton(subject: Subject, on.choose: Subject) {
  <button
    class="ghost small add-note"
    aria-label="Add a note: {subject.words}"
    on.click={on.choose(subject)}
  >
    <Icon name={icons.message_square_plus}/>
    "Add a note"
  </button>
}

pub view NoteDialog(play_id: Str, subject: Subject, on.close) {
  <FormDialog title="Add a note" on.close={on.close()}>
    <form
      key={subject.words}
      on.submit={
        await Server.notes.add(play_id, subject.scene_id, subject.gap, form)
        on.close()
      }
    >
      <p class="muted">{subject.words}</p>
      <div>
        <textarea name="text" aria-label="Your note" rows="4" required autofocus></textarea>
      </div>
      <FormButtons accept="Leave note" on.cancel={on.close()}/>
    </form>
  </FormDialog>
}
