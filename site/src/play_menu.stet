// Renaming a play, and deleting it.
import calls
import editing { Draft }
import icons { Icon }
import router
import widgets/dialog
import widgets/menus
import ../../src/plays { OpenPlay, PlayDeletion }
import ./form_dialog { FormButtons, FormDialog }
import ./layout { Field }

pub view PlayMenu(play: OpenPlay) {
  live decision = calls.deciding_on(PlayDeletion {
    title: play.script.title,
    last_id: play.script.last_id,
    note_ids: play.notes.map(note => note.id),
  })

  var is_renaming = false

  fn delete() {
    question = "Delete “{play.script.title}” for good?"
    detail = "All of its scenes and notes will go, for its advisers too."
    if await dialog.confirm(question, detail: detail, accept: "Delete", is_destructive: true) {
      await Server.plays.delete(play.id, @decision.seen)
      router.push("/")
    }
  }

  <menus.Menu class="ghost icon" aria-label="More for this play">
    view label() { <Icon name={icons.ellipsis}/> }
    <menus.MenuItem on.click={@is_renaming = true}>"Rename the play"</menus.MenuItem>
    <menus.MenuItem on.click={await delete()}>"Delete the play"</menus.MenuItem>
  </menus.Menu>
  if @is_renaming {
    <RenameDialog play={play} on.close={@is_renaming = false}/>
  }
}

view RenameDialog(play: OpenPlay, on.close) {
  var draft = Draft.of(play.script.title)

  <FormDialog title="Rename the play" on.close={on.close()}>
    <form
      edits={edit @draft}
      key={play.id}
      on.submit={
        await Server.plays.rename(play.id, form)
        on.close()
      }
    >
      <Field label="Title" value={edit @draft} required autofocus autocomplete="off"/>
      <FormButtons accept="Save" on.cancel={on.close()}/>
    </form>
  </FormDialog>
}
