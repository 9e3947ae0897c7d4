// The forms that add and edit a moment.
import editing { Draft }
import ../../share/details { BeatDetails }
import ../../share/script { Beat, BeatKind, Scene, Script }
import ../../src/beats
import ../../src/plays { OpenPlay }
import ./form_dialog { FormButtons, FormDialog }
import ./layout { Field }

pub view NewBeatDialog(play: OpenPlay, scene: Scene, on.close) {
  var draft = Draft<BeatDetails>.blank()

  <FormDialog title="New moment" on.close={on.close()}>
    <form
      edits={edit @draft}
      key={scene.id}
      on.submit={
        await Server.beats.add(play.id, scene.id, form)
        on.close()
      }
    >
      <BeatFields script={play.script} scene={scene} draft={edit @draft}/>
      <FormButtons accept="Add moment" on.cancel={on.close()}/>
    </form>
  </FormDialog>
}

pub view BeatEditor(play: OpenPlay, scene: Scene, beat: Beat, on.close) {
  var draft = Draft.of(BeatDetails(beat))

  <FormDialog title="Edit moment" on.close={on.close()}>
    <form
      edits={edit @draft}
      key={beat.id}
      on.submit={
        await Server.beats.update(play.id, scene.id, beat.id, form)
        on.close()
      }
    >
      <BeatFields script={play.script} scene={scene} draft={edit @draft}/>
      <FormButtons accept="Save" on.cancel={on.close()}/>
    </form>
  </FormDialog>
}

view BeatFields(script: Script, scene: Scene, edit draft: Draft<BeatDetails>) {
  live is_revealed = @draft.kind.value() is some(:revealed)

  <div>
    <label>
      "Secret"
      <select value={edit @draft.secret} required autofocus>
        <option value="">"Choose a secret"</option>
        for secret in script.secrets { <option value={secret.id}>{secret.title}</option> }
      </select>
    </label>
  </div>
  <fieldset>
    <legend>"What happens"</legend>
    <label>
      <input type="radio" value={BeatKind.revealed} checked={edit @draft.kind}/>
      "It's revealed to everyone present"
    </label>
    <label>
      <input type="radio" value={BeatKind.acted_on} checked={edit @draft.kind}/>
      "Someone acts on it"
    </label>
  </fieldset>
  <div>
    <label>
      if @is_revealed { "Who tells it" } else { "Who acts on it" }
      <select value={edit @draft.character}>
        <option value="">
          if @is_revealed { "Nobody: it's seen or found" } else { "Choose a character" }
        </option>
        for character in script.characters if scene.present.has(character.id) {
          <option value={character.id}>{character.name}</option>
        }
      </select>
    </label>
  </div>
  <Field label="The line or the action" value={edit @draft.description} autocomplete="off"/>
}
