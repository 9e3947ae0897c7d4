// The forms that add and edit characters and secrets.
import editing { Draft }
import ../../share/details { CharacterDetails, SecretDetails }
import ../../share/script { Character, CharacterId, Secret }
import ../../src/characters
import ../../src/plays { OpenPlay }
import ../../src/secrets
import ./form_dialog { FormButtons, FormDialog }
import ./layout { Field }

// This stays on the screen, so that a whole cast can be typed in one go.
pub view NewCharacterForm(play_id: Str) {
  <form
    class="row"
    key={play_id}
    on.submit={
      _ = await Server.characters.add(play_id, form)
      form.reset()
    }
  >
    <div>
      <input
        name="name"
        aria-label="New character"
        placeholder="A character's name"
        required
        autocomplete="off"
      />
    </div>
    <button>"Add character"</button>
  </form>
}

pub view CharacterEditor(play_id: Str, character: Character, on.close) {
  var draft = Draft.of(CharacterDetails(character))

  <FormDialog title="Edit character" on.close={on.close()}>
    <form
      edits={edit @draft}
      key={character.id}
      on.submit={
        await Server.characters.update(play_id, character.id, form)
        on.close()
      }
    >
      <Field label="Name" value={edit @draft.name} required autofocus autocomplete="off"/>
      <Field label="Who they are" value={edit @draft.description} autocomplete="off"/>
      <FormButtons accept="Save" on.cancel={on.close()}/>
    </form>
  </FormDialog>
}

pub view NewSecretDialog(play: OpenPlay, on.close) {
  var draft = Draft<SecretDetails>.blank()

  <FormDialog title="New secret" on.close={on.close()}>
    <form
      edits={edit @draft}
      key={play.id}
      on.submit={
        _ = await Server.secrets.add(play.id, form)
        on.close()
      }
    >
      <SecretFields cast={play.script.characters} draft={edit @draft}/>
      <FormButtons accept="Add secret" on.cancel={on.close()}/>
    </form>
  </FormDialog>
}

pub view SecretEditor(play: OpenPlay, secret: Secret, on.close) {
  var draft = Draft.of(SecretDetails(secret))

  <FormDialog title="Edit secret" on.close={on.close()}>
    <form
      edits={edit @draft}
      key={secret.id}
      on.submit={
        await Server.secrets.update(play.id, secret.id, form)
        on.close()
      }
    >
      <SecretFields cast={play.script.characters} draft={edit @draft}/>
      <FormButtons accept="Save" on.cancel={on.close()}/>
    </form>
  </FormDialog>
}

view SecretFields(cast: [Character], edit draft: Draft<SecretDetails>) {
  <Field
    label="The secret"
    placeholder="Tom is Edith's son"
    value={edit @draft.title}
    required
    autofocus
    autocomplete="off"
  />
  <CastPicker legend="Who holds it from the start" cast={cast} chosen={edit @draft.holders}/>
}

// Shows the whole cast, since who is left out matters as much as who is ticked.
pub view CastPicker(legend: Str, cast: [Character], edit chosen: Draft<List<CharacterId>>) {
  <fieldset class="cast-picker">
    <legend>{legend}</legend>
    if cast.is_empty() {
      <p class="muted">"There are no characters yet. Add them under Cast & secrets."</p>
    }
    for character in cast {
      <label>
        <input type="checkbox" value={character.id} checked={edit @chosen}/>
        {character.name}
      </label>
    }
  </fieldset>
}
