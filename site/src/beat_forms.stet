// The forms that add and edit a moment, an entrance or an exit.
import editing { Draft }
import ../../share/details { BeatDetails }
import ../../share/script { Beat, BeatKind, CharacterId, Manner, Scene, Script }
import ../../src/beats
import ../../src/plays { OpenPlay }
import ./cast_forms { CastPicker }
import ./form_dialog { FormButtons, FormDialog }
import ./layout { Field }

pub fn noun(kind: BeatKind) -> Str {
  if kind.is_direction() { "entrance or exit" } else { "moment" }
}

// `kind` is the one that the form starts with.
pub view NewBeatDialog(play: OpenPlay, scene: Scene, kind: BeatKind, on.close) {
  var draft = Draft<BeatDetails>.blank().preset((edit new) => new.kind.set(kind))

  <FormDialog title="New {noun(kind)}" on.close={on.close()}>
    <form
      edits={edit @draft}
      key={scene.id}
      on.submit={
        await Server.beats.add(play.id, scene.id, form)
        on.close()
      }
    >
      <BeatFields script={play.script} scene={scene} draft={edit @draft}/>
      <FormButtons accept="Add {noun(kind)}" on.cancel={on.close()}/>
    </form>
  </FormDialog>
}

pub view BeatEditor(play: OpenPlay, scene: Scene, beat: Beat, on.close) {
  var draft = Draft.of(BeatDetails(beat))

  <FormDialog title="Edit {noun(beat.kind)}" on.close={on.close()}>
    <form
      edits={edit @draft}
      key={beat.id}
      on.submit={
        await Server.beats.update(play.id, scene.id, beat.id, form)
        on.close()
      }
    >
      <BeatFields script={play.script} scene={scene} draft={edit @draft}/>
      <FormButtons accept="Save" on.cancel={on.close()}/>
    </form>
  </FormDialog>
}

view BeatFields(script: Script, scene: Scene, edit draft: Draft<BeatDetails>) {
  if @draft.kind.value() is some(kind) and kind.is_direction() {
    <DirectionFields script={script} scene={scene} draft={edit @draft}/>
  } else {
    <MomentFields script={script} scene={scene} draft={edit @draft}/>
  }
}

view DirectionFields(script: Script, scene: Scene, edit draft: Draft<BeatDetails>) {
  <fieldset>
    <legend>"What happens"</legend>
    <label>
      <input type="radio" value={BeatKind.entrance} checked={edit @draft.kind}/> "They enter"
    </label>
    <label>
      <input type="radio" value={BeatKind.hidden_entrance} checked={edit @draft.kind}/>
      "They enter in hiding"
    </label>
    <label>
      <input type="radio" value={BeatKind.exit} checked={edit @draft.kind}/> "They exit"
    </label>
  </fieldset>
  <PresentPicker legend="Who" script={script} scene={scene} chosen={edit @draft.named}/>
}

view PresentPicker(
  legend: Str,
  script: Script,
  scene: Scene,
  edit chosen: Draft<List<CharacterId>>,
) {
  live cast = script.characters.filter(character => scene.present.has(character.id))

  // Someone who has since been taken out has no box to untick, and the server would refuse them.
  task untick_the_absent {
    restart on scene.present, @chosen.value()

    ticked = @chosen.value() else return
    staying = ticked.filter(id => scene.present.has(id))
    if staying != ticked { @chosen.set(staying) }
  }

  if @cast.is_empty() {
    <p class="muted">"Nobody is in this scene yet. Choose who is present under Edit scene."</p>
  } else {
    <CastPicker legend={legend} cast={@cast} chosen={edit @chosen}/>
  }
}

table explain(manner: Manner) -> Str {
  :aloud     => "Aloud, to everyone onstage and the audience"
  :aside     => "Aside, to those you choose and the audience"
  :whispered => "Whispered, to those you choose but not the audience"
}

view MomentFields(script: Script, scene: Scene, edit draft: Draft<BeatDetails>) {
  live is_revealed = @draft.kind.value() is some(:revealed)

  <div>
    <label>
      "Secret"
      <select value={edit @draft.secret} required autofocus>
        <option value="">"Choose a secret"</option>
        for secret in script.secrets { <option value={secret.id}>{secret.title}</option> }
      </select>
    </label>
  </div>
  <fieldset>
    <legend>"What happens"</legend>
    <label>
      <input type="radio" value={BeatKind.revealed} checked={edit @draft.kind}/>
      "It's revealed"
    </label>
    <label>
      <input type="radio" value={BeatKind.acted_on} checked={edit @draft.kind}/>
      "Someone acts on it"
    </label>
  </fieldset>
  <div>
    <label>
      if @is_revealed { "Who tells it" } else { "Who acts on it" }
      <select value={edit @draft.character}>
        <option value="">
          if @is_revealed { "Nobody: it's seen or found" } else { "Choose a character" }
        </option>
        for character in script.characters if scene.present.has(character.id) {
          <option value={character.id}>{character.name}</option>
        }
      </select>
    </label>
  </div>
  if @is_revealed {
    <fieldset>
      <legend>"How it's told"</legend>
      for manner in Manner.all {
        <label>
          <input type="radio" value={manner} checked={edit @draft.manner}/> {explain(manner)}
        </label>
      }
    </fieldset>
    if @draft.manner.value() is some(:aside | :whispered) {
      <PresentPicker
        legend="To whom, if anyone"
        script={script}
        scene={scene}
        chosen={edit @draft.named}
      />
    }
  }
  <Field label="The line or the action" value={edit @draft.description} autocomplete="off"/>
}
