// The forms that add and edit a scene.
import calls { Edit }
import editing { Draft }
import form_state
import widgets/dialog
import ../../share/details { SceneDetails }
import ../../share/script { Beat, Character, Scene, Script }
import ../../share/taking_out { Drop }
import ../../share/words
import ../../src/plays { OpenPlay }
import ../../src/scenes
import ./cast_forms { CastPicker }
import ./form_dialog { FormButtons, FormDialog }
import ./layout { Field }

pub view NewSceneDialog(play: OpenPlay, on.close) {
  var draft = Draft<SceneDetails>.blank()

  <FormDialog title="New scene" on.close={on.close()}>
    <form
      edits={edit @draft}
      key={play.id}
      on.submit={
        _ = await Server.scenes.add(play.id, form)
        on.close()
      }
    >
      <SceneFields cast={play.script.characters} draft={edit @draft}/>
      <FormButtons accept="Add scene" on.cancel={on.close()}/>
    </form>
  </FormDialog>
}

pub view SceneEditor(play: OpenPlay, scene: Scene, on.close) {
  var draft = Draft.of(SceneDetails(scene))

  fn save(change: Edit<SceneDetails>) {
    dropped = taking_out.drops_to_ask_about(scene, form_state.typed(change).present)
    if dropped.is_empty() or await confirm_drops(play.script, scene, dropped) {
      await Server.scenes.update(play.id, scene.id, change, dropped)
      on.close()
    }
  }

  <FormDialog title="Edit scene" on.close={on.close()}>
    <form edits={edit @draft} key={scene.id} on.submit={await save(form)}>
      <SceneFields cast={play.script.characters} draft={edit @draft}/>
      <FormButtons accept="Save" on.cancel={on.close()}/>
    </form>
  </FormDialog>
}

fn confirm_drops(script: Script, scene: Scene, dropped: [Drop]) -> Bool {
  people = script.characters.filter(character => dropped.any(it => it.who == character.id))
  sentences = people.map(character => {
    beats = scene.beats.filter(beat => dropped.has(Drop { who: character.id, beat: beat.id }))
    "{character.name} would be dropped from {counted(beats)}."
  })

  await dialog.confirm(
    "Take {if people.size == 1 { people[0].name } else { "{people.size} characters" }} out of this scene?",
    detail: sentences.join(" "),
    accept: "Drop and save",
    decline: "Keep editing",
    is_destructive: true,
  )
}

// Such as "1 entrance, 2 exits and 1 whisper".
fn counted(beats: [Beat]) -> Text {
  counts = [
    (beats.count(it => it.kind is :entrance | :hidden_entrance), "entrance"),
    (beats.count(it => it.kind is :exit), "exit"),
    (beats.count(it => it.manner is :aside), "aside"),
    (beats.count(it => it.manner is :whispered), "whisper"),
  ]

  words.joined(
    counts.filter(it => it.0 > 0).map(((count, noun)) => count.with_noun(noun, "{noun}s"))
  )
}

view SceneFields(cast: [Character], edit draft: Draft<SceneDetails>) {
  <Field label="Title" value={edit @draft.title} required autofocus autocomplete="off"/>
  <Field
    label="When it happens"
    placeholder="The next morning"
    value={edit @draft.when}
    autocomplete="off"
  />
  <div><label>"Summary" <textarea rows="2" value={edit @draft.summary}></textarea></label></div>
  <CastPicker legend="Who is present" cast={cast} chosen={edit @draft.present}/>
}
