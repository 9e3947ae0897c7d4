// The forms that add and edit a scene.
import editing { Draft }
import ../../share/details { SceneDetails }
import ../../share/script { Character, Scene }
import ../../src/plays { OpenPlay }
import ../../src/scenes
import ./cast_forms { CastPicker }
import ./form_dialog { FormButtons, FormDialog }
import ./layout { Field }

pub view NewSceneDialog(play: OpenPlay, on.close) {
  var draft = Draft<SceneDetails>.blank()

  <FormDialog title="New scene" on.close={on.close()}>
    <form
      edits={edit @draft}
      key={play.id}
      on.submit={
        _ = await Server.scenes.add(play.id, form)
        on.close()
      }
    >
      <SceneFields cast={play.script.characters} draft={edit @draft}/>
      <FormButtons accept="Add scene" on.cancel={on.close()}/>
    </form>
  </FormDialog>
}

pub view SceneEditor(play: OpenPlay, scene: Scene, on.close) {
  var draft = Draft.of(SceneDetails(scene))

  <FormDialog title="Edit scene" on.close={on.close()}>
    <form
      edits={edit @draft}
      key={scene.id}
      on.submit={
        await Server.scenes.update(play.id, scene.id, form)
        on.close()
      }
    >
      <SceneFields cast={play.script.characters} draft={edit @draft}/>
      <FormButtons accept="Save" on.cancel={on.close()}/>
    </form>
  </FormDialog>
}

view SceneFields(cast: [Character], edit draft: Draft<SceneDetails>) {
  <Field label="Title" value={edit @draft.title} required autofocus autocomplete="off"/>
  <Field
    label="When it happens"
    placeholder="The next morning"
    value={edit @draft.when}
    autocomplete="off"
  />
  <div><label>"Summary" <textarea rows="2" value={edit @draft.summary}></textarea></label></div>
  <CastPicker legend="Who is present" cast={cast} chosen={edit @draft.present}/>
}
