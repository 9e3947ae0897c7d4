// Cutting a scene to see how the play does without it, and restoring it or deleting it for good.
import calls
import icons { Icon }
import router
import widgets/dialog
import widgets/toasts
import ../../share/script { Scene, SceneId }
import ../../src/plays { OpenPlay }
import ../../src/scenes { Deletion }
import ./gap_words
import ./outline

fn set_cut(play_id: Text, id: SceneId, is_cut: Bool) {
  effect = await Server.scenes.set_cut(play_id, id, is_cut)
  toasts.show("{if is_cut { "Cut" } else { "Restored" }}. {gap_words.news(effect)}")
}

pub view CutButton(play: OpenPlay, id: SceneId) {
  <button class="ghost" on.click={await set_cut(play.id, id, true)}>
    <Icon name={icons.scissors}/>
    "Cut scene"
  </button>
}

view RestoreButton(play: OpenPlay, scene: Scene) {
  <button aria-label="Restore {scene.title}" on.click={await set_cut(play.id, scene.id, false)}>
    "Restore"
  </button>
}

pub view CutNotice(play: OpenPlay, scene: Scene) {
  live note_ids = play.notes.filter(note => note.scene_id == scene.id).map(note => note.id)
  live decision = calls.deciding_on(Deletion { scene, note_ids: @note_ids })

  fn delete() {
    directions = scene.beats.count(beat => beat.kind.is_direction())
    var moments = (scene.beats.size - directions).with_noun("moment", "moments")
    if directions > 0 {
      moments.add(", {directions.with_noun("entrance or exit", "entrances and exits")},")
    }

    detail = "Its {moments} and {@note_ids.size.with_noun("note", "notes")} will go with it."
    if await dialog.confirm(
      "Delete “{scene.title}” for good?",
      detail: detail,
      accept: "Delete",
      is_destructive: true,
    ) {
      await Server.scenes.delete(play.id, @decision.seen)
      router.push("/plays/{play.id}")
    }
  }

  <div class="card row">
    <Icon name={icons.scissors}/>
    <p>"Nobody learns anything from this scene while it's cut."</p>
    if play.is_playwright {
      <button class="ghost end" on.click={await delete()}>"Delete for good"</button>
      <RestoreButton play={play} scene={scene}/>
    }
  </div>
}

pub view CutScenes(play: OpenPlay) {
  <section class="stack">
    <h2>"Cut scenes"</h2>
    <ul class="list cut-scenes">
      for scene in play.script.scenes if play.script.is_cut(scene.id) {
        <li tabindex="-1">
          <Icon name={icons.scissors} class="muted"/>
          <div><a href={outline.address(play.id, scene.id)}>{scene.title}</a></div>
          if play.is_playwright { <RestoreButton play={play} scene={scene}/> }
        </li>
      }
    </ul>
  </section>
}
