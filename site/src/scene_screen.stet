// One scene, with who is in it and what happens.
import icons { Icon }
import ../../share/gaps
import ../../share/knowledge { Story }
import ../../share/script { Scene, SceneId, Script }
import ../../src/plays { OpenPlay }
import ./beat_list { Beats }
import ./cutting { CutButton, CutNotice }
import ./outline
import ./play_layout { PlayLayout }
import ./scene_forms { SceneEditor }
import ./scene_notes { SceneNotes }
import ./scene_opening { Opening }
import ./unsaved_moves
import ../../share/words

view SceneScreen(play_id: Text, id: Int) at "/plays/{play_id}/scenes/{id}" in PlayLayout {
  live saved = await Server.plays.open(play_id)
  live play = unsaved_moves.applied_to(@saved)
  live found = gaps.find(Story(@play.script))

  <main class="flow">
    if @play.script.scene(SceneId(id)) is some(scene) {
      is_cut = @play.script.is_cut(scene.id)
      <title>"{scene.title} · {@play.script.title}"</title>
      <Neighbors play={@play} id={scene.id}/>
      <SceneHeader play={@play} scene={scene}/>
      if is_cut { <CutNotice play={@play} scene={scene}/> }
      <Beats play={@play} scene={scene} found={@found}/>
      if not is_cut and not @play.script.secrets.is_empty() {
        <Opening script={@play.script} scene={scene}/>
      }
      <section class="stack">
        <h2>"Notes"</h2>
        <SceneNotes play={@play} scene={scene} found={@found}/>
      </section>
    } else {
      <h1>"That scene has been deleted."</h1>
      <a href="/plays/{play_id}">"Go to the scenes"</a>
    }
  </main>
}

// Links to the scenes on each side of this one in the performance.
view Neighbors(play: OpenPlay, id: SceneId) {
  live scenes = play.script.scenes_in(:performance)
  live place = @scenes.find_where(scene => scene.id == id)

  <nav class="row neighbors" aria-label="Scenes">
    <a href="/plays/{play.id}"><Icon name={icons.arrow_left}/>"All scenes"</a>
    <span class="end"></span>
    if @place is some(here) {
      if @scenes.get(here - 1) is some(previous) {
        <a href={outline.address(play.id, previous.id)}>
          <Icon name={icons.chevron_left}/>"Previous"
        </a>
      }
      if @scenes.get(here + 1) is some(next) {
        <a href={outline.address(play.id, next.id)}>"Next"<Icon name={icons.chevron_right}/></a>
      }
    }
  </nav>
}

view SceneHeader(play: OpenPlay, scene: Scene) {
  var is_editing = false

  <header>
    <hgroup>
      <h1>{scene.title}</h1>
      <p class="places">{places(play.script, scene)}</p>
    </hgroup>
    if play.is_playwright {
      if not play.script.is_cut(scene.id) { <CutButton play={play} id={scene.id}/> }
      <button on.click={@is_editing = true}><Icon name={icons.pencil}/>"Edit scene"</button>
    }
  </header>
  <div class="about">
    if not scene.summary.is_blank() { <p class="summary">{scene.summary}</p> }
    <p class="present">
      <b>"Present: "</b>
      {words.joined(play.script.names_of(scene.present), if_none: "nobody yet")}
    </p>
  </div>
  if @is_editing {
    <SceneEditor play={play} scene={scene} on.close={@is_editing = false}/>
  }
}

fn places(script: Script, scene: Scene) -> Text {
  if script.is_cut(scene.id) { return "Cut from the play" }
  in_story = words.ordinal(outline.place(script, :story, scene.id))
  text = "Scene {outline.number(script, scene.id)} · {in_story} in story time"
  if scene.when.is_blank() { text } else { "{text} · {scene.when}" }
}
