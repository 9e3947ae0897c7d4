// The main screen of a play, which has its scenes in both orders, and its gaps.
import icons { Icon }
import extra/sortable
import ../../share/gaps
import ../../share/knowledge { Story }
import ../../share/moves
import ../../share/script { Order }
import ../../src/plays { OpenPlay }
import ./cutting { CutScenes }
import ./gap_list { GapList }
import ./play_layout { PlayLayout }
import ./play_menu { PlayMenu }
import ./scene_forms { NewSceneDialog }
import ./scene_moves
import ./timelines { Threads, Timeline }
import ./unsaved_moves

view BoardScreen(play_id: Text, edit gaps_by: Order = :story) at "/plays/{play_id}" in PlayLayout {
  live play = await Server.plays.open(play_id)
  var is_adding = false

  live script = unsaved_moves.applied_to(@play).script

  live performance = sortable.board(
    [@script.scenes_in(:performance)],
    scene => scene.id,
    scene => scene.title,
    on.move: scene_moves.drop_scene(play_id, @script, :performance, value),
  )

  live story_time = sortable.board(
    [@script.scenes_in(:story)],
    scene => scene.id,
    scene => scene.title,
    on.move: scene_moves.drop_scene(play_id, @script, :story, value),
  )

  // The play as it would be if the scene that's being dragged were dropped now.
  live preview = {
    var shown = copy @script
    if @performance.planned is some(plan) {
      moves.move_scene(edit shown, :performance, plan.id, plan.before)
    }

    if @story_time.planned is some(plan) {
      moves.move_scene(edit shown, :story, plan.id, plan.before)
    }

    OpenPlay { ..@play, script: shown }
  }

  live story = Story(@preview.script)
  live found = gaps.find(@story)

  <title>{@script.title}</title>
  <main class="flow full">
    <header>
      <hgroup>
        <h1>"Scenes"</h1>
        if @play.is_playwright {
          <p>"Drag a scene to move it in either order, or open it to add its moments."</p>
        } else {
          <p>"You advise on this play. Only {@play.playwright} can change it."</p>
        }
      </hgroup>
      if @play.is_playwright {
        <PlayMenu play={@play}/>
        <button class="primary" on.click={@is_adding = true}>
          <Icon name={icons.plus}/>"New scene"
        </button>
      }
    </header>
    if @story.scenes.is_empty() {
      <div class="empty">
        <Icon name={icons.theater}/>
        <h2>"No scenes yet"</h2>
        if @play.is_playwright {
          <p>
            "List your "
            <a href="/plays/{play_id}/cast">"characters and secrets"</a>
            ", and then add the first scene."
          </p>
        }
      </div>
    } else {
      <a class="to-gaps" href="#gaps">"Go to the gaps ({@found.size})"</a>
      <div class="board">
        <div class="timelines">
          <Timeline play={@preview} found={@found} order={:performance} board={@performance}/>
          <Threads script={@preview.script}/>
          <Timeline play={@preview} found={@found} order={:story} board={@story_time}/>
        </div>
        <aside id="gaps">
          <GapList play={@preview} story={@story} found={@found} order={edit @gaps_by}/>
        </aside>
      </div>
    }
    if not @script.cuttings.is_empty() { <CutScenes play={@play}/> }
    if @is_adding {
      <NewSceneDialog play={@play} on.close={@is_adding = false}/>
    }
  </main>
}
