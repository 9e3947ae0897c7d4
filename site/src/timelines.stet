// The two lists of scenes, and the threads that join a scene's places in them.
import icons { Icon }
import extra/sortable
import ../../share/gaps { Gap }
import ../../share/script { Order, Scene, SceneId, Script }
import ../../src/plays { OpenPlay }
import ./beat_words
import ./outline

table hint(order: Order) -> Str {
  :performance => "As the audience sees them"
  :story       => "As the characters live them"
}

pub view Timeline(
  play: OpenPlay,
  found: [Gap],
  order: Order,
  board: sortable.board<Scene, SceneId>,
) {
  <section class="timeline {order.name}">
    <hgroup><h2>{order.label}</h2> <p class="muted">{hint(order)}</p></hgroup>
    if play.is_playwright {
      <sortable.Column board={board} index={0} label={order.label} class="tiles">
        view row(scene) {
          <Tile play={play} found={found} order={order} scene={scene}/>
        }
      </sortable.Column>
    } else {
      <ol class="tiles fixed" aria-label={order.label}>
        for scene in play.script.scenes_in(order) {
          <li><Tile play={play} found={found} order={order} scene={scene}/></li>
        }
      </ol>
    }
  </section>
}

view Tile(play: OpenPlay, found: [Gap], order: Order, scene: Scene) {
  live is_flashback = outline.is_flashback(play.script, scene.id)
  live gap_count = found.count(gap => gap.scene_id == scene.id)
  live warning = beat_words.offstage_warning(play.script, scene)
  live note_count = play.notes.count(note => note.scene_id == scene.id)

  <div class="tile">
    <span class="scene-number" class.flashback={@is_flashback}>
      {outline.number(play.script, scene.id)}
    </span>
    <div>
      <a href={outline.address(play.id, scene.id)} draggable="false">{scene.title}</a>
      <small>
        if order is :story and not scene.when.is_blank() {
          {scene.when}
        } else {
          if @is_flashback {
            <em>
              "Flashback" if not scene.present.is_empty() { " · " }
            </em>
          }
          {play.script.names_of(scene.present).join(", ")}
        }
      </small>
    </div>
    if @warning != "" {
      <span class="offstage warning" role="img" aria-label={@warning} data-tip={@warning}>
        <Icon name={icons.triangle_alert}/>
      </span>
    }
    <span class="counts">
      if @gap_count > 0 {
        <span class="badge danger">{@gap_count.with_noun("gap", "gaps")}</span>
      }
      if @note_count > 0 {
        <span class="note-count" role="img" aria-label={@note_count.with_noun("note", "notes")}>
          <Icon name={icons.message_square}/>
          {@note_count}
        </span>
      }
    </span>
  </div>
}

// Each row of the lists is one unit high here. Threads cross wherever the two orders differ.
pub view Threads(script: Script) {
  live performance = script.scenes_in(:performance)
  live story = script.scenes_in(:story)

  <svg
    class="threads"
    aria-hidden="true"
    viewBox="0 0 10 {@performance.size}"
    preserveAspectRatio="none"
    style.--rows={@performance.size}
  >
    for from, scene in @performance key scene.id {
      to = @story.find_where(other => other.id == scene.id) else continue
      <path
        class.flashback={outline.is_flashback(script, scene.id)}
        d="M0 {from}.5 C5 {from}.5 5 {to}.5 10 {to}.5"
      />
    }
  </svg>
}
