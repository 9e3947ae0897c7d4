// A scene's moments, entrances and exits, in the order that they happen.
import calls
import icons { Icon }
import extra/sortable { Sortable }
import widgets/dialog
import ../../share/gaps { Gap }
import ../../share/knowledge { Story }
import ../../share/script { Beat, BeatKind, Manner, Scene }
import ../../share/words
import ../../src/beats
import ../../src/plays { OpenPlay }
import ./beat_forms { BeatEditor, NewBeatDialog, noun }
import ./beat_transfer { Leaving, TransferDialog }
import ./beat_words
import ./buttons { IconButton }
import ./gap_words

pub view Beats(play: OpenPlay, scene: Scene, found: [Gap]) {
  var adding: BeatKind? = none
  var leaving: Leaving? = none

  <section class="stack" tabindex="-1">
    <header class="row">
      <h2>"Moments"</h2>
      if play.is_playwright {
        <div class="row end">
          <button on.click={@adding = :entrance}>
            <Icon name={icons.door_open}/>
            "New entrance or exit"
          </button>
          if not play.script.secrets.is_empty() {
            <button class="primary" on.click={@adding = :revealed}>
              <Icon name={icons.plus}/>
              "New moment"
            </button>
          }
        </div>
      }
    </header>
    if play.script.secrets.is_empty() {
      <p class="empty">
        <span>"This play has no " <a href="/plays/{play.id}/cast">"secrets"</a> " yet."</span>
      </p>
    } else if scene.beats.all(beat => beat.kind.is_direction()) {
      <p class="empty">"No secret is revealed or acted on in this scene."</p>
    }
    if play.is_playwright {
      <Sortable
        class="beats"
        items={scene.beats}
        id={beat => beat.id}
        name={beat => words.describe(play.script, beat)}
        label="Moments"
        by_handle_only
        on.move={Server.beats.move(play.id, scene.id, value.id, value.before)}
      >
        view row(beat) {
          <BeatRow play={play} scene={scene} beat={beat} found={found} on.leave={@leaving = value}/>
        }
      </Sortable>
    } else {
      <ol class="beats" aria-label="Moments">
        for beat in scene.beats {
          <li><BeatRow play={play} scene={scene} beat={beat} found={found}/></li>
        }
      </ol>
    }
    if @adding is some(kind) {
      <NewBeatDialog play={play} scene={scene} kind={kind} on.close={@adding = none}/>
    }
    if @leaving is some(leaving) {
      <TransferDialog play={play} leaving={leaving} on.close={@leaving = none}/>
    }
  </section>
}

table icon_for(kind: BeatKind, manner: Manner) -> icons.Drawing {
  :revealed        | :aloud     => icons.megaphone
  :revealed        | :aside     => icons.message_circle
  :revealed        | :whispered => icons.message_circle_dashed
  :acted_on        | _          => icons.footprints
  :entrance        | _          => icons.log_in
  :hidden_entrance | _          => icons.venetian_mask
  :exit            | _          => icons.log_out
}

view BeatRow(play: OpenPlay, scene: Scene, beat: Beat, found: [Gap], on.leave: Leaving) {
  live gap = found.first_where(it => it.beat.id == beat.id)
  live place = scene.beats.find_where(it => it.id == beat.id)
  live sentence = words.describe(play.script, beat)
  live decision = calls.deciding_on(beat)
  var is_editing = false

  fn remove() {
    question = "Remove this {noun(beat.kind)}?"
    if await dialog.confirm(question, detail: @sentence, accept: "Remove", is_destructive: true) {
      await Server.beats.remove(play.id, scene.id, @decision.seen)
    }
  }

  <div class="beat" class.direction={beat.kind.is_direction()} class.has-gap={@gap is not none}>
    <Icon name={icon_for(beat.kind, beat.manner)}/>
    <div>
      <b>{@sentence}</b>
      if not beat.description.is_blank() { <p class="muted">{beat.description}</p> }
      if @place is some(at) {
        if beat.kind is :revealed {
          <p class="hearing">{beat_words.hearing(play.script, scene, at)}</p>
        }
        if beat_words.offstage_actor(scene, at) is some(who) {
          <p class="offstage">
            <span class="badge warning">"Offstage"</span>
            " {play.script.name_of(who)} isn't onstage at this moment."
          </p>
        }
      }
      if @gap is some(gap) {
        why = gap_words.why(play.script, Story(play.script), gap)
        <p class="why"><span class="badge danger">"Gap"</span> " {why}"</p>
      }
    </div>
    if play.is_playwright {
      <span class="beat-buttons">
        <IconButton icon={icons.pencil} label="Edit: {@sentence}" on.click={@is_editing = true}/>
        if not beat.kind.is_direction() {
          <IconButton
            icon={icons.square_arrow_right}
            label="Move to another scene: {@sentence}"
            on.click={on.leave(Leaving { scene_id: scene.id, id: beat.id, words: @sentence })}
          />
        }
        <IconButton icon={icons.trash_2} label="Remove: {@sentence}" on.click={await remove()}/>
      </span>
    }
    if @is_editing {
      <BeatEditor play={play} scene={scene} beat={beat} on.close={@is_editing = false}/>
    }
  </div>
}
