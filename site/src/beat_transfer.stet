// Moving a moment to another scene.
import widgets/toasts
import ../../share/script { BeatId, SceneId, Script }
import ../../src/beats
import ../../src/plays { OpenPlay }
import ./form_dialog { FormButtons, FormDialog }
import ./gap_words
import ./outline

// The list of moments keeps this, so that the form stays open to say why a move is refused, even if
// its moment has gone meanwhile.
pub data Leaving { scene_id: SceneId, id: BeatId, words: Text }

data Destination { key id: SceneId, label: Text }

fn destinations(script: Script, source: SceneId) -> List<Destination> {
  others = script.playing_in(:performance).filter(id => id != source)
  others.map(id => Destination { id, label: outline.label(script, id) })
}

fn transfer(play_id: Text, script: Script, leaving: Leaving, to: SceneId) {
  effect = await Server.beats.transfer(play_id, leaving.scene_id, leaving.id, to)
  toasts.show("Moved to “{script.scene(to)?.title else return}”. {gap_words.news(effect)}")
}

pub view TransferDialog(play: OpenPlay, leaving: Leaving, on.close) {
  // These don't follow the play, so that a scene that's cut elsewhere doesn't vanish as she picks
  // it.
  var offered = destinations(play.script, leaving.scene_id)

  <FormDialog title="Move to another scene" on.close={on.close()}>
    <form
      key={leaving.id}
      on.submit={
        await transfer(play.id, play.script, leaving, form)
        on.close()
      }
    >
      <p class="muted">{leaving.words}</p>
      <div>
        <label>
          "Move it to the end of"
          <select name="to" required autofocus>
            <option value="">
              if @offered.is_empty() { "There's no other scene yet" } else { "Choose a scene" }
            </option>
            for scene in @offered { <option value={scene.id}>{scene.label}</option> }
          </select>
        </label>
      </div>
      <FormButtons accept="Move" on.cancel={on.close()}/>
    </form>
  </FormDialog>
}
