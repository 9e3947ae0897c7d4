// All of a play's notes, by scene, in the order of the performance.
import icons { Icon }
import ../../share/gaps
import ../../share/knowledge { Story }
import ../../src/plays
import ./outline
import ./play_layout { PlayLayout }
import ./scene_notes { SceneNotes }

view NotesScreen(play_id: Text) at "/plays/{play_id}/notes" in PlayLayout {
  live play = await Server.plays.open(play_id)
  live found = gaps.find(Story(@play.script))
  live noted = @play.script.performance.filter(id => @play.notes.any(note => note.scene_id == id))

  <title>"Notes · {@play.script.title}"</title>
  <main class="flow">
    <header>
      <hgroup><h1>"Notes"</h1> <p>"A note stays with its scene, wherever that's moved."</p></hgroup>
    </header>
    if @noted.is_empty() {
      <div class="empty">
        <Icon name={icons.messages_square}/>
        <h2>"No notes yet"</h2>
        <p>"Leave one on any of the " <a href="/plays/{play_id}">"gaps"</a> ", or on a scene."</p>
      </div>
    }
    for id in @noted key id {
      scene = @play.script.scene(id) else continue
      <section class="stack noted-scene">
        <h2>
          <a class="scene-link" href={outline.address(play_id, id)}>
            {outline.label(@play.script, id)}
          </a>
        </h2>
        <SceneNotes play={@play} scene={scene} found={@found} only_written/>
      </section>
    }
  </main>
}
