// One scene's notes, gathered by the gap that they're about.
import ../../share/gaps { Gap, GapKey }
import ../../share/script { Beat, Scene, Script }
import ../../share/words
import ../../src/notes { ShownNote }
import ../../src/plays { OpenPlay }
import ./note_views { NoteButton, NoteDialog, NoteList, Subject }

table GapStatus | label: Str                  | tone: Literal {
  open          | "Open gap"                  | "danger"
  closed        | "Gap closed"                | "success"
  cut           | "Scene cut"                 | "muted"
  moved         | "Moment moved"              | "muted"
  gone          | "Moment changed or removed" | "muted"
}

// The thread about the scene as a whole has no status.
data Thread { subject: Subject, status: GapStatus?, notes: List<ShownNote> }

// There's one for each gap that's open or has notes, and then one for the scene.
fn threads(play: OpenPlay, scene: Scene, found: [Gap]) -> List<Thread> {
  here = play.notes.filter(note => note.scene_id == scene.id)
  open = found.filter(gap => gap.scene_id == scene.id)

  var subjects = Map<GapKey, Text>()
  for gap in open { subjects[gap.key()] = words.describe(play.script, gap.beat) }
  for topic in here.filter_map(note => note.topic) {
    beat: read Beat? = scene.beats.first_where(it => topic.gap.is_about(it))
    subjects[topic.gap] = beat.map(it => words.describe(play.script, it)) else topic.words
  }

  on_gaps = subjects.map((key, words) => Thread {
    subject: Subject { scene_id: scene.id, gap: key, words },
    status: status_of(play.script, scene, open, key),
    notes: here.filter(note => note.topic?.gap == key),
  })

  whole = Subject { scene_id: scene.id, gap: none, words: "{scene.title}, as a whole" }
  on_gaps + [Thread { subject: whole, status: none, notes: here.filter(it => it.topic is none) }]
}

fn status_of(script: Script, scene: Scene, open: [Gap], key: GapKey) -> GapStatus {
  if open.any(gap => gap.key() == key) { return :open }
  if scene.beats.any(beat => key.is_about(beat)) {
    return if script.is_cut(scene.id) { :cut } else { :closed }
  }

  if script.scenes.any(it => it.beats.any(beat => key.is_about(beat))) { :moved } else { :gone }
}

pub view SceneNotes(play: OpenPlay, scene: Scene, found: [Gap], only_written: Bool = false) {
  live shown = threads(play, scene, found).filter(it => not only_written or not it.notes.is_empty())
  var writing: Subject? = none

  <div class="threads-of-notes">
    for thread in @shown key thread.subject.gap {
      <div class="thread">
        <div class="row">
          <h3>{thread.subject.words}</h3>
          if thread.status is some(now) { <span class="badge {now.tone}">{now.label}</span> }
        </div>
        <NoteList play_id={play.id} shown={thread.notes}/>
        if thread.status is not some(:moved | :gone) {
          <NoteButton subject={thread.subject} on.choose={@writing = value}/>
        }
      </div>
    }
    if @writing is some(subject) {
      <NoteDialog play_id={play.id} subject={subject} on.close={@writing = none}/>
    }
  </div>
}
