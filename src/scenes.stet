// The playwright's changes to her scenes.
import calls { Edit, Seen }
import server/backend { User }
import ../share/details { SceneDetails }
import ../share/moves
import ../share/script { Order, Scene, SceneId, Script }
import ./access
import ./lookups
import ./state { State }
import ./state_rules

const max_scenes = 120

// A new scene comes last in both orders.
export mutation add(user: User, edit db: State, play_id: Text, details: SceneDetails) -> SceneId {
  access.revise(edit db, user, play_id, (edit script) => {
    lookups.check_room(script.scenes.size, max_scenes, "scenes in a play")
    id = SceneId(script.new_id())
    scene = with_details(script, Scene { id, title: details.title }, details)
    script.scenes.push(scene)
    script.performance.push(id)
    script.story.push(id)
    id
  })
}

export mutation update(
  user: User,
  edit db: State,
  play_id: Text,
  id: SceneId,
  change: Edit<SceneDetails>,
) -> SceneDetails {
  access.revise(edit db, user, play_id, (edit script) => {
    index = lookups.scene_index(script, id)
    details = change.over(SceneDetails(script.scenes[index]))
    script.scenes[index] = with_details(script, script.scenes[index], details)
    SceneDetails(script.scenes[index])
  })
}

// Puts the scene just before another, or last.
export mutation move(
  user: User,
  edit db: State,
  play_id: Text,
  order: Order,
  id: SceneId,
  before: SceneId?,
) {
  access.revise(edit db, user, play_id, (edit script) => {
    _ = lookups.scene_index(script, id)
    if before is some(next) and script.scene(next) is none {
      fail calls.invalid("The scene that you put it in front of has been deleted. Try again.")
    }

    moves.move_scene(edit script, order, id, before)
  })
}

export mutation set_cut(user: User, edit db: State, play_id: Text, id: SceneId, is_cut: Bool) {
  access.revise(edit db, user, play_id, (edit script) => {
    _ = lookups.scene_index(script, id)
    script.cut.retain(other => other != id)
    if is_cut { script.cut.push(id) }
  })
}

// All that goes when a scene is deleted, so that she can't delete a note that she hasn't been
// shown.
pub data Deletion { scene: Scene, note_ids: List<Text> }

export mutation delete(user: User, edit db: State, play_id: Text, seen: Seen<Deletion>) {
  id = seen.value.scene.id
  note_keys = db.notes.all().under((play_id, Int(id))).keys()
  access.revise(edit db, user, play_id, (edit script) => {
    scene = script.scenes[lookups.scene_index(script, id)]
    if not script.cut.has(id) {
      fail calls.invalid("That scene is in the play. Cut it first.")
    }

    seen.check_unchanged(Deletion { scene, note_ids: note_keys.map(key => key.2) })
    script.scenes.retain(other => other.id != id)
    script.performance.retain(other => other != id)
    script.story.retain(other => other != id)
    script.cut.retain(other => other != id)
    prove every other in script.scenes { other.id != id }
  })

  prove every key in note_keys { key.0 == play_id and key.1 == Int(id) }
  prove not state_rules.has_scene(db, play_id, Int(id))  // That's what lets its notes go.
  for key in note_keys { db.notes.remove(key) }
}

fn with_details(script: Script, scene: Scene, details: SceneDetails) -> Scene {
  SceneDetails { title, when, summary, present } = details
  for beat in scene.beats {
    if beat.character is some(id) and not present.has(id) {
      name = script.characters[lookups.character_index(script, id)].name
      fail calls.invalid("{name} has a moment in this scene, so has to be present.")
    }
  }

  Scene { ..scene, title, when, summary, present: lookups.in_cast_order(script, present) }
}
