// The playwright's changes to the moments of a scene.
import calls { Edit, Seen }
import server/backend { User }
import ../share/details { BeatDetails }
import ../share/moves
import ../share/script { Beat, BeatId, Scene, SceneId, Script }
import ./access
import ./lookups
import ./state { State }
import ./validity { keeps_the_rules }

const max_beats = 20

// A new moment comes last in its scene.
export mutation add(
  user: User,
  edit db: State,
  play_id: Text,
  scene_id: SceneId,
  details: BeatDetails,
) {
  access.revise(edit db, user, play_id, (edit script) => add_beat(edit script, scene_id, details))
}

fn add_beat(edit script: Script, scene_id: SceneId, details: BeatDetails) {
  claim if succeeds { keeps_the_rules(old script, script) }

  at = lookups.scene_index(script, scene_id)
  lookups.check_room(script.scenes[at].beats.size, max_beats, "moments in a scene")
  id = BeatId(script.new_id())
  beat = checked(script, script.scenes[at], id, details)
  script.scenes[at].beats.push(beat)
}

export mutation update(
  user: User,
  edit db: State,
  play_id: Text,
  scene_id: SceneId,
  id: BeatId,
  change: Edit<BeatDetails>,
) -> BeatDetails {
  access.revise(
    edit db,
    user,
    play_id,
    (edit script) => update_beat(edit script, scene_id, id, change),
  )
}

fn update_beat(
  edit script: Script,
  scene_id: SceneId,
  id: BeatId,
  change: Edit<BeatDetails>,
) -> BeatDetails {
  claim if succeeds { keeps_the_rules(old script, script) }

  at = lookups.scene_index(script, scene_id)
  index = lookups.beat_index(script.scenes[at], id)
  details = change.over(BeatDetails(script.scenes[at].beats[index]))
  script.scenes[at].beats[index] = checked(script, script.scenes[at], id, details)
  details
}

// Puts the moment just before another in its scene, or last.
export mutation move(
  user: User,
  edit db: State,
  play_id: Text,
  scene_id: SceneId,
  id: BeatId,
  before: BeatId?,
) {
  access.revise(
    edit db,
    user,
    play_id,
    (edit script) => move_beat(edit script, scene_id, id, before),
  )
}

fn move_beat(edit script: Script, scene_id: SceneId, id: BeatId, before: BeatId?) {
  claim if succeeds { keeps_the_rules(old script, script) }

  at = lookups.scene_index(script, scene_id)
  edit scene = script.scenes[at]
  _ = lookups.beat_index(scene, id)
  if before is some(next) { _ = lookups.beat_index(scene, next) }
  moves.move_beat(edit scene, id, before)
}

export mutation remove(
  user: User,
  edit db: State,
  play_id: Text,
  scene_id: SceneId,
  seen: Seen<Beat>,
) {
  access.revise(edit db, user, play_id, (edit script) => remove_beat(edit script, scene_id, seen))
}

fn remove_beat(edit script: Script, scene_id: SceneId, seen: Seen<Beat>) {
  claim if succeeds { keeps_the_rules(old script, script) }

  at = lookups.scene_index(script, scene_id)
  edit scene = script.scenes[at]
  index = lookups.beat_index(scene, seen.value.id)
  seen.check_unchanged(scene.beats[index])
  _ = scene.beats.remove(index)
}

fn checked(script: Script, scene: Scene, id: BeatId, details: BeatDetails) -> Beat {
  BeatDetails { kind, secret, character, description } = details
  _ = lookups.secret_index(script, secret)
  if character is some(actor) and not scene.present.has(actor) {
    fail calls.invalid("Choose someone who is present in this scene.", field: "character")
  }

  if kind is :acted_on and character is none {
    fail calls.invalid("Say who acts on it.", field: "character")
  }

  Beat { id, kind, secret, character, description }
}
