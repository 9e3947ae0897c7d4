// The playwright's changes to the moments of a scene, and to its entrances and exits.
import calls { Edit, Seen }
import server/backend { User }
import ../share/details { BeatDetails }
import ../share/gaps { Effect }
import ../share/moves
import ../share/script { Beat, BeatId, BeatKind, CharacterId, Scene, SceneId, Script }
import ../share/words
import ./access
import ./lookups
import ./state { State }
import ./validity
import ./validity { keeps_the_rules }

const max_moments = 20
const max_directions = 30

// A new moment comes last in its scene.
export mutation add(
  user: User,
  edit db: State,
  play_id: Text,
  scene_id: SceneId,
  details: BeatDetails,
) {
  access.revise(edit db, user, play_id, (edit script) => add_beat(edit script, scene_id, details))
}

fn add_beat(edit script: Script, scene_id: SceneId, details: BeatDetails) {
  claim if succeeds { keeps_the_rules(old script, script) }

  at = lookups.scene_index(script, scene_id)
  check_room(script.scenes[at], details.kind)
  id = BeatId(script.new_id())
  beat = checked_beat(script, script.scenes[at], id, details)
  script.scenes[at].beats.push(beat)
}

fn check_room(scene: Scene, kind: BeatKind) {
  alike = scene.beats.count(beat => beat.kind.is_direction() == kind.is_direction())
  if kind.is_direction() {
    lookups.check_room(alike, max_directions, "entrances and exits in a scene")
  } else {
    lookups.check_room(alike, max_moments, "moments in a scene")
  }
}

export mutation update(
  user: User,
  edit db: State,
  play_id: Text,
  scene_id: SceneId,
  id: BeatId,
  change: Edit<BeatDetails>,
) -> BeatDetails {
  access.revise(
    edit db,
    user,
    play_id,
    (edit script) => update_beat(edit script, scene_id, id, change),
  )
}

fn update_beat(
  edit script: Script,
  scene_id: SceneId,
  id: BeatId,
  change: Edit<BeatDetails>,
) -> BeatDetails {
  claim if succeeds { keeps_the_rules(old script, script) }

  at = lookups.scene_index(script, scene_id)
  index = lookups.beat_index(script.scenes[at], id)
  details = change.over(BeatDetails(script.scenes[at].beats[index]))
  if details.kind.is_direction() != script.scenes[at].beats[index].kind.is_direction() {
    fail calls.invalid("A moment can't become an entrance or an exit, nor the other way round.")
  }

  script.scenes[at].beats[index] = checked_beat(script, script.scenes[at], id, details)
  BeatDetails(script.scenes[at].beats[index])
}

// Puts the moment just before another in its scene, or last.
export mutation move(
  user: User,
  edit db: State,
  play_id: Text,
  scene_id: SceneId,
  id: BeatId,
  before: BeatId?,
) {
  access.revise(
    edit db,
    user,
    play_id,
    (edit script) => move_beat(edit script, scene_id, id, before),
  )
}

fn move_beat(edit script: Script, scene_id: SceneId, id: BeatId, before: BeatId?) {
  claim if succeeds { keeps_the_rules(old script, script) }

  at = lookups.scene_index(script, scene_id)
  edit scene = script.scenes[at]
  _ = lookups.beat_index(scene, id)
  if before is some(next) { _ = lookups.beat_index(scene, next) }
  moves.move_beat(edit scene, id, before)
}

// Puts the moment last in another scene.
export mutation transfer(
  user: User,
  edit db: State,
  play_id: Text,
  scene_id: SceneId,
  id: BeatId,
  to: SceneId,
) -> Effect {
  // What's saved is the move that she asked for, in the play that she named. validity.stet says why
  // this repeats `keeps_the_rules`.
  claim if succeeds {
    validity.script_of(old db, play_id) is some(was)
      and validity.script_of(db, play_id) is some(now)
      and is_transferred(was, now, scene_id, id, to)
      and result == gaps.effect(was, now)
      and keeps_the_rules(was, now)
  }

  access.revise_with_effect(
    edit db,
    user,
    play_id,
    (edit script) => transfer_beat(edit script, scene_id, id, to),
  )
}

fn transfer_beat(edit script: Script, scene_id: SceneId, id: BeatId, to: SceneId) {
  claim if succeeds { keeps_the_rules(old script, script) }
  claim if succeeds { is_transferred(old script, script, scene_id, id, to) }
  claim if fails { identical(script, old script) }
  claim if validity.has_its_own_ids(old script) {
    succeeds == may_transfer(old script, scene_id, id, to)
  }

  // No moment is lost or made up. Each is in just one scene, since the script stays sound.
  claim every beat: Beat {
    (any scene in script.scenes { scene.beats.has(beat) })
      == (any scene in old script.scenes { scene.beats.has(beat) })
  }

  source = script.scenes[lookups.scene_index(script, scene_id)]
  beat = source.beats[lookups.beat_index(source, id)]
  if beat.kind.is_direction() {
    fail calls.invalid("An entrance or an exit can't be moved to another scene.")
  }

  if to == scene_id { fail calls.invalid("That moment is already in this scene.") }
  target = script.scene(to) else fail calls.not_found("The scene that you picked has been deleted.")
  if script.is_cut(to) {
    fail calls.invalid("“{target.title}” has been cut from the play.")
  }

  check_room(target, beat.kind)
  check_cast(script, target, beat)
  moves.transfer_beat(edit script, scene_id, id, to)
}

// A move changes neither the moment nor the scene's cast, so all those it names have to be there.
fn check_cast(script: Script, scene: Scene, beat: Beat) {
  var absent = beat.named.filter(id => not scene.present.has(id))
  if beat.character is some(actor) and not scene.present.has(actor) { absent.push(actor) }
  if absent.is_empty() { return }

  names = words.joined(script.names_of(absent))
  fail calls.invalid("This moment needs {names} in “{scene.title}”. Add them to that scene first.")
}

export mutation remove(
  user: User,
  edit db: State,
  play_id: Text,
  scene_id: SceneId,
  seen: Seen<Beat>,
) {
  access.revise(edit db, user, play_id, (edit script) => remove_beat(edit script, scene_id, seen))
}

fn remove_beat(edit script: Script, scene_id: SceneId, seen: Seen<Beat>) {
  claim if succeeds { keeps_the_rules(old script, script) }

  at = lookups.scene_index(script, scene_id)
  edit scene = script.scenes[at]
  index = lookups.beat_index(scene, seen.value.id)
  seen.check_unchanged(scene.beats[index])
  _ = scene.beats.remove(index)
}

fn checked_beat(script: Script, scene: Scene, id: BeatId, details: BeatDetails) -> Beat {
  if details.kind.is_direction() {
    checked_direction(scene, id, details)
  } else {
    checked_moment(script, scene, id, details)
  }
}

fn checked_direction(scene: Scene, id: BeatId, details: BeatDetails) -> Beat {
  require details.kind.is_direction()

  named = checked_names(scene, details.named)
  if named.is_empty() { fail calls.invalid("Say who enters or exits.") }
  Beat { id, kind: details.kind, secret: none, character: none, named }
}

fn checked_moment(script: Script, scene: Scene, id: BeatId, details: BeatDetails) -> Beat {
  require not details.kind.is_direction()

  BeatDetails { kind, character, description, .. } = details
  secret = details.secret else fail calls.invalid("Choose a secret.", field: "secret")
  _ = lookups.secret_index(script, secret)
  if character is some(actor) and not scene.present.has(actor) {
    fail calls.invalid("Choose someone who is present in this scene.", field: "character")
  }

  if kind is :acted_on and character is none {
    fail calls.invalid("Say who acts on it.", field: "character")
  }

  manner = if kind is :revealed { details.manner } else { :aloud }
  named = if manner is :aloud { [] } else { checked_names(scene, details.named) }
  Beat { id, kind, secret, character, description, manner, named }
}

// Returns each of them once, in the order of the scene's cast.
fn checked_names(scene: Scene, ids: [CharacterId]) -> List<CharacterId> {
  if not ids.all(id => scene.present.has(id)) {
    fail calls.invalid("Choose only characters who are present in this scene.")
  }

  scene.present.filter(id => ids.has(id))
}

// The moment has left one scene and comes last in another, and nothing else has changed.
spec fn is_transferred(
  was: Script,
  now: Script,
  scene_id: SceneId,
  id: BeatId,
  to: SceneId,
) -> Bool {
  now == Script { ..was, scenes: now.scenes }
    and now.scenes.size == was.scenes.size
    and any i, source in was.scenes {
      any j, target in was.scenes {
        any k, beat in source.beats {
          i != j
            and (source.id, beat.id, target.id) == (scene_id, id, to)
            and now.scenes[i] == Scene { ..source, beats: now.scenes[i].beats }
            and now.scenes[i].beats == source.beats[..k] + source.beats[k + 1..]
            and now.scenes[j] == Scene { ..target, beats: now.scenes[j].beats }
            and now.scenes[j].beats == target.beats + [beat]
            and every other, scene in was.scenes {
              other == i or other == j or now.scenes[other] == scene
            }
        }
      }
    }
}

spec fn may_transfer(script: Script, scene_id: SceneId, id: BeatId, to: SceneId) -> Bool {
  to != scene_id and script.is_in_play(to) and any source in script.scenes {
    source.id == scene_id and any beat in source.beats {
      beat.id == id and beat.kind is :revealed | :acted_on and any target in script.scenes {
        target.id == to
          and target.beats.count(it => it.kind is :revealed | :acted_on) < 20
          and every who in beat.named { target.present.has(who) }
          and if beat.character is some(who) { target.present.has(who) }
      }
    }
  }
}
