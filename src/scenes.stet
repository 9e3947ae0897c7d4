// The playwright's changes to her scenes. Those that are `internal` are so for restoring.tests.
import calls { Edit, Seen }
import server/backend { User }
import ../share/details { SceneDetails }
import ../share/gaps { Effect }
import ../share/moves
import ../share/script { CharacterId, Order, Scene, SceneId, Script }
import ../share/taking_out { Drop }
import ./access
import ./cuts
import ./lookups
import ./state { State }
import ./state_rules
import ./validity
import ./validity { keeps_the_rules }

const max_scenes = 120

// A new scene comes last in both orders.
export mutation add(user: User, edit db: State, play_id: Text, details: SceneDetails) -> SceneId {
  access.revise(edit db, user, play_id, (edit script) => add_scene(edit script, details))
}

internal fn add_scene(edit script: Script, details: SceneDetails) -> SceneId {
  claim if succeeds { keeps_the_rules(old script, script) }
  claim succeeds == (old script.scenes.size < 120)
  claim if succeeds {
    script.performance == old script.performance + [result]
      and script.story == old script.story + [result]
  }

  lookups.check_room(script.scenes.size, max_scenes, "scenes in a play")
  id = SceneId(script.new_id())
  scene = scene_without_beats(script, id, details)
  script.scenes.push(scene)
  script.performance.push(id)
  script.story.push(id)
  id
}

// `agreed` is what she was asked about, which may not be all if her screen was out of date.
export mutation update(
  user: User,
  edit db: State,
  play_id: Text,
  id: SceneId,
  change: Edit<SceneDetails>,
  agreed: List<Drop>,
) -> SceneDetails {
  access.revise(
    edit db,
    user,
    play_id,
    (edit script) => update_scene(edit script, id, change, agreed),
  )
}

fn update_scene(
  edit script: Script,
  id: SceneId,
  change: Edit<SceneDetails>,
  agreed: [Drop],
) -> SceneDetails {
  claim if succeeds { keeps_the_rules(old script, script) }

  // Nobody who acts or tells is taken out. Its beats change only by losing those who are, and she
  // has agreed to each loss.
  claim if succeeds {
    any i, was in old script.scenes {
      now = script.scenes[i]
      was.id == id
        and now.id == id
        and taking_out.has_its_actors(was.beats, now.present)
        and taking_out.are_narrowed(was.beats, now.present, now.beats)
        and every beat in was.beats {
          every who in beat.named {
            now.present.has(who) or agreed.has(Drop { who, beat: beat.id })
          }
        }
    }
  }

  index = lookups.scene_index(script, id)
  saved = script.scenes[index]
  var edited = scene_without_beats(script, id, change.over(SceneDetails(saved)))
  check_taking_out(script, saved, edited.present, agreed)
  edited.beats = taking_out.beats_left(saved, edited.present)
  script.scenes[index] = edited
  SceneDetails(script.scenes[index])
}

fn scene_without_beats(script: Script, id: SceneId, details: SceneDetails) -> Scene {
  claim result == Scene {
    id,
    title: details.title,
    when: details.when,
    summary: details.summary,
    present: result.present,
  }

  // It has just those whom she ticked, if they're still in the play.
  claim every who in result.present {
    details.present.has(who) and any character in script.characters { character.id == who }
  }

  claim every character in script.characters {
    if details.present.has(character.id) { result.present.has(character.id) }
  }

  SceneDetails { title, when, summary, present } = details
  Scene { id, title, when, summary, present: lookups.in_cast_order(script, present) }
}

fn check_taking_out(script: Script, scene: Scene, present: [CharacterId], agreed: [Drop]) {
  if taking_out.missing_actor(scene, present) is some(who) {
    name = script.characters[lookups.character_index(script, who)].name
    fail calls.invalid("{name} has a moment in this scene, so has to be present.")
  }

  if not taking_out.drops(scene, present).all(it => agreed.has(it)) {
    fail calls.invalid(
      "Someone you've unticked is now in another entrance, exit, aside or whisper, so nothing was saved. Press Save again to see who."
    )
  }
}

// Puts the scene just before another, or last.
export mutation move(
  user: User,
  edit db: State,
  play_id: Text,
  order: Order,
  id: SceneId,
  before: SceneId?,
) -> Effect {
  // What's saved is the move that she asked for, in the play that she named.
  claim if succeeds {
    validity.script_of(old db, play_id) is some(was)
      and validity.script_of(db, play_id) is some(now)
      and is_moved(was, now, order, id, before)
      and result == gaps.effect(was, now)
      and keeps_the_rules(was, now)
  }

  access.revise_with_effect(
    edit db,
    user,
    play_id,
    (edit script) => move_scene(edit script, order, id, before),
  )
}

internal fn move_scene(edit script: Script, order: Order, id: SceneId, before: SceneId?) {
  claim if succeeds { keeps_the_rules(old script, script) }

  // It's refused only for a scene that has gone, and otherwise changes that one order as she asked.
  claim succeeds
    == (has_scene(old script, id)
      and (before is none or (before is some(next) and has_scene(old script, next))))
  claim if succeeds { is_moved(old script, script, order, id, before) }

  _ = lookups.scene_index(script, id)
  if before is some(next) and script.scene(next) is none {
    fail calls.invalid("The scene that you put it in front of has been deleted. Try again.")
  }

  moves.move_scene(edit script, order, id, before)
  proof permutation_distinct(script.ids_in(order), (old script).ids_in(order), it => it)
  proof permutation_has_same_items(script.ids_in(order), (old script).ids_in(order))
}

export mutation set_cut(
  user: User,
  edit db: State,
  play_id: Text,
  id: SceneId,
  is_cut: Bool,
) -> Effect {
  // Every scene is still there, just as it was, so no note loses its own.
  claim if succeeds {
    validity.script_of(old db, play_id) is some(was)
      and validity.script_of(db, play_id) is some(now)
      and now.scenes == was.scenes
      and result == gaps.effect(was, now)
      and keeps_the_rules(was, now)
  }

  access.revise_with_effect(
    edit db,
    user,
    play_id,
    (edit script) => cut_or_restore(edit script, id, is_cut),
  )
}

internal fn cut_or_restore(edit script: Script, id: SceneId, is_cut: Bool) {
  claim if succeeds { keeps_the_rules(old script, script) }

  claim succeeds == has_scene(old script, id)
  claim if succeeds {
    every other: SceneId {
      script.is_in_play(other)
        == if other == id { not is_cut } else { (old script).is_in_play(other) }
    }
  }

  // Nothing else changes but the places of a scene that's restored.
  spec was = old script
  claim script == Script {
    ..was,
    cuttings: script.cuttings,
    performance: script.performance,
    story: script.story,
  }

  claim every order: Order {
    script.ids_in(order).filter(it => it != id) == was.ids_in(order).filter(it => it != id)
      and if is_cut { script.ids_in(order) == was.ids_in(order) }
  }

  _ = lookups.scene_index(script, id)
  if is_cut { cuts.cut(edit script, id) } else { cuts.restore(edit script, id) }
}

// All that goes when a scene is deleted, so that she can't delete a note that she hasn't been
// shown.
pub data Deletion { scene: Scene, note_ids: List<Text> }

export mutation delete(user: User, edit db: State, play_id: Text, seen: Seen<Deletion>) {
  id = seen.value.scene.id
  note_keys = db.notes.all().under((play_id, Int(id))).keys()
  access.revise(edit db, user, play_id, (edit script) => {
    scene = script.scenes[lookups.scene_index(script, id)]
    if not script.is_cut(id) {
      fail calls.invalid("That scene is in the play. Cut it first.")
    }

    seen.check_unchanged(Deletion { scene, note_ids: note_keys.map(key => key.2) })
    delete_scene(edit script, id)
  })

  prove not state_rules.has_scene(db, play_id, Int(id))  // That's what lets its notes go.
  _ = db.notes.remove_range(:under((play_id, Int(id))))
}

internal fn delete_scene(edit script: Script, id: SceneId) {
  claim keeps_the_rules(old script, script)
  claim script.scenes == (old script.scenes).filter(other => other.id != id)

  script.scenes.retain(other => other.id != id)
  script.performance.retain(other => other != id)
  script.story.retain(other => other != id)
  script.cuttings.retain(other => other.id != id)
  prove if (old script).places_each_scene_once() { script.places_each_scene_once() }
}

spec fn has_scene(script: Script, id: SceneId) -> Bool {
  any scene in script.scenes { scene.id == id }
}

spec fn is_moved(was: Script, now: Script, order: Order, id: SceneId, before: SceneId?) -> Bool {
  moved = moves.moved(was.ids_in(order), id, before)
  match order {
    :story => now == Script { ..was, story: moved }
    :performance => now == Script { ..was, performance: moved }
  }
}
