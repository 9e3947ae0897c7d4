// What's always true of all the saved rows. state.stet proves that every mutation keeps it so, and
// its invariants check the same of the rows that a release starts with.
import server/private_rows
import ../share/script { CharacterId, Scene, Script }
import ./soundness
import ./state { NoteKey, State }

pub spec fn is_valid(db: State) -> Bool {
  plays_have_scripts(db)
    and people_have_plays(db)
    and scripts_are_sound(db)
    and notes_have_scenes(db)
}

spec fn plays_have_scripts(db: State) -> Bool {
  every id: Text {
    if db.plays.row(id) is not none { db.scripts.row(id) is not none }
  }
    and every id: Text {
      if db.scripts.row(id) is some(stored) { stored.owner == id and db.plays.row(id) is not none }
    }
}

spec fn people_have_plays(db: State) -> Bool {
  every key: (Text, Text) {
    if db.advisers.row(key) is not none { db.plays.row(key.0) is not none }
  }
    and every key: (Text, Text) {
      if db.invitations.row(key) is not none { db.plays.row(key.0) is not none }
    }
}

pub spec fn script_of(db: State, play_id: Str) -> Script? {
  stored = try db.scripts.row(play_id)
  stored.read(private_rows.read_as(play_id))
}

spec fn scripts_are_sound(db: State) -> Bool {
  every id: Text {
    if script_of(db, id) is some(script) { is_sound(script) }
  }
}

spec fn notes_have_scenes(db: State) -> Bool {
  every key: NoteKey {
    if db.notes.row(key) is some(stored) {
      stored.owner == key.0
        and script_of(db, key.0) is some(script)
        and any scene in script.scenes { Int(scene.id) == key.1 }
    }
  }
}

// ## One script

// Each function that changes a script claims this. So does each mutation that has other claims
// about the saved script, since the proof in state.stet may not find it among those by itself.
pub spec fn keeps_the_rules(was: Script, now: Script) -> Bool {
  soundness.reuses_no_id(was, now) and (not is_sound(was) or is_sound(now))
}

pub spec fn is_sound(script: Script) -> Bool {
  opaque

  script.places_each_scene_once()
    and has_its_own_ids(script)
    and mentions_only_its_own(script)
    and has_each_actor_present(script)
    and names_only_those_present(script)
}

pub spec fn has_its_own_ids(script: Script) -> Bool {
  script.characters.all_distinct(it => it.id)
    and script.secrets.all_distinct(it => it.id)
    and script.scenes.all_distinct(it => it.id)
    and every it in script.characters { Int(it.id) <= script.last_id }
    and every it in script.secrets { Int(it.id) <= script.last_id }
    and every it in script.scenes { Int(it.id) <= script.last_id }
    and beats_have_own_ids(script.scenes, script.last_id)
}

pub spec fn beats_have_own_ids(scenes: [Scene], last_id: Int) -> Bool {
  every scene in scenes {
    scene.beats.all_distinct(it => it.id) and every it in scene.beats { Int(it.id) <= last_id }
  }
    and every a in scenes {
      every b in scenes { a.id == b.id or share_no_beat(a, b) }
    }
}

spec fn share_no_beat(a: Scene, b: Scene) -> Bool {
  every one in a.beats {
    every other in b.beats { one.id != other.id }
  }
}

pub spec fn mentions_only_its_own(script: Script) -> Bool {
  every secret in script.secrets { are_in_cast(script, secret.holders) }
    and every scene in script.scenes { are_in_cast(script, scene.present) }
    and every scene in script.scenes {
      every beat in scene.beats {
        if beat.secret is some(id) {
          any secret in script.secrets { secret.id == id }
        }
      }
    }
    and every cutting in script.cuttings {
      any scene in script.scenes { scene.id == cutting.id }
    }
}

spec fn are_in_cast(script: Script, ids: [CharacterId]) -> Bool {
  every id in ids {
    any character in script.characters { character.id == id }
  }
}

pub spec fn has_each_actor_present(script: Script) -> Bool {
  every scene in script.scenes {
    every beat in scene.beats {
      if beat.character is some(who) { scene.present.has(who) }
    }
  }
}

pub spec fn names_only_those_present(script: Script) -> Bool {
  every scene in script.scenes {
    every beat in scene.beats {
      every who in beat.named { scene.present.has(who) }
    }
  }
}

// ## What follows

pub proof fn new_state_is_valid() { claim is_valid(State {}) }

// This is why `Seat.script` and `playwright_of` can't panic.
pub proof fn a_seat_has_its_play(db: State, play_id: Text, user_id: Text) {
  require is_valid(db) and db.is_in_company(play_id, user_id)
  claim db.plays.row(play_id) is not none and db.scripts.row(play_id)?.owner == play_id
}
