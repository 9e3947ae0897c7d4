// The tests behind the rules that state.stet lists. Each looks at the rows that one change has
// touched, where `user_id` is whoever made it.
import server/private_rows { Private }
import ../share/script { Script }
import ./soundness
import ./state { Note, State }

// ## Plays

pub fn only_own_plays(before: State, after: State, user_id: Str) -> Bool {
  after.plays.all_old_rows(before.plays, play => play.playwright_id == user_id)
    and after.plays.all_new_values(before.plays, play => play.playwright_id, id => id == user_id)
}

// A play that's being started is only in `after`, and one that's being deleted only in `before`.
pub fn only_own_scripts(before: State, after: State, user_id: Str) -> Bool {
  after.scripts.all_changes(before.scripts, (play_id, _, _) => {
    before.is_playwright(play_id, user_id) or after.is_playwright(play_id, user_id)
  })
}

pub fn plays_have_scripts(before: State, after: State) -> Bool {
  after.plays.all_changes(before.plays, (id, _, _) => after.plays.has(id) == after.scripts.has(id))
    and after.scripts.all_changes(before.scripts, (id, _, now) => {
      stored = now else return not after.plays.has(id)
      stored.owner == id and after.plays.has(id)
    })
}

// A script that's saved under another play's id can't be read, and so never passes.
pub fn all_saved_scripts(before: State, after: State, passes: fn(Script) -> Bool) -> Bool {
  after.scripts.all_changes(before.scripts, (play_id, _, now) => {
    stored = now else return true
    stored.read(private_rows.read_as(play_id)) is some(script) and passes(script)
  })
}

pub fn ids_are_not_reused(before: State, after: State) -> Bool {
  after.scripts.all_changes(before.scripts, (play_id, was, now) => {
    (some(old_row), some(new_row)) = (was, now) else return true
    reader = private_rows.read_as(play_id)
    old_script = old_row.read(reader) else return true
    soundness.reuses_no_id(old_script, new_row.read(reader) else return true)
  })
}

// ## Advisers

// Whoever is invited may remove their invitation, by answering it.
pub fn playwright_invites(before: State, after: State, user_id: Str, address: Str) -> Bool {
  after.invitations.all_changes(before.invitations, ((play_id, invited), _, now) => {
    before.is_playwright(play_id, user_id) or (now is none and invited == address)
  })
}

// The invitation is used up, or someone who is removed could come back by it.
pub fn advisers_were_invited(before: State, after: State, user_id: Str, address: Str) -> Bool {
  after.advisers.all_changes(before.advisers, ((play_id, adviser_id), _, now) => {
    adviser = now else return true
    key = (play_id, address)
    adviser_id == user_id
      and adviser.address == address
      and before.invitations.has(key)
      and not after.invitations.has(key)
  })
}

pub fn advisers_stay(before: State, after: State, user_id: Str) -> Bool {
  after.advisers.all_changes(before.advisers, ((play_id, adviser_id), _, _) => {
    adviser_id == user_id or before.is_playwright(play_id, user_id)
  })
}

// Either could lose its play by being saved without one, or by being left when the play is deleted.
pub fn people_have_plays(before: State, after: State) -> Bool {
  State { plays, advisers, invitations, .. } = after
  advisers.all_changes(before.advisers, ((id, _), _, now) => now is none or plays.has(id))
    and invitations.all_changes(
      before.invitations,
      ((id, _), _, now) => now is none or plays.has(id),
    )
    and plays.all_changes(before.plays, (id, _, _) => {
      plays.has(id) or (advisers.count_under(id) == 0 and invitations.count_under(id) == 0)
    })
}

// ## Notes

pub fn notes_are_signed(before: State, after: State, user_id: Str) -> Bool {
  after.notes.all_changes(before.notes, ((play_id, _, _), _, now) => {
    stored = now else return true
    before.is_in_company(play_id, user_id) and is_author(play_id, stored, user_id)
  })
}

// A note is never edited. It's only removed by its author, or along with its scene.
pub fn notes_stay(before: State, after: State, user_id: Str) -> Bool {
  after.notes.all_changes(before.notes, ((play_id, scene_id, _), was, now) => {
    stored = was else return true
    now is none and (is_author(play_id, stored, user_id) or not has_scene(after, play_id, scene_id))
  })
}

// A note could lose its scene by being saved without one, or by a change to the script.
pub fn notes_have_scenes(before: State, after: State) -> Bool {
  are_saved_with_one = after.notes.all_changes(before.notes, ((play_id, scene_id, _), _, now) => {
    stored = now else return true
    stored.owner == play_id and has_scene(after, play_id, scene_id)
  })

  are_saved_with_one and after.scripts.all_changes(before.scripts, (play_id, _, _) => {
    remaining = scene_ids(after, play_id)
    scene_ids(before, play_id)
      .all(id => remaining.has(id) or after.notes.count_under((play_id, id)) == 0)
  })
}

// These look inside private rows, so a claim in main.stet keeps all but the rules from calling
// them.

fn is_author(play_id: Str, stored: Private<Note>, user_id: Str) -> Bool {
  stored.read(private_rows.read_as(play_id))?.author_id == user_id
}

fn scene_ids(db: State, play_id: Str) -> List<Int> {
  stored = db.scripts.get(play_id) else return []
  script = stored.read(private_rows.read_as(play_id)) else return []
  script.scenes.map(scene => Int(scene.id))
}

pub fn has_scene(db: State, play_id: Str, scene_id: Int) -> Bool {
  stored = db.scripts.get(play_id) else return false
  script = stored.read(private_rows.read_as(play_id)) else return false
  script.scenes.any(scene => Int(scene.id) == scene_id)
}
