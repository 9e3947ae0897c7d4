// What the server saves, and the rules that it follows. Rows are held in memory, and each change is
// synced to a log on disk before the reply is sent.
import server/members
import server/private_rows { Private }
import server/saved_state
import server/store
import ../share/gaps { GapKey }
import ../share/script { Script }
import ./roles { Role }
import ./soundness

// A form shows the message that follows each `where`.
pub type UserName = Text
  where not it.is_blank() and it.char_count() <= 100, "Enter a name of up to 100 characters."

pub type NoteText = Text
  where not it.is_blank() and it.char_count() <= 1_000, "Write a note of up to 1,000 characters."

// Whose a play is. All that she has written is in its Script.
pub data Play { playwright_id: Text }

pub data PlayIndexes { playwright: store.Index<Text> }

pub PlayIndexes is store.Indexes<Text, Play> {
  fn add_keys(edit self, _id: Text, play: Play) { @playwright.add(play.playwright_id) }
}

// Someone who has accepted an invitation to a play, and the address that it was made to.
pub data Adviser { address: Text }

pub data Invitation { made_at: Moment }

pub data ByPerson { person: store.Index<Text> }

pub ByPerson is store.Indexes<(Text, Text), Adviser> {
  fn add_keys(edit self, key: (Text, Text), _row: Adviser) { @person.add(key.1) }
}

pub data ByAddress { address: store.Index<Text> }

pub ByAddress is store.Indexes<(Text, Text), Invitation> {
  fn add_keys(edit self, key: (Text, Text), _row: Invitation) { @address.add(key.1) }
}

// A note keeps the words of its gap, so that it still makes sense if that moment is removed.
pub data Topic { gap: GapKey, words: Text }

// A note with no topic is about its scene as a whole.
pub data Note { author_id: Text, written_at: Moment, text: NoteText, topic: Topic? = none }

// A play, a scene's id and the note's own. A move changes none of them.
pub type NoteKey = (Text, Int, Text)

// The owner of a private row is its play.
pub type State {
  // By user id. Show these to others, and not email addresses.
  pub names: store.Table<Text, UserName> = store.Table(),
  pub plays: store.Table<Text, Play, store.InMemory, PlayIndexes> = store.Table(),
  pub scripts: store.Table<Text, Private<Script>> = store.Table(),  // by play
  pub notes: store.Table<NoteKey, Private<Note>> = store.Table(),

  // By play and user id.
  pub advisers: store.Table<(Text, Text), Adviser, store.InMemory, ByPerson> = store.Table(),

  // By play and email address, in lower case.
  pub invitations: store.Table<(Text, Text), Invitation, store.InMemory, ByAddress> = store.Table(),
}

pub fn State.is_playwright(self, play_id: Str, user_id: Str) -> Bool {
  // The rules and the code both call this, so only this claim would notice a mistake in it.
  claim result == (@plays.row(play_id) is some(play) and play.playwright_id == user_id)

  @plays.get(play_id)?.playwright_id == user_id
}

pub fn State.is_in_company(self, play_id: Str, user_id: Str) -> Bool {
  claim result
    == (@is_playwright(play_id, user_id) or @advisers.row((play_id, user_id)) is not none)

  @is_playwright(play_id, user_id) or @advisers.has((play_id, user_id))
}

// Everyone who can sign in has shown that their address is theirs.
pub fn address_of(accounts: members.Members, user_id: Str) -> Text {
  accounts.get(user_id)?.name.lower_ascii() else ""
}

pub State is store.Tables

pub const database = saved_state.Database<State>.new()

// Users sign in with an email address that they've shown is theirs. Their session is in a cookie.
pub const store_options: saved_state.Options = saved_state.Options {
  members: members.Options {
    token_transport: :cookie,
    names: :confirmed_emails,
    // So that an admin who leaves can be removed by another. Any admin can then demote or disable
    // the rest, so say that in your README.
    top_role: Role.admin.rank(),
  },
}

pub State is saved_state.Stored {
  keeps_members = true
  keeps_jobs = true
  staff_role = Role.staff.rank()  // The lowest rank for an export that takes `Staff`.

  // This runs after every change, whichever mutation, job or sign-up made it. If a rule is broken,
  // nothing is saved. `stet prove` shows that no mutation breaks one that says `keeps_rule`.
  fn rules(before: State, after: State, edit tx: saved_state.Tx) {
    State { names, plays, scripts, notes, advisers, invitations } = after
    user_id = copy tx.user_id

    only_own_name = names.all_changes(before.names, (member_id, _, _) => member_id == user_id)
    tx.guard_rule(
      "only staff can set someone else's name",
      only_own_name or tx.role >= Role.staff.rank(),
    )

    only_own_plays = plays.all_old_rows(before.plays, play => play.playwright_id == user_id)
      and plays.all_new_values(before.plays, play => play.playwright_id, id => id == user_id)
    kept_own_plays = tx.keeps_rule("a play never changes hands", only_own_plays)
    proved require kept_own_plays

    // A play that's being started is only in `after`, and one that's being deleted only in
    // `before`.
    only_own_scripts = scripts.all_changes(before.scripts, (play_id, _, _) => {
      before.is_playwright(play_id, user_id) or after.is_playwright(play_id, user_id)
    })

    kept_own_scripts = tx.keeps_rule("only the playwright changes her script", only_own_scripts)
    proved require kept_own_scripts

    address = address_of(tx.members, user_id)
    playwright_invites = invitations.all_changes(
      before.invitations,
      ((play_id, invited), _, now) => {
        before.is_playwright(play_id, user_id) or (now is none and invited == address)
      },
    )
    kept_invitations = tx.keeps_rule("only the playwright invites", playwright_invites)
    proved require kept_invitations

    advisers_are_invited = advisers.all_changes(
      before.advisers,
      ((play_id, adviser_id), _, now) => {
        now is none or (adviser_id == user_id and before.invitations.has((play_id, address)))
      },
    )
    kept_advisers =
      tx.keeps_rule("nobody becomes an adviser but by their own invitation", advisers_are_invited)
    proved require kept_advisers

    advisers_stay = advisers.all_changes(before.advisers, ((play_id, adviser_id), _, _) => {
      adviser_id == user_id or before.is_playwright(play_id, user_id)
    })

    kept_advisers_stay =
      tx.keeps_rule("only the playwright removes an adviser, unless they leave", advisers_stay)
    proved require kept_advisers_stay

    notes_are_signed = notes.all_changes(before.notes, ((play_id, _, _), _, now) => {
      stored = now else return true
      before.is_in_company(play_id, user_id) and is_author(play_id, stored, user_id)
    })

    kept_notes_signed =
      tx.keeps_rule("only a play's company writes notes, each in their own name", notes_are_signed)
    proved require kept_notes_signed

    notes_stay = notes.all_changes(before.notes, ((play_id, scene_id, _), was, now) => {
      stored = was else return true
      now is none
        and (is_author(play_id, stored, user_id) or not after.has_scene(play_id, scene_id))
    })

    kept_notes = tx.keeps_rule("a note stays with its scene, as it was written", notes_stay)
    proved require kept_notes
  }

  // These are checked at every change too, and on all the rows when a new release starts.
  fn invariants(before: State, after: State, edit checks: saved_state.Checks) {
    var changed = List<Script>()
    are_under_their_plays = after.scripts.all_changes(before.scripts, (play_id, _, saved) => {
      stored = saved else return true
      changed.push(stored.read(private_rows.read_as(play_id)) else return false)
      true
    })

    checks.guard_rule("a script belongs to the play that it's saved under", are_under_their_plays)
    checks.guard_rule(
      "every scene has one place in each order",
      changed.all(soundness.places_each_scene_once),
    )
    checks.guard_rule(
      "a script only mentions its own characters and secrets",
      changed.all(soundness.mentions_only_its_own),
    )
    checks.guard_rule(
      "whoever acts or tells in a scene is present in it",
      changed.all(soundness.has_each_actor_present),
    )

    // A note can lose its scene by being saved without one, or by a change to the script.
    notes_have_scenes = after.notes.all_changes(before.notes, ((play_id, scene_id, _), _, now) => {
      now is none or after.has_scene(play_id, scene_id)
    })
      and after.scripts.all_changes(before.scripts, (play_id, _, _) => {
        before.scene_ids(play_id)
          .all(id => after.has_scene(play_id, id) or after.notes.count_under((play_id, id)) == 0)
      })

    checks.guard_rule("a note's scene exists", notes_have_scenes)
  }
}

// The rules look inside private rows by these functions, and a claim in main.stet keeps
// queries from calling them.

fn is_author(play_id: Str, stored: Private<Note>, user_id: Str) -> Bool {
  stored.read(private_rows.read_as(play_id))?.author_id == user_id
}

fn State.scene_ids(self, play_id: Str) -> List<Int> {
  stored = @scripts.get(play_id) else return []
  script = stored.read(private_rows.read_as(play_id)) else return []
  script.scenes.map(scene => Int(scene.id))
}

pub fn State.has_scene(self, play_id: Str, scene_id: Int) -> Bool {
  stored = @scripts.get(play_id) else return false
  script = stored.read(private_rows.read_as(play_id)) else return false
  script.scenes.any(scene => Int(scene.id) == scene_id)
}
