// What the server saves, and the rules that it follows. Rows are held in memory, and each change is
// synced to a log on disk before the reply is sent.
import smtp
import server/members
import server/private_rows { Private }
import server/saved_state
import server/store
import ../share/gaps { GapKey }
import ../share/script { Script }
import ./roles { Role }
import ./soundness
import ./state_rules
import ./validity

// A form shows the message that follows each `where`.
pub type UserName = Text
  where not it.is_blank() and it.char_count() <= 100, "Enter a name of up to 100 characters."

pub type NoteText = Text
  where not it.is_blank() and it.char_count() <= 1_000, "Write a note of up to 1,000 characters."

// Whose a play is. All that she has written is in its Script.
pub data Play { playwright_id: Text }

pub data PlayIndexes { playwright: store.Index<Text> }

pub PlayIndexes is store.Indexes<Text, Play> {
  fn add_keys(edit self, _id: Text, play: Play) { @playwright.add(play.playwright_id) }
}

// Someone who has accepted an invitation to a play, and the address that it was made to.
pub data Adviser { address: Text }

pub data Invitation { made_at: Moment }

pub data ByPerson { person: store.Index<Text> }

pub ByPerson is store.Indexes<(Text, Text), Adviser> {
  fn add_keys(edit self, key: (Text, Text), _row: Adviser) { @person.add(key.1) }
}

pub data ByAddress { address: store.Index<Text> }

pub ByAddress is store.Indexes<(Text, Text), Invitation> {
  fn add_keys(edit self, key: (Text, Text), _row: Invitation) { @address.add(key.1) }
}

// A note keeps the words of its gap, so that it still makes sense if that moment is removed.
pub data Topic { gap: GapKey, words: Text }

// A note with no topic is about its scene as a whole.
pub data Note { author_id: Text, written_at: Moment, text: NoteText, topic: Topic? = none }

// A play, a scene's id and the note's own. A move changes none of them.
pub type NoteKey = (Text, Int, Text)

// The owner of a private row is its play.
pub type State {
  // By user id. Show these to others, and not email addresses.
  pub names: store.Table<Text, UserName> = store.Table(),
  pub plays: store.Table<Text, Play, store.InMemory, PlayIndexes> = store.Table(),
  pub scripts: store.Table<Text, Private<Script>> = store.Table(),  // by play
  pub notes: store.Table<NoteKey, Private<Note>> = store.Table(),

  // By play and user id.
  pub advisers: store.Table<(Text, Text), Adviser, store.InMemory, ByPerson> = store.Table(),

  // By play and email address, as `mailbox` spells it.
  pub invitations: store.Table<(Text, Text), Invitation, store.InMemory, ByAddress> = store.Table(),
}

pub fn State.is_playwright(self, play_id: Str, user_id: Str) -> Bool {
  // The rules and the code both call this, so only this claim would notice a mistake in it.
  claim result == (@plays.row(play_id) is some(play) and play.playwright_id == user_id)

  @plays.get(play_id)?.playwright_id == user_id
}

pub fn State.is_in_company(self, play_id: Str, user_id: Str) -> Bool {
  claim result
    == (@is_playwright(play_id, user_id) or @advisers.row((play_id, user_id)) is not none)

  @is_playwright(play_id, user_id) or @advisers.has((play_id, user_id))
}

// Everyone who can sign in has shown that their address is theirs.
pub fn address_of(accounts: members.Members, user_id: Str) -> Text {
  mailbox(accounts.get(user_id)?.name else "")
}

// Spells an address as its mail is sent, since browsers differ on a domain that has an accent.
// Unicode's lower case would turn some other people's addresses into this one.
pub fn mailbox(address: Str) -> Text {
  parsed = smtp.Address.parse_international(address) else return address.lower_ascii()
  parsed.with_ascii_domain().as_str().lower_ascii()
}

pub State is store.Tables

pub const database = saved_state.Database<State>.new()

// Users sign in with an email address that they've shown is theirs. Their session is in a cookie.
pub const store_options: saved_state.Options = saved_state.Options {
  members: members.Options {
    token_transport: :cookie,
    names: :confirmed_emails,
    // So that an admin who leaves can be removed by another.
    top_role: Role.admin.rank(),
  },
}

pub State is saved_state.Stored {
  keeps_members = true
  keeps_jobs = true
  staff_role = Role.staff.rank()  // The lowest rank for an export that takes `Staff`.

  // This runs after every change, whichever mutation, job or sign-up made it. If a rule is broken,
  // nothing is saved. `stet prove` shows that no mutation breaks one that says `keeps_rule`.
  fn rules(before: State, after: State, edit tx: saved_state.Tx) {
    // A new table won't compile until it's listed here, as a reminder to give it a rule.
    State { names, plays: _, scripts: _, notes: _, advisers: _, invitations: _ } = after
    user_id = copy tx.user_id
    address = address_of(tx.members, user_id)

    only_own_name = names.all_changes(before.names, (member_id, _, _) => member_id == user_id)
    tx.guard_rule(
      "only staff can set someone else's name",
      only_own_name or tx.role >= Role.staff.rank(),
    )

    kept_plays = tx.keeps_rule(
      "a play never changes hands",
      state_rules.only_own_plays(before, after, user_id),
    )
    proved require kept_plays

    kept_scripts = tx.keeps_rule(
      "only the playwright changes her script",
      state_rules.only_own_scripts(before, after, user_id),
    )
    proved require kept_scripts

    kept_ids =
      tx.keeps_rule("an id is never used again", state_rules.ids_are_not_reused(before, after))
    proved require kept_ids

    kept_invitations = tx.keeps_rule(
      "only the playwright invites",
      state_rules.playwright_invites(before, after, user_id, address),
    )
    proved require kept_invitations

    kept_joining = tx.keeps_rule(
      "nobody becomes an adviser but by their own invitation",
      state_rules.advisers_were_invited(before, after, user_id, address),
    )
    proved require kept_joining

    kept_advisers = tx.keeps_rule(
      "only the playwright removes an adviser, unless they leave",
      state_rules.advisers_stay(before, after, user_id),
    )
    proved require kept_advisers

    kept_signatures = tx.keeps_rule(
      "only a play's company writes notes, each in their own name",
      state_rules.notes_are_signed(before, after, user_id),
    )
    proved require kept_signatures

    kept_notes = tx.keeps_rule(
      "a note stays with its scene, as it was written",
      state_rules.notes_stay(before, after, user_id),
    )
    proved require kept_notes

    // No mutation breaks the invariants below. Only a test of a rule skips the proofs.
    if not tx.skips_proof {
      proved require if validity.is_valid(before) { validity.is_valid(after) }
    }
  }

  // These are checked at every change too, and on all the rows when a new release starts.
  fn invariants(before: State, after: State, edit checks: saved_state.Checks) {
    checks.guard_rule(
      "a play and its script go together",
      state_rules.plays_have_scripts(before, after),
    )
    checks.guard_rule(
      "an adviser's or an invitation's play exists",
      state_rules.people_have_plays(before, after),
    )
    checks.guard_rule(
      "every scene has one place in each order",
      state_rules.all_saved_scripts(before, after, soundness.places_each_scene_once),
    )
    checks.guard_rule(
      "a script only mentions its own characters and secrets",
      state_rules.all_saved_scripts(before, after, soundness.mentions_only_its_own),
    )
    checks.guard_rule(
      "whoever acts or tells in a scene is present in it",
      state_rules.all_saved_scripts(before, after, soundness.has_each_actor_present),
    )
    checks.guard_rule(
      "a scene's beats only name those who are present in it",
      state_rules.all_saved_scripts(before, after, soundness.names_only_those_present),
    )
    checks.guard_rule(
      "each part of a script has an id of its own",
      state_rules.all_saved_scripts(before, after, soundness.has_its_own_ids),
    )
    checks.guard_rule("a note's scene exists", state_rules.notes_have_scenes(before, after))
  }
}
