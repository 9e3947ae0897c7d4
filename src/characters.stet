// The playwright's changes to her cast list.
import calls { Edit, Seen }
import server/backend { User }
import ../share/details { CharacterDetails }
import ../share/script { Character, CharacterId, Scene, Script, Secret }
import ../share/taking_out
import ../share/words
import ./access
import ./look_alikes { are_alike }
import ./lookups
import ./state { State }
import ./validity { keeps_the_rules }

const max_characters = 40

export mutation add(
  user: User,
  edit db: State,
  play_id: Text,
  details: CharacterDetails,
) -> CharacterId {
  access.revise(edit db, user, play_id, (edit script) => add_character(edit script, details))
}

fn add_character(edit script: Script, details: CharacterDetails) -> CharacterId {
  claim if succeeds { keeps_the_rules(old script, script) }

  lookups.check_room(script.characters.size, max_characters, "characters in a play")
  id = CharacterId(script.new_id())
  character = checked_character(script, id, details)
  script.characters.push(character)
  id
}

export mutation update(
  user: User,
  edit db: State,
  play_id: Text,
  id: CharacterId,
  change: Edit<CharacterDetails>,
) -> CharacterDetails {
  access.revise(edit db, user, play_id, (edit script) => update_character(edit script, id, change))
}

fn update_character(
  edit script: Script,
  id: CharacterId,
  change: Edit<CharacterDetails>,
) -> CharacterDetails {
  claim if succeeds { keeps_the_rules(old script, script) }

  index = lookups.character_index(script, id)
  details = change.over(CharacterDetails(script.characters[index]))
  script.characters[index] = checked_character(script, id, details)
  details
}

export mutation remove(user: User, edit db: State, play_id: Text, seen: Seen<Character>) {
  access.revise(edit db, user, play_id, (edit script) => remove_character(edit script, seen))
}

fn remove_character(edit script: Script, seen: Seen<Character>) {
  claim if succeeds { keeps_the_rules(old script, script) }
  claim if succeeds { have_left(old script.scenes, script.scenes, seen.value.id) }

  id = seen.value.id
  index = lookups.character_index(script, id)
  seen.check_unchanged(script.characters[index])
  if script.scenes.first_where(scene => scene.beats.any(it => it.character == id)) is some(scene) {
    fail calls.invalid(
      "{seen.value.name} still has a moment in “{scene.title}”. Change or remove that first."
    )
  }

  _ = script.characters.remove(index)
  leave_secrets(edit script.secrets, id)
  leave_scenes(edit script.scenes, id)
}

fn leave_secrets(edit secrets: List<Secret>, id: CharacterId) {
  claim secrets.size == old secrets.size
  claim every i, was in old secrets {
    secrets[i] == Secret { ..was, holders: was.holders.filter(holder => holder != id) }
  }

  for edit secret in secrets { secret.holders.retain(holder => holder != id) }
}

fn leave_scenes(edit scenes: List<Scene>, id: CharacterId) {
  claim have_left(old scenes, scenes, id)
  claim every i, was in old scenes {
    taking_out.adds_nothing(was.beats, scenes[i].present, scenes[i].beats)
  }

  for edit scene in scenes {
    scene.present.retain(other => other != id)
    scene.beats = taking_out.beats_left(scene, scene.present)
  }
}

// An older play may have names that would now be refused, so one that's unchanged isn't checked.
fn checked_character(script: Script, id: CharacterId, details: CharacterDetails) -> Character {
  if script.character(id)?.name != details.name { check_name(script, id, details.name) }
  Character { id, name: details.name, description: details.description }
}

// Two characters of one name couldn't be told apart in the list of gaps.
fn check_name(script: Script, id: CharacterId, name: Str) {
  if are_alike(name, words.audience) {
    fail calls.invalid(
      "The chart already has a row for the audience. Choose another name.",
      field: "name",
    )
  }

  if script.characters.any(other => other.id != id and are_alike(other.name, name)) {
    fail calls.invalid("There's already a character with that name.", field: "name")
  }
}

spec fn have_left(before: [Scene], after: [Scene], id: CharacterId) -> Bool {
  after.size == before.size and every i, was in before {
    now = after[i]
    now == Scene { ..was, present: now.present, beats: now.beats }
      and now.present == was.present.filter(other => other != id)
      and taking_out.are_narrowed(was.beats, now.present, now.beats)
  }
}
