// The playwright's changes to her play's secrets.
import calls { Edit, Seen }
import server/backend { User }
import ../share/details { SecretDetails }
import ../share/script { Script, Secret, SecretId }
import ./access
import ./look_alikes { are_alike }
import ./lookups
import ./state { State }
import ./validity { keeps_the_rules }

const max_secrets = 40

export mutation add(user: User, edit db: State, play_id: Text, details: SecretDetails) -> SecretId {
  access.revise(edit db, user, play_id, (edit script) => add_secret(edit script, details))
}

fn add_secret(edit script: Script, details: SecretDetails) -> SecretId {
  claim if succeeds { keeps_the_rules(old script, script) }

  lookups.check_room(script.secrets.size, max_secrets, "secrets in a play")
  id = SecretId(script.new_id())
  secret = checked_secret(script, id, details)
  script.secrets.push(secret)
  id
}

export mutation update(
  user: User,
  edit db: State,
  play_id: Text,
  id: SecretId,
  change: Edit<SecretDetails>,
) -> SecretDetails {
  access.revise(edit db, user, play_id, (edit script) => update_secret(edit script, id, change))
}

fn update_secret(edit script: Script, id: SecretId, change: Edit<SecretDetails>) -> SecretDetails {
  claim if succeeds { keeps_the_rules(old script, script) }

  index = lookups.secret_index(script, id)
  details = change.over(SecretDetails(script.secrets[index]))
  script.secrets[index] = checked_secret(script, id, details)
  SecretDetails(script.secrets[index])
}

export mutation remove(user: User, edit db: State, play_id: Text, seen: Seen<Secret>) {
  access.revise(edit db, user, play_id, (edit script) => remove_secret(edit script, seen))
}

fn remove_secret(edit script: Script, seen: Seen<Secret>) {
  claim if succeeds { keeps_the_rules(old script, script) }

  id = seen.value.id
  index = lookups.secret_index(script, id)
  seen.check_unchanged(script.secrets[index])
  if script.scenes.first_where(scene => scene.beats.any(it => it.secret == id)) is some(scene) {
    fail calls.invalid(
      "That secret still has a moment in “{scene.title}”. Change or remove that first."
    )
  }

  _ = script.secrets.remove(index)
}

// An older play may have secrets that would now be refused, so one that's unchanged isn't checked.
fn checked_secret(script: Script, id: SecretId, details: SecretDetails) -> Secret {
  if script.secret(id)?.title != details.title { check_title(script, id, details.title) }
  Secret { id, title: details.title, holders: lookups.in_cast_order(script, details.holders) }
}

fn check_title(script: Script, id: SecretId, title: Str) {
  if script.secrets.any(other => other.id != id and are_alike(other.title, title)) {
    fail calls.invalid("The play already has that secret.", field: "title")
  }
}
