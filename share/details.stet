// What the playwright's forms send. These leave out the ids, and whatever else is the server's to
// set.
import ./script {
  Beat, BeatKind, Character, CharacterId, CharacterName, Manner, Remark, Scene, Secret, SecretId,
  Title, When,
}

pub data CharacterDetails { name: CharacterName, description: Remark = "" }

pub fn CharacterDetails.new(character: Character) -> CharacterDetails {
  CharacterDetails { name: character.name, description: character.description }
}

pub data SecretDetails { title: Title, holders: List<CharacterId> = [] }

pub fn SecretDetails.new(secret: Secret) -> SecretDetails {
  SecretDetails { title: secret.title, holders: secret.holders }
}

pub data SceneDetails {
  title: Title,
  when: When = "",
  summary: Remark = "",
  present: List<CharacterId> = [],
}

pub fn SceneDetails.new(scene: Scene) -> SceneDetails {
  Scene { title, when, summary, present, .. } = scene
  SceneDetails { title, when, summary, present }
}

// A form keeps what was chosen for another kind, so the server ignores what doesn't apply.
pub data BeatDetails {
  kind: BeatKind = :revealed,
  secret: SecretId? = none,
  character: CharacterId? = none,
  description: Remark = "",
  manner: Manner = :aloud,
  named: List<CharacterId> = [],
}

pub fn BeatDetails.new(beat: Beat) -> BeatDetails {
  Beat { kind, secret, character, description, manner, named, .. } = beat
  BeatDetails { kind, secret, character, description, manner, named }
}
