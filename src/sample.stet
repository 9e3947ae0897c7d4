// A short play to try the app on. It has two flashbacks, and three gaps of different kinds.
import ../share/script {
  Beat, BeatId, Character, CharacterId, Remark, Scene, SceneId, Script, Secret, SecretId,
}
import ./validity

const edith = CharacterId(1)
const nora = CharacterId(2)
const tom = CharacterId(3)
const agnes = CharacterId(4)
const pryce = CharacterId(5)
const walter = CharacterId(6)

const son = SecretId(7)
const will = SecretId(8)
const mortgage = SecretId(9)
const light = SecretId(10)

pub fn low_water() -> Script {
  claim validity.is_sound(result)

  Script {
    title: "Low Water",
    characters: [
      Character { id: edith, name: "Edith", description: "A widow of three days" },
      Character { id: nora, name: "Nora", description: "Her daughter" },
      Character { id: tom, name: "Tom", description: "A boatbuilder, engaged to Nora" },
      Character { id: agnes, name: "Agnes", description: "The housekeeper" },
      Character { id: pryce, name: "Mr Pryce", description: "The family's solicitor" },
      Character { id: walter, name: "Walter", description: "Edith's husband, lost at sea" },
    ],
    secrets: [
      Secret { id: son, title: "Tom is Walter's son", holders: [walter] },
      Secret { id: will, title: "There is a second will", holders: [pryce, walter] },
      Secret { id: mortgage, title: "The boatyard is mortgaged", holders: [edith] },
      Secret { id: light, title: "Edith put out the harbor light", holders: [edith] },
    ],
    scenes: first_act() + second_act(),
    performance: [11, 12, 13, 14, 15, 16, 17, 18].map(id => SceneId(id)),
    story: [13, 16, 11, 12, 14, 15, 17, 18].map(id => SceneId(id)),
    last_id: 32,
  }
}

fn first_act() -> List<Scene> {
  [
    Scene {
      id: SceneId(11),
      title: "The Wake",
      when: "Monday evening",
      summary: "Walter's boat has come in without him. The household sits down to cold ham.",
      present: [edith, nora, tom, agnes, pryce],
      beats: [
        acts(19, pryce, will, "He pockets the key to Walter's desk."),
        acts(20, agnes, son, "She lays Tom's place at the head of the table."),
      ],
    },
    Scene {
      id: SceneId(12),
      title: "The Counting House",
      when: "Tuesday morning",
      summary: "Edith and Pryce each come with something to confess, and a price.",
      present: [edith, pryce],
      beats: [
        tells(21, edith, mortgage, "“The bank owns every nail of it.”"),
        tells(22, pryce, will, "“He came to see me in March.”"),
      ],
    },
    Scene {
      id: SceneId(13),
      title: "A Christening Mug",
      when: "Twenty-four years before",
      summary: "Walter asks the new maid to carry a parcel across the estuary.",
      present: [agnes, walter],
      beats: [tells(23, walter, son, "“Have it engraved with a T, and say nothing.”")],
    },
    Scene {
      id: SceneId(14),
      title: "The Slipway",
      when: "Tuesday afternoon",
      summary: "Tom is caulking a hull. Nora has rehearsed what she has to say.",
      present: [nora, tom],
      beats: [
        acts(24, nora, son, "She gives back the ring, and won't say why."),
        acts(25, tom, mortgage, "He offers his savings to save the yard."),
      ],
    },
  ]
}

fn second_act() -> List<Scene> {
  [
    Scene {
      id: SceneId(15),
      title: "The Linen Room",
      when: "Tuesday night",
      summary: "Agnes has kept her word for twenty-four years, and is tired.",
      present: [nora, agnes],
      beats: [tells(26, agnes, son, "She unwraps the mug.")],
    },
    Scene {
      id: SceneId(16),
      title: "The Night of the Storm",
      when: "The Friday before",
      summary: "Edith, alone, climbs the steps at the end of the quay.",
      present: [edith],
      beats: [
        Beat {
          id: BeatId(27),
          kind: :revealed,
          secret: light,
          character: none,
          description: "The stage goes dark from the top down.",
        },
      ],
    },
    Scene {
      id: SceneId(17),
      title: "Ashes",
      when: "Wednesday, before dawn",
      summary: "Nora finds her mother kneeling at the kitchen range.",
      present: [edith, nora],
      beats: [
        acts(28, edith, will, "She burns what she takes for the only copy."),
        tells(29, nora, light, "“It was lit when I went to bed, Mother.”"),
      ],
    },
    Scene {
      id: SceneId(18),
      title: "The Reading",
      when: "Wednesday noon",
      summary: "The tide is out, and everything that it covered can be seen.",
      present: [edith, nora, tom, agnes, pryce],
      beats: [
        tells(30, pryce, will, "He takes the true copy from his hat."),
        tells(31, nora, son, "“Read the name again. Slowly.”"),
        acts(32, edith, light, "She walks out along the quay with a lamp."),
      ],
    },
  ]
}

fn acts(id: Int, who: CharacterId, secret: SecretId, description: Remark) -> Beat {
  Beat { id: BeatId(id), kind: :acted_on, secret, character: who, description }
}

fn tells(id: Int, who: CharacterId, secret: SecretId, description: Remark) -> Beat {
  Beat { id: BeatId(id), kind: :revealed, secret, character: who, description }
}

test "the sample's ids are all different, and new ones won't clash with them" {
  script = low_water()
  ids = script.characters.map(it => Int(it.id))
    + script.secrets.map(it => Int(it.id))
    + script.scenes.map(it => Int(it.id))
    + script.scenes.flat_map(scene => scene.beats.map(it => Int(it.id)))
  expect Set.of(ids).size == ids.size and ids.max() == script.last_id
}
