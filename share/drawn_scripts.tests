// Turns generated values into a script. Its casts are small, so that reveals and actions often
// meet.
import ./script {
  Beat, BeatId, BeatKind, Character, CharacterId, Cutting, Manner, Scene, SceneId, Script, Secret,
  SecretId,
}

pub type Few = Int where 0 <= it <= 2

// A moment, and the entrance or exit that comes just before it, if any.
pub data DrawnBeat {
  is_revealed: Bool,
  secret: Few,
  character: Few?,
  manner: Manner = :aloud,
  to: List<Few> = [],
  direction: DrawnDirection? = none,
}

pub data DrawnDirection { kind: Few, who: Few, with_another: Few? }

pub data DrawnScene {
  present: List<Few>,
  beats: List<DrawnBeat>,
  last_direction: DrawnDirection? = none,
  story_time: u8,
  is_cut: Bool = false,
}

pub data DrawnScript { scenes: List<DrawnScene>, held: List<(Few, Few)> }

pub const cast: List<CharacterId> = [CharacterId(0), CharacterId(1), CharacterId(2)]
pub const secret_ids: List<SecretId> = [SecretId(0), SecretId(1), SecretId(2)]

pub fn DrawnScript.script(self) -> Script {
  var script = Script { title: "Drawn" }
  script.characters = cast.map(id => Character { id, name: "Character {Int(id)}" })
  for id in secret_ids {
    holders = @held.filter(pair => SecretId(pair.1) == id).map(pair => CharacterId(pair.0))
    script.secrets.push(Secret { id, title: "Secret {Int(id)}", holders })
  }

  for number, drawn in @scenes {
    var scene = Scene { id: SceneId(number), title: "Place {number}" }
    scene.present = drawn.present.map(it => CharacterId(it))
    for beat in drawn.beats {
      add_direction(edit scene, BeatId(script.new_id()), beat.direction)
      add_beat(edit scene, BeatId(script.new_id()), beat)
    }

    add_direction(edit scene, BeatId(script.new_id()), drawn.last_direction)
    script.scenes.push(scene)
    script.performance.push(SceneId(number))
    if drawn.is_cut { script.cuttings.push(bare_cutting(SceneId(number))) }
  }

  script.story = script.performance.sorted_by(id => @scenes[Int(id)].story_time)
  script
}

// Marks a scene as cut, for a test that never restores it.
pub fn bare_cutting(id: SceneId) -> Cutting {
  Cutting { id, performance: [], story: [], already_cut: [] }
}

fn add_beat(edit scene: Scene, id: BeatId, drawn: DrawnBeat) {
  character = drawn.character.map(it => CharacterId(it))
  if character is some(who) { scene.present.push(who) }
  secret = SecretId(drawn.secret)
  if drawn.is_revealed or character is none {
    to = drawn.to.map(it => CharacterId(it))
    named = if drawn.manner is :aloud { [] } else { scene.present.filter(who => to.has(who)) }
    scene.beats.push(Beat { id, kind: :revealed, secret, character, manner: drawn.manner, named })
  } else {
    scene.beats.push(Beat { id, kind: :acted_on, secret, character })
  }
}

fn add_direction(edit scene: Scene, id: BeatId, direction: DrawnDirection?) {
  drawn = direction else return
  named = cast.filter(who => Int(who) == drawn.who or drawn.with_another == Int(who))
  scene.present.extend(named)
  kind = [BeatKind.exit, :entrance, :hidden_entrance][drawn.kind]
  scene.beats.push(Beat { id, kind, secret: none, character: none, named })
}
