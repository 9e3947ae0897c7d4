import ./drawn_scripts { DrawnBeat, DrawnScene, DrawnScript }
import ./plain_reader
import ./script { BeatId, SecretId }

// This lives the story from its start, with a list of who has learned what.
fn gaps_by_living_it(script: Script) -> List<BeatId> {
  var known = List<(CharacterId, SecretId)>(), found = List<BeatId>()
  for secret in script.secrets {
    for holder in secret.holders { known.push((holder, secret.id)) }
  }

  for id in script.story {
    if plain_reader.is_cut(script, id) { continue }
    scene = script.scenes[Int(id)]
    for at, beat in scene.beats {
      secret = beat.secret else continue
      if beat.character is some(who) and not known.has((who, secret)) { found.push(beat.id) }
      for listener in scene.present {
        if plain_reader.hears(scene, listener, secret, at) { known.push((listener, secret)) }
      }
    }
  }

  found
}

test "the gaps are those that living through the story finds" (drawn: DrawnScript) {
  script = drawn.script()
  expect find(Story(script)).map(gap => gap.beat.id) == gaps_by_living_it(script)
}

const seen = DrawnBeat { is_revealed: true, secret: 0, character: none }
const told = DrawnBeat { is_revealed: true, secret: 0, character: 0 }
const acted_on = DrawnBeat { is_revealed: false, secret: 0, character: 0 }

fn count_in(scenes: List<DrawnScene>) -> Int {
  find(Story(DrawnScript { scenes, held: [] }.script())).size
}

fn scene(story_time: u8, beats: List<DrawnBeat>) -> DrawnScene {
  DrawnScene { present: [0], beats, story_time }
}

test "a play with no scenes has no gaps" { expect count_in([]) == 0 }

test "within a scene, only an earlier moment counts" {
  expect count_in([scene(0, [seen, acted_on])]) == 0
  expect count_in([scene(0, [acted_on, seen])]) == 1
}

test "a flashback can teach a secret, and can't use one that's learned later" {
  expect count_in([scene(9, [acted_on]), scene(0, [seen])]) == 0
  expect count_in([scene(9, [seen]), scene(0, [acted_on])]) == 1
}

test "acting on a secret doesn't teach it, but telling it is only a gap once" {
  expect count_in([scene(0, [acted_on, acted_on])]) == 2
  expect count_in([scene(0, [told, acted_on])]) == 1
}
