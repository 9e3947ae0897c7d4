import ./drawn_scripts { cast, DrawnScript, secret_ids }
import ./plain_reader
import ./script { SceneId, Script }

// This walks one order, and returns each point before `listener` has heard the secret, as a scene
// and how many of its beats are over. The audience is none.
fn points_before_hearing(
  script: Script,
  order: [SceneId],
  listener: CharacterId?,
  secret: SecretId,
) -> List<(SceneId, Int)> {
  var passed = List<(SceneId, Int)>()
  for id in order {
    if plain_reader.is_cut(script, id) { continue }
    scene = script.scenes[Int(id)]
    passed.push((id, 0))
    for at in 0..scene.beats.size {
      if plain_reader.hears(scene, listener, secret, at) { return passed }
      passed.push((id, at + 1))
    }
  }

  passed
}

test "the audience is ahead where walking both orders says that it is" (drawn: DrawnScript) {
  script = drawn.script()
  performance = script.scenes_in(:performance)
  for secret in secret_ids {
    audience_waits = points_before_hearing(script, script.performance, none, secret)
    for who in cast {
      character_waits = points_before_hearing(script, script.story, who, secret)
      holds_it = script.secrets[Int(secret)].holders.has(who)
      expect is_ahead(performance, Story(script), who, secret) == performance.map(scene => {
        not holds_it and character_waits.any(((id, at)) => {
          id == scene.id
            and plain_reader.is_onstage(scene, who, at)
            and not audience_waits.has((id, at))
        })
      })
    }
  }
}
