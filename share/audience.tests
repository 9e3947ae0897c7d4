import ./drawn_scripts { cast, DrawnScript, secret_ids }
import ./plain_reader
import ./script { SceneId, Script }

// This walks one order, and returns the scenes that open before the secret has come out in front of
// `listener`. The audience, which is none, is at every scene.
fn scenes_before_hearing(
  script: Script,
  order: [SceneId],
  listener: CharacterId?,
  secret: SecretId,
) -> List<SceneId> {
  var opened = List<SceneId>()
  for id in order {
    if script.cut.has(id) { continue }
    opened.push(id)
    scene = script.scenes[Int(id)]
    for at in 0..scene.beats.size {
      if plain_reader.hears(scene, listener, secret, at) { return opened }
    }
  }

  opened
}

test "the audience is ahead where walking both orders says that it is" (drawn: DrawnScript) {
  script = drawn.script()
  performance = script.scenes_in(:performance)
  for secret in secret_ids {
    audience_waits = scenes_before_hearing(script, script.performance, none, secret)
    for who in cast {
      character_waits = scenes_before_hearing(script, script.story, who, secret)
      holds_it = script.secrets[Int(secret)].holders.has(who)
      expect is_ahead(performance, Story(script), who, secret) == performance.map(scene => {
        scene.present.has(who)
          and not holds_it
          and character_waits.has(scene.id)
          and not audience_waits.has(scene.id)
      })
    }
  }
}
