import ../share/drawn_scripts { cast, DrawnScript, Few, secret_ids }
import ../share/plain_reader
import ../share/script { BeatId, Script }

test "taking someone out of a scene changes nothing for the others, or the audience" (
  drawn: DrawnScript,
  leaver: Few,
) {
  was = drawn.script()
  var now = copy was
  for edit scene in now.scenes {
    if scene.beats.any(beat => beat.character == cast[leaver]) { continue }
    scene = recast(scene, scene.present.filter(who => who != cast[leaver]))
  }

  expect plain_reader.gap_ids(now).filter(id => not is_by(now, id, cast[leaver]))
    == plain_reader.gap_ids(was).filter(id => not is_by(was, id, cast[leaver]))
  for i, scene in was.scenes {
    if was.cut.has(scene.id) { continue }
    for secret in secret_ids {
      for other in cast {
        person = if other == cast[leaver] { none } else { some(other) }
        expect plain_reader.mark(now, person, secret, now.scenes[i])
          == plain_reader.mark(was, person, secret, scene)
      }
    }
  }
}

fn is_by(script: Script, id: BeatId, who: CharacterId) -> Bool {
  script.scenes.any(scene => scene.beats.any(beat => beat.id == id and beat.character == who))
}
