// Saying who hears a reveal, and warning of someone who acts or tells from offstage.
import ../../share/script { CharacterId, Scene, Script, SecretId }
import ../../share/stage
import ../../share/words

// Says how the reveal at this place is told, who hears it, and who in the scene misses it.
pub fn hearing(script: Script, scene: Scene, at: Size) -> Text {
  beat = scene.beats[at]
  to = words.joined(script.names_of(beat.named), if_none: "nobody")
  how: Text = match beat.manner {
    :aloud => "Aloud"
    :aside => "Aside to {to}"
    :whispered => "Whispered to {to}"
  }

  (heard, missed) = split_by_hearing(scene, at)
  var hearers = script.names_of(heard), others = script.names_of(missed)
  if stage.is_heard_by_audience(beat) {
    hearers.push("the audience")
  } else {
    others.push("the audience")
  }

  "{how}. Heard by {words.joined(hearers, if_none: "nobody")}. Missed by {words.joined(others, if_none: "nobody")}."
}

fn split_by_hearing(scene: Scene, at: Size) -> (List<CharacterId>, List<CharacterId>) {
  claim every secret: SecretId {
    every who: CharacterId {
      if stage.reveals(scene, secret, at) {
        result.0.has(who) == stage.hears(scene, who, secret, at)
          and result.1.has(who)
            == (scene.present.has(who) and not stage.hears(scene, who, secret, at))
      }
    }
  }

  var heard = List<CharacterId>(), missed = List<CharacterId>()
  for i, who in scene.present {
    invariant every secret: SecretId {
      every other: CharacterId {
        if stage.reveals(scene, secret, at) {
          heard.has(other)
              == (scene.present[..i].has(other) and stage.hears(scene, other, secret, at))
            and missed.has(other)
              == (scene.present[..i].has(other) and not stage.hears(scene, other, secret, at))
        }
      }
    }

    if stage.is_in_earshot(scene, who, at) { heard.push(who) } else { missed.push(who) }
  }

  (heard, missed)
}

// Returns whoever acts or tells at this place, if they're offstage.
pub fn offstage_actor(scene: Scene, at: Size) -> CharacterId? {
  claim every who: CharacterId {
    (result == who) == (scene.beats[at].character == who and not stage.is_onstage(scene, who, at))
  }

  who = try scene.beats[at].character
  if stage.whereabouts(scene, who, at).is_onstage() { none } else { who }
}

// Returns "" if nobody in the scene acts or tells from offstage.
pub fn offstage_warning(script: Script, scene: Scene) -> Text {
  actors = List.filled_by(scene.beats.size, at => offstage_actor(scene, at)).filter_map(it => it)
  names = script.names_of(actors)
  if names.is_empty() { return "" }
  verbs = if names.size == 1 { "acts or tells" } else { "act or tell" }
  "{words.joined(names)} {verbs} while offstage"
}
