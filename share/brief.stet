// The brief's main rule, said of a script as it's saved, with proofs that the answers follow it.
// The claims in the other files start from a list of scenes, so they'd hold of the wrong list too.
import ./audience
import ./gaps { Gap }
import ./knowledge { Point, Story }
import ./script { CharacterId, comes_before, Scene, SceneId, Script, SecretId }
import ./stage

// ## The rules

// `beat` is how many of the scene's beats are over.
pub spec fn character_knows(
  script: Script,
  who: CharacterId,
  secret: SecretId,
  scene: Scene,
  beat: Int,
) -> Bool {
  any held in script.secrets { held.id == secret and held.holders.has(who) }
    or stage.has_heard(scene, who, secret, beat)
    or any earlier in script.scenes {
      is_played_before(script, script.story, earlier, scene)
        and stage.has_heard(earlier, who, secret, earlier.beats.size)
    }
}

// This is about the scene as it opens.
pub spec fn audience_knows(script: Script, secret: SecretId, scene: Scene) -> Bool {
  any earlier in script.scenes {
    is_played_before(script, script.performance, earlier, scene)
      and stage.audience_has_heard(earlier, secret, earlier.beats.size)
  }
}

pub spec fn is_ahead(script: Script, who: CharacterId, secret: SecretId, scene: Scene) -> Bool {
  any beat in 0..scene.beats.size + 1 {
    stage.is_onstage(scene, who, beat)
      and (audience_knows(script, secret, scene) or stage.audience_has_heard(scene, secret, beat))
      and not character_knows(script, who, secret, scene, beat)
  }
}

pub spec fn is_gap(script: Script, scene: Scene, beat: Int) -> Bool {
  0 <= beat < scene.beats.size
    and script.is_in_play(scene.id)
    and scene.beats[beat].character is some(who)
    and scene.beats[beat].secret is some(secret)
    and not character_knows(script, who, secret, scene, beat)
}

// Whether the audience has already seen a scene that happens later.
pub spec fn is_flashback(script: Script, id: SceneId) -> Bool {
  any seen in script.performance {
    script.is_in_play(seen)
      and comes_before(script.performance, seen, id)
      and comes_before(script.story, id, seen)
  }
}

pub spec fn are_the_gaps(script: Script, found: [Gap]) -> Bool {
  every gap in found {
    any scene in script.scenes {
      scene.id == gap.scene_id
        and is_gap(script, scene, gap.point.beat)
        and gap.beat == scene.beats[gap.point.beat]
        and gap.beat.character == gap.who
        and gap.beat.secret == gap.secret
    }
  }
    and every scene in script.scenes {
      every beat in 0..scene.beats.size {
        if is_gap(script, scene, beat) {
          any gap in found { gap.scene_id == scene.id and gap.point.beat == beat }
        }
      }
    }
    and every k in 1..found.size { is_earlier(script, found[k - 1], found[k]) }
}

spec fn is_earlier(script: Script, a: Gap, b: Gap) -> Bool {
  comes_before(script.story, a.scene_id, b.scene_id)
    or (a.scene_id == b.scene_id and a.point.beat < b.point.beat)
}

spec fn is_played_before(script: Script, order: [SceneId], earlier: Scene, scene: Scene) -> Bool {
  script.is_in_play(earlier.id) and comes_before(order, earlier.id, scene.id)
}

// ## The answers follow them
// Each of these takes the lists that `Story.new` and `Script.scenes_in` claim to give. They hold of
// a script that has each scene once in each order, which every saved one is proved to have.

pub proof fn characters_learn_in_story_time(script: Script, story: Story) {
  require story.is_of(script)
  claim if script.places_each_scene_once() {
    every who: CharacterId {
      every secret: SecretId {
        every now: Point {
          if now.scene < story.scenes.size {
            story.knows(who, secret, now)
              == character_knows(script, who, secret, story.scenes[now.scene], now.beat)
          }
        }
      }
    }
  }

  if script.places_each_scene_once() { places_follow_order(script, script.story, story.scenes) }
}

pub proof fn audience_learns_in_performance(script: Script, performance: [Scene]) {
  require script.is_played_as(script.performance, performance)
  claim if script.places_each_scene_once() {
    every secret: SecretId {
      every place, scene in performance {
        audience.knows(performance, secret, place) == audience_knows(script, secret, scene)
      }
    }
  }

  if script.places_each_scene_once() {
    places_follow_order(script, script.performance, performance)
  }
}

pub proof fn audience_is_ahead(script: Script, performance: [Scene], story: Story) {
  require script.is_played_as(script.performance, performance) and story.is_of(script)
  claim if script.places_each_scene_once() {
    every who: CharacterId {
      every secret: SecretId {
        every place, scene in performance {
          audience.is_ahead_at(performance, story, who, secret, place)
            == is_ahead(script, who, secret, scene)
        }
      }
    }
  }

  if script.places_each_scene_once() { places_follow_order(script, script.story, story.scenes) }
  characters_learn_in_story_time(script, story)
  audience_learns_in_performance(script, performance)
}

// If the audience knows as a scene opens, it's ahead of everyone in it who doesn't, however late
// they enter.
pub proof fn a_lead_at_the_opening(script: Script, scene: Scene) {
  claim every who: CharacterId {
    every secret: SecretId {
      if audience_knows(script, secret, scene) {
        is_ahead(script, who, secret, scene)
          == (scene.present.has(who) and not character_knows(script, who, secret, scene, 0))
      }
    }
  } by {
    audience.stays_behind(scene, who, secret)
  }
}

// A scene with no entrances, exits, asides or whispers follows the rules that there were before
// those, so a play that was saved then keeps its answers.
pub proof fn an_old_scene_is_as_it_was(
  script: Script,
  scene: Scene,
  who: CharacterId,
  secret: SecretId,
) {
  require every beat in scene.beats { beat.kind is :revealed | :acted_on and beat.manner is :aloud }
  claim every at: Int {
    is_out = any j in 0..scene.beats.size { j < at and stage.reveals(scene, secret, j) }
    stage.audience_has_heard(scene, secret, at) == is_out
      and stage.has_heard(scene, who, secret, at) == (scene.present.has(who) and is_out)
      and stage.is_onstage(scene, who, at) == scene.present.has(who)
      and not stage.is_hidden(scene, who, at)
  }

  claim is_ahead(script, who, secret, scene)
    == (scene.present.has(who)
      and audience_knows(script, secret, scene)
      and not character_knows(script, who, secret, scene, 0))
}

// The gaps that are found are the script's own, all of them, and earliest in story time first.
pub proof fn finds_the_scripts_gaps(script: Script, story: Story) {
  require story.is_of(script)
  claim if script.places_each_scene_once() {
    if gaps.find(story) returns found { are_the_gaps(script, found) }
  }

  if script.places_each_scene_once() {
    places_follow_order(script, script.story, story.scenes)
    prove every i in 0..story.scenes.size {
      every j in 0..story.scenes[i].beats.size {
        is_gap(script, story.scenes[i], j) == gaps.is_gap(story, Point { scene: i, beat: j })
      }
    }
  }
}

// Each scene that isn't cut is in the list, and those ahead of it are the ones played before it.
proof fn places_follow_order(script: Script, order: [SceneId], played: [Scene]) {
  require script.scenes.all_distinct(scene => scene.id) and script.is_an_order(order)
  require script.is_played_as(order, played)
  claim every scene in script.scenes {
    not script.is_in_play(scene.id) or any i in 0..played.size { played[i] == scene }
  }

  claim every i in 0..played.size {
    every j in 0..played.size {
      is_played_before(script, order, played[i], played[j]) == (i < j)
    }
  }
}
