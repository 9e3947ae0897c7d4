// The rows of the chart of one secret. The first is the audience's, and each other is a
// character's.
import ../../share/audience
import ../../share/brief
import ../../share/gaps { Gap }
import ../../share/knowledge { Learning, Point, Story }
import ../../share/script { CharacterId, Order, Scene, Script, SecretId }
import ../../share/stage

pub table Knowing | label: Str {
  unaware         | "doesn't know"
  misses          | "misses it"
  learns          | "learns it"
  overhears       | "overhears it"
  knows           | "knows"
}

// What the chart says of one person in one scene.
pub data Mark {
  knowing: Knowing,
  is_present: Bool = true,
  has_gap: Bool = false,
  is_behind: Bool = false,
}

pub fn Mark.describe(self) -> Text {
  var text = Text(@knowing.label)
  if not @is_present { text.add(", not in the scene") }
  if @is_behind { text.add(", behind the audience") }
  if @has_gap { text.add(", gap") }
  text
}

// There's a mark for each scene, in the order that the chart is in.
pub data Lane { who: CharacterId?, marks: List<Mark> }

pub fn for_secret(script: Script, secret: SecretId, order: Order) -> List<Lane> {
  claim result.size == script.characters.size + 1 and result[0].who is none
  claim every i, character in script.characters { result[i + 1].who == character.id }
  claim if script.places_each_scene_once() {
    every lane in result { is_true_lane(script, secret, script.scenes_in(order), lane) }
  }

  (performance, story) = (script.scenes_in(:performance), Story(script))
  found = gaps.find(story)
  proof brief.finds_the_scripts_gaps(script, story)
  on_secret = found.filter(gap => gap.secret == secret)
  prove if script.places_each_scene_once() { has_the_gaps(script, secret, on_secret) } by {
    gaps_on_secret(script, secret, found)
  }

  lanes = [audience_lane(performance, secret)]
    + script.characters.map(it => character_lane(performance, story, on_secret, it.id, secret))
  prove if script.places_each_scene_once() {
    every lane in lanes { is_true_lane(script, secret, performance, lane) }
  }

  // The marks were made in the order of the performance.
  shown = script.scenes_in(order)
  places = shown.map(scene => place_of(performance, scene))
  prove if script.places_each_scene_once() {
    every i, scene in shown { performance[places[i]] == scene }
  }

  lanes.map(lane => Lane { who: lane.who, marks: places.map(place => lane.marks[place]) })
}

fn audience_lane(performance: [Scene], secret: SecretId) -> Lane {
  claim result.who is none
  claim every script: Script {
    if script.places_each_scene_once() and script.is_played_as(script.performance, performance) {
      is_true_lane(script, secret, performance, result)
    }
  } by {
    brief.audience_learns_in_performance(script, performance)
  }

  revealed_at = audience.learning(performance, secret) else performance.size
  marks = List.filled_by(performance.size, place => Mark {
    knowing: if place > revealed_at {
      :knows
    } else if place == revealed_at {
      :learns
    } else {
      :unaware
    },
  })

  Lane { who: none, marks }
}

fn character_lane(
  performance: [Scene],
  story: Story,
  found: [Gap],
  who: CharacterId,
  secret: SecretId,
) -> Lane {
  claim result.who == who
  claim every script: Script {
    if are_from(script, performance, story) and has_the_gaps(script, secret, found) {
      is_true_lane(script, secret, performance, result)
    }
  } by {
    brief.characters_learn_in_story_time(script, story)
    brief.audience_is_ahead(script, performance, story)
  }

  is_ahead = audience.is_ahead(performance, story, who, secret)
  learning = story.learning(who, secret)
  marks = List.filled_by(performance.size, place => {
    scene = performance[place]
    Mark {
      knowing: knowing_in(story, who, secret, learning, place_of(story.scenes, scene)),
      is_present: scene.present.has(who),
      has_gap: found.any(gap => gap.scene_id == scene.id and gap.who == who),
      is_behind: is_ahead[place],
    }
  })

  prove every place, scene in performance {
    any i, lived in story.scenes {
      lived.id == scene.id
        and marks[place].knowing == characters_change(
          lived,
          who,
          secret,
          story.knows(who, secret, Point { scene: i }),
          story.knows(who, secret, Point { scene: i, beat: lived.beats.size }),
        )
    }
  }

  Lane { who, marks }
}

// `learning` is when they learn the secret, and `i` is the scene's place in story time.
fn knowing_in(
  story: Story,
  who: CharacterId,
  secret: SecretId,
  learning: Learning,
  i: Size,
) -> Knowing {
  if learning.is_before(Point { scene: i }) { return :knows }
  scene = story.scenes[i]
  if learning is :at(point) and point.scene == i {
    return if stage.whereabouts(scene, who, point.beat) is :hidden { :overhears } else { :learns }
  }

  if scene.present.has(who) and scene.beats.any(beat => beat.reveals(secret)) {
    :misses
  } else {
    :unaware
  }
}

fn place_of(scenes: [Scene], scene: Scene) -> Size {
  scenes.find_where(other => other.id == scene.id) else panic("a scene is in both orders")
}

// ## What the claims above say

// What the brief's rules make of one person in one scene. The audience is none.
spec fn is_true_mark(
  script: Script,
  person: CharacterId?,
  secret: SecretId,
  scene: Scene,
  mark: Mark,
) -> Bool {
  end = scene.beats.size
  who = person else {
    knew = brief.audience_knows(script, secret, scene)
    return mark == Mark { knowing: change(knew, stage.audience_has_heard(scene, secret, end)) }
  }

  mark.knowing == characters_change(
    scene,
    who,
    secret,
    brief.character_knows(script, who, secret, scene, 0),
    brief.character_knows(script, who, secret, scene, end),
  )
    and mark.is_present == scene.present.has(who)
    and mark.is_behind == brief.is_ahead(script, who, secret, scene)
    and mark.has_gap == any j, beat in scene.beats {
      beat.character == who and beat.secret == secret and brief.is_gap(script, scene, j)
    }
}

spec fn change(knew: Bool, knows_after: Bool) -> Knowing {
  if knew { :knows } else if knows_after { :learns } else { :unaware }
}

spec fn characters_change(
  scene: Scene,
  who: CharacterId,
  secret: SecretId,
  knew: Bool,
  knows_after: Bool,
) -> Knowing {
  if knew { return :knows }
  if knows_after {
    return if first_hears_it_hidden(scene, who, secret) { :overhears } else { :learns }
  }

  is_revealed = any j in 0..scene.beats.size { stage.reveals(scene, secret, j) }
  if scene.present.has(who) and is_revealed { :misses } else { :unaware }
}

spec fn first_hears_it_hidden(scene: Scene, who: CharacterId, secret: SecretId) -> Bool {
  any j in 0..scene.beats.size {
    stage.hears(scene, who, secret, j)
      and not stage.has_heard(scene, who, secret, j)
      and stage.is_hidden(scene, who, j)
  }
}

spec fn is_true_lane(script: Script, secret: SecretId, scenes: [Scene], lane: Lane) -> Bool {
  lane.marks.size == scenes.size and every place, scene in scenes {
    is_true_mark(script, lane.who, secret, scene, lane.marks[place])
  }
}

spec fn are_from(script: Script, performance: [Scene], story: Story) -> Bool {
  script.places_each_scene_once()
    and script.is_played_as(script.performance, performance)
    and story.is_of(script)
}

spec fn has_the_gaps(script: Script, secret: SecretId, found: [Gap]) -> Bool {
  every scene in script.scenes {
    every who: CharacterId {
      found.any(gap => gap.scene_id == scene.id and gap.who == who) == any j, beat in scene.beats {
        beat.character == who and beat.secret == secret and brief.is_gap(script, scene, j)
      }
    }
  }
}

proof fn gaps_on_secret(script: Script, secret: SecretId, found: [Gap]) {
  require script.places_each_scene_once() and brief.are_the_gaps(script, found)
  claim has_the_gaps(script, secret, found.filter(gap => gap.secret == secret))
}
