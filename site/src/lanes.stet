// The rows of the chart of one secret. The first is the audience's, and each other is a
// character's.
import ../../share/audience
import ../../share/gaps { Gap }
import ../../share/knowledge { Learning, Point, Story }
import ../../share/script { CharacterId, Order, Scene, Script, SecretId }

pub table Knowing | label: Str {
  unaware         | "doesn't know"
  learns          | "learns it"
  knows           | "knows"
}

// What the chart says of one person in one scene.
pub data Mark {
  knowing: Knowing,
  is_present: Bool = true,
  has_gap: Bool = false,
  is_behind: Bool = false,
}

pub fn Mark.describe(self) -> Text {
  var text = Text(@knowing.label)
  if not @is_present { text.add(", offstage") }
  if @is_behind { text.add(", behind the audience") }
  if @has_gap { text.add(", gap") }
  text
}

// There's a mark for each scene, in the order that the chart is in.
pub data Lane { who: CharacterId?, marks: List<Mark> }

pub fn for_secret(script: Script, secret: SecretId, order: Order) -> List<Lane> {
  (performance, story) = (script.scenes_in(:performance), Story(script))
  found = gaps.find(story).filter(gap => gap.beat.secret == secret)

  var lanes: List<Lane> = [audience_lane(performance, secret)]
  for character in script.characters {
    lanes.push(character_lane(performance, story, found, character.id, secret))
  }

  // The marks were made in the order of the performance.
  places = script.scenes_in(order).map(scene => place_of(performance, scene))
  lanes.map(lane => Lane { who: lane.who, marks: places.map(place => lane.marks[place]) })
}

fn audience_lane(performance: [Scene], secret: SecretId) -> Lane {
  revealed_at = audience.learning(performance, secret) else performance.size
  marks = List.filled_by(performance.size, place => Mark {
    knowing: if place > revealed_at {
      :knows
    } else if place == revealed_at {
      :learns
    } else {
      :unaware
    },
  })

  Lane { who: none, marks }
}

fn character_lane(
  performance: [Scene],
  story: Story,
  found: [Gap],
  who: CharacterId,
  secret: SecretId,
) -> Lane {
  learning = story.learning(who, secret)
  is_ahead = audience.is_ahead(performance, story, who, secret)
  var marks = List<Mark>()
  for place, scene in performance {
    marks.push(Mark {
      knowing: knowing_in(learning, place_of(story.scenes, scene)),
      is_present: scene.present.has(who),
      has_gap: found.any(gap => gap.scene_id == scene.id and gap.who == who),
      is_behind: is_ahead[place],
    })
  }

  Lane { who, marks }
}

fn knowing_in(learning: Learning, scene: Size) -> Knowing {
  if learning.is_before(Point { scene }) { return :knows }
  if learning is :at(point) and point.scene == scene { :learns } else { :unaware }
}

fn place_of(scenes: [Scene], scene: Scene) -> Size {
  scenes.find_where(other => other.id == scene.id) else panic("a scene is in both orders")
}
