// The moments when a character acts on or tells a secret that they don't know.
import ./knowledge { Learning, Point, Story }
import ./moves
import ./script { Beat, BeatId, CharacterId, SceneId, Script, SecretId }

// `learning` is when they do learn the secret.
pub data Gap {
  point: Point,
  scene_id: SceneId,
  beat: Beat,
  who: CharacterId,
  secret: SecretId,
  learning: Learning,
}

// What makes a gap the same one after the play has changed. It has nothing that a move affects.
pub data GapKey { beat: BeatId, who: CharacterId, secret: SecretId }

pub fn Gap.key(self) -> GapKey { GapKey { beat: @beat.id, who: @who, secret: @secret } }

pub fn GapKey.is_about(self, beat: Beat) -> Bool {
  beat.id == @beat and beat.character == @who and beat.secret == @secret
}

pub spec fn is_gap(story: Story, point: Point) -> Bool {
  point.scene < story.scenes.size
    and point.beat < story.scenes[point.scene].beats.size
    and story.scenes[point.scene].beats[point.beat]
      is Beat { character: some(who), secret: some(secret), .. }
    and not story.knows(who, secret, point)
}

pub spec fn is_real(story: Story, gap: Gap) -> Bool {
  is_gap(story, gap.point)
    and gap.scene_id == story.scenes[gap.point.scene].id
    and gap.beat == story.scenes[gap.point.scene].beats[gap.point.beat]
    and gap.beat.character == gap.who
    and gap.beat.secret == gap.secret
    and story.learns(gap.who, gap.secret, gap.learning)
}

pub fn find(story: Story) -> List<Gap> {
  // There are no false alarms, nothing is missed, and each comes once, earliest first.
  claim every gap in result { is_real(story, gap) }
  claim every point: Point {
    if is_gap(story, point) {
      any gap in result { gap.point == point }
    }
  }

  claim every k in 1..result.size { result[k - 1].point.is_before(result[k].point) }

  var found = List<Gap>(), lessons = Lessons()
  for i, scene in story.scenes {
    invariant is_done_up_to(story, found, Point { scene: i }) and are_true(story, lessons)

    for j, beat in scene.beats {
      invariant is_done_up_to(story, found, Point { scene: i, beat: j })
        and are_true(story, lessons)

      (some(who), some(secret)) = (beat.character, beat.secret) else continue
      point = Point { scene: i, beat: j }
      learning = look_up(story, edit lessons, who, secret)
      if not learning.is_before(point) {
        found.push(Gap { point, scene_id: scene.id, beat, who, secret, learning })
      }
    }
  }

  found
}

// Finding when someone learns a secret reads the whole story, so it's only done once for each.
type Lessons = Map<(CharacterId, SecretId), Learning>

fn look_up(story: Story, edit lessons: Lessons, who: CharacterId, secret: SecretId) -> Learning {
  proved require are_true(story, lessons)
  claim are_true(story, lessons) and story.learns(who, secret, result)

  if lessons.get((who, secret)) is some(known) { return known }
  learning = story.learning(who, secret)
  lessons[(who, secret)] = learning
  learning
}

spec fn are_true(story: Story, lessons: Lessons) -> Bool {
  every key, learning in lessons { story.learns(key.0, key.1, learning) }
}

spec fn is_done_up_to(story: Story, found: [Gap], now: Point) -> Bool {
  every gap in found { is_real(story, gap) and gap.point.is_before(now) }
    and every k in 1..found.size { found[k - 1].point.is_before(found[k].point) }
    and every point: Point {
      if point.is_before(now) and is_gap(story, point) {
        any gap in found { gap.point == point }
      }
    }
}

// What a change did to the gaps. A moment that's a gap both before and after is in neither count.
pub data Effect { closed: Int, opened: Int }

pub fn effect(before: Script, after: Script) -> Effect {
  (was, now) = (beat_ids(before), beat_ids(after))
  Effect { closed: count_missing(was, now), opened: count_missing(now, was) }
}

fn beat_ids(script: Script) -> List<BeatId> { find(Story(script)).map(gap => gap.beat.id) }

fn count_missing(ids: [BeatId], from: [BeatId]) -> Int {
  claim result == ids.count(id => not from.has(id))

  present = Set.of(from)
  ids.count(id => not present.has(id))
}

// However the scenes are staged, the characters have lived the same story.
pub proof fn staging_changes_no_gap(script: Script, id: SceneId, before: SceneId?) {
  spec restaged = Script { ..script, performance: moves.moved(script.performance, id, before) }
  claim if Story.new(script) returns story {
    if Story.new(restaged) returns restaged_story { find(restaged_story) == find(story) }
  }
}
