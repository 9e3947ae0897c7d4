// A slow, plain model of what the page says about a script, written from SPEC.md and NOTES.md.
// It shares no code with the app, so call nothing of the app's from here.
import ./script { Beat, BeatId, CharacterId, Scene, SceneId, Script, SecretId }

pub fn is_cut(script: Script, id: SceneId) -> Bool { script.cuttings.count(it => it.id == id) > 0 }

pub fn playing(script: Script, order: [SceneId]) -> List<Scene> {
  order.flat_map(id => script.scenes.filter(scene => scene.id == id and not is_cut(script, id)))
}

pub fn number(script: Script, scene: Scene) -> Int {
  (playing(script, script.performance).find(scene) else never) + 1
}

fn name(script: Script, who: CharacterId) -> Text {
  script.characters.filter(it => it.id == who)[0].name
}

fn reveals(beat: Beat, secret: SecretId) -> Bool {
  beat.kind is :revealed and beat.secret == secret
}

// Follows one character through that many of the scene's beats.
fn standing(scene: Scene, who: CharacterId, beats: Int) -> Text {
  if not scene.present.has(who) { return "isn't there" }
  own = scene.beats.filter(beat => beat.secret is none and beat.named.has(who))
  var now: Text = if own.is_empty() or own[0].kind is :exit { "onstage" } else { "hadn't entered" }
  for beat in scene.beats[..beats] {
    if not own.has(beat) { continue }
    now = match beat.kind {
      :entrance => "onstage"
      :hidden_entrance => "hiding"
      else => "had left"
    }
  }

  now
}

pub fn is_onstage(scene: Scene, who: CharacterId, beats: Int) -> Bool {
  standing(scene, who, beats) is "onstage" | "hiding"
}

// The audience is none.
pub fn hears(scene: Scene, person: CharacterId?, secret: SecretId, at: Int) -> Bool {
  beat = scene.beats[at]
  if not reveals(beat, secret) { return false }
  who = person else return beat.manner != :whispered
  if not is_onstage(scene, who, at) { return false }
  beat.manner is :aloud or beat.character == who or beat.named.has(who)
}

// Lives through the play until that many of the scene's moments are over. The audience is none.
fn knows(script: Script, person: CharacterId?, secret: SecretId, until: Scene, beats: Int) -> Bool {
  var known = script.secrets.any(it => it.id == secret and it.holders.any(who => who == person))
  for scene in playing(script, if person is none { script.performance } else { script.story }) {
    for at in 0..(if scene == until { beats } else { scene.beats.size }) {
      if hears(scene, person, secret, at) { known = true }
    }

    if scene == until { break }
  }

  known
}

fn is_gap(script: Script, scene: Scene, at: Int) -> Bool {
  beat = scene.beats[at]
  secret = beat.secret else return false
  beat.character is not none and not knows(script, beat.character, secret, scene, at)
}

pub fn gaps_in(script: Script, scene: Scene) -> List<Beat> {
  var found = List<Beat>()
  for at, beat in scene.beats {
    if is_gap(script, scene, at) { found.push(beat) }
  }

  found
}

fn in_the_dark(script: Script, secret: SecretId, scene: Scene) -> List<CharacterId> {
  cast = script.characters.map(it => it.id)
  cast.filter(who => scene.present.has(who) and not knows(script, who, secret, scene, 0))
}

pub fn is_behind(script: Script, who: CharacterId, secret: SecretId, scene: Scene) -> Bool {
  for beats in 0..=scene.beats.size {
    if is_onstage(scene, who, beats)
        and knows(script, none, secret, scene, beats)
        and not knows(script, who, secret, scene, beats) {
      return true
    }
  }

  false
}

pub fn is_flashback(script: Script, scene: Scene) -> Bool {
  story = playing(script, script.story)
  seen = playing(script, script.performance)[..number(script, scene) - 1]
  seen.any(other => (story.find(other) else never) > (story.find(scene) else never))
}

// ## In the page's words

pub fn mark(script: Script, person: CharacterId?, secret: SecretId, scene: Scene) -> Text {
  knew = knows(script, person, secret, scene, 0)
  ends_up_knowing = knows(script, person, secret, scene, scene.beats.size)
  var words: Text = if knew {
    "knows"
  } else if ends_up_knowing {
    "learns it"
  } else {
    "doesn't know"
  }

  who = person else return words
  if not scene.present.has(who) { return "{words}, not in the scene" }
  for at, beat in scene.beats {
    if not reveals(beat, secret) { continue }
    if not ends_up_knowing { words = "misses it" }
    is_news =
      not knows(script, who, secret, scene, at) and knows(script, who, secret, scene, at + 1)
    if is_news and standing(scene, who, at) == "hiding" { words = "overhears it" }
  }

  if is_behind(script, who, secret, scene) { words.add(", behind the audience") }
  if gaps_in(script, scene).any(it => it.character == who and it.secret == secret) {
    words.add(", gap")
  }

  words
}

// The reason for each gap, in that order of the scenes.
pub fn reasons(script: Script, order: [SceneId]) -> List<Text> {
  playing(script, order)
    .flat_map(scene => gaps_in(script, scene).map(beat => reason(script, scene, beat)))
}

fn reason(script: Script, scene: Scene, beat: Beat) -> Text {
  (who, story) = (beat.character else never, playing(script, script.story))
  (called, secret) = (name(script, who), beat.secret else never)
  at = scene.beats.find(beat) else never
  lesson = story.first_where(it => knows(script, who, secret, it, it.beats.size))
  var words: Text = match lesson {
    none => "{called} never learns it."
    some(later) if later != scene =>
      "{called} only learns it later in story time, in {mention(script, later)}."
    else => if hears(scene, who, secret, at) {
      "{called} hasn't learned it, so can't tell it."
    } else {
      "{called} only learns it later in this scene."
    }
  }

  var missed = ""
  for other in story[..(story.find(scene) else never) + 1] {
    for j, earlier in other.beats {
      if other == scene and j == at { break }
      if not reveals(earlier, secret) { continue }
      place: Text = if other == scene { " in this scene" } else { ", in {mention(script, other)}" }
      why: Text = if not is_onstage(other, who, j) {
        "{called} {standing(other, who, j)}"
      } else if earlier.manner is :whispered {
        "in a whisper that {called} doesn't hear"
      } else {
        "in an aside that {called} doesn't hear"
      }

      missed = " It comes out earlier{place}, but {why}."
    }
  }

  words + missed
}

fn mention(script: Script, scene: Scene) -> Text { "scene {number(script, scene)} ({scene.title})" }

pub fn gap_ids(script: Script) -> List<BeatId> {
  playing(script, script.story).flat_map(scene => gaps_in(script, scene).map(beat => beat.id))
}

// The rows of the audience's table.
pub fn leads(script: Script) -> List<Text> {
  var rows = List<Text>()
  performance = playing(script, script.performance)
  for scene in performance {
    for secret in script.secrets {
      behind =
        script.characters.map(it => it.id).filter(who => is_behind(script, who, secret.id, scene))
      if behind.is_empty() { continue }
      since = performance.count(it => not knows(script, none, secret.id, it, 0))
      var row: Text = "{number(script, scene)} {secret.title}: {names(script, behind)} | "
      row.add(
        if since == number(script, scene) {
          "Finds out in this scene"
        } else {
          "Since scene {since}"
        }
      )
      learners = behind.filter(who => knows(script, who, secret.id, scene, scene.beats.size))
      if learners == behind {
        row.add(" | until it comes out here")
      } else if not learners.is_empty() {
        row.add(
          " | {listed(script, learners)} {if learners.size == 1 { "learns" } else { "learn" }} it here"
        )
      }

      rows.push(row)
    }
  }

  rows
}

// The rows of the table on a scene's screen.
pub fn opening(script: Script, scene: Scene) -> List<Text> {
  script.secrets.map(secret => {
    unaware = in_the_dark(script, secret.id, scene)
    knowing = script.characters
      .map(it => it.id)
      .filter(who => scene.present.has(who) and not unaware.has(who))
    audience = match (knows(script, none, secret.id, scene, 0), unaware.is_empty()) {
      (false, _) => "Doesn't know"
      (true, true) => "Knows"
      (true, false) => "Is ahead"
    }

    "{secret.title} | {names(script, knowing)} | {names(script, unaware)} | {audience}"
  })
}

fn names(script: Script, ids: [CharacterId]) -> Text {
  if ids.is_empty() { "Nobody here" } else { ids.map(who => name(script, who)).join(", ") }
}

fn listed(script: Script, ids: [CharacterId]) -> Text {
  (others, last) = (ids[..ids.size - 1], name(script, ids[ids.size - 1]))
  if others.is_empty() { last } else { "{names(script, others)} and {last}" }
}
