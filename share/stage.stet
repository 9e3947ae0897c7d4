// Where each character is during a scene, and who hears its reveals. Throughout, `at` is how many
// of the scene's beats are over, and so the place of the one that's about to begin.
import ./script { Beat, BeatKind, CharacterId, Scene, SecretId }

// ## The rules
// These are never run, and the code below is proved to agree with them.

pub spec fn is_onstage(scene: Scene, who: CharacterId, at: Int) -> Bool {
  scene.present.has(who) and not is_yet_to_enter(scene, who, at) and not has_left(scene, who, at)
}

// Their first entrance or exit is an entrance, and it's still to come.
pub spec fn is_yet_to_enter(scene: Scene, who: CharacterId, at: Int) -> Bool {
  any k in 0..scene.beats.size {
    k >= at
      and comes_or_goes(scene.beats[k], who)
      and scene.beats[k].kind != :exit
      and every m in 0..k { not comes_or_goes(scene.beats[m], who) }
  }
}

pub spec fn has_left(scene: Scene, who: CharacterId, at: Int) -> Bool {
  latest_is(:exit, scene, who, at)
}

pub spec fn is_hidden(scene: Scene, who: CharacterId, at: Int) -> Bool {
  scene.present.has(who) and latest_is(:hidden_entrance, scene, who, at)
}

spec fn latest_is(kind: BeatKind, scene: Scene, who: CharacterId, at: Int) -> Bool {
  any k in 0..scene.beats.size {
    k < at
      and comes_or_goes(scene.beats[k], who)
      and scene.beats[k].kind == kind
      and every m in k + 1..scene.beats.size { m >= at or not comes_or_goes(scene.beats[m], who) }
  }
}

spec fn comes_or_goes(beat: Beat, who: CharacterId) -> Bool {
  beat.kind is :entrance | :hidden_entrance | :exit and beat.named.has(who)
}

pub spec fn reveals(scene: Scene, secret: SecretId, at: Int) -> Bool {
  0 <= at < scene.beats.size
    and scene.beats[at].kind is :revealed
    and scene.beats[at].secret == secret
}

pub spec fn hears(scene: Scene, who: CharacterId, secret: SecretId, at: Int) -> Bool {
  reveals(scene, secret, at) and is_onstage(scene, who, at) and is_meant_for(scene.beats[at], who)
}

spec fn is_meant_for(beat: Beat, who: CharacterId) -> Bool {
  beat.manner is :aloud or beat.character == who or beat.named.has(who)
}

pub spec fn has_heard(scene: Scene, who: CharacterId, secret: SecretId, at: Int) -> Bool {
  any j in 0..scene.beats.size { j < at and hears(scene, who, secret, j) }
}

pub spec fn audience_has_heard(scene: Scene, secret: SecretId, at: Int) -> Bool {
  any j in 0..scene.beats.size {
    j < at and reveals(scene, secret, j) and scene.beats[j].manner is :aloud | :aside
  }
}

// ## The answers

pub type Whereabouts = not_in_scene | yet_to_enter | in_view | hidden | gone

pub fn Whereabouts.is_onstage(self) -> Bool { self is :in_view | :hidden }

pub fn whereabouts(scene: Scene, who: CharacterId, at: Size) -> Whereabouts {
  require at <= scene.beats.size
  claim result.is_onstage() == is_onstage(scene, who, at)
  claim (result is :not_in_scene) == not scene.present.has(who)
  claim (result is :hidden) == is_hidden(scene, who, at)
  claim if result is :yet_to_enter { is_yet_to_enter(scene, who, at) }
  claim if result is :gone { has_left(scene, who, at) }

  if not scene.present.has(who) { return :not_in_scene }
  if scene.beats[..at].find_last_where(beat => directs(beat, who)) is some(latest) {
    return match scene.beats[latest].kind {
      :exit => :gone
      :hidden_entrance => :hidden
      else => :in_view
    }
  }

  first = scene.beats.find_where(beat => directs(beat, who)) else return :in_view
  if scene.beats[first].kind is :exit { :in_view } else { :yet_to_enter }
}

fn directs(beat: Beat, who: CharacterId) -> Bool {
  beat.kind.is_direction() and beat.named.has(who)
}

// Whether they hear the reveal that's at this place.
pub fn is_in_earshot(scene: Scene, who: CharacterId, at: Size) -> Bool {
  require at < scene.beats.size
  claim every secret: SecretId {
    if reveals(scene, secret, at) { result == hears(scene, who, secret, at) }
  }

  beat = scene.beats[at]
  (beat.manner is :aloud or beat.character == who or beat.named.has(who))
    and whereabouts(scene, who, at).is_onstage()
}

// Returns the place of the first reveal of the secret that they hear.
pub fn first_hearing(scene: Scene, who: CharacterId, secret: SecretId) -> Size? {
  claim if result is some(at) { hears(scene, who, secret, at) }
  claim every j in 0..scene.beats.size {
    if hears(scene, who, secret, j) { result is some(at) and at <= j }
  }

  // Nobody is taught what's said the moment that they've gone, or what's meant for others.
  claim if result is some(at) {
    beat = scene.beats[at]
    scene.present.has(who)
      and not (at > 0 and scene.beats[at - 1].kind is :exit and scene.beats[at - 1].named.has(who))
      and (beat.manner is :aloud or beat.character == who or beat.named.has(who))
  }

  if not scene.present.has(who) { return none }
  for at, beat in scene.beats {
    if beat.reveals(secret) and is_in_earshot(scene, who, at) { return at }
  }

  none
}

pub fn is_heard_by_audience(beat: Beat) -> Bool { beat.manner != :whispered }

pub fn audiences_first_hearing(scene: Scene, secret: SecretId) -> Size? {
  claim every at: Int {
    audience_has_heard(scene, secret, at) == (result is some(first) and first < at)
  }

  scene.beats.find_where(beat => beat.reveals(secret) and is_heard_by_audience(beat))
}

// Nobody learns anything offstage, so whoever is in a scene comes on knowing what they did as it
// opened.
pub proof fn comes_on_having_heard_nothing(scene: Scene, who: CharacterId, secret: SecretId) {
  require scene.present.has(who)
  claim any at in 0..scene.beats.size + 1 {
    is_onstage(scene, who, at) and not has_heard(scene, who, secret, at)
  }

  if scene.beats.find_where(beat => comes_or_goes(beat, who)) is some(first)
      and scene.beats[first].kind != :exit {
    prove is_onstage(scene, who, first + 1) and not has_heard(scene, who, secret, first + 1)
  } else {
    prove is_onstage(scene, who, 0) and not has_heard(scene, who, secret, 0)
  }
}
