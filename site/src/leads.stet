// The audience's leads over the characters, gathered by scene.
import ../../share/audience
import ../../share/brief
import ../../share/knowledge { Story }
import ../../share/script { CharacterId, Scene, Script, Secret, SecretId }
import ../../share/stage

// In the scene at `place` in the performance, the audience is ahead of those in `over`. It found
// out in the one at `since`, which may be the same.
pub data Lead { place: Size, secret: SecretId, since: Size, over: List<CharacterId> }

// Returns them in the order of the performance.
pub fn find(script: Script) -> List<Lead> {
  claim every k in 1..result.size { result[k - 1].place <= result[k].place }
  claim if script.places_each_scene_once() {
    are_the_leads(script, script.secrets, script.scenes_in(:performance), result)
  }

  (performance, story) = (script.scenes_in(:performance), Story(script))
  var found = List<Lead>()
  for i, secret in script.secrets {
    invariant if script.places_each_scene_once() {
      are_the_leads(script, script.secrets[..i], performance, found)
    }

    found.append(leads_on(script, performance, story, secret.id))
  }

  found.sorted_by(lead => lead.place)
}

fn leads_on(script: Script, performance: [Scene], story: Story, secret: SecretId) -> List<Lead> {
  proved require script.is_played_as(script.performance, performance) and story.is_of(script)
  claim if script.places_each_scene_once() {
    every lead in result { is_real(script, performance, lead) }
      and misses_none(script, secret, performance, result)
  }

  proof brief.audience_learns_in_performance(script, performance)
  proof brief.audience_is_ahead(script, performance, story)
  since = audience.learning(performance, secret) else return []
  lanes = script.characters.map(it => (it.id, audience.is_ahead(performance, story, it.id, secret)))
  var found = List<Lead>()
  for place in 0..performance.size {
    invariant if script.places_each_scene_once() {
      every lead in found { is_real(script, performance, lead) }
        and misses_none(script, secret, performance[..place], found)
    }

    over = those_behind(lanes, place)

    prove if script.places_each_scene_once() {
      is_over_those_behind(script, performance[place], Lead { place, secret, since, over })
    }

    if not over.is_empty() {
      prove if script.places_each_scene_once() {
        brief.is_ahead(script, over[0], secret, performance[place])
      }

      found.push(Lead { place, secret, since, over })
    }
  }

  found
}

fn those_behind(lanes: [(CharacterId, List<Bool>)], place: Size) -> List<CharacterId> {
  claim every who in result {
    any lane in lanes { lane.0 == who and lane.1.get(place) == true }
  }

  claim every lane in lanes {
    if lane.1.get(place) == true { result.has(lane.0) }
  }

  lanes.filter_map(((who, is_ahead)) => if is_ahead[place] { some(who) } else { none })
}

// Returns those in the dark who learn the secret in the lead's own scene.
pub fn learners(scene: Scene, lead: Lead) -> List<CharacterId> {
  claim every who: CharacterId {
    result.has(who)
      == (lead.over.has(who) and stage.has_heard(scene, who, lead.secret, scene.beats.size))
  }

  lead.over.filter(who => stage.first_hearing(scene, who, lead.secret) is not none)
}

// ## What the claims above say

// There are no false alarms, and nothing is missed.
spec fn are_the_leads(
  script: Script,
  secrets: [Secret],
  performance: [Scene],
  found: [Lead],
) -> Bool {
  every lead in found { is_real(script, performance, lead) }
    and every secret in secrets { misses_none(script, secret.id, performance, found) }
}

spec fn misses_none(script: Script, secret: SecretId, performance: [Scene], found: [Lead]) -> Bool {
  every place, scene in performance {
    if any character in script.characters { brief.is_ahead(script, character.id, secret, scene) } {
      any lead in found { lead.place == place and lead.secret == secret }
    }
  }
}

spec fn is_real(script: Script, performance: [Scene], lead: Lead) -> Bool {
  lead.since <= lead.place < performance.size
    and stage.audience_has_heard(
      performance[lead.since],
      lead.secret,
      performance[lead.since].beats.size,
    )
    and not brief.audience_knows(script, lead.secret, performance[lead.since])
    and not lead.over.is_empty()
    and is_over_those_behind(script, performance[lead.place], lead)
}

spec fn is_over_those_behind(script: Script, scene: Scene, lead: Lead) -> Bool {
  every who in lead.over { brief.is_ahead(script, who, lead.secret, scene) }
    and every character in script.characters {
      if brief.is_ahead(script, character.id, lead.secret, scene) { lead.over.has(character.id) }
    }
}
