// The audience's leads over the characters, gathered by scene.
import ../../share/audience
import ../../share/brief
import ../../share/knowledge { Story }
import ../../share/script { CharacterId, SecretId, Script }

// As the scene at `place` in the performance opens, the audience has known the secret since the one
// at `since`, and those in `over` are present and don't know it.
pub data Lead { place: Size, secret: SecretId, since: Size, over: List<CharacterId> }

// Returns them in the order of the performance.
pub fn find(script: Script) -> List<Lead> {
  (performance, story) = (script.scenes_in(:performance), Story(script))
  var found = List<Lead>()
  for secret in script.secrets {
    since = audience.learning(performance, secret.id) else continue
    lanes =
      script.characters.map(it => (it.id, audience.is_ahead(performance, story, it.id, secret.id)))
    for place in 0..performance.size {
      over = lanes.filter_map(((who, is_ahead)) => if is_ahead[place] { some(who) } else { none })
      if not over.is_empty() { found.push(Lead { place, secret: secret.id, since, over }) }
    }
  }

  found.sorted_by(lead => lead.place)
}
