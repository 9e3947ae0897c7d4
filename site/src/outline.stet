// Where a scene stands in its play.
import ../../share/brief
import ../../share/script { Order, SceneId, Script }

pub fn address(play_id: Str, id: SceneId) -> Href { "/plays/{play_id}/scenes/{Int(id)}" }

// This counts from 1.
pub fn place(script: Script, order: Order, id: SceneId) -> Int {
  claim script.playing_in(order).get(result - 1) == id

  (script.playing_in(order).find(id) else panic("a scene that isn't cut has a place")) + 1
}

// A scene goes by its number in the performance, in whichever order it's being shown.
pub fn number(script: Script, id: SceneId) -> Int {
  claim script.playing_in(:performance).get(result - 1) == id

  place(script, :performance, id)
}

pub fn label(script: Script, id: SceneId) -> Text {
  title = script.scene(id)?.title else panic("it's one of the script's scenes")
  if script.is_cut(id) { "Cut · {title}" } else { "Scene {number(script, id)} · {title}" }
}

// Whether the audience has already seen a scene that happens later than this one.
pub fn is_flashback(script: Script, id: SceneId) -> Bool {
  claim if script.places_each_scene_once() { result == brief.is_flashback(script, id) }

  seen = script.playing_in(:performance)[..number(script, id) - 1]
  script.playing_in(:story)[place(script, :story, id)..].any(later => seen.has(later))
}
