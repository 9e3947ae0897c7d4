// Where a scene stands in its play.
import ../../share/script { SceneId, Script }

// A scene goes by its number in the performance, in whichever order it's being shown.
pub fn number(script: Script, id: SceneId) -> Int {
  (script.performance.find(id) else panic("every scene has a place")) + 1
}

// Whether the audience has already seen a scene that happens later than this one.
pub fn is_flashback(script: Script, id: SceneId) -> Bool {
  seen = script.performance[..number(script, id) - 1]
  place = script.story.find(id) else panic("every scene has a place")
  script.story[place + 1..].any(later => seen.has(later))
}
