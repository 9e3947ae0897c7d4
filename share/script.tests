import ./drawn_scripts { bare_cutting }
import ./knowledge { Story }

// The list of scenes, the performance and the story are in three different orders.
fn four_scenes(cut: [Int]) -> Script {
  Script {
    title: "Low Water",
    scenes: [3, 1, 4, 2].map(id => Scene { id: SceneId(id), title: "{id}" }),
    performance: [1, 2, 3, 4].map(id => SceneId(id)),
    story: [4, 2, 1, 3].map(id => SceneId(id)),
    cuttings: cut.map(id => bare_cutting(SceneId(id))),
  }
}

fn titles(scenes: [Scene]) -> Text { scenes.map(scene => Text(scene.title)).join("") }

test "each order gives its own scenes, without those that are cut" {
  expect titles(four_scenes([]).scenes_in(:performance)) == "1234"
  expect titles(four_scenes([2]).scenes_in(:performance)) == "134"
  expect titles(Story(four_scenes([])).scenes) == "4213"
  expect titles(Story(four_scenes([3, 4])).scenes) == "21"
  expect titles(Story(four_scenes([1, 2, 3, 4])).scenes) == ""
}
