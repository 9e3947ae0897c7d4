// How a script is saved, and how one that an earlier release saved is brought up to date.
part of script

pub Script is Bytes<InStore> {
  version = 2

  // Earlier releases also saved a list of the scenes that are cut, which `cuttings` repeated.
  removed = ["cut"]

  // The orders that it was saved with are all that's known of where its cut scenes stood.
  fn upgrade(take old: ScriptV1) -> Script {
    ScriptV1 { title, characters, secrets, scenes, performance, story, cut, last_id } = take old
    cuttings = List.filled_by(cut.size, i => Cutting {
      id: cut[i],
      performance,
      story,
      already_cut: cut[..i],
    })

    Script { title, characters, secrets, scenes, performance, story, cuttings, last_id }
  }
}

// A script as it was saved before there were cuttings.
data ScriptV1 {
  title: Title,
  characters: List<Character> = [],
  secrets: List<Secret> = [],
  scenes: List<Scene> = [],
  performance: List<SceneId> = [],
  story: List<SceneId> = [],
  cut: List<SceneId> = [],
  last_id: Int = 0,
}

pub ScriptV1 is Bytes<InStore>
