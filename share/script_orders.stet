// Reading a script's scenes in the order of the performance, or of story time.
part of script

pub fn Script.ids_in(self, order: Order) -> [SceneId] {
  claim result == if order is :story { @story } else { @performance }

  match order {
    :performance => @performance
    :story => @story
  }
}

// These two leave out the scenes that are cut.
pub fn Script.playing_in(self, order: Order) -> List<SceneId> {
  claim result == @ids_in(order).filter(id => @is_in_play(id))

  without(@ids_in(order), @cut_ids())
}

pub fn Script.scenes_in(self, order: Order) -> List<Scene> {
  claim @is_played_as(@ids_in(order), result)

  // No scene is played that was cut, none is lost, and none jumps ahead of another.
  claim every scene in result { @is_in_play(scene.id) }
  claim every id in @ids_in(order) {
    not @is_in_play(id) or any scene in result { scene.id == id }
  }

  claim every j in 0..result.size {
    every i in 0..j { comes_before(@ids_in(order), result[i].id, result[j].id) }
  }

  arranged(@scenes, @playing_in(order))
}

fn without(ids: [SceneId], cut: [SceneId]) -> List<SceneId> { ids.filter(id => not cut.has(id)) }

fn arranged(scenes: [Scene], ids: [SceneId]) -> List<Scene> {
  claim result.size == ids.size
  claim every i in 0..ids.size { result[i].id == ids[i] and scenes.has(result[i]) }

  ids.map(
    id => scenes.first_where(scene => scene.id == id)
      else panic("an order only has the script's scenes")
  )
}

// ## The rules

// The claims say this, and not `is_cut`, so that a slip in that would be caught.
pub spec fn Script.is_in_play(self, id: SceneId) -> Bool {
  every cutting in @cuttings { cutting.id != id }
}

// Whether `a` has an earlier place than `b` in one of a script's orders.
pub spec fn comes_before(order: [SceneId], a: SceneId, b: SceneId) -> Bool {
  any j in 0..order.size {
    any i in 0..j { order[i] == a and order[j] == b }
  }
}

pub spec fn Script.places_each_scene_once(self) -> Bool {
  @scenes.all_distinct(scene => scene.id) and @is_an_order(@performance) and @is_an_order(@story)
}

pub spec fn Script.is_an_order(self, order: [SceneId]) -> Bool {
  order.all_distinct(id => id)
    and every id in order {
      any scene in @scenes { scene.id == id }
    }
    and every scene in @scenes { order.has(scene.id) }
}

// Whether these are the scenes of that order, with none missing but those that are cut.
pub spec fn Script.is_played_as(self, order: [SceneId], played: [Scene]) -> Bool {
  played.map(scene => scene.id) == order.filter(id => @is_in_play(id))
    and every scene in played { @scenes.has(scene) }
}
