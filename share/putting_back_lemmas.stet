// The proof that Undo is exact. None of this is run.
part of putting_back

// If the other scenes are as they were, Undo gives back exactly the order that there was.
pub proof fn undo_restores(was: [SceneId], now: [SceneId], id: SceneId) {
  require was.all_distinct(it => it) and was.has(id) and is_permutation(now, was)
  require now.filter(other => other != id) == was.filter(other => other != id)
  claim if neighbor_for_undo(was, now, id) returns back {
    if moved(now, id, back) returns undone { undone == was }
  }

  from = was.find(id) else never
  without_one(was, from)
  prove if neighbor_for_undo(was, now, id) returns back { back == was.get(from + 1) }
  prove if was.get(from + 1) is some(next) { next != id and now.has(next) }
  prove now.has(id)
  prove if moved(now, id, was.get(from + 1)) returns undone {
    any to in 0..undone.size { undone[to] == id and undone.get(to + 1) == was.get(from + 1) }
  }

  prove if moved(now, id, was.get(from + 1)) returns undone {
    is_permutation(undone, now)
      and any to in 0..undone.size { has_its_old_neighbor(was, from, undone, to) }
  }

  prove every undone: List<SceneId> {
    every to in 0..undone.size {
      if is_permutation(undone, now) and has_its_old_neighbor(was, from, undone, to) {
        undone == was
      }
    }
  } by {
    permutation_transitive(undone, now, was)
    permutation_distinct(undone, was, it => it)
    without_one(undone, to)
    prove to == from
  }
}

// The same scene is in front of the same neighbor, and the others are in the same order.
spec fn has_its_old_neighbor(was: [SceneId], from: Int, now: [SceneId], to: Int) -> Bool {
  0 <= from < was.size
    and 0 <= to < now.size
    and now[to] == was[from]
    and now.get(to + 1) == was.get(from + 1)
    and now.filter(other => other != now[to]) == was.filter(other => other != was[from])
}

proof fn without_one(ids: [SceneId], at: Int) {
  require ids.all_distinct(it => it) and 0 <= at < ids.size
  claim ids.filter(other => other != ids[at]) == ids[..at] + ids[at + 1..]
}
