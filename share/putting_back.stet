// Putting a scene back among others that may have changed since it left. Undo and restoring both
// take a place that leaves the fewest of them on the wrong side of it, as `misplaced_counts` has
// them. They're meant to differ in two ways:
// - A scene that's been added since. Undo wants it later, and restoring lets it be on either side.
// - A tie. Undo takes the first of the best places. Restoring goes by its tie-breakers, and then
//   takes the nearest.
part putting_back_lemmas

import ./moves { moved }
import ./script { SceneId }

// The scenes that one should follow, and those that it should precede. A scene that's in neither
// list may be on either side.
pub data Sides { earlier: List<SceneId>, later: List<SceneId> }

// For each place among `others`, returns how many of them would be on the wrong side of it.
fn misplaced_counts(others: [SceneId], wanted: Sides) -> List<Int> {
  claim result.size == others.size + 1
  claim every place, count in result {
    count >= 0 and (count == 0) == fits(others, place, wanted.earlier, wanted.later)
  }

  is_earlier = others.map(id => wanted.earlier.has(id))
  is_later = others.map(id => wanted.later.has(id))
  List.filled_by(
    others.size + 1,
    place => is_later[..place].count(it => it) + is_earlier[place..].count(it => it),
  )
}

// Returns the scene to put `id` in front of, to undo a move that was made when the order was `was`.
pub fn neighbor_for_undo(was: [SceneId], now: [SceneId], id: SceneId) -> SceneId? {
  spec rest = now.filter(other => other != id)
  claim if result is some(next) { next != id and now.has(next) }

  // If some place has just the scenes that it used to follow ahead of it, it goes there.
  claim if was.find(id) is some(from) {
    every place in 0..=rest.size {
      if every i, other in rest { was[..from].has(other) == (i < place) } {
        result == rest.get(place)
      }
    }
  }

  others = now.filter(other => other != id)
  earlier = was[..was.find(id) else was.size]
  later = others.filter(other => not earlier.has(other))
  counts = misplaced_counts(others, Sides { earlier, later })
  fewest = counts.min() else never
  others.get(counts.find(fewest) else never)
}

// Returns `order` with the scene moved to the place that it's restored to.
pub fn order_for_restore(
  order: [SceneId],
  id: SceneId,
  wanted: Sides,
  tie_breakers: [Sides],
) -> List<SceneId> {
  claim is_permutation(result, order)
  claim result.filter(it => it != id) == order.filter(it => it != id)
  claim takes_a_fitting_place(order, id, wanted.earlier, wanted.later, result)

  from = order.find(id) else panic("an order has every scene, even one that's cut")
  var others: List<SceneId> = copy order
  _ = others.remove(from)
  prove others.filter(it => it != id) == order.filter(it => it != id)
  counts = misplaced_counts(others, wanted)
  tie_counts = tie_breakers.map(sides => misplaced_counts(others, sides))
  places = List.filled_by(others.size + 1, place => place)
  best = places.min_by(
    place => (counts[place], tie_counts.map(it => it[place]), (place - from).abs())
  ) else never
  prove every place in 0..=others.size { places[place] == place and counts[best] <= counts[place] }
  spec rest = others
  others.insert(best, id)
  prove others == rest[..best] + [id] + rest[best..] and rest == rest[..best] + rest[best..]
  others
}

// ## The rule

// Only `id` has moved, and if any place has all the others on their right sides, it has such a
// place.
pub spec fn takes_a_fitting_place(
  was: [SceneId],
  id: SceneId,
  followed: [SceneId],
  preceded: [SceneId],
  now: [SceneId],
) -> Bool {
  from = was.find(id) else return false
  others = was[..from] + was[from + 1..]
  any place in 0..=others.size {
    now == others[..place] + [id] + others[place..]
      and (fits(others, place, followed, preceded)
        or every other in 0..=others.size { not fits(others, other, followed, preceded) })
  }
}

spec fn fits(others: [SceneId], place: Int, followed: [SceneId], preceded: [SceneId]) -> Bool {
  every i, other in others {
    if i < place { not preceded.has(other) } else { not followed.has(other) }
  }
}
