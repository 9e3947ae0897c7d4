// Cutting a scene, and finding its places again. A drag can pass a cut scene without her seeing it,
// so the places that it has in the script's orders only settle a tie.
import ../share/script { Cutting, Order, SceneId, Script }

// A scene that's cut already keeps the orders from the first time.
pub fn cut(edit script: Script, id: SceneId) {
  if script.cut.has(id) { return }
  script.cuttings.push(Cutting {
    id,
    performance: with_all_restored(script, :performance),
    story: with_all_restored(script, :story),
    already_cut: script.cut,
  })

  script.cut.push(id)
}

pub fn restore(edit script: Script, id: SceneId) {
  claim if (old script).places_each_scene_once() { script.places_each_scene_once() }
  claim if (old script.cuttings).first_where(it => it.id == id) is some(cutting) {
    is_put_back(old script, :performance, cutting, script.performance)
      and is_put_back(old script, :story, cutting, script.story)
  }

  if script.cuttings.first_where(it => it.id == id) is some(cutting) {
    (script.performance, script.story) =
      (with_restored(script, :performance, cutting), with_restored(script, :story, cutting))
  }

  script.cut.retain(other => other != id)
  script.cuttings.retain(other => other.id != id)
}

// Of the places that suit the scenes in the play, it takes the one that it would have if the other
// cut scenes came back too, so that it doesn't matter which is restored first.
fn with_restored(script: Script, order: Order, cutting: Cutting) -> List<SceneId> {
  claim is_permutation(result, script.ids_in(order))
  claim result.filter(it => it != cutting.id) == script.ids_in(order).filter(it => it != cutting.id)
  claim is_put_back(script, order, cutting, result)

  in_the_end = sides(with_all_restored(script, order), cutting.id, ignoring: script.cut)
  placed(script.ids_in(order), cutting.id, seen_sides(script, order, cutting), [in_the_end])
}

// The newest cut is undone first, since an older one saw that scene in the play.
fn with_all_restored(script: Script, order: Order) -> List<SceneId> {
  var ids: List<SceneId> = copy script.ids_in(order), still_cut = copy script.cut
  for cutting in reverse script.cuttings {
    // A tie goes first by the scenes that are or were cut. Only a newer cutting knows of those that
    // have been added since.
    newest = script.cuttings.last() else never
    ties = [cutting, newest].map(it => sides(it.ids_in(order), cutting.id, ignoring: still_cut))
    ids = placed(ids, cutting.id, seen_sides(script, order, cutting), ties)
    still_cut.retain(other => other != cutting.id)
  }

  ids
}

// The scenes that one should follow, and those that it should precede. A scene that's in neither
// list, such as one that's been added since, may be on either side.
data Sides { earlier: List<SceneId>, later: List<SceneId> }

fn sides(ids: [SceneId], id: SceneId, ignoring: [SceneId]) -> Sides {
  at = ids.find(id) else panic("an order has every scene, even one that's cut")
  Sides {
    earlier: ids[..at].filter(other => not ignoring.has(other)),
    later: ids[at + 1..].filter(other => not ignoring.has(other)),
  }
}

// Counts just the scenes that were in the play when it was cut, and are now.
fn seen_sides(script: Script, order: Order, cutting: Cutting) -> Sides {
  sides(cutting.ids_in(order), cutting.id, ignoring: cutting.already_cut + script.cut)
}

// Moves a scene to where the fewest of `wanted` are on the wrong side of it. A tie goes by
// each of `ties` in turn, and then to the nearest place.
fn placed(ids: [SceneId], id: SceneId, wanted: Sides, ties: [Sides]) -> List<SceneId> {
  claim is_permutation(result, ids)
  claim result.filter(it => it != id) == ids.filter(it => it != id)
  claim takes_a_fitting_place(ids, id, wanted.earlier, wanted.later, result)

  from = ids.find(id) else panic("an order has every scene, even one that's cut")
  var others: List<SceneId> = copy ids
  _ = others.remove(from)
  prove others.filter(it => it != id) == ids.filter(it => it != id)
  (faults, flaws) = (misplaced(others, wanted), ties.map(tie => misplaced(others, tie)))
  places = List.filled_by(others.size + 1, place => place)
  best = places.min_by(place => (faults[place], flaws.map(it => it[place]), (place - from).abs()))
    else never
  prove every place in 0..=others.size { places[place] == place and faults[best] <= faults[place] }
  spec rest = others
  others.insert(best, id)
  prove others == rest[..best] + [id] + rest[best..] and rest == rest[..best] + rest[best..]
  others
}

// For each place among these scenes, returns how many of them would be on the wrong side of it.
fn misplaced(ids: [SceneId], wanted: Sides) -> List<Int> {
  claim result.size == ids.size + 1
  claim every place, count in result {
    count >= 0 and (count == 0) == fits(ids, place, wanted.earlier, wanted.later)
  }

  is_earlier = ids.map(id => wanted.earlier.has(id))
  is_later = ids.map(id => wanted.later.has(id))
  List.filled_by(
    ids.size + 1,
    place => is_later[..place].count(it => it) + is_earlier[place..].count(it => it),
  )
}

// ## The rule

// If some place is after each scene in the play that it followed when it was cut, and before each
// one that it preceded, it has such a place `now`.
spec fn is_put_back(was: Script, order: Order, cutting: Cutting, now: [SceneId]) -> Bool {
  then = if order is :story { cutting.story } else { cutting.performance }
  at = then.find(cutting.id) else return false
  unseen = cutting.already_cut + was.cut
  followed = then[..at].filter(other => not unseen.has(other))
  preceded = then[at + 1..].filter(other => not unseen.has(other))
  takes_a_fitting_place(was.ids_in(order), cutting.id, followed, preceded, now)
}

spec fn takes_a_fitting_place(
  was: [SceneId],
  id: SceneId,
  followed: [SceneId],
  preceded: [SceneId],
  now: [SceneId],
) -> Bool {
  from = was.find(id) else return false
  others = was[..from] + was[from + 1..]
  any place in 0..=others.size {
    now == others[..place] + [id] + others[place..]
      and (fits(others, place, followed, preceded)
        or every other in 0..=others.size { not fits(others, other, followed, preceded) })
  }
}

spec fn fits(others: [SceneId], place: Int, followed: [SceneId], preceded: [SceneId]) -> Bool {
  every i, other in others {
    if i < place { not preceded.has(other) } else { not followed.has(other) }
  }
}
