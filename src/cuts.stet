// Cutting a scene, and working out which scenes it should come back between. A drag can pass a cut
// scene without her seeing it, so the places that it has in the script's orders only settle a tie.
import ../share/putting_back { Sides }
import ../share/script { Cutting, Order, SceneId, Script }

// A scene that's cut already keeps the orders from the first time.
pub fn cut(edit script: Script, id: SceneId) {
  if script.is_cut(id) { return }
  script.cuttings.push(Cutting {
    id,
    performance: order_with_all_restored(script, :performance),
    story: order_with_all_restored(script, :story),
    already_cut: script.cut_ids(),
  })
}

pub fn restore(edit script: Script, id: SceneId) {
  claim if (old script).places_each_scene_once() { script.places_each_scene_once() }
  claim if (old script.cuttings).first_where(it => it.id == id) is some(cutting) {
    is_restored_in_order(old script, :performance, cutting, script.performance)
      and is_restored_in_order(old script, :story, cutting, script.story)
  }

  if script.cuttings.first_where(it => it.id == id) is some(cutting) {
    (script.performance, script.story) = (
      order_with_one_restored(script, :performance, cutting),
      order_with_one_restored(script, :story, cutting),
    )
  }

  script.cuttings.retain(other => other.id != id)
}

// Of the places that suit the scenes in the play, it takes the one that it would have if the other
// cut scenes came back too, so that it doesn't matter which is restored first.
fn order_with_one_restored(script: Script, order: Order, cutting: Cutting) -> List<SceneId> {
  claim is_permutation(result, script.ids_in(order))
  claim result.filter(it => it != cutting.id) == script.ids_in(order).filter(it => it != cutting.id)
  claim is_restored_in_order(script, order, cutting, result)

  wanted = sides_among_played(script, order, cutting)
  tie_breaker =
    sides_of(cutting.id, order_with_all_restored(script, order), ignoring: script.cut_ids())
  putting_back.order_for_restore(script.ids_in(order), cutting.id, wanted, [tie_breaker])
}

// The newest cut is undone first, since an older one saw that scene in the play.
fn order_with_all_restored(script: Script, order: Order) -> List<SceneId> {
  var ids: List<SceneId> = copy script.ids_in(order), still_cut = script.cut_ids()
  for cutting in reverse script.cuttings {
    // A tie goes first by the scenes that are or were cut. Only a newer cutting knows of those that
    // have been added since.
    newest = script.cuttings.last() else never
    tie_breakers =
      [cutting, newest].map(it => sides_of(cutting.id, it.ids_in(order), ignoring: still_cut))
    wanted = sides_among_played(script, order, cutting)
    ids = putting_back.order_for_restore(ids, cutting.id, wanted, tie_breakers)
    still_cut.retain(other => other != cutting.id)
  }

  ids
}

// Counts just the scenes that were in the play when it was cut, and are now.
fn sides_among_played(script: Script, order: Order, cutting: Cutting) -> Sides {
  sides_of(cutting.id, cutting.ids_in(order), ignoring: cutting.already_cut + script.cut_ids())
}

// Returns the scenes that are ahead of this one in `order`, and those that are behind it.
fn sides_of(id: SceneId, order: [SceneId], ignoring: [SceneId]) -> Sides {
  at = order.find(id) else panic("an order has every scene, even one that's cut")
  Sides {
    earlier: order[..at].filter(other => not ignoring.has(other)),
    later: order[at + 1..].filter(other => not ignoring.has(other)),
  }
}

// ## The rule

// If some place is after each scene in the play that it followed when it was cut, and before each
// one that it preceded, it has such a place `now`.
spec fn is_restored_in_order(was: Script, order: Order, cutting: Cutting, now: [SceneId]) -> Bool {
  then = if order is :story { cutting.story } else { cutting.performance }
  at = then.find(cutting.id) else return false
  unseen = cutting.already_cut + was.cuttings.map(it => it.id)
  followed = then[..at].filter(other => not unseen.has(other))
  preceded = then[at + 1..].filter(other => not unseen.has(other))
  putting_back.takes_a_fitting_place(was.ids_in(order), cutting.id, followed, preceded, now)
}
