fn scene_ids(digits: Str) -> List<SceneId> { digits.bytes.map(digit => SceneId(Int(digit - '0'))) }

fn digits_of(ids: [SceneId]) -> Text { ids.map(id => "{Int(id)}").join("") }

// Scene 3 was moved when the order was 12345.
fn order_after_undoing(now: Str) -> Text {
  back = neighbor_for_undo(scene_ids("12345"), scene_ids(now), SceneId(3))
  digits_of(moved(scene_ids(now), SceneId(3), back))
}

test order_after_undoing {
  "31245"  => "12345"
  "3125"   => "1235"    // The next scene has been deleted.
  "1453"   => "1345"    // So has the one before.
  "31254"  => "12354"   // The next scene has been moved later.
  "43125"  => "41235"   // It has been moved earlier.
  "14532"  => "13452"   // The one before has been moved later.
  "124536" => "123456"  // A scene has been added.
  "162453" => "136245"  // It counts as later, and the first of the best places wins.
  "3"      => "3"
}

// Scene 3 was cut when the order was 12345.
fn order_after_restoring(now: Str) -> Text {
  wanted = Sides { earlier: scene_ids("12"), later: scene_ids("45") }
  digits_of(order_for_restore(scene_ids(now), SceneId(3), wanted, []))
}

test "a scene that's been added since counts as later for Undo, but not for restoring" {
  expect order_after_undoing("126345") == "123645"
  expect order_after_restoring("126345") == "126345"
  expect order_after_undoing("316245") == "136245"
  expect order_after_restoring("316245") == "162345"
}

test "of two places that are as good, Undo takes the first, and restoring the nearest" {
  expect order_after_undoing("14253") == "13425"
  expect order_after_restoring("14253") == "14235"
}
