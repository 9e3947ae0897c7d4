import ./script { SecretId }

fn three_moments_after_moving(id: Int, before: Int?) -> List<Int> {
  var scene = Scene { id: SceneId(9), title: "Dawn" }
  scene.beats = [1, 2, 3].map(number => Beat {
    id: BeatId(number),
    kind: :revealed,
    secret: SecretId(8),
    character: none,
  })

  move_beat(edit scene, BeatId(id), before.map(it => BeatId(it)))
  scene.beats.map(beat => Int(beat.id))
}

test three_moments_after_moving {
  3, 1    => [3, 1, 2]
  1, 3    => [2, 1, 3]
  1, none => [2, 3, 1]
  2, 2    => [1, 2, 3]
  1, 7    => [1, 2, 3]
  7, none => [1, 2, 3]
}

fn scene_ids(digits: Str) -> List<SceneId> { digits.bytes.map(digit => SceneId(Int(digit - '0'))) }

// Scene 3 was moved when the order was 12345.
fn order_after_undoing(now: Str) -> Text {
  back = way_back(scene_ids("12345"), scene_ids(now), SceneId(3))
  moved(scene_ids(now), SceneId(3), back).map(id => "{Int(id)}").join("")
}

test order_after_undoing {
  "31245"  => "12345"
  "3125"   => "1235"    // The next scene has been deleted.
  "1453"   => "1345"    // So has the one before.
  "31254"  => "12354"   // The next scene has been moved later.
  "43125"  => "41235"   // It has been moved earlier.
  "14532"  => "13452"   // The one before has been moved later.
  "124536" => "123456"  // A scene has been added.
  "162453" => "136245"  // It counts as later, and the first of the best places wins.
  "3"      => "3"
}
