import ./script { SecretId }

fn three_moments_after_moving(id: Int, before: Int?) -> List<Int> {
  var scene = Scene { id: SceneId(9), title: "Dawn" }
  scene.beats = [1, 2, 3].map(number => Beat {
    id: BeatId(number),
    kind: :revealed,
    secret: SecretId(8),
    character: none,
  })

  move_beat(edit scene, BeatId(id), before.map(it => BeatId(it)))
  scene.beats.map(beat => Int(beat.id))
}

test three_moments_after_moving {
  3, 1    => [3, 1, 2]
  1, 3    => [2, 1, 3]
  1, none => [2, 3, 1]
  2, 2    => [1, 2, 3]
  1, 7    => [1, 2, 3]
  7, none => [1, 2, 3]
}
