import ./script { BeatId, SceneId }

// Each letter is a beat: an entrance, one in hiding, an exit, or someone else's exit. The answer
// has where they are as the scene opens, and then after each beat.
fn whereabouts_through(letters: Str) -> Text {
  (who, other) = (CharacterId(1), CharacterId(2))
  var scene = Scene { id: SceneId(3), title: "Quay", present: [who, other] }
  for i, letter in letters.bytes {
    kind: BeatKind = match letter {
      'n' => :entrance
      'h' => :hidden_entrance
      else => :exit
    }

    named = if letter == '-' { other } else { who }
    scene.beats.push(Beat { id: BeatId(i), kind, secret: none, character: none, named: [named] })
  }

  List.filled_by(letters.size + 1, at => Text(whereabouts(scene, who, at).name)).join(" ")
}

test whereabouts_through {
  ""     => "in_view"
  "-"    => "in_view in_view"
  "-n"   => "yet_to_enter yet_to_enter in_view"
  "xn"   => "in_view gone in_view"
  "h-n"  => "yet_to_enter hidden hidden in_view"
  "nnh"  => "yet_to_enter in_view in_view hidden"
  "hxx-" => "yet_to_enter hidden gone gone gone"
}
