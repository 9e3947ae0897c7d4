// Moving a moment to another scene, as the server does it.
import calls { ExportCall, Seen }
import tasks
import server/scenarios
import ../share/details { BeatDetails }
import ../share/gaps { Effect }
import ../share/script { BeatId, Script }
import ./beats
import ./desk { Desk, othello, sample_play }
import ./main { play }

const mortgage = "The boatyard is mortgaged"

// Edith's reveal of the mortgage goes to The Wake.
fn Desk.to_the_wake(self) -> ExportCall<Effect> {
  @transfer_call("The Counting House", 0, to: "The Wake")
}

// Checks that nothing changes, too.
fn Desk.refusal_of(self, call: ExportCall<Effect>) -> Text {
  was = @script()
  _ = @client.send(call) catch error {
    expect @script() == was
    return error.message
  }

  "It wasn't refused."
}

// The Wake has two to begin with.
fn Desk.fill_the_wake(self, moments: Int) {
  for _ in 2..moments { @add_beat("The Wake", :acted_on, mortgage, by: "Edith") }
}

test "a moment comes last in its new scene, and nothing else changes" with scenarios {
  play(() => {
    ann = sample_play("ann")
    var expected = ann.script()
    beat = expected.scenes[1].beats.remove(0)
    expected.scenes[0].beats.push(beat)
    _ = ann.client.send(ann.to_the_wake())
    expect ann.script() == expected
  })
}

test "a scene with 20 moments takes no more, and its entrances and exits don't count"
    with scenarios {
  set_time_limit(2m)
  play(() => {
    ann = sample_play("ann")
    ann.fill_the_wake(19)
    for _ in 0..30 { ann.add_direction("The Wake", :entrance, ["Tom"]) }
    _ = ann.client.send(ann.to_the_wake())
    expect ann.scene("The Wake").beats.size == 50

    ann.transfer("The Wake", 49, to: "The Counting House")
    ann.transfer("The Counting House", 0, to: "The Wake")
    expect ann.refusal_of(ann.to_the_wake()) == "There's only room for 20 moments in a scene."
  })
}

test "a move is refused if its scene has since been cut or deleted" with scenarios {
  play(() => {
    ann = sample_play("ann")
    call = ann.to_the_wake()
    ann.set_cut("The Wake", true)
    expect ann.refusal_of(call) == "“The Wake” has been cut from the play."
    ann.client.send(ann.delete_call("The Wake"))
    expect ann.refusal_of(call) == "The scene that you picked has been deleted."
  })
}

test "a move is refused if its moment has since been moved or removed" with scenarios {
  play(() => {
    ann = sample_play("ann")
    (call, scene) = (ann.to_the_wake(), ann.scene("The Counting House"))
    if each(true, false) {
      ann.transfer("The Counting House", 0, to: "The Reading")
    } else {
      ann.client.send(Server.beats.remove(ann.id, scene.id, Seen.of(scene.beats[0])))
    }

    expect ann.refusal_of(call)
      == "That moment has been removed from the scene, or moved to another."
  })
}

test "an adviser can't move a moment" with scenarios {
  play(() => {
    bo = sample_play("ann").adviser("bo")
    expect bo.refusal_of(bo.to_the_wake()) == "Only the playwright can change that."
  })
}

test "an entrance or an exit can't be moved, nor a moment to its own scene" with scenarios {
  play(() => {
    ann = othello(["One", "Two"])
    ann.add_direction("One", each(:entrance, :hidden_entrance, :exit), ["Iago"])
    ann.tell("One", :aloud, by: "Iago")
    expect ann.refusal_of(ann.transfer_call("One", 0, to: "Two"))
      == "An entrance or an exit can't be moved to another scene."
    expect ann.refusal_of(ann.transfer_call("One", 1, to: "One"))
      == "That moment is already in this scene."
  })
}

test "a moment only goes to a scene that has everyone it names" with scenarios {
  play(() => {
    ann = othello(["One"])
    ann.add_scene("Two", present: ["Emilia"])
    ann.add_beat("One", :acted_on, desk.plot, by: "Othello")
    ann.tell("One", :aside, by: "Emilia", to: ["Iago"])
    ann.tell("One", :whispered, by: "Iago", to: ["Iago", "Othello", "Emilia"])
    for place, names in ["Othello", "Iago", "Iago and Othello"] {
      expect ann.refusal_of(ann.transfer_call("One", place, to: "Two"))
        == "This moment needs {names} in “Two”. Add them to that scene first."
    }

    ann.add_scene("Empty")
    ann.tell("One", :aloud, by: none)
    ann.transfer("One", 3, to: "Empty")
    expect ann.beats_in("Empty") == ["“The plot” comes to light"]
  })
}

type SampleScene = Int where 0 <= it < 8

fn without_beat_ids(take script: Script) -> Script {
  for edit scene in script.scenes {
    for edit beat in scene.beats { beat.id = BeatId(0) }
  }

  Script { ..script, last_id: 0 }
}

// The gaps, the chart and the audience's table are worked out from the script alone.
test "moving gives the play that typing it in again would" (
  steps: [(SampleScene, u8, SampleScene); 8],
) with scenarios {
  play(() => {
    (ann, bo) = (sample_play("ann"), sample_play("bo"))
    for (source, place, target) in steps {
      (hers, his) = (ann.script().scenes, bo.script().scenes)
      if source == target or hers[source].beats.is_empty() { continue }
      at = Int(place) % hers[source].beats.size
      moved = ann.client.post_call(ann.transfer_call(hers[source].title, at, hers[target].title))

      beat = his[source].beats[at]
      typed = bo.client.post_call(Server.beats.add(bo.id, his[target].id, BeatDetails(beat)))
      if typed.status() == 200 {
        bo.client.send(Server.beats.remove(bo.id, his[source].id, Seen.of(beat)))
      }

      expect moved.status() == typed.status()
      expect without_beat_ids(ann.script()) == without_beat_ids(bo.script())
    }
  })
}

test "a moment that's sent to three scenes at once ends up in one" with scenarios {
  play(() => {
    ann = othello(["One", "Two", "Three", "Four"])
    ann.tell("One", :aloud, by: "Iago")
    moves = ["Two", "Three", "Four"].map(to => ann.transfer_call("One", 0, to))
    simulate(only: [], () => {
      statuses = tasks.map_index(3, i => ann.client.post_call(moves[i]).status())
      expect statuses.sorted() == [200, 404, 404]
      expect ann.script().scenes.map(scene => scene.beats.size)
        == [0] + statuses.map(status => if status == 200 { 1 } else { 0 })
    })
  })
}

test "of two moments that race for a scene's last place, one stays where it was" with scenarios {
  set_time_limit(2m)
  play(() => {
    ann = sample_play("ann")
    ann.fill_the_wake(19)
    moves = [0, 1].map(place => ann.transfer_call("The Counting House", place, to: "The Wake"))
    simulate(only: [], () => {
      expect tasks.map_index(2, i => ann.client.post_call(moves[i]).status()).sorted() == [200, 400]
    })

    expect ann.scene("The Wake").beats.size == 20
    expect ann.scene("The Counting House").beats.size == 1
  })
}

test "a moment is moved once or not at all, even if the server crashes or its disk fails"
    with scenarios {
  play(() => {
    ann = sample_play("ann")
    (same_call, moving) = (ann.client.with_header("idempotency-key", "move"), ann.to_the_wake())
    _ = simulate(() => same_call.post_call(moving))
    expect same_call.send(moving) == Effect { closed: 1, opened: 0 }
    expect ann.script().scenes[..2].map(scene => scene.beats.size) == [3, 1]
  })
}
