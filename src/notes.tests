import calls { Edit }
import tasks
import server/scenarios { kill, start }
import ../share/details { BeatDetails }
import ../share/script { Order }
import ./beats
import ./desk { sample_play }
import ./main { play }
import ./scenes
import ./advisers

type SampleScene = Int where 0 <= it < 8

data Move { order: Order, scene: SampleScene, before: SampleScene? }

test "a note stays with its scene through any moves, and a restart" (moves: [Move; 6])
    with scenarios {
  play(() => {
    ann = sample_play("ann")
    bo = ann.adviser("bo")
    bo.note_on(bo.gaps()[2], "Was she on the quay?")
    (written, ids) = (bo.notes(), ann.script().performance)
    for move in moves {
      before = move.before.map(place => ids[place])
      ann.client.send(Server.scenes.move(ann.id, move.order, ids[move.scene], before))
    }

    kill()
    start([])
    expect bo.notes() == written and written[0].scene_id == ann.scene("Ashes").id
  })
}

test "notes that are written while their scene is being moved all land on it" with scenarios {
  play(() => {
    simulate(only: [], () => {
      ann = sample_play("ann")
      (advisers, gap) = ([ann.adviser("bo"), ann.adviser("cy")], ann.gaps()[0])
      _ = tasks.map_index(3, i => if i == 2 {
        ann.move(:story, "The Slipway", before: none)  // This closes the gap.
      } else {
        advisers[i].note_on(gap, "How does she know?")
      })

      expect ann.notes().map(note => note.author).sorted() == ["bo", "cy"]
      expect ann.notes().all(note => note.scene_id == ann.scene("The Slipway").id)
    })
  })
}

test "a note is saved once, even if the server crashes or its disk fails" with scenarios {
  play(() => {
    bo = sample_play("ann").adviser("bo")
    same_call = bo.client.with_header("idempotency-key", "first-note")
    adding = Server.notes.add(bo.id, bo.scene("Ashes").id, none, "Too long.")
    _ = simulate(() => same_call.post_call(adding))
    same_call.send(adding)
    expect bo.notes().size == 1
  })
}

test "a note isn't put on a moment that has become someone else's" with scenarios {
  play(() => {
    ann = sample_play("ann")
    (bo, gap) = (ann.adviser("bo"), ann.gaps()[0])
    toms = BeatDetails { ..BeatDetails(gap.beat), character: ann.character("Tom").id }
    change = Edit.of(BeatDetails(gap.beat), toms)
    _ = ann.client.send(Server.beats.update(ann.id, gap.scene_id, gap.beat.id, change))
    expect bo.note_on(gap, "How does she know?") fails e
      and e.message.contains("has been changed or removed")
  })
}

test "only its author withdraws a note, which stays if they leave" with scenarios {
  play(() => {
    ann = sample_play("ann")
    (bo, cy, gap) = (ann.adviser("bo"), ann.adviser("cy"), ann.gaps()[0])
    for text in ["First", "Second"] { bo.note_on(gap, text) }
    withdrawal = Server.notes.withdraw(ann.id, gap.scene_id, bo.notes()[0].id)
    for other in [ann, cy] {
      expect other.client.send(withdrawal) fails e
        and e.message == "Only its author can withdraw a note."
    }

    bo.client.send(withdrawal)
    bo.client.send(Server.advisers.leave(bo.id))
    expect ann.notes().map(note => "{note.author}: {note.text}") == ["bo: Second"]
    expect bo.note_on(gap, "Third") fails e and e.kind is :not_found
  })
}
