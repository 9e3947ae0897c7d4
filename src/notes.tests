import calls { Edit, Seen }
import tasks
import test_tabs { becomes_true, css }
import server/scenarios { kill, start }
import ../share/details { BeatDetails }
import ../share/script { Order }
import ./beats
import ./desk { sample_play }
import ./main { play }
import ./sample { noras_act, toms_act }
import ./scenes
import ./advisers

type SampleScene = Int where 0 <= it < 8

data Move { order: Order, scene: SampleScene, before: SampleScene? }

test "a note stays with its scene through any moves, and a restart" (moves: [Move; 6])
    with scenarios {
  play(() => {
    ann = sample_play("ann")
    bo = ann.adviser("bo")
    bo.note_on(bo.gaps()[2], "Was she on the quay?")
    (written, ids) = (bo.notes(), ann.script().performance)
    for move in moves {
      before = move.before.map(place => ids[place])
      _ = ann.client.send(Server.scenes.move(ann.id, move.order, ids[move.scene], before))
    }

    kill()
    start([])
    expect bo.notes() == written and written[0].scene_id == ann.scene("Ashes").id
  })
}

test "notes that are written while their scene is being moved all land on it" with scenarios {
  play(() => {
    simulate(only: [], () => {
      ann = sample_play("ann")
      (advisers, gap) = ([ann.adviser("bo"), ann.adviser("cy")], ann.gaps()[0])
      _ = tasks.map_index(3, i => if i == 2 {
        ann.move(:story, "The Slipway", before: none)  // This closes the gap.
      } else {
        advisers[i].note_on(gap, "How does she know?")
      })

      expect ann.notes().map(note => note.author).sorted() == ["bo", "cy"]
      expect ann.notes().all(note => note.scene_id == ann.scene("The Slipway").id)
    })
  })
}

test "a note is saved once, even if the server crashes or its disk fails" with scenarios {
  play(() => {
    bo = sample_play("ann").adviser("bo")
    same_call = bo.client.with_header("idempotency-key", "first-note")
    adding = Server.notes.add(bo.id, bo.scene("Ashes").id, none, "Too long.")
    _ = simulate(() => same_call.post_call(adding))
    same_call.send(adding)
    expect bo.notes().size == 1
  })
}

test "a note isn't put on a moment that has become someone else's" with scenarios {
  play(() => {
    ann = sample_play("ann")
    (bo, gap) = (ann.adviser("bo"), ann.gaps()[0])
    toms = BeatDetails { ..BeatDetails(gap.beat), character: ann.character("Tom").id }
    change = Edit.of(BeatDetails(gap.beat), toms)
    _ = ann.client.send(Server.beats.update(ann.id, gap.scene_id, gap.beat.id, change))
    expect bo.note_on(gap, "How does she know?") fails e
      and e.message.contains("has been changed or removed")
  })
}

test "only its author withdraws a note, which stays if they leave" with scenarios {
  play(() => {
    ann = sample_play("ann")
    (bo, cy, gap) = (ann.adviser("bo"), ann.adviser("cy"), ann.gaps()[0])
    for text in ["First", "Second"] { bo.note_on(gap, text) }
    withdrawal = Server.notes.withdraw(ann.id, gap.scene_id, bo.notes()[0].id)
    for other in [ann, cy] {
      expect other.client.send(withdrawal) fails e
        and e.message == "Only its author can withdraw a note."
    }

    bo.client.send(withdrawal)
    bo.client.send(Server.advisers.leave(bo.id))
    expect ann.notes().map(note => "{note.author}: {note.text}") == ["bo: Second"]
    expect bo.note_on(gap, "Third") fails e and e.kind is :not_found
  })
}

test "each person has their own room for notes" with scenarios {
  set_time_limit(2m)
  play(() => {
    ann = sample_play("ann")
    bo = ann.adviser("bo")
    adding = Server.notes.add(ann.id, ann.scene("Ashes").id, none, "Hmm.")
    for _ in 0..300 { bo.client.send(adding) }
    expect bo.client.send(adding) fails e and e.message.contains("only room for 300")
    ann.client.send(adding)
  })
}

// ## Through the page

test "an adviser's note shows on its gap, and follows its scene when that's moved"
    with scenarios, test_tabs {
  play(() => {
    ann = sample_play("ann")
    (his, hers) = (ann.adviser("bo").open_tab(), ann.open_tab())
    his.click("Add a note: {noras_act}")
    his.type("Your note", "Agnes hasn't told her yet.")
    his.click("Leave note")
    expect becomes_true(5s, () => hers.count(css(".note")) == 1)
    expect hers.texts(css(".gap:first-child .note p")) == ["Agnes hasn't told her yet."]
    expect hers.count(css(".note button")) == 0
    expect hers.texts(css(".story li:nth-child(5) .note-count")) == ["1"]
    expect hers.count(css(".story .note-count")) == 1

    hers.click("Notes")
    expect hers.texts(css("main h2")) == ["Scene 4 · The Slipway"] and hers.is_visible("Open gap")
    ann.move(:performance, "The Slipway", before: "The Wake")
    ann.move(:story, "The Slipway", before: "Ashes")
    expect becomes_true(5s, () => hers.is_visible("Gap closed"))
    expect hers.texts(css("main h2")) == ["Scene 1 · The Slipway"]

    hers.click("Add a note: {noras_act}")
    hers.type("Your note", "She has now.")
    hers.click("Leave note")
    expect hers.texts(css(".note b")) == ["bo", "ann"]
    hers.click("Withdraw this note")
    hers.click("Withdraw")
    expect hers.texts(css(".note p")) == ["Agnes hasn't told her yet."]
  })
}

test "a note is kept if its gap closes while it's being written" with scenarios, test_tabs {
  play(() => {
    ann = sample_play("ann")
    his = ann.adviser("bo").open_tab()
    his.click("Add a note: {noras_act}")
    his.type("Your note", "How does she know?")
    ann.move(:story, "The Linen Room", before: "The Slipway")
    expect becomes_true(5s, () => his.count(css(".gap")) == 2)
    his.click("Leave note")
    expect ann.notes().map(note => note.text) == ["How does she know?"]
  })
}

test "a scene keeps the words of a moment that has gone, and takes notes of its own"
    with scenarios, test_tabs {
  play(() => {
    ann = sample_play("ann")
    (bo, gap) = (ann.adviser("bo"), ann.gaps()[0])
    bo.note_on(gap, "How does she know?")
    ann.client.send(Server.beats.remove(ann.id, gap.scene_id, Seen.of(gap.beat)))

    his = bo.open_scene("The Slipway")
    his.click("Add a note: The Slipway, as a whole")
    his.type("Your note", "This could be shorter.")
    his.click("Leave note")
    expect his.texts(css(".thread h3")) == [toms_act, noras_act, "The Slipway, as a whole"]
    expect his.texts(css(".thread .badge")) == ["Open gap", "Moment changed or removed"]
    expect his.texts(css(".thread:nth-child(2) .note p")) == ["How does she know?"]
    expect his.texts(css(".thread:nth-child(3) .note p")) == ["This could be shorter."]
  })
}

test "all the notes are listed in the order of the performance" with scenarios, test_tabs {
  play(() => {
    ann = sample_play("ann")
    for title in ["A Christening Mug", "The Wake"] {
      ann.client.send(Server.notes.add(ann.id, ann.scene(title).id, none, "On {title}"))
    }

    expect ann.open_tab("/notes").texts(css(".note p")) == ["On The Wake", "On A Christening Mug"]
  })
}

test "a note doesn't pass to a new moment that's just like its own" with scenarios, test_tabs {
  play(() => {
    // The moment that goes is the newest thing in the play, so its id is the likeliest to be
    // reused.
    ann = sample_play("ann")
    ann.add_beat("The Reading", :acted_on, "The boatyard is mortgaged", by: "Agnes")
    gap = copy ann.gaps()[3]
    ann.note_on(gap, "How does she know?")
    tab = ann.open_tab()
    expect tab.count(css(".gap:last-child .note")) == 1

    ann.client.send(Server.beats.remove(ann.id, gap.scene_id, Seen.of(gap.beat)))
    ann.add_beat("The Reading", :acted_on, "The boatyard is mortgaged", by: "Agnes")
    tab.reload()
    expect tab.is_visible("4 gaps") and tab.count(css(".gap .note")) == 0
    tab.click("Notes")
    expect tab.texts(css(".thread .badge")) == ["Moment changed or removed"]
  })
}

test "a note stays with its scene when its moment goes to another, and waits for it to come back"
    with scenarios, test_tabs {
  play(() => {
    ann = sample_play("ann")
    (bo, gap) = (ann.adviser("bo"), ann.gaps()[1])
    bo.note_on(gap, "Who told Tom?")
    written = bo.notes()
    ann.transfer("The Slipway", 1, to: "The Reading")
    expect bo.notes() == written
    expect bo.note_on(gap, "Too late.") fails e and e.message.contains("is in another scene")

    bo.note_on(bo.gaps()[2], "He still doesn't know.")
    tab = bo.open_tab()
    expect tab.texts(css(".gap .note p")) == ["He still doesn't know."]
    tab.click("Notes")
    expect tab.texts(css("main h2, .thread .badge, .note p")) == [
      "Scene 4 · The Slipway",
      "Moment moved",
      "Who told Tom?",
      "Scene 8 · The Reading",
      "Open gap",
      "He still doesn't know.",
    ]

    expect tab.count(css(".add-note")) == 1

    ann.transfer("The Reading", 3, to: "The Slipway")
    expect becomes_true(5s, () => tab.texts(css(".thread .badge")) == ["Open gap", "Moment moved"])
    tab.click("Scenes")
    expect tab.texts(css(".gap .note p")) == ["Who told Tom?"]
  })
}

test "a note keeps its scene and its gap's words when its moment goes with another scene"
    with scenarios, test_tabs {
  play(() => {
    ann = sample_play("ann")
    ann.adviser("bo").note_on(ann.gaps()[1], "Who told Tom?")
    ann.transfer("The Slipway", 1, to: "The Reading")
    shown = css("main h2, .thread h3, .thread .badge, .note p")

    ann.set_cut("The Reading", true)
    expect ann.read("/notes", tab => tab.texts(shown))
      == ["Scene 4 · The Slipway", toms_act, "Moment moved", "Who told Tom?"]

    ann.client.send(ann.delete_call("The Reading"))
    expect ann.read("/notes", tab => tab.texts(shown))
      == ["Scene 4 · The Slipway", toms_act, "Moment changed or removed", "Who told Tom?"]
  })
}
