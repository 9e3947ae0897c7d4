// Moving a moment to another scene, through the page. The answers were worked out by hand.
import test_tabs { becomes_true, BrowserTab, css }
import server/scenarios
import ../share/script { BeatKind }
import ./desk { Desk, othello, sample_play }
import ./main { play }
import ./sample { ediths_reveal, noras_act, noras_reveal, pryces_reveal, toms_act }
import ./screens { drag_moment, pick_scene_for }

const wake = "Scene 1 · The Wake"

// Returns the tab that it was moved in.
fn Desk.send_away(self, title: Str, moment: Str, to: Str) -> BrowserTab {
  tab = @open_scene(title)
  pick_scene_for(tab, moment, to)
  tab.click("Move")
  tab
}

test "a move closes a gap, and she stays on her screen" with scenarios, test_tabs {
  play(() => {
    ann = sample_play("ann")
    tab = ann.send_away("The Counting House", ediths_reveal, to: wake)
    expect tab.is_visible("Moved to “The Wake”. That closes 1 gap.") and not tab.is_visible("Undo")
    expect tab.texts(css("h1")) == ["The Counting House"] and tab.count(css("dialog")) == 0
    expect tab.texts(css(".beat b")) == [pryces_reveal]

    tab.click("Previous")
    expect tab.texts(css(".beats > li:nth-child(3) :is(b, .muted)"))
      == [ediths_reveal, "“The bank owns every nail of it.”"]
    tab.click("All scenes")
    expect tab.texts(css(".gap h3")) == [noras_act, noras_reveal]
  })
}

test "a move opens a gap" with scenarios, test_tabs {
  play(() => {
    tab = sample_play("ann")
      .send_away("The Counting House", pryces_reveal, to: "Scene 8 · The Reading")
    expect tab.is_visible("Moved to “The Reading”. That opens 1 gap.")
    tab.click("All scenes")
    expect tab.is_visible("4 gaps")
      and tab.texts(css(".gap:nth-child(3) :is(.where, h3, .why)")) == [
        "Scene 7 · Ashes",
        "Edith acts on “There is a second will”",
        "Edith only learns it later in story time, in scene 8 (The Reading).",
      ]
  })
}

test "a gap that stays one is neither closed nor opened" with scenarios, test_tabs {
  play(() => {
    tab = sample_play("ann").send_away("The Slipway", toms_act, to: "Scene 8 · The Reading")
    expect tab.is_visible("Moved to “The Reading”. The gaps are as they were.")
    tab.click("All scenes")
    expect tab.texts(css(".gap h3")) == [noras_act, noras_reveal, toms_act]
    expect tab.texts(css(".gap .where"))[2] == "Scene 8 · The Reading"
  })
}

test "a moved moment comes last, and can then be dragged" with scenarios, test_tabs {
  play(() => {
    tab = sample_play("ann").send_away("The Slipway", noras_act, to: "Scene 5 · The Linen Room")
    expect tab.is_visible("Moved to “The Linen Room”. That closes 1 gap.")
    tab.click("Next")
    expect tab.texts(css(".beat b")) == ["Agnes reveals “Tom is Walter's son”", noras_act]
    expect tab.count(css(".has-gap")) == 0

    drag_moment(tab, 2, by: -1)
    expect tab.texts(css(".has-gap b")) == [noras_act]
    expect tab.texts(css(".why"))[0].starts_with("Gap Nora only learns it later in this scene.")
  })
}

test "a whisper stays one" with scenarios, test_tabs {
  play(() => {
    ann = sample_play("ann")
    ann.retell("The Counting House", 0, :whispered, to: ["Mr Pryce"])
    tab = ann.send_away("The Counting House", ediths_reveal, to: wake)
    expect tab.is_visible("Moved to “The Wake”. The gaps are as they were.")
    tab.click("Previous")
    expect tab.texts(css(".hearing")) == [
      "Whispered to Mr Pryce. Heard by Edith and Mr Pryce. Missed by Nora, Tom, Agnes and the audience.",
    ]

    tab.click("All scenes")
    expect tab.texts(css(".gap .why"))[1]
      == "Tom never learns it. It comes out earlier, in scene 1 (The Wake), but in a whisper that Tom doesn't hear."
  })
}

test "a moment that's edited while its move is open is moved as it now is"
    with scenarios, test_tabs {
  play(() => {
    ann = sample_play("ann")
    tab = ann.open_scene("The Counting House")
    pick_scene_for(tab, ediths_reveal, to: wake)
    ann.retell("The Counting House", 0, :aside, to: ["Mr Pryce"])
    test_tabs.wait(each(0s, 3s))  // The screen behind the form has caught up in 3 seconds.
    tab.click("Move")
    expect tab.is_visible("Moved to “The Wake”. The gaps are as they were.")
    expect ann.hearing_in("The Wake") == [
      "Aside to Mr Pryce. Heard by Edith, Mr Pryce and the audience. Missed by Nora, Tom and Agnes.",
    ]
  })
}

test "a moment can be moved out of a cut scene" with scenarios, test_tabs {
  play(() => {
    ann = sample_play("ann")
    first_gaps = ann.gaps().map(gap => gap.key())
    ann.set_cut("The Counting House", true)
    expect ann.gaps().size == 4

    tab = ann.send_away("The Counting House", pryces_reveal, to: wake)
    expect tab.is_visible("Moved to “The Wake”. That closes 1 gap.")
    tab.click("Restore The Counting House")
    expect tab.texts(css(".beat b")) == [ediths_reveal]
    expect ann.gaps().map(gap => gap.key()) == first_gaps
  })
}

test "she's offered the other scenes as they're performed, but none that's cut"
    with scenarios, test_tabs {
  play(() => {
    ann = sample_play("ann")
    ann.set_cut("The Counting House", true)
    ann.move(:performance, "Ashes", before: "The Wake")
    tab = ann.open_scene("The Slipway")
    tab.click("Move to another scene: {toms_act}")
    expect tab.texts(css("dialog option")) == [
      "Choose a scene",
      "Scene 1 · Ashes",
      "Scene 2 · The Wake",
      "Scene 3 · A Christening Mug",
      "Scene 5 · The Linen Room",
      "Scene 6 · The Night of the Storm",
      "Scene 7 · The Reading",
    ]
  })
}

test "a move isn't offered for an entrance or an exit, nor to an adviser"
    with scenarios, test_tabs {
  play(() => {
    ann = othello(["One"])
    for kind in [BeatKind.exit, :entrance, :hidden_entrance] {
      ann.add_direction("One", kind, ["Iago"])
    }

    ann.tell("One", :aloud, by: "Iago")
    buttons = css("[aria-label^='Move to another scene']")
    expect ann.adviser("bo").open_scene("One").count(buttons) == 0

    tab = ann.open_scene("One")
    expect tab.count(buttons) == 1
    tab.click("Move to another scene: Iago reveals “The plot”")
    expect tab.texts(css("dialog option")) == ["There's no other scene yet"]
  })
}

type Mishap = filled | cut | deleted | moved | recast

// Does it as another tab would, and returns what she should be told.
fn Desk.cause(self, mishap: Mishap) -> Text {
  match mishap {
    :filled => {
      for _ in 0..18 {
        @add_beat("The Wake", :revealed, "There is a second will", by: none)
      }

      "There's only room for 20 moments in a scene."
    }
    :cut => {
      @set_cut("The Wake", true)
      "“The Wake” has been cut from the play."
    }
    :deleted => {
      @cut_and_delete("The Wake")
      "The scene that you picked has been deleted."
    }
    :moved => {
      @transfer("The Counting House", 0, to: "The Reading")
      "That moment has been removed from the scene, or moved to another."
    }
    :recast => {
      @take_out("Edith", of: "The Wake")
      "This moment needs Edith in “The Wake”. Add them to that scene first."
    }
  }
}

test "the form says why a move is refused, when the play has changed since she picked"
    with scenarios, test_tabs {
  set_time_limit(2m)
  mishap = Mishap.all[each(0..Mishap.all.size)]
  play(() => {
    ann = sample_play("ann")
    tab = ann.open_scene("The Counting House")
    pick_scene_for(tab, ediths_reveal, to: wake)
    (refusal, was) = (ann.cause(mishap), ann.script())
    test_tabs.wait(3s)  // The screen behind the form has caught up by then.
    tab.click("Move")
    expect tab.is_visible(refusal) and not tab.screen().contains("Moved to")
    expect ann.script() == was
  })
}

test "a move whose reply is lost is made once, and says what it did" with scenarios, test_tabs {
  play(() => {
    ann = sample_play("ann")
    tab = ann.open_scene("The Counting House")
    pick_scene_for(tab, ediths_reveal, to: wake)
    tab.set_network(:lost_reply(1))
    tab.click("Move")
    expect becomes_true(30s, () => tab.is_visible("Moved to “The Wake”. That closes 1 gap."))
    expect ann.beats_in("The Wake").size == 3
      and ann.beats_in("The Counting House") == [pryces_reveal]
  })
}
