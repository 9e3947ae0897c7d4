// Who hears what, as the page shows it. The answers were worked out by hand.
import test_tabs { css, in_row }
import server/scenarios
import ../share/script { Manner }
import ./beats
import ./desk { Desk, othello, plot }
import ./main { play }
import ./screens { drag_moment, leads_on }

// Drags a scene's last beat to just before the one at `place`.
fn Desk.put_last_at(self, title: Str, place: Int) {
  scene = @scene(title)
  last = scene.beats[scene.beats.size - 1]
  @client.send(Server.beats.move(@id, scene.id, last.id, scene.beats[place].id))
}

fn Desk.leads(self) -> List<Text> { @read("/audience", leads_on) }

fn Desk.lane(self, name: Str) -> List<Text> {
  @read("/chart", tab => tab.texts(in_row(name, css(".sr-only"))))
}

test "someone who has left misses a reveal, unless their exit is dragged after it"
    with scenarios, test_tabs {
  set_time_limit(5m)
  play(() => {
    ann = othello(["One", "Two"])
    ann.add_direction("One", :exit, ["Othello"])
    ann.tell("One", :aloud, by: "Iago")
    ann.acts("Two", by: "Emilia")
    ann.acts("Two", by: "Othello")
    expect ann.reasons()
      == ["Othello never learns it. It comes out earlier, in scene 1 (One), but Othello had left."]

    expect ann.leads() == ["2 The plot: Othello | Since scene 1"]
    expect ann.lane("Emilia") == ["learns it", "knows"]
    expect ann.lane("Othello") == ["misses it", "doesn't know, behind the audience, gap"]

    ann.adviser("bo").note_on(ann.gaps()[0], "How does he know?")
    drag_moment(ann.open_scene("One"), 1, by: 1)
    expect ann.reasons().is_empty() and ann.leads().is_empty()
    expect ann.open_scene("Two")
      .has_text(css(".thread", showing: "Gap closed"), "How does he know?")
  })
}

test "someone who enters late misses a reveal, unless they were hiding there already"
    with scenarios, test_tabs {
  set_time_limit(5m)
  play(() => {
    ann = othello(["One"])
    ann.tell("One", :aloud, by: "Iago")
    ann.add_direction("One", :entrance, ["Othello"])
    ann.acts("One", by: "Othello")
    expect ann.reasons() == [
      "Othello never learns it. It comes out earlier in this scene, but Othello hadn't entered.",
    ]

    expect ann.leads() == ["1 The plot: Othello | Finds out in this scene"]
    expect ann.lane("Othello") == ["misses it, behind the audience, gap"]
    expect ann.open_tab("/chart").count(css("tbody .mark:has(.gap):has(.missed)")) == 1

    ann.add_direction("One", :hidden_entrance, ["Othello"])
    ann.put_last_at("One", 0)
    expect ann.reasons().is_empty() and ann.leads().is_empty()
    expect ann.lane("Othello") == ["overhears it"] and ann.lane("Emilia") == ["learns it"]

    tab = ann.open_tab("/chart")
    expect tab.count(css("tbody .overheard")) == 1
    expect tab.has_text(css(".legend li:has(.overheard)"), "Overhears it")
    expect tab.has_text(css(".legend li:has(.missed)"), "Misses it")
  })
}

const missed_aside = "Othello never learns it. It comes out earlier in this scene, but in an aside that Othello doesn't hear."

const emilia_had_left =
  "Emilia never learns it. It comes out earlier in this scene, but Emilia had left."

test "an aside isn't overheard from hiding, nor heard by a listener who has left"
    with scenarios, test_tabs {
  set_time_limit(5m)
  play(() => {
    ann = othello(["One"])
    ann.add_direction("One", :hidden_entrance, ["Othello"])
    ann.tell("One", :aside, by: "Iago", to: ["Emilia"])
    ann.acts("One", by: "Emilia")
    ann.acts("One", by: "Othello")
    expect ann.reasons() == [missed_aside]
    expect ann.leads() == ["1 The plot: Othello | Finds out in this scene"]

    ann.add_direction("One", :exit, ["Emilia"])
    ann.put_last_at("One", 1)
    ann.add_direction("One", :entrance, ["Emilia"])
    ann.put_last_at("One", 3)
    expect ann.reasons() == [emilia_had_left, missed_aside]
    expect ann.leads() == ["1 The plot: Othello, Emilia | Finds out in this scene"]
  })
}

fn a_whisper() -> Desk {
  ann = othello(["One", "Two", "Three"])
  ann.tell("One", :whispered, by: "Iago", to: ["Emilia"])
  ann.acts("Two", by: "Emilia")
  ann.tell("Three", :aside, by: "Iago")
  ann
}

test "a whisper teaches its listener, and never the audience" with scenarios, test_tabs {
  set_time_limit(5m)
  play(() => {
    ann = a_whisper()
    expect ann.reasons().is_empty()
    expect ann.hearing_in("One")
      == ["Whispered to Emilia. Heard by Iago and Emilia. Missed by Othello and the audience."]
    expect ann.leads() == ["3 The plot: Othello | Finds out in this scene"]
    expect ann.lane("The audience") == ["doesn't know", "doesn't know", "learns it"]

    ann.move(:performance, "Three", before: "One")
    expect ann.reasons().is_empty()
    expect ann.leads() == [
      "1 The plot: Othello | Finds out in this scene",
      "2 The plot: Othello, Emilia | Since scene 1 | Emilia learns it here",
      "3 The plot: Othello | Since scene 1",
    ]
  })
}

test "a whisper that comes too late, or is to someone else, leaves a gap"
    with scenarios, test_tabs {
  set_time_limit(5m)
  play(() => {
    ann = a_whisper()
    ann.move(:story, "Two", before: "One")
    expect ann.reasons() == ["Emilia only learns it later in story time, in scene 1 (One)."]

    ann.acts("One", by: "Othello")
    expect ann.reasons()[1] == missed_aside.replace("an aside", "a whisper")
  })
}

test "a reveal from offstage is warned of, and is heard by everyone but its teller"
    with scenarios, test_tabs {
  set_time_limit(5m)
  play(() => {
    ann = othello(["One"])
    ann.add_direction("One", :exit, ["Emilia"])
    ann.tell("One", :aloud, by: "Emilia")
    ann.add_direction("One", :entrance, ["Emilia"])
    ann.acts("One", by: "Emilia")
    ann.acts("One", by: "Othello")
    expect ann.reasons() == ["Emilia never learns it.", emilia_had_left]
    expect ann.leads() == ["1 The plot: Emilia | Finds out in this scene"]
    expect ann.hearing_in("One")
      == ["Aloud. Heard by Iago, Othello and the audience. Missed by Emilia."]
    expect ann.open_scene("One").texts(css(".beat:has(.offstage) :is(b, .offstage)"))
      == ["Emilia reveals “The plot”", "Offstage Emilia isn't onstage at this moment."]
    expect ann.open_tab().attribute(css(".story .offstage"), "aria-label")
      == "Emilia acts or tells while offstage"
  })
}

test "a late entrant is listed as the scene opens" with scenarios, test_tabs {
  set_time_limit(5m)
  play(() => {
    ann = othello(["One", "Two"])
    ann.tell("One", :aside, by: "Iago", to: ["Emilia"])
    ann.add_direction("Two", :entrance, ["Othello", "Emilia"])
    expect ann.open_scene("Two").texts(css(".opening td"))
      == [plot, "Iago, Emilia", "Othello", "Is ahead"]
  })
}

test "acting from offstage is warned of, but isn't a gap, and hiding isn't offstage"
    with scenarios, test_tabs {
  set_time_limit(5m)
  play(() => {
    ann = othello(["One", "Two"])
    ann.add_direction("One", :hidden_entrance, ["Iago"])
    ann.acts("One", by: "Iago")
    ann.acts("Two", by: "Iago")
    ann.add_direction("Two", :entrance, ["Iago"])
    tab = ann.open_tab()
    expect tab.is_visible("No gaps")
    expect tab.texts(css(".tile:has(.offstage) a")) == ["Two", "Two"]
  })
}

test "a reveal with no teller can be told in any way" with scenarios, test_tabs {
  set_time_limit(5m)
  play(() => {
    ann = othello(["One"])
    for manner in Manner.all { ann.tell("One", manner, by: none) }
    expect ann.hearing_in("One") == [
      "Aloud. Heard by Iago, Othello, Emilia and the audience. Missed by nobody.",
      "Aside to nobody. Heard by the audience. Missed by Iago, Othello and Emilia.",
      "Whispered to nobody. Heard by nobody. Missed by Iago, Othello, Emilia and the audience.",
    ]
  })
}
