// Taking someone out of a scene, by unticking them in Edit scene or removing them from the play.
import calls { Edit }
import random
import tasks
import test_tabs { BrowserTab, css }
import server/scenarios
import ../share/details { BeatDetails, SceneDetails }
import ../share/drawn_scripts { cast, DrawnScript, Few, secret_ids }
import ../share/plain_reader
import ../share/script { BeatId, CharacterId, Manner, Script }
import ../share/taking_out { Drop }
import ./beats
import ./desk { Desk, direction_kinds, empty_play, othello, sample_play }
import ./main { play }
import ./scenes

// ## What becomes of the scene

type Way = unticked | removed

fn Desk.lose(self, name: Str, way: Way, from: Str) {
  if way is :removed { @remove_character(name) } else { @take_out(name, of: from) }
}

test "a character who is removed leaves their scenes" with scenarios {
  play(() => {
    ann = empty_play("ann")
    ann.add_characters(["Nora", "Tom"])
    ann.add_scene("Dawn", present: ["Nora", "Tom"])
    ann.remove_character("Nora")
    expect ann.scene("Dawn").present == ann.ids_of(["Tom"])
  })
}

test "someone who is taken out of a scene drops out of its entrances and exits" with scenarios {
  way = each(Way.unticked, Way.removed)
  play(() => {
    ann = othello(["Quay", "Garden"])
    for scene in ["Quay", "Garden"] {
      ann.add_direction(scene, :entrance, ["Emilia"])
      ann.add_direction(scene, :exit, ["Othello", "Emilia"])
    }

    ann.lose("Emilia", way, from: "Quay")
    expect ann.beats_in("Quay") == ["Othello exits"]
    expect ann.beats_in("Garden").join(". ")
      == if way is :removed { "Othello exits" } else { "Emilia enters. Othello and Emilia exit" }
  })
}

test "an aside or a whisper stays one when its listener goes, but its teller can't go"
    with scenarios {
  (manner, way) = (each(Manner.aside, Manner.whispered), each(Way.unticked, Way.removed))
  play(() => {
    ann = othello(["Quay"])
    ann.tell("Quay", manner, by: "Iago", to: ["Emilia"])
    ann.lose("Emilia", way, from: "Quay")
    beat = ann.scene("Quay").beats[0]
    expect beat.manner == manner and beat.named.is_empty()
    expect ann.take_out("Iago", of: "Quay") fails e and e.message.starts_with("Iago has a moment")
  })
}

test "when a listener goes, the aside is to nobody, and the others' gaps stay"
    with scenarios, test_tabs {
  set_time_limit(5m)
  way = each(Way.unticked, Way.removed)
  play(() => {
    ann = othello(["One"])
    ann.add_direction("One", :entrance, ["Emilia"])
    ann.tell("One", :aside, by: "Iago", to: ["Emilia"])
    ann.acts("One", by: "Othello")
    ann.add_direction("One", :exit, ["Othello", "Emilia"])
    reason = "Othello never learns it. It comes out earlier in this scene, but in an aside that Othello doesn't hear."
    expect ann.reasons() == [reason]

    ann.lose("Emilia", way, from: "One")
    expect ann.beats_in("One")
      == ["Iago reveals “The plot”", "Othello acts on “The plot”", "Othello exits"]
    expect ann.hearing_in("One")
      == ["Aside to nobody. Heard by Iago and the audience. Missed by Othello."]
    expect ann.reasons() == [reason]
  })
}

test "someone who is taken out while a form has them ticked drops out of it"
    with scenarios, test_tabs {
  (way, is_new) = (each(Way.unticked, Way.removed), each(false, true))
  play(() => {
    ann = othello(["Quay"])
    if not is_new { ann.add_direction("Quay", :entrance, ["Iago"]) }
    tab = ann.open_scene("Quay")
    tab.click(if is_new { "New entrance or exit" } else { "Edit: Iago enters" })
    if is_new { tab.click("Iago") }
    for name in ["Othello", "Emilia"] { tab.click(name) }
    ann.lose("Emilia", way, from: "Quay")
    test_tabs.wait(3s)
    tab.click(if is_new { "Add entrance or exit" } else { "Save" })
    expect ann.beats_in("Quay") == ["Iago and Othello enter"]
  })
}

test "an entrance that races with taking its character out never outlasts them" with scenarios {
  play(() => {
    ann = othello(["Quay"])
    (quay, emilia) = (ann.scene("Quay"), ann.ids_of(["Emilia"]))
    without_her = SceneDetails { title: "Quay", present: ann.ids_of(["Iago", "Othello"]) }
    is_agreed = each(true, false)
    new_ids = [1, 2].map(step => BeatId(ann.script().last_id + step))
    agreed = if is_agreed { new_ids.map(beat => Drop { who: emilia[0], beat }) } else { [] }
    simulate(only: [], () => {
      replies = tasks.map_index(3, device => match device {
        0 => ann.client.post_call(Server.beats.add(ann.id, quay.id, BeatDetails {
          kind: :entrance,
          named: emilia,
        }))
        1 => ann.client.post_call(
          Server.scenes.update(ann.id, quay.id, Edit.of(SceneDetails(quay), without_her), agreed)
        )
        else => ann.client.post_call(Server.beats.add(ann.id, quay.id, BeatDetails {
          kind: :exit,
          named: without_her.present,
        }))
      })

      statuses = replies.map(reply => reply.status())
      if is_agreed {
        expect statuses[0] is 200 | 400 and statuses[1..] == [200, 200]
      } else {
        expect statuses[..2].sorted() == [200, 400] and statuses[2] == 200
      }

      // If the entrance came first, it takes her agreement to drop it.
      is_kept = statuses[1] == 400
      expect ann.scene("Quay").present.has(emilia[0]) == is_kept
      expect ann.beats_in("Quay").sorted()
        == if is_kept {
          ["Emilia enters", "Iago and Othello exit"]
        } else {
          ["Iago and Othello exit"]
        }
    })
  })
}

test "taking someone out of a scene changes nothing for the others, or the audience" (
  drawn: DrawnScript,
  leaver: Few,
) {
  (was, who_leaves) = (drawn.script(), cast[leaver])
  var now = copy was
  for edit scene in now.scenes {
    if scene.beats.any(beat => beat.character == who_leaves) { continue }
    scene.present.retain(who => who != who_leaves)
    scene.beats = taking_out.beats_left(scene, scene.present)
  }

  expect plain_reader.gap_ids(now).filter(id => not is_by(now, id, who_leaves))
    == plain_reader.gap_ids(was).filter(id => not is_by(was, id, who_leaves))
  for i, scene in was.scenes {
    if plain_reader.is_cut(was, scene.id) { continue }
    for secret in secret_ids {
      for other in cast {
        person = if other == who_leaves { none } else { some(other) }
        expect plain_reader.mark(now, person, secret, now.scenes[i])
          == plain_reader.mark(was, person, secret, scene)
      }
    }
  }
}

fn is_by(script: Script, id: BeatId, who: CharacterId) -> Bool {
  script.scenes.any(scene => scene.beats.any(beat => beat.id == id and beat.character == who))
}

// ## The question that Edit scene asks

const box = "dialog .cast-picker label"
const summary = "Cold ham, and no Tom."

// Tom leaves The Wake before Edith reveals the mortgage there.
fn tom_leaves_early() -> Desk {
  ann = sample_play("ann")
  ann.add_direction("The Wake", :exit, ["Tom"])
  ann.transfer("The Counting House", 0, to: "The Wake")
  ann
}

fn Desk.untick(self, scene: Str, names: [Str]) -> BrowserTab {
  tab = @open_scene(scene)
  tab.click("Edit scene")
  tab.type("Summary", summary)
  for name in names { tab.click(css(box, text: name)) }
  tab
}

test "she's asked before an exit is dropped, and declining keeps the play and the form"
    with scenarios, test_tabs {
  play(() => {
    ann = tom_leaves_early()
    (was, tab) = (ann.script(), ann.untick("The Wake", ["Tom"]))
    tab.click("Save")
    expect tab.is_visible("Tom would be dropped from 1 exit.")
    if each(true, false) { tab.click("Keep editing") } else { tab.press("escape") }
    expect ann.script() == was
    expect tab.value("Summary") == summary
    expect tab.texts(css("{box}:has(:checked)")) == ["Edith", "Nora", "Agnes", "Mr Pryce"]

    // She mends her slip.
    tab.click(css(box, text: "Tom"))
    tab.click("Save")
    expect ann.scene("The Wake").summary == summary and ann.beats_in("The Wake").has("Tom exits")
  })
}

test "if she agrees, the scene is saved without him or his exit" with scenarios, test_tabs {
  play(() => {
    ann = tom_leaves_early()
    tab = ann.untick("The Wake", ["Tom"])
    tab.click("Save")
    tab.click("Drop and save")
    expect tab.is_visible(summary) and tab.count(css("dialog")) == 0
    expect ann.scene("The Wake").present == ann.ids_of(["Edith", "Nora", "Agnes", "Mr Pryce"])
    expect ann.beats_in("The Wake").size == 3 and not ann.beats_in("The Wake").has("Tom exits")
  })
}

test "a listener who's unticked and ticked again is no longer told the aside"
    with scenarios, test_tabs {
  play(() => {
    ann = sample_play("ann")
    first_gaps = ann.gaps().map(gap => gap.key())
    ann.transfer("The Counting House", 0, to: "The Wake")
    ann.retell("The Wake", 2, :aside, to: ["Tom"])
    expect ann.gaps().size == 2

    tab = ann.untick("The Wake", ["Tom"])
    tab.click("Save")
    expect tab.is_visible("Take Tom out of this scene?")
    expect tab.is_visible("Tom would be dropped from 1 aside.")
    for target in ["Drop and save", "Edit scene", css(box, text: "Tom"), "Save"] {
      tab.click(target)
    }

    expect tab.texts(css(".hearing")) == [
      "Aside to nobody. Heard by Edith and the audience. Missed by Nora, Tom, Agnes and Mr Pryce.",
    ]

    expect ann.gaps().map(gap => gap.key()) == first_gaps
  })
}

test "nothing is asked if nobody would be dropped from one" with scenarios, test_tabs {
  play(() => {
    ann = sample_play("ann")
    if each(false, true) { ann.add_direction("The Wake", :exit, ["Nora"]) }
    tab = ann.untick("The Wake", ["Tom"])
    tab.click("Save")
    expect tab.count(css("dialog")) == 0 and ann.scene("The Wake").present.size == 4
  })
}

test "the question counts each kind, for each person who'd be dropped" with scenarios, test_tabs {
  play(() => {
    ann = othello(["Quay"])
    ann.add_direction("Quay", :hidden_entrance, ["Emilia"])
    ann.add_direction("Quay", :entrance, ["Iago", "Emilia"])
    ann.tell("Quay", :aside, by: "Iago", to: ["Emilia"])
    ann.tell("Quay", :whispered, by: "Iago", to: ["Othello", "Emilia"])
    ann.add_direction("Quay", :exit, ["Emilia"])
    tab = ann.untick("Quay", ["Othello", "Emilia"])
    tab.click("Save")
    expect tab.is_visible("Take 2 characters out of this scene?")
    expect tab.is_visible(
      "Othello would be dropped from 1 whisper. Emilia would be dropped from 2 entrances, 1 exit, 1 aside and 1 whisper."
    )

    // A save that's going to be refused drops nobody.
    tab.click("Keep editing")
    tab.click(css(box, text: "Iago"))
    tab.click("Save")
    expect tab.is_visible("Iago has a moment in this scene, so has to be present.")
  })
}

// ## Any unticking, however old her screen is

const trio: List<Text> = ["Iago", "Othello", "Emilia"]

// Adds an entrance, an exit, an aside or a whisper, and counts it for each of those whom it names.
fn Desk.name_some(self, edit rng: random.Rng, edit counts: List<Int>) {
  (first, second, kind) = (rng.below(3), rng.below(3), rng.below(5))
  names: [Str] = [trio[first], trio[second]]
  if kind < 3 {
    @add_direction("Quay", direction_kinds[kind], names)
  } else {
    @tell("Quay", if kind == 3 { :aside } else { :whispered }, by: none, to: names)
  }

  counts[first] += 1
  if second != first { counts[second] += 1 }
}

// Adds up the numbers in the question's sentence about someone.
fn count_for(tab: BrowserTab, name: Str) -> Int {
  sentence = tab.screen().cut_text("{name} would be dropped from ").1 else return 0
  sentence.cut('.').0.words().list().sum(word => word.to_int() else 0)
}

// A run takes seconds in Chromium, so this has a few seeds, and not a generated input.
test "nobody is dropped from anything until she has agreed to a question that counts it"
    with scenarios, test_tabs {
  set_time_limit(5m)
  seed = each(0..12)
  play(() => {
    ann = othello(["Quay"])
    var rng = random.new(seed), counts: List<Int> = [0, 0, 0]
    for _ in 0..seed % 4 { ann.name_some(edit rng, edit counts) }
    leavers = trio[..1 + seed / 4]
    tab = ann.untick("Quay", leavers.map(name => name[..]))

    // Another device names more of them, while her tab is offline.
    tab.set_network(:offline)
    for _ in 0..seed % 3 { ann.name_some(edit rng, edit counts) }
    was = ann.script()

    var agreed: List<Int> = [0, 0, 0]
    for _ in 0..2 {
      if ann.script() != was { break }
      tab.click("Save")
      if tab.is_visible("Drop and save") {
        expect ann.script() == was
        agreed = trio.map(name => count_for(tab, name))
        tab.click("Drop and save")
      }

      tab.set_network(:ok)
      test_tabs.wait(10s)
    }

    expect ann.scene("Quay").present.size == trio.size - leavers.size
    expect agreed == List.filled_by(3, i => if i < leavers.size { counts[i] } else { 0 })
  })
}
