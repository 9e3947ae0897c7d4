// Deleting a cut scene or a whole play for good.
import test_tabs { BrowserTab, css }
import server/scenarios
import ./desk { Desk, empty_play, othello, plot, sample_play }
import ./main { play }
import ./notes
import ./plays

test "deleting a cut scene takes its notes, and no others" with scenarios, test_tabs {
  play(() => {
    ann = sample_play("ann")
    bo = ann.adviser("bo")
    for gap in bo.gaps() { bo.note_on(gap, "Look again.") }
    (hers, his) = (ann.open_scene("The Slipway"), bo.open_scene("The Slipway"))
    hers.click("Cut scene")
    expect hers.texts(css(".thread .badge")) == ["Scene cut", "Scene cut"]
    hers.click("Delete for good")
    expect hers.is_visible("Its 2 moments and 2 notes will go with it.")
    hers.click("Delete")
    expect hers.count(css(".story li")) == 7 and not hers.is_visible("Cut scenes")
    expect ann.notes().map(note => note.scene_id) == [ann.scene("Ashes").id]
    expect test_tabs.becomes_true(5s, () => his.is_visible("That scene has been deleted."))
  })
}

test "deleting a scene counts its entrances and exits apart from its moments"
    with scenarios, test_tabs {
  play(() => {
    ann = othello(["Quay"])
    ann.add_beat("Quay", :revealed, plot, by: "Iago")
    for _ in 0..2 { ann.add_direction("Quay", :exit, ["Iago"]) }
    tab = ann.open_scene("Quay")
    tab.click("Cut scene")
    tab.click("Delete for good")
    expect tab.is_visible("Its 1 moment, 2 entrances and exits, and 0 notes will go with it.")
  })
}

test "a scene isn't deleted while it's in the play, or with a note that she hasn't seen"
    with scenarios {
  play(() => {
    ann = sample_play("ann")
    (bo, deleting) = (ann.adviser("bo"), ann.delete_call("Ashes"))
    expect ann.client.send(deleting) fails e and e.message.contains("Cut it first")
    ann.set_cut("Ashes", true)
    bo.client.send(Server.notes.add(bo.id, bo.scene("Ashes").id, none, "Please keep this one."))
    expect ann.client.send(deleting) fails e and e.code == "changed_elsewhere"
  })
}

// ## When it has grown since she looked

test "a play that looked empty isn't deleted with the scene that she has since written in it"
    with scenarios, test_tabs {
  play(() => {
    ann = empty_play("ann")
    laptop = ann.open_tab()
    laptop.click("More for this play")
    laptop.click("Delete the play")
    ann.add_scene("Written on the phone")
    laptop.click("Delete")
    expect ann.client.send(Server.plays.list()).map(it => it.scene_count) == [1]
  })
}

type Addition = moment | entrance | note | scene | character | secret
type Doomed = whole_play | cut_scene

// A moment, an entrance or a note goes in Ashes, which is the scene that's cut.
fn Desk.add(self, addition: Addition, adviser: Desk) {
  match addition {
    :moment => @add_beat("Ashes", :revealed, "There is a second will", by: none)
    :entrance => @add_direction("Ashes", :entrance, ["Nora"])
    :note => adviser.client.send(Server.notes.add(@id, @scene("Ashes").id, none, "Keep this."))
    :scene => @add_scene("Coda")
    :character => @add_characters(["The vicar"])
    :secret => @add_secret("Walter is alive")
  }
}

fn ask_to_delete(tab: BrowserTab, doomed: Doomed) {
  if doomed is :cut_scene { return tab.click("Delete for good") }
  tab.click("More for this play")
  tab.click("Delete the play")
}

fn Desk.still_has(self, doomed: Doomed) -> Bool {
  match doomed {
    :whole_play => not @client.send(Server.plays.list()).is_empty()
    :cut_scene => @script().scenes.any(scene => scene.title == "Ashes")
  }
}

test "a deletion is refused just when it would take something that's been added since she looked"
    with scenarios, test_tabs {
  set_time_limit(5m)
  doomed = Doomed.all[each(0..Doomed.all.size)]
  addition = Addition.all[each(0..Addition.all.size)]
  is_on_its_way = each(false, true)
  play(() => {
    ann = sample_play("ann")
    bo = ann.adviser("bo")
    ann.set_cut("Ashes", true)
    tab = if doomed is :whole_play { ann.open_tab() } else { ann.open_scene("Ashes") }
    ask_to_delete(tab, doomed)
    if is_on_its_way {
      tab.set_network(:late_request(5s))
      tab.click("Delete")
      ann.add(addition, bo)
      tab.set_network(:ok)
      test_tabs.wait(10s)
    } else {
      ann.add(addition, bo)
      test_tabs.wait(3s)  // The screen behind the question has it by now.
      tab.click("Delete")
    }

    is_inside = doomed is :whole_play or addition is :moment | :entrance | :note
    expect ann.still_has(doomed) == is_inside
    if not is_inside { return }

    // She has now been told.
    ask_to_delete(tab, doomed)
    tab.click("Delete")
    expect not ann.still_has(doomed)
  })
}
