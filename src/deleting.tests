// Scenes about deleting something for good, when it may have grown since she looked.
import test_tabs { BrowserTab }
import server/scenarios
import ./desk { Desk, empty_play, sample_play }
import ./main { play }
import ./notes
import ./plays

test "a play that looked empty isn't deleted with the scene that she has since written in it"
    with scenarios, test_tabs {
  play(() => {
    ann = empty_play("ann")
    laptop = ann.open_tab()
    laptop.click("More for this play")
    laptop.click("Delete the play")
    ann.add_scene("Written on the phone")
    laptop.click("Delete")
    expect ann.client.send(Server.plays.list()).map(it => it.scene_count) == [1]
  })
}

type Addition = moment | entrance | note | scene | character | secret
type Doomed = whole_play | cut_scene

// A moment, an entrance or a note goes in Ashes, which is the scene that's cut.
fn Desk.add(self, addition: Addition, adviser: Desk) {
  match addition {
    :moment => @add_beat("Ashes", :revealed, "There is a second will", by: none)
    :entrance => @add_direction("Ashes", :entrance, ["Nora"])
    :note => adviser.client.send(Server.notes.add(@id, @scene("Ashes").id, none, "Keep this."))
    :scene => @add_scene("Coda")
    :character => @add_characters(["The vicar"])
    :secret => @add_secret("Walter is alive")
  }
}

fn ask_to_delete(tab: BrowserTab, doomed: Doomed) {
  if doomed is :cut_scene { return tab.click("Delete for good") }
  tab.click("More for this play")
  tab.click("Delete the play")
}

fn Desk.still_has(self, doomed: Doomed) -> Bool {
  match doomed {
    :whole_play => not @client.send(Server.plays.list()).is_empty()
    :cut_scene => @script().scenes.any(scene => scene.title == "Ashes")
  }
}

test "a deletion is refused just when it would take something that's been added since she looked"
    with scenarios, test_tabs {
  set_time_limit(5m)
  doomed = Doomed.all[each(0..Doomed.all.size)]
  addition = Addition.all[each(0..Addition.all.size)]
  is_on_its_way = each(false, true)
  play(() => {
    ann = sample_play("ann")
    bo = ann.adviser("bo")
    ann.set_cut("Ashes", true)
    tab = if doomed is :whole_play { ann.open_tab() } else { ann.open_scene("Ashes") }
    ask_to_delete(tab, doomed)
    if is_on_its_way {
      tab.set_network(:late_request(5s))
      tab.click("Delete")
      ann.add(addition, bo)
      tab.set_network(:ok)
      test_tabs.wait(10s)
    } else {
      ann.add(addition, bo)
      test_tabs.wait(3s)  // The screen behind the question has it by now.
      tab.click("Delete")
    }

    is_inside = doomed is :whole_play or addition is :moment | :entrance | :note
    expect ann.still_has(doomed) == is_inside
    if not is_inside { return }

    // She has now been told.
    ask_to_delete(tab, doomed)
    tab.click("Delete")
    expect not ann.still_has(doomed)
  })
}
