// Scenes about writing entrances and exits.
import calls { Edit, Seen }
import server/scenarios { kill, start }
import ../share/details { BeatDetails }
import ../share/script { BeatKind }
import ./beats
import ./characters
import ./desk { othello, plot }
import ./main { play }

test "entrances and exits are saved among the moments, even two in a row" with scenarios {
  play(() => {
    ann = othello(["Quay"])
    ann.add_direction("Quay", :hidden_entrance, ["Othello"])
    ann.add_beat("Quay", :revealed, plot, by: "Iago")
    ann.add_direction("Quay", :entrance, ["Othello"])
    ann.add_direction("Quay", :exit, ["Emilia", "Othello", "Emilia"])
    ann.add_direction("Quay", :exit, ["Emilia"])
    kill()
    start([])
    expect ann.scene("Quay").beats[3].named == ann.ids_of(["Othello", "Emilia"])
    expect ann.beats_in("Quay") == [
      "Othello enters in hiding",
      "Iago reveals “The plot”",
      "Othello enters",
      "Othello and Emilia exit",
      "Emilia exits",
    ]
  })
}

test "an entrance or an exit has to name someone, and only those in its scene" with scenarios {
  kind = each(BeatKind.entrance, BeatKind.hidden_entrance, BeatKind.exit)
  play(() => {
    ann = othello(["Quay"])
    ann.add_characters(["Cassio"])
    was = ann.script()
    expect ann.add_direction("Quay", kind, []) fails e and e.message == "Say who enters or exits."
    expect ann.add_direction("Quay", kind, ["Iago", "Cassio"]) fails e
      and e.message == "Choose only characters who are present in this scene."
    expect ann.script() == was
  })
}

test "a scene has room for 30 entrances and exits, besides its 20 moments" with scenarios {
  moments_come_first = each(true, false)
  play(() => {
    ann = othello(["Quay"])
    for is_moment in [moments_come_first, not moments_come_first] {
      if is_moment {
        for _ in 0..20 { ann.add_beat("Quay", :acted_on, plot, by: "Iago") }
      } else {
        for i in 0..30 {
          ann.add_direction("Quay", [BeatKind.entrance, :hidden_entrance, :exit][i % 3], ["Iago"])
        }
      }
    }

    was = ann.script()
    expect ann.add_direction("Quay", :exit, ["Iago"]) fails e
      and e.message == "There's only room for 30 entrances and exits in a scene."
    expect ann.add_beat("Quay", :revealed, plot, by: none) fails e
      and e.message == "There's only room for 20 moments in a scene."
    expect ann.script() == was
  })
}

test "an edit can't turn a moment into an entrance, which would get round those limits"
    with scenarios {
  (from, to) = each((0, 1), (1, 0))
  play(() => {
    ann = othello(["Quay"])
    ann.add_beat("Quay", :acted_on, plot, by: "Iago")
    ann.add_direction("Quay", :entrance, ["Emilia"])
    quay = ann.scene("Quay")
    change = Edit.of(BeatDetails(quay.beats[from]), BeatDetails(quay.beats[to]))
    expect ann.client.send(
      Server.beats.update(ann.id, quay.id, quay.beats[from].id, change)
    ) fails e and e.message.starts_with("A moment can't become an entrance or an exit")
  })
}

test "someone who is taken out of a scene drops out of its entrances and exits" with scenarios {
  is_removed = each(false, true)
  play(() => {
    ann = othello(["Quay", "Garden"])
    for scene in ["Quay", "Garden"] {
      ann.add_direction(scene, :entrance, ["Emilia"])
      ann.add_direction(scene, :exit, ["Othello", "Emilia"])
    }

    if is_removed {
      ann.client.send(Server.characters.remove(ann.id, Seen.of(ann.character("Emilia"))))
    } else {
      ann.take_out("Emilia", of: "Quay")
    }

    expect ann.beats_in("Quay") == ["Othello exits"]
    expect ann.beats_in("Garden").join(". ")
      == if is_removed { "Othello exits" } else { "Emilia enters. Othello and Emilia exit" }
  })
}
