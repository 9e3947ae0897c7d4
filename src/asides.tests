// Writing asides and whispers. Who hears them is in hearing.tests.
import test_tabs { css }
import server/scenarios
import ../share/script { Manner }
import ./desk { Desk, othello, plot }
import ./main { play }

fn Desk.first_telling(self) -> Text {
  beat = @scene("Quay").beats[0]
  "{beat.manner.name}: {@script().names_of(beat.named).join(", ")}"
}

test "an aside or a whisper can be to nobody, but not to someone outside its scene" with scenarios {
  manner = each(Manner.aside, Manner.whispered)
  play(() => {
    ann = othello(["Quay"])
    ann.add_characters(["Cassio"])
    was = ann.script()
    expect ann.tell("Quay", manner, by: "Iago", to: ["Emilia", "Cassio"]) fails e
      and e.message == "Choose only characters who are present in this scene."
    expect ann.script() == was

    ann.tell("Quay", manner, by: none)
    expect ann.first_telling() == "{manner.name}: "
  })
}

test "a playwright says how a secret is told, and to whom" with scenarios, test_tabs {
  play(() => {
    ann = othello(["Quay"])
    tab = ann.open_scene("Quay")
    tab.click("New moment")
    expect tab.is_checked("Aloud, to everyone onstage and the audience")
    expect tab.count(css(".cast-picker")) == 0
    tab.type("Secret", plot)
    tab.type("Who tells it", "Iago")
    tab.click("Aside, to those you choose and the audience")
    tab.click(css("dialog .cast-picker label", text: "Emilia"))
    tab.click("Add moment")
    expect ann.first_telling() == "aside: Emilia"

    tab.click("Edit: Iago reveals “The plot”")
    tab.click("Whispered, to those you choose but not the audience")
    tab.click("Save")
    expect ann.first_telling() == "whispered: Emilia"

    // The form still holds Emilia, though her box is no longer shown.
    tab.click("Edit: Iago reveals “The plot”")
    tab.click(each("Aloud, to everyone onstage and the audience", "Someone acts on it"))
    tab.click("Save")
    expect ann.first_telling() == "aloud: "
  })
}
