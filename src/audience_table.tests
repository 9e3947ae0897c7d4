// Scenes that read from the page where the audience is ahead. The answers were worked out by hand.
import test_tabs { BrowserTab, css }
import server/scenarios
import ./desk { empty_play, sample_play }
import ./main { play }

// Gives each row as its scene's number, its secret, and whoever is in the dark.
fn leads_on(tab: BrowserTab) -> List<Text> {
  var rows = List<Text>()
  for i, secret in tab.texts(css("tbody b")) {
    row: Text = "tbody tr:nth-child({i + 1})"
    number = tab.texts(css("{row} .scene-number"))[0]
    rows.push("{number} {secret}: {tab.texts(css("{row} .badge")).join(", ")}")
  }

  rows
}

test "the audience's lead is listed for each scene of the sample" with scenarios, test_tabs {
  play(() => {
    tab = sample_play("ann").open_tab("/audience")
    expect leads_on(tab) == [
      "3 There is a second will: Agnes",
      "3 The boatyard is mortgaged: Agnes, Walter",
      "4 Tom is Walter's son: Nora, Tom",
      "4 There is a second will: Nora, Tom",
      "4 The boatyard is mortgaged: Nora, Tom",
      "5 Tom is Walter's son: Nora",
      "5 There is a second will: Nora, Agnes",
      "5 The boatyard is mortgaged: Nora, Agnes",
      "6 Tom is Walter's son: Edith",
      "6 There is a second will: Edith",  // She learned it in scene 2, but this is a flashback.
      "7 Tom is Walter's son: Edith",
      "7 There is a second will: Nora",
      "7 The boatyard is mortgaged: Nora",
      "7 Edith put out the harbor light: Nora",
      "8 Tom is Walter's son: Edith, Tom, Mr Pryce",
      "8 There is a second will: Nora, Tom, Agnes",
      "8 The boatyard is mortgaged: Nora, Tom, Agnes",
      "8 Edith put out the harbor light: Tom, Agnes, Mr Pryce",
    ]

    expect tab.texts(css("tbody tr:nth-child(6) small"))
      == ["Since scene 3", "until it comes out here"]
    expect tab.texts(css("tbody tr:nth-child(7) small")) == ["Since scene 2"]
  })
}

test "the audience learns in the order of the performance, and only from a reveal"
    with scenarios, test_tabs {
  play(() => {
    ann = empty_play("ann")
    ann.add_characters(["Nora", "Tom"])
    ann.add_secret("The will", holders: ["Nora"])
    for (title, name) in [("Hint", "Nora"), ("Breakfast", "Tom"), ("Confession", "Nora")] {
      ann.add_scene(title, present: [name])
    }

    ann.add_beat("Hint", :acted_on, "The will", by: "Nora")
    ann.add_beat("Confession", :revealed, "The will", by: "Nora")
    ann.move(:story, "Confession", before: "Hint")
    tab = ann.open_tab("/audience")
    expect tab.is_visible("The audience never knows more than the characters who are onstage.")

    ann.move(:performance, "Breakfast", before: none)
    expect test_tabs.becomes_true(5s, () => leads_on(tab) == ["3 The will: Tom"])
  })
}

test "the list can be narrowed to one character" with scenarios, test_tabs {
  play(() => {
    tab = sample_play("ann").open_tab("/audience")
    tab.click(css("button", text: "In the dark"))
    tab.click(css("[role=menuitemcheckbox], [role=option], label", showing: "Walter"))
    expect leads_on(tab) == ["3 The boatyard is mortgaged: Agnes, Walter"]
  })
}
