// Where the audience is ahead, as the page shows it. The answers were worked out by hand.
import test_tabs { css }
import server/scenarios
import ./desk { empty_play, sample_play }
import ./main { play }
import ./screens { leads_on }

test "the audience's lead is listed for each scene of the sample" with scenarios, test_tabs {
  play(() => {
    tab = sample_play("ann").open_tab("/audience")
    expect leads_on(tab) == [
      "3 There is a second will: Agnes | Since scene 2",
      "3 The boatyard is mortgaged: Agnes, Walter | Since scene 2",
      "4 Tom is Walter's son: Nora, Tom | Since scene 3",
      "4 There is a second will: Nora, Tom | Since scene 2",
      "4 The boatyard is mortgaged: Nora, Tom | Since scene 2",
      "5 Tom is Walter's son: Nora | Since scene 3 | until it comes out here",
      "5 There is a second will: Nora, Agnes | Since scene 2",
      "5 The boatyard is mortgaged: Nora, Agnes | Since scene 2",
      "6 Tom is Walter's son: Edith | Since scene 3",
      // She learned it in scene 2, but this is a flashback.
      "6 There is a second will: Edith | Since scene 2",
      "7 Tom is Walter's son: Edith | Since scene 3",
      "7 There is a second will: Nora | Since scene 2",
      "7 The boatyard is mortgaged: Nora | Since scene 2",
      "7 Edith put out the harbor light: Nora | Since scene 6 | until it comes out here",
      "8 Tom is Walter's son: Edith, Tom, Mr Pryce | Since scene 3 | until it comes out here",
      "8 There is a second will: Nora, Tom, Agnes | Since scene 2 | until it comes out here",
      "8 The boatyard is mortgaged: Nora, Tom, Agnes | Since scene 2",
      "8 Edith put out the harbor light: Tom, Agnes, Mr Pryce | Since scene 6",
    ]
  })
}

test "the audience learns in the order of the performance, and only from a reveal"
    with scenarios, test_tabs {
  play(() => {
    ann = empty_play("ann")
    ann.add_characters(["Nora", "Tom"])
    ann.add_secret("The will", holders: ["Nora"])
    for (title, name) in [("Hint", "Nora"), ("Breakfast", "Tom"), ("Confession", "Nora")] {
      ann.add_scene(title, present: [name])
    }

    ann.add_beat("Hint", :acted_on, "The will", by: "Nora")
    ann.add_beat("Confession", :revealed, "The will", by: "Nora")
    ann.move(:story, "Confession", before: "Hint")
    tab = ann.open_tab("/audience")
    expect tab.is_visible("The audience never knows more than the characters who are onstage.")

    ann.move(:performance, "Breakfast", before: none)
    expect test_tabs.becomes_true(5s, () => leads_on(tab) == ["3 The will: Tom | Since scene 2"])
  })
}

test "the list can be narrowed to one character" with scenarios, test_tabs {
  play(() => {
    tab = sample_play("ann").open_tab("/audience")
    tab.click(css("button", text: "In the dark"))
    tab.click(css("[role=menuitemcheckbox], [role=option], label", showing: "Walter"))
    expect leads_on(tab) == ["3 The boatyard is mortgaged: Agnes, Walter | Since scene 2"]
  })
}
