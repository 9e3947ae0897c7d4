// The sample's chart, as the page shows it. The answers were worked out by hand.
import test_tabs { BrowserTab, css }
import server/scenarios
import ./desk { empty_play, sample_play }
import ./main { play }
import ./screens { opening_on }

// A capital means that the audience is ahead, and a space that they're absent and don't know.
table symbol(description: Str) -> Str {
  "doesn't know"                           => "o"
  "doesn't know, not in the scene"         => " "
  "doesn't know, behind the audience"      => "O"
  "doesn't know, behind the audience, gap" => "!"
  "learns it"                              => "l"
  "learns it, behind the audience"         => "L"
  "learns it, behind the audience, gap"    => "?"
  "knows"                                  => "k"
  "knows, not in the scene"                => "-"
  else                                     => "unexpected"
}

fn chart_on(tab: BrowserTab) -> List<Text> {
  tab.texts(css("tbody b")).map(name => {
    cells = tab.texts(test_tabs.in_row(name, css(".sr-only")))
    "{name.pad_end(12)}|{cells.map(cell => Text(symbol(cell))).join("")}|"
  })
}

test "the chart follows a secret in story time, and through the performance"
    with scenarios, test_tabs {
  play(() => {
    tab = sample_play("ann").open_tab("/chart")
    expect tab.texts(css("th .scene-number")).join("") == "36124578"
    expect chart_on(tab) == [
      "The audience|lkookkkk|",
      "Edith       | Ooo  OL|",
      "Nora        |  o !Lkk|",
      "Tom         |  o O  L|",
      "Agnes       |l-k--k-k|",
      "Mr Pryce    |  oo   L|",
      "Walter      |k-------|",
    ]

    // What's drawn says the same as those words.
    expect tab.texts(css("tbody .mark:has(.gap) .sr-only"))
      == ["doesn't know, behind the audience, gap"]
    expect tab.count(css("tbody .mark.behind")) == 8 and tab.count(css("tbody .lesson")) == 6
    expect tab.count(css("tbody .mark.knows")) == 22
      and tab.count(css("tbody .mark.knows .dot")) == 11

    tab.click("Performance")
    tab.click("There is a second will")
    tab.reload()
    expect tab.texts(css("th .scene-number")).join("") == "12345678"
    expect chart_on(tab) == [
      "The audience|olkkkkkk|",
      "Edith       |ol --Okk|",
      "Nora        |o  OO OL|",
      "Tom         |o  O   L|",
      "Agnes       |o O O  L|",
      "Mr Pryce    |kk-----k|",
      "Walter      |--k-----|",
    ]

    tab.click("Edith put out the harbor light")
    expect chart_on(tab)[2] == "Nora        |o  oo ?k|"
  })
}

test "the chart doesn't call someone offstage who isn't in the scene" with scenarios, test_tabs {
  play(() => {
    tab = sample_play("ann").open_tab("/chart?order=performance")
    expect tab.texts(css(".legend li:has(.knows):not(:has(.dot))"))
      == ["knows, not in the scene Not in the scene, and knows"]

    // The first secret is that Tom is Walter's son, and the first scene is The Wake.
    expect tab.texts(test_tabs.in_row("Walter", css(".sr-only")))[0] == "knows, not in the scene"
    expect tab.attribute(test_tabs.in_row("Walter", css("td:nth-child(2) .mark")), "data-tip")
      == "Walter knows, not in the scene"
    expect not tab.screen().lower_ascii().contains("offstage")
  })
}

test "an empty play says what the chart is waiting for" with scenarios, test_tabs {
  play(() => {
    tab = empty_play("ann").open_tab("/chart")
    expect tab.is_visible("The chart appears once the play has a secret and a scene.")
  })
}

test "a scene says who knows what as it opens" with scenarios, test_tabs {
  play(() => {
    ann = sample_play("ann")
    expect opening_on(ann.open_scene("The Counting House")) == [
      "Tom is Walter's son | Nobody here | Edith, Mr Pryce | Doesn't know",
      "There is a second will | Mr Pryce | Edith | Doesn't know",
      "The boatyard is mortgaged | Edith | Mr Pryce | Doesn't know",
      "Edith put out the harbor light | Edith | Mr Pryce | Doesn't know",
    ]

    // This is performed after that one, but happens before it.
    expect opening_on(ann.open_scene("The Night of the Storm")) == [
      "Tom is Walter's son | Nobody here | Edith | Is ahead",
      "There is a second will | Nobody here | Edith | Is ahead",
      "The boatyard is mortgaged | Edith | Nobody here | Knows",
      "Edith put out the harbor light | Edith | Nobody here | Doesn't know",
    ]
  })
}
