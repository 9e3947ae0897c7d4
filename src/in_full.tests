// Long words can be read to their end, however narrow the window.
import test_tabs { BrowserTab, css }
import server/scenarios
import ../share/details { CharacterDetails }
import ./characters
import ./desk { sample_play }
import ./main { play }

const twins: List<Text> = ["Antipholus of Syracuse", "Antipholus of Ephesus"]

// Each name is within its cell, and level with the first of its row's marks.
fn check_chart(tab: BrowserTab) {
  expect not tab.overflows_horizontally(css("tbody td:first-child, tbody b"))
  cells = tab.bounding_boxes(css("tbody td:first-child:has(b)"))
  marks = tab.bounding_boxes(css("tbody td:nth-child(2) .mark"))
  for i, name in tab.bounding_boxes(css("tbody b")) {
    expect name.x + name.width <= cells[i].x + cells[i].width + 0.5
    expect name.y >= cells[i].y and name.y + name.height <= cells[i].y + cells[i].height
    expect (name.y + name.height / 2.0 - marks[i].y - marks[i].height / 2.0).abs() < 2.0
  }
}

test "an adviser can read a whole description, all of a secret's holders, and the chart's names"
    with scenarios, test_tabs {
  set_time_limit(2m)
  width = each(320, 390, 1_400)
  play(() => {
    ann = sample_play("ann")
    description = "A merchant. ".repeat(25)
    for name in twins {
      _ = ann.client.send(Server.characters.add(ann.id, CharacterDetails { name, description }))
    }

    cast = ann.script().characters
    ann.add_secret("They are twins", holders: cast.map(it => it.name[..]))

    tab = ann.adviser("bo").open_tab("/cast")
    tab.resize(width, 900)
    expect tab.texts(css(".characters small"))[6] == description.trim()
    expect tab.texts(css(".secrets small"))[4]
      == "Held from the start by Edith, Nora, Tom, Agnes, Mr Pryce, Walter, Antipholus of Syracuse and Antipholus of Ephesus"
    expect not tab.overflows_horizontally(css("html, .list, .list :is(li, div, b, small)"))

    tab.visit("/plays/{ann.id}/chart")
    expect tab.texts(css("tbody b"))[7..] == twins
    check_chart(tab)
  })
}
