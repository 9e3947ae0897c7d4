// Long words can be read to their end, however narrow the window.
import test_tabs { BrowserTab, css }
import server/scenarios
import ../share/details { CharacterDetails }
import ./advisers
import ./characters
import ./desk { address, empty_play, sample_play }
import ./main { play }

const twins: List<Text> = ["Antipholus of Syracuse", "Antipholus of Ephesus"]

// Each name is within its cell, and level with the first of its row's marks.
fn check_chart(tab: BrowserTab) {
  expect not tab.overflows_horizontally(css("tbody td:first-child, tbody b"))
  cells = tab.bounding_boxes(css("tbody td:first-child:has(b)"))
  marks = tab.bounding_boxes(css("tbody td:nth-child(2) .mark"))
  for i, name in tab.bounding_boxes(css("tbody b")) {
    expect name.x + name.width <= cells[i].x + cells[i].width + 0.5
    expect name.y >= cells[i].y and name.y + name.height <= cells[i].y + cells[i].height
    expect (name.y + name.height / 2.0 - marks[i].y - marks[i].height / 2.0).abs() < 2.0
  }
}

test "an adviser can read a whole description, all of a secret's holders, and the chart's names"
    with scenarios, test_tabs {
  set_time_limit(2m)
  width = each(320, 390, 1_400)
  play(() => {
    ann = sample_play("ann")
    description = "A merchant. ".repeat(25)
    for name in twins {
      _ = ann.client.send(Server.characters.add(ann.id, CharacterDetails { name, description }))
    }

    cast = ann.script().characters
    ann.add_secret("They are twins", holders: cast.map(it => it.name[..]))

    tab = ann.adviser("bo").open_tab("/cast")
    tab.resize(width, 900)
    expect tab.texts(css(".characters small"))[6] == description.trim()
    expect tab.texts(css(".secrets small"))[4]
      == "Held from the start by Edith, Nora, Tom, Agnes, Mr Pryce, Walter, Antipholus of Syracuse and Antipholus of Ephesus"
    expect not tab.overflows_horizontally(css("html, .list, .list :is(li, div, b, small)"))

    tab.visit("/plays/{ann.id}/chart")
    expect tab.texts(css("tbody b"))[7..] == twins
    check_chart(tab)
  })
}

test "no list cuts anything off, nor the chart a name, even if every text is as long as it may be"
    with scenarios, test_tabs {
  set_time_limit(5m)
  (width, filler) = (each(320, 720, 1_400), each("W", "Some words "))
  play(() => {
    ann = empty_play("ann")
    longest = filler.repeat(300)

    // Short names come between the long ones, so that the chart's rows differ in height.
    names = List.filled_by(
      40,
      i => Text("{i}{longest}".first_bytes(if i % 3 == 1 { 4 } else { 40 }).trim()),
    )
    for name in names {
      details = CharacterDetails { name, description: longest.first_bytes(300) }
      _ = ann.client.send(Server.characters.add(ann.id, details))
    }

    ann.add_secret(longest.first_bytes(80), holders: names.map(name => name[..]))
    for title in ["Dawn", longest.first_bytes(80)] { ann.add_scene(title) }
    ann.set_cut(longest.first_bytes(80), true)
    ann.client.send(Server.advisers.invite(ann.id, address("w".repeat(60))))

    tab = ann.open_tab()
    tab.resize(width, 900)
    for screen in ["", "/cast", "/company"] {
      tab.visit("/plays/" + ann.id + screen)
      expect not tab.overflows_horizontally(css("html, .list, .list :is(li, div, a, b, small)"))
    }

    // The chart only draws the rows that are in view.
    tab.visit("/plays/{ann.id}/chart")
    var drawn = Set<Text>()
    for _ in 0..16 {
      check_chart(tab)
      for name in tab.texts(css("tbody b")) { drawn.add(name) }
      tab.scroll_by(css(".chart"), 0.0, 400.0)
    }

    expect names.all(name => drawn.has(name))
    (frame, last) =
      (tab.bounding_box(css(".chart")), tab.bounding_box(css("tbody b", text: names[39])))
    expect frame.y < last.y and last.y + last.height <= frame.y + frame.height
  })
}

test "the question about unticking someone wraps the longest name" with scenarios, test_tabs {
  play(() => {
    (ann, name) = (empty_play("ann"), "W".repeat(40))
    ann.add_characters([name])
    ann.add_scene("Dawn", present: [name])
    ann.add_direction("Dawn", :exit, [name])
    tab = ann.open_scene("Dawn")
    tab.resize(320, 700)
    for target in ["Edit scene", css("dialog label", text: name), "Save"] { tab.click(target) }
    expect tab.is_visible("Drop and save") and not tab.overflows_horizontally(css("dialog"))
  })
}
