// Scenes about what a screen says while a move is still on its way to the server.
import test_tabs { BrowserTab, css }
import server/scenarios
import ./desk { sample_play }
import ./main { play }

// `from` counts from 1.
fn drag_moment(tab: BrowserTab, from: Int, by: Int) {
  tab.press_in(css(".beats > li:nth-child({from}) > button"), "space")
  for _ in 0..by.abs() {
    tab.press(if by < 0 { "arrowup" } else { "arrowdown" })
  }

  tab.press("space")
}

test "a gap closes as soon as its reveal is shown ahead of it" with scenarios, test_tabs {
  play(() => {
    ann = sample_play("ann")
    ann.add_beat("The Slipway", :revealed, "Tom is Walter's son", by: none)
    tab = ann.open_scene("The Slipway")
    tab.set_network(:late_request(20s))
    drag_moment(tab, 3, by: -2)
    expect tab.texts(css(".beat b"))[0] == "“Tom is Walter's son” comes to light"
    expect tab.texts(css(".has-gap b")) == ["Tom acts on “The boatyard is mortgaged”"]
  })
}
