// Helpers that work the page, and read what it shows.
import test_tabs { BrowserTab, css }
import ../share/script { Order }

pub fn listed(tab: BrowserTab, order: Order) -> List<Text> {
  tab.texts(css(".{order.name} .tile a"))
}

// Gives each row of the audience's table, as in "4 The will: Nora, Tom | Since scene 2".
pub fn leads_on(tab: BrowserTab) -> List<Text> {
  List.filled_by(tab.count(css("tbody b")), i => {
    row: Text = "tbody tr:nth-child({i + 1})"
    [number, secret] = tab.texts(css("{row} .scene-number, {row} b")) else never
    names = tab.texts(css("{row} .badge")).join(", ")
    "{number} {secret}: {names} | {tab.texts(css("{row} small")).join(" | ")}"
  })
}

// Gives each row of the table of who knows what as a scene opens.
pub fn opening_on(tab: BrowserTab) -> List<Text> {
  tab.texts(css(".opening td")).chunks(4).map(row => row.join(" | "))
}

// Lifts a scene by the keys, and carries it up or down without dropping it.
pub fn carry(tab: BrowserTab, order: Order, title: Str, by: Int) {
  carry_by_handle(tab, ".{order.name} li button[aria-label*='{title}']", by)
}

pub fn drag(tab: BrowserTab, order: Order, title: Str, by: Int) {
  carry(tab, order, title, by)
  tab.press("space")
}

// Drags a moment, an entrance or an exit within its scene. `from` counts from 1.
pub fn drag_moment(tab: BrowserTab, from: Int, by: Int) {
  carry_by_handle(tab, ".beats > li:nth-child({from}) > button", by)
  tab.press("space")
}

fn carry_by_handle(tab: BrowserTab, handle: Str, by: Int) {
  tab.press_in(css(handle), "space")
  for _ in 0..by.abs() {
    tab.press(if by < 0 { "arrowup" } else { "arrowdown" })
  }
}

// Fills in the form that moves a moment to another scene, but doesn't press Move.
pub fn pick_scene_for(tab: BrowserTab, moment: Str, to: Str) {
  tab.click("Move to another scene: {moment}")
  tab.type("Move it to the end of", to)
}
