// Scenes about deleting something for good, when it may have grown since she looked.
import test_tabs
import server/scenarios
import ./desk { empty_play }
import ./main { play }
import ./plays

test "a play that looked empty isn't deleted with the scene that she has since written in it"
    with scenarios, test_tabs {
  play(() => {
    ann = empty_play("ann")
    laptop = ann.open_tab()
    laptop.click("More for this play")
    laptop.click("Delete the play")
    ann.add_scene("Written on the phone")
    laptop.click("Delete")
    expect ann.client.send(Server.plays.list()).map(it => it.scene_count) == [1]
  })
}
