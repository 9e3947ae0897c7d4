// The frame round the screens of one play.
import icons { Icon }
import router
import ../../src/account
import ../../src/plays
import ./layout { AccountLinks, Brand, Layout }

pub view PlayLayout(play_id: Text, children: view()) at "/plays/{play_id}" in Layout {
  live name = await Server.account.my_name()
  live play = await Server.plays.open(play_id)
  live section = router.segments().get(2) else ""

  task live { await Server.follow_changes() }

  <div class="shell side">
    <header class="curtain dark">
      <Brand/>
      <hgroup class="play-title wide-only"><h2>{@play.script.title}</h2></hgroup>
      <nav aria-label="This play">
        <a href="/plays/{play_id}/cast" aria-current={if @section == "cast" { "page" }}>
          <Icon name={icons.users}/>
          "Cast & secrets"
        </a>
      </nav>
      <AccountLinks name={@name}/>
    </header>
    children()
  </div>
}
