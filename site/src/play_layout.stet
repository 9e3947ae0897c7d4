// The frame round the screens of one play.
import icons { Icon }
import router
import ../../src/account
import ../../src/plays
import ./layout { AccountLinks, Brand, Layout }

pub view PlayLayout(play_id: Text, children: view()) at "/plays/{play_id}" in Layout {
  live name = await Server.account.my_name()
  live play = await Server.plays.open(play_id)
  live section = router.segments().get(2) else ""

  task live { await Server.follow_changes() }

  <div class="shell side">
    <header class="curtain dark">
      <Brand/>
      <div class="wide-only">
        <a class="all-plays" href="/"><Icon name={icons.arrow_left}/>"All plays"</a>
      </div>
      <hgroup class="play-title wide-only">
        <h2>{@play.script.title}</h2>
        <p>
          if @play.is_playwright { "by you" } else { "by {@play.playwright}" }
        </p>
      </hgroup>
      <nav aria-label="This play">
        <Section href="/plays/{play_id}" icon={icons.theater} is_open={@section is "" | "scenes"}>
          "Scenes"
        </Section>
        <Section
          href="/plays/{play_id}/chart"
          icon={icons.chart_no_axes_gantt}
          is_open={@section == "chart"}
        >
          "Chart"
        </Section>
        <Section href="/plays/{play_id}/audience" icon={icons.eye} is_open={@section == "audience"}>
          "Audience"
        </Section>
        <Section
          href="/plays/{play_id}/notes"
          icon={icons.messages_square}
          is_open={@section == "notes"}
        >
          "Notes"
        </Section>
        <Section href="/plays/{play_id}/cast" icon={icons.users} is_open={@section == "cast"}>
          "Cast & secrets"
        </Section>
        <Section
          href="/plays/{play_id}/company"
          icon={icons.user_round_plus}
          is_open={@section == "company"}
        >
          "Company"
        </Section>
      </nav>
      <AccountLinks name={@name}/>
    </header>
    children()
  </div>
}

view Section(href: Href, icon: icons.Drawing, is_open: Bool, children: view()) {
  <a href={href} aria-current={if is_open { "page" }}>
    <Icon name={icon}/> children()
  </a>
}
