// Who a play is shared with.
import avatar { Avatar }
import router
import widgets/dialog
import ../../src/advisers { ListedAdviser }
import ../../src/plays { OpenPlay }
import ./play_layout { PlayLayout }

view CompanyScreen(play_id: Text) at "/plays/{play_id}/company" in PlayLayout {
  live play = await Server.plays.open(play_id)
  live company = await Server.advisers.company(play_id)

  <title>"Company · {@play.script.title}"</title>
  <main class="flow narrow">
    <header>
      <hgroup>
        <h1>"Company"</h1>
        <p>
          "Advisers can read the whole play and leave notes. Only the playwright can change it."
        </p>
      </hgroup>
    </header>
    <ul class="list company">
      <li>
        <Avatar name={@play.playwright}/>
        <div><b>{@play.playwright}</b> <small>"Playwright"</small></div>
      </li>
      for adviser in @company.advisers { <AdviserRow play={@play} adviser={adviser}/> }
      for address in @company.invited { <InvitedRow play_id={play_id} address={address}/> }
    </ul>
    if @play.is_playwright { <InviteForm play_id={play_id}/> } else { <Leave play={@play}/> }
  </main>
}

view AdviserRow(play: OpenPlay, adviser: ListedAdviser) {
  fn remove() {
    detail = "They won't be able to open this play. Their notes will stay."
    if await dialog.confirm(
      "Remove {adviser.name}?",
      detail: detail,
      accept: "Remove",
      is_destructive: true,
    ) {
      await Server.advisers.remove(play.id, adviser.id)
    }
  }

  <li tabindex="-1">
    <Avatar name={adviser.name}/>
    <div>
      <b>{adviser.name}</b>
      <small>
        "Adviser" if adviser.address is some(address) { " · {address}" }
      </small>
    </div>
    if play.is_playwright {
      <button class="ghost" aria-label="Remove {adviser.name}" on.click={await remove()}>
        "Remove"
      </button>
    }
  </li>
}

view InvitedRow(play_id: Str, address: Str) {
  <li tabindex="-1">
    <Avatar name={address}/>
    <div><b>{address}</b> <small>"Invited"</small></div>
    <button
      class="ghost"
      aria-label="Withdraw the invitation to {address}"
      on.click={await Server.advisers.withdraw_invitation(play_id, address)}
    >
      "Withdraw"
    </button>
  </li>
}

view InviteForm(play_id: Str) {
  <section class="stack">
    <h2>"Invite an adviser"</h2>
    <p class="muted">
      "No email is sent, so let them know. They'll find the invitation when they sign in or join with this address."
    </p>
    <form
      class="row"
      key={play_id}
      on.submit={
        await Server.advisers.invite(play_id, form)
        form.reset()
      }
    >
      <div>
        <input
          name="email"
          type="email"
          aria-label="Their email"
          placeholder="Their email"
          required
          autocomplete="off"
        />
      </div>
      <button class="primary">"Invite"</button>
    </form>
  </section>
}

view Leave(play: OpenPlay) {
  fn leave() {
    detail = "You'll need a new invitation to come back. Your notes will stay."
    if await dialog.confirm(
      "Leave {play.script.title}?",
      detail: detail,
      accept: "Leave",
      is_destructive: true,
    ) {
      await Server.advisers.leave(play.id)
      router.push("/")
    }
  }

  <div class="row"><button on.click={await leave()}>"Leave this play"</button></div>
}
