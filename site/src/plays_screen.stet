// The first screen, which lists someone's plays.
import icons { Icon }
import router
import ../../src/advisers { InvitedPlay }
import ../../src/plays { ListedPlay }
import ./form_dialog { FormButtons, FormDialog }
import ./layout { Field, MemberLayout }

view PlaysScreen() at "/" in MemberLayout {
  live listed = await Server.plays.list()
  live invitations = await Server.advisers.my_invitations()
  var is_starting = false

  <title>"Your plays"</title>
  <main class="flow">
    <header>
      <h1>"Your plays"</h1>
      <button on.click={await open_sample()}>"Try the sample play"</button>
      <button class="primary" on.click={@is_starting = true}>
        <Icon name={icons.plus}/>
        "New play"
      </button>
    </header>
    for invited in @invitations { <InvitationNotice play={invited}/> }
    if @listed.is_empty() {
      <div class="empty">
        <Icon name={icons.drama}/>
        <h2>"The stage is empty"</h2>
        <p>"Start a play of your own, or try the sample, which has three gaps to mend."</p>
      </div>
    }
    <ul class="playbills">
      for play in @listed { <Playbill play={play}/> }
    </ul>
    if @is_starting { <NewPlayDialog on.close={@is_starting = false}/> }
  </main>
}

fn open_sample() {
  id = await Server.plays.start_sample()
  router.push("/plays/{id}")
}

view InvitationNotice(play: InvitedPlay) {
  <div class="invitation card row">
    <Icon name={icons.ticket}/>
    <p>"{play.playwright} has invited you to advise on " <b>{play.title}</b> "."</p>
    <button
      class="end ghost"
      aria-label="Decline {play.title}"
      on.click={await Server.advisers.decline(play.id)}
    >
      "Decline"
    </button>
    <button aria-label="Accept {play.title}" on.click={await Server.advisers.accept(play.id)}>
      "Accept"
    </button>
  </div>
}

view Playbill(play: ListedPlay) {
  <li class="playbill card">
    <h2><a href="/plays/{play.id}">{play.title}</a></h2>
    <p class="byline muted">
      if play.is_playwright { "by you" } else { "by {play.playwright} · you advise" }
    </p>
    <p class="row">
      <span class="muted">{play.scene_count.with_noun("scene", "scenes")}</span>
      if play.gap_count > 0 {
        <span class="badge danger">{play.gap_count.with_noun("gap", "gaps")}</span>
      } else if play.scene_count > 0 {
        <span class="badge success">"No gaps"</span>
      }
    </p>
  </li>
}

view NewPlayDialog(on.close) {
  <FormDialog title="New play" on.close={on.close()}>
    <form
      on.submit={
        id = await Server.plays.start(form)
        router.push("/plays/{id}/cast")
      }
    >
      <Field label="Title" name="title" required autofocus autocomplete="off"/>
      <FormButtons accept="Start the play" on.cancel={on.close()}/>
    </form>
  </FormDialog>
}
