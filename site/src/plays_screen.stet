// The first screen, which lists someone's plays.
import icons { Icon }
import router
import ../../src/plays { ListedPlay }
import ./form_dialog { FormButtons, FormDialog }
import ./layout { Field, MemberLayout }

view PlaysScreen() at "/" in MemberLayout {
  live listed = await Server.plays.list()
  var is_starting = false

  <title>"Your plays"</title>
  <main class="flow">
    <header>
      <h1>"Your plays"</h1>
      <button on.click={await open_sample()}>"Try the sample play"</button>
      <button class="primary" on.click={@is_starting = true}>
        <Icon name={icons.plus}/>
        "New play"
      </button>
    </header>
    if @listed.is_empty() {
      <div class="empty">
        <Icon name={icons.drama}/>
        <h2>"The stage is empty"</h2>
        <p>"Start a play of your own, or try the sample, which has three gaps to mend."</p>
      </div>
    }
    <ul class="playbills">
      for play in @listed { <Playbill play={play}/> }
    </ul>
    if @is_starting { <NewPlayDialog on.close={@is_starting = false}/> }
  </main>
}

fn open_sample() {
  id = await Server.plays.start_sample()
  router.push("/plays/{id}")
}

view Playbill(play: ListedPlay) {
  <li class="playbill card">
    <h2><a href="/plays/{play.id}">{play.title}</a></h2>
    <p class="row">
      <span class="muted">{play.scene_count.with_noun("scene", "scenes")}</span>
      if play.gap_count > 0 {
        <span class="badge danger">{play.gap_count.with_noun("gap", "gaps")}</span>
      } else if play.scene_count > 0 {
        <span class="badge success">"No gaps"</span>
      }
    </p>
  </li>
}

view NewPlayDialog(on.close) {
  <FormDialog title="New play" on.close={on.close()}>
    <form
      on.submit={
        id = await Server.plays.start(form)
        router.push("/plays/{id}/cast")
      }
    >
      <Field label="Title" name="title" required autofocus autocomplete="off"/>
      <FormButtons accept="Start the play" on.cancel={on.close()}/>
    </form>
  </FormDialog>
}
