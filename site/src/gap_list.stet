// The list of a play's gaps.
import icons { Icon }
import ../../share/gaps { Gap }
import ../../share/knowledge { Story }
import ../../share/script { Order }
import ../../src/plays { OpenPlay }
import ./buttons { OrderSwitch }
import ./gap_words
import ./outline

pub view GapList(play: OpenPlay, story: Story, found: [Gap], edit order: Order) {
  live sorted = found.sorted_by(gap => outline.place(play.script, @order, gap.scene_id))

  <section class="gaps stack" aria-label="Gaps">
    <header class="row">
      <hgroup>
        <h2 role="status">
          if found.is_empty() { "No gaps" } else { {found.size.with_noun("gap", "gaps")} }
        </h2>
        if found.size > 1 { <p class="muted">"Earliest first"</p> }
      </hgroup>
      if found.size > 1 {
        <OrderSwitch label="Order of the gaps" order={edit @order}/>
      }
    </header>
    if found.is_empty() {
      <p class="alert success">
        <Icon name={icons.circle_check}/>
        "Nobody acts on a secret, or tells one, before they've learned it."
      </p>
    }
    <ol>
      for gap in @sorted key gap.beat.id {
        <GapCard play={play} story={story} gap={gap}/>
      }
    </ol>
  </section>
}

view GapCard(play: OpenPlay, story: Story, gap: Gap) {
  <li class="gap">
    <a class="where" href={outline.address(play.id, gap.scene_id)}>
      {outline.label(play.script, gap.scene_id)}
    </a>
    <h3>{play.script.describe(gap.beat)}</h3>
    <p class="why">{gap_words.why(play.script, story, gap)}</p>
  </li>
}
