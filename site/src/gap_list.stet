// The list of a play's gaps.
import icons { Icon }
import ../../share/gaps { Gap }
import ../../share/knowledge { Story }
import ../../share/script { comes_before, Order, Script }
import ../../share/words
import ../../src/plays { OpenPlay }
import ./buttons { OrderSwitch }
import ./gap_words
import ./note_views { NoteButton, NoteDialog, NoteList, Subject }
import ./outline

fn earliest_first(script: Script, order: Order, found: [Gap]) -> List<Gap> {
  claim is_permutation(result, found)
  claim every k in 1..result.size {
    (a, b) = (result[k - 1].scene_id, result[k].scene_id)
    a == b or comes_before(script.ids_in(order), a, b)
  }

  found.sorted_by(gap => outline.place(script, order, gap.scene_id))
}

pub view GapList(play: OpenPlay, story: Story, found: [Gap], edit order: Order) {
  live sorted = earliest_first(play.script, @order, found)
  var writing: Subject? = none

  <section class="gaps stack" aria-label="Gaps">
    <header class="row">
      <hgroup>
        <h2 role="status">
          if found.is_empty() { "No gaps" } else { {found.size.with_noun("gap", "gaps")} }
        </h2>
        if found.size > 1 { <p class="muted">"Earliest first"</p> }
      </hgroup>
      if found.size > 1 {
        <OrderSwitch label="Order of the gaps" order={edit @order}/>
      }
    </header>
    if found.is_empty() {
      <p class="alert success">
        <Icon name={icons.circle_check}/>
        "Nobody acts on a secret, or tells one, before they've learned it."
      </p>
    }
    <ol>
      for gap in @sorted key gap.beat.id {
        <GapCard play={play} story={story} gap={gap} on.note={@writing = value}/>
      }
    </ol>
    if @writing is some(subject) {
      <NoteDialog play_id={play.id} subject={subject} on.close={@writing = none}/>
    }
  </section>
}

view GapCard(play: OpenPlay, story: Story, gap: Gap, on.note: Subject) {
  live sentence = words.describe(play.script, gap.beat)

  // A note stays with its scene, even if its moment has gone to another.
  live notes = play.notes.filter(it => it.scene_id == gap.scene_id and it.topic?.gap == gap.key())

  <li class="gap">
    <a class="where" href={outline.address(play.id, gap.scene_id)}>
      {outline.label(play.script, gap.scene_id)}
    </a>
    <h3>{@sentence}</h3>
    <p class="why">{gap_words.why(play.script, story, gap)}</p>
    <NoteList play_id={play.id} shown={@notes}/>
    <NoteButton
      subject={Subject { scene_id: gap.scene_id, gap: gap.key(), words: @sentence }}
      on.choose={on.note(value)}
    />
  </li>
}
