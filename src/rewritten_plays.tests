// Rewrites the sample at random, and compares each screen with a plain reading of the saved script.
// The proofs stop at the answers, so this is what checks the views that draw them.
import random
import test_tabs { BrowserTab, css, in_row }
import server/scenarios
import ../share/details { BeatDetails }
import ../share/plain_reader
import ../share/script { BeatKind, Manner, Order, Script }
import ../share/words
import ./beats
import ./desk { Desk, direction_kinds, sample_play }
import ./main { play }
import ./scenes
import ./screens { leads_on, opening_on }

// Moves a scene in each order, and puts a new moment and an entrance or an exit in a scene.
fn Desk.rewrite(self, edit rng: random.Rng) {
  Script { scenes, secrets, .. } = @script()
  for order in Order.all {
    _ = @client.send(
      Server.scenes.move(@id, order, scenes[rng.below(8)].id, scenes.get(rng.below(9))?.id)
    )
  }

  scene = scenes[rng.below(8)]
  @insert(edit rng, scene.title, BeatDetails {
    kind: [BeatKind.revealed, :acted_on][rng.below(2)],
    secret: secrets[rng.below(4)].id,
    character: scene.present[rng.below(scene.present.size)],
    manner: Manner.all[rng.below(3)],
    named: [scene.present[rng.below(scene.present.size)]],
  })

  @insert(edit rng, scene.title, BeatDetails {
    kind: direction_kinds[rng.below(3)],
    named: [scene.present[rng.below(scene.present.size)]],
  })
}

// Sends a moment to another scene that has everyone it names, if there is one.
fn Desk.send_one_away(self, edit rng: random.Rng) {
  scenes = @script().scenes
  source = scenes[rng.below(8)]
  moments = source.beats.filter(beat => not beat.kind.is_direction())
  if moments.is_empty() { return }
  beat = moments[rng.below(moments.size)]
  needed = source.present.filter(who => beat.character == who or beat.named.has(who))
  targets = scenes.filter(it => it.id != source.id and needed.all(who => it.present.has(who)))
  if targets.is_empty() { return }
  _ = @client.send(
    Server.beats.transfer(@id, source.id, beat.id, targets[rng.below(targets.size)].id)
  )
}

fn Desk.insert(self, edit rng: random.Rng, title: Str, details: BeatDetails) {
  scene = @scene(title)
  @client.send(Server.beats.add(@id, scene.id, details))
  added = @scene(title).beats[scene.beats.size]
  @client.send(Server.beats.move(@id, scene.id, added.id, scene.beats.get(rng.below(3))?.id))
}

fn check_board(tab: BrowserTab, script: Script, order: Order) {
  scenes = plain_reader.playing(script, script.ids_in(order))
  expect tab.texts(css(".gap .why")) == plain_reader.reasons(script, script.ids_in(order))
  expect tab.texts(css(".{order.name} .tile a")) == scenes.map(scene => Text(scene.title))

  numbers = scenes.map(scene => plain_reader.number(script, scene))
  expect tab.texts(css(".{order.name} .scene-number")) == numbers.map(it => "{it}")
  expect tab.texts(css(".{order.name} .scene-number.flashback"))
    == scenes
      .filter(it => plain_reader.is_flashback(script, it))
      .map(it => "{plain_reader.number(script, it)}")

  counts = scenes.map(scene => plain_reader.gaps_in(script, scene).size).filter(count => count > 0)
  expect tab.texts(css(".{order.name} .badge"))
    == counts.map(count => count.with_noun("gap", "gaps"))
}

fn check_chart(tab: BrowserTab, script: Script, order: Order, pick: Int) {
  (scenes, secret) = (plain_reader.playing(script, script.ids_in(order)), script.secrets[pick].id)
  expect tab.texts(css("th .scene-title")) == scenes.map(scene => Text(scene.title))
  expect tab.texts(in_row("The audience", css(".sr-only")))
    == scenes.map(scene => plain_reader.mark(script, none, secret, scene))
  for character in script.characters {
    expect tab.texts(in_row(character.name, css(".sr-only")))
      == scenes.map(scene => plain_reader.mark(script, character.id, secret, scene))
  }
}

// A run takes seconds in Chromium, so this has a dozen seeds, and not a generated input.
test "each screen agrees with a plain reading, however the sample is rewritten"
    with scenarios, test_tabs {
  set_time_limit(5m)
  seed = each(0..12)
  (order, pick) = (Order.all[seed % 2], seed / 3)
  play(() => {
    ann = sample_play("ann")
    var rng = random.new(seed)
    for _ in 0..6 { ann.rewrite(edit rng) }
    for _ in 0..seed % 4 { ann.send_one_away(edit rng) }
    for _ in 0..seed % 3 { ann.set_cut(ann.script().scenes[rng.below(8)].title, true) }
    script = ann.script()

    tab = ann.open_tab("?gaps_by={order.name}")
    check_board(tab, script, order)
    tab.visit("/plays/{ann.id}/chart?secret={Int(script.secrets[pick].id)}&order={order.name}")
    check_chart(tab, script, order, pick)
    tab.visit("/plays/{ann.id}/audience")
    expect leads_on(tab) == plain_reader.leads(script)

    for scene in plain_reader.playing(script, script.performance) {
      tab.visit("/plays/{ann.id}/scenes/{Int(scene.id)}")
      expect opening_on(tab) == plain_reader.opening(script, scene)
      expect tab.texts(css(".has-gap b"))
        == plain_reader.gaps_in(script, scene).map(beat => words.describe(script, beat))
    }
  })
}
