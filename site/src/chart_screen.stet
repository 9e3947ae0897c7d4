// The chart of who knows a secret, scene by scene.
import fields
import icons { Icon }
import extra/data_table
import widgets/tabs
import ../../share/script { Order, Script, SecretId }
import ../../share/words
import ../../src/plays { OpenPlay }
import ./buttons { OrderSwitch }
import ./lanes { Mark }
import ./outline
import ./play_layout { PlayLayout }

view ChartScreen(
  play_id: Text,
  edit secret: Int = 0,
  edit order: Order = :story,
) at "/plays/{play_id}/chart" in PlayLayout {
  live play = await Server.plays.open(play_id)
  live secret_ids = @play.script.secrets.map(it => it.id)
  live chosen = if @secret_ids.has(SecretId(@secret)) {
    some(SecretId(@secret))
  } else {
    @secret_ids.first()
  }

  <title>"Who knows what · {@play.script.title}"</title>
  <main class="flow full">
    <header>
      <hgroup><h1>"Who knows what"</h1> <p>"Follow one secret through the play."</p></hgroup>
      <OrderSwitch label="Order of the scenes" order={edit @order}/>
    </header>
    if @chosen is some(id) and not @play.script.scenes_in(@order).is_empty() {
      <tabs.Tabs
        id="secrets"
        class="secret-tabs"
        aria-label="Secrets"
        items={@secret_ids}
        selected={id}
        on.select={@secret = Int(value)}
      >
        view label(other) { {@play.script.title_of(other)} }
      </tabs.Tabs>
      <tabs.Panel id="secrets">
        <Chart play={@play} secret={id} order={@order}/>
        <Legend/>
      </tabs.Panel>
    } else {
      <p class="empty">"The chart appears once the play has a secret and a scene."</p>
    }
  </main>
}

// `index` is the lane's place among the lanes.
data LaneRow { index: Int, name: Text }

LaneRow is fields.Fields

view Chart(play: OpenPlay, secret: SecretId, order: Order) {
  live script = play.script
  live scenes = @script.scenes_in(order)
  live drawn = lanes.for_secret(@script, secret, order)
  live rows = List.filled_by(@drawn.size, index => LaneRow {
    index,
    name: @drawn[index].who.map(who => @script.name_of(who)) else words.audience,
  })

  // A scene's column is named by its place.
  live columns = [data_table.column("name", "Who", sortable: false, width: 96, cell_class: "wrap")]
    + List.filled_by(
      @scenes.size,
      place => data_table.column("{place}", @scenes[place].title, width: 48, has_data: false),
    )
  live table = data_table.table(@rows, row => "{row.index}", @columns, is_paged: false)

  <data_table.Table
    table={@table}
    label="Who knows “{@script.title_of(secret)}”"
    cards={false}
    class="chart pin-first"
  >
    view header(_index, column) {
      <th scope="col">
        if column.field.to_int() is some(place) and @scenes.get(place) is some(scene) {
          <a class="scene-link" href={outline.address(play.id, scene.id)}>
            <span class="scene-number" class.flashback={outline.is_flashback(@script, scene.id)}>
              {outline.number(@script, scene.id)}
            </span>
            <span class="scene-title">{scene.title}</span>
          </a>
        } else {
          <span class="sr-only">{column.label}</span>
        }
      </th>
    }
    view cell(row, field) {
      if field.to_int() is some(place) and @drawn.get(row.index)?.marks.get(place) is some(mark) {
        <MarkSymbol mark={mark} data-tip="{row.name} {mark.describe()}"/>
      } else {
        <b class.audience={row.index == 0}>{row.name}</b>
      }
    }
  </data_table.Table>
}

view MarkSymbol(mark: Mark, ...span) {
  <span class="mark {mark.knowing.name}" class.behind={mark.is_behind} ...>
    if mark.has_gap {
      <span class="dot gap" aria-hidden="true">"!"</span>
    } else if mark.knowing is :learns {
      <span class="dot lesson"><Icon name={icons.lightbulb}/></span>
    } else if mark.is_present and mark.knowing is :unaware | :knows {
      <span class="dot"></span>
    }
    // A gap doesn't hide these two, since nothing else in the lane would show them.
    if mark.knowing is :overhears {
      <span class="dot lesson overheard"><Icon name={icons.ear}/></span>
    } else if mark.knowing is :misses {
      <span class="dot missed"><Icon name={icons.ear_off}/></span>
    }
    <span class="sr-only">{mark.describe()}</span>
  </span>
}

const legend: List<(Mark, Text)> = [
  (Mark { knowing: :unaware }, "Present, and doesn't know"),
  (Mark { knowing: :learns }, "Learns it"),
  (Mark { knowing: :overhears }, "Overhears it"),
  (Mark { knowing: :misses }, "Misses it"),
  (Mark { knowing: :knows }, "Present, and knows"),
  (Mark { knowing: :knows, is_present: false }, "Not in the scene, and knows"),
  (Mark { knowing: :unaware, is_behind: true }, "Behind the audience"),
  (Mark { knowing: :unaware, has_gap: true }, "Gap"),
]

view Legend() {
  <ul class="legend" aria-hidden="true">
    for (mark, meaning) in legend key meaning { <li><MarkSymbol mark={mark}/> {meaning}</li> }
  </ul>
}
