// Who knows what as one scene opens.
import fields
import extra/data_table
import ../../share/audience
import ../../share/knowledge { Point, Story }
import ../../share/script { Scene, Script }
import ./outline

data OpeningRow { secret: Text, is_public: Bool, knowing: List<Text>, unaware: List<Text> }

OpeningRow is fields.Fields

fn opening_rows(script: Script, scene: Scene) -> List<OpeningRow> {
  (performance, story) = (script.scenes_in(:performance), Story(script))
  earlier = performance[..outline.number(script, scene.id) - 1]
  opening = Point { scene: outline.place(script, :story, scene.id) - 1 }
  script.secrets.map(secret => {
    knowing = scene.present.filter(who => story.learning(who, secret.id).is_before(opening))
    OpeningRow {
      secret: secret.title,
      is_public: audience.learning(earlier, secret.id) is not none,
      knowing: script.names_of(knowing),
      unaware: script.names_of(scene.present.filter(who => not knowing.has(who))),
    }
  })
}

pub view Opening(script: Script, scene: Scene) {
  live rows = opening_rows(script, scene)
  live columns = [
    data_table.column("secret", "Secret", sortable: false, cell_class: "wrap"),
    data_table.column("knowing", "Who knows", sortable: false, cell_class: "wrap"),
    data_table.column("unaware", "Who doesn't", sortable: false, cell_class: "wrap"),
    data_table.column("is_public", "The audience", sortable: false),
  ]

  live table = data_table.table(@rows, row => row.secret, @columns, is_paged: false)

  <section class="stack opening">
    <h2>"As the scene opens"</h2>
    <data_table.Table table={@table} label="Who knows what as the scene opens">
      view cell(row, field) {
        match field {
          "secret" => <b>{row.secret}</b>
          "knowing" => <Names names={row.knowing}/>
          "unaware" => <Names names={row.unaware}/>
          else => <AudienceStanding row={row}/>
        }
      }
    </data_table.Table>
  </section>
}

view Names(names: [Text]) {
  if names.is_empty() { <span class="muted">"Nobody here"</span> } else { {names.join(", ")} }
}

view AudienceStanding(row: OpeningRow) {
  if not row.is_public {
    <span class="muted">"Doesn't know"</span>
  } else if row.unaware.is_empty() {
    "Knows"
  } else {
    <span class="badge warning">"Is ahead"</span>
  }
}
