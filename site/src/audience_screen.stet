// Where the audience knows more than a character.
import fields
import extra/data_table
import ../../share/script { SceneId, Script }
import ../../share/words
import ../../src/plays
import ./leads
import ./outline
import ./play_layout { PlayLayout }

data LeadRow {
  id: Text,
  number: Int,
  scene_id: Int,
  scene: Text,
  secret: Text,
  since: Int,
  characters: List<Text>,
  learners: List<Text>,
}

LeadRow is fields.Fields

fn lead_rows(script: Script) -> List<LeadRow> {
  performance = script.scenes_in(:performance)
  leads.find(script).map(lead => {
    scene = performance[lead.place]
    LeadRow {
      id: "{lead.place} {Int(lead.secret)}",
      number: lead.place + 1,
      scene_id: Int(scene.id),
      scene: scene.title,
      secret: script.title_of(lead.secret),
      since: lead.since + 1,
      characters: script.names_of(lead.over),
      learners: script.names_of(leads.learners(scene, lead)),
    }
  })
}

view AudienceScreen(play_id: Text) at "/plays/{play_id}/audience" in PlayLayout {
  live play = await Server.plays.open(play_id)
  live rows = lead_rows(@play.script)
  live columns = [
    data_table.column("number", "Scene", width: 280, cell_class: "wrap", also_shows: ["scene"]),
    data_table.column("secret", "The audience knows", filter: true, width: 300, cell_class: "wrap"),
    data_table.column(
      "characters",
      "In the dark",
      sortable: false,
      filter: true,
      cell_class: "wrap",
    ),
  ]

  live table = data_table.table(@rows, row => row.id, @columns, default_sort: "number")

  <title>"Audience · {@play.script.title}"</title>
  <main class="flow">
    <header>
      <hgroup>
        <h1>"Where the audience is ahead"</h1>
        <p>"In each scene, what the audience has learned that someone onstage hasn't."</p>
      </hgroup>
    </header>
    if @rows.is_empty() {
      <p class="empty">"The audience never knows more than the characters who are onstage."</p>
    } else {
      <div class="stack leads">
        <data_table.Toolbar table={@table}/>
        <data_table.Table table={@table} label="Where the audience is ahead">
          view cell(row, field) { <LeadCell play_id={play_id} row={row} field={field}/> }
        </data_table.Table>
        <data_table.Footer table={@table}/>
      </div>
    }
  </main>
}

view LeadCell(play_id: Str, row: LeadRow, field: Str) {
  match field {
    "number" => <a class="scene-link" href={outline.address(play_id, SceneId(row.scene_id))}>
      <span class="scene-number">{row.number}</span>
      {row.scene}
    </a>
    "secret" => <div>
      <b>{row.secret}</b> <small>
        if row.since == row.number { "Finds out in this scene" } else { "Since scene {row.since}" }
      </small>
    </div>
    else => <div class="row">
      for name in row.characters { <span class="badge warning">{name}</span> }
      if row.learners == row.characters {
        <small>"until it comes out here"</small>
      } else if not row.learners.is_empty() {
        verb = if row.learners.size == 1 { "learns" } else { "learn" }
        <small>"{words.joined(row.learners)} {verb} it here"</small>
      }
    </div>
  }
}
