// Who knows what as one scene opens.
import fields
import extra/data_table
import ../../share/audience
import ../../share/brief
import ../../share/knowledge { Point, Story }
import ../../share/script { CharacterId, Scene, Script, SecretId }
import ./outline

// Who knows one secret, among those who are present and the audience.
data WhoKnows {
  knowing: List<CharacterId>,
  unaware: List<CharacterId>,
  is_public: Bool,
  is_ahead: Bool,
}

// This asks about one scene, so it doesn't call `audience.is_ahead`, which answers for them all.
// Both are proved to follow `brief.is_ahead`, but this leaves out a lead that begins later.
fn who_knows_each_secret(script: Script, scene: Scene) -> List<WhoKnows> {
  claim result.size == script.secrets.size
  claim if script.places_each_scene_once() and script.scenes.has(scene) {
    every i, secret in script.secrets { is_true(script, scene, secret.id, result[i]) }
  }

  (performance, story) = (script.scenes_in(:performance), Story(script))
  place = outline.number(script, scene.id) - 1
  opening = Point { scene: outline.place(script, :story, scene.id) - 1 }
  proof brief.audience_learns_in_performance(script, performance)
  proof brief.characters_learn_in_story_time(script, story)
  proof brief.a_lead_at_the_opening(script, scene)
  prove if script.places_each_scene_once() and script.scenes.has(scene) {
    performance[place] == scene and story.scenes[opening.scene] == scene
  }

  script.secrets.map(secret => {
    is_public = audience.learning(performance, secret.id) is some(at) and at < place
    who_knows(story, opening, scene.present, secret.id, is_public)
  })
}

fn who_knows(
  story: Story,
  now: Point,
  present: [CharacterId],
  secret: SecretId,
  is_public: Bool,
) -> WhoKnows {
  claim every who: CharacterId {
    result.knowing.has(who) == (present.has(who) and story.knows(who, secret, now))
  }

  claim every who: CharacterId {
    result.unaware.has(who) == (present.has(who) and not story.knows(who, secret, now))
  }

  claim result.is_public == is_public
  claim result.is_ahead == (is_public and any who in present { not story.knows(who, secret, now) })

  var knowing = List<CharacterId>(), unaware = List<CharacterId>()
  for who in present {
    if story.learning(who, secret).is_before(now) { knowing.push(who) } else { unaware.push(who) }
  }

  is_ahead = is_public and not unaware.is_empty()

  WhoKnows { knowing, unaware, is_public, is_ahead }
}

spec fn is_true(script: Script, scene: Scene, secret: SecretId, found: WhoKnows) -> Bool {
  every who: CharacterId {
    knows = brief.character_knows(script, who, secret, scene, 0)
    found.knowing.has(who) == (scene.present.has(who) and knows)
      and found.unaware.has(who) == (scene.present.has(who) and not knows)
  }
    and found.is_public == brief.audience_knows(script, secret, scene)
    and found.is_ahead
      == (found.is_public
        and any who in scene.present { brief.is_ahead(script, who, secret, scene) })
}

data OpeningRow {
  secret: Text,
  knowing: List<Text>,
  unaware: List<Text>,
  is_public: Bool,
  is_ahead: Bool,
}

OpeningRow is fields.Fields

fn opening_rows(script: Script, scene: Scene) -> List<OpeningRow> {
  found = who_knows_each_secret(script, scene)
  List.filled_by(found.size, i => OpeningRow {
    secret: script.secrets[i].title,
    knowing: script.names_of(found[i].knowing),
    unaware: script.names_of(found[i].unaware),
    is_public: found[i].is_public,
    is_ahead: found[i].is_ahead,
  })
}

pub view Opening(script: Script, scene: Scene) {
  live rows = opening_rows(script, scene)
  live columns = [
    data_table.column("secret", "Secret", sortable: false, cell_class: "wrap"),
    data_table.column("knowing", "Who knows", sortable: false, cell_class: "wrap"),
    data_table.column("unaware", "Who doesn't", sortable: false, cell_class: "wrap"),
    data_table.column("is_public", "The audience", sortable: false),
  ]

  live table = data_table.table(@rows, row => row.secret, @columns, is_paged: false)

  <section class="stack opening">
    <h2>"As the scene opens"</h2>
    <data_table.Table table={@table} label="Who knows what as the scene opens">
      view cell(row, field) {
        match field {
          "secret" => <b>{row.secret}</b>
          "knowing" => <Names names={row.knowing}/>
          "unaware" => <Names names={row.unaware}/>
          else => <AudienceCell row={row}/>
        }
      }
    </data_table.Table>
  </section>
}

view Names(names: [Text]) {
  if names.is_empty() { <span class="muted">"Nobody here"</span> } else { {names.join(", ")} }
}

view AudienceCell(row: OpeningRow) {
  if row.is_ahead {
    <span class="badge warning">"Is ahead"</span>
  } else if row.is_public {
    "Knows"
  } else {
    <span class="muted">"Doesn't know"</span>
  }
}
