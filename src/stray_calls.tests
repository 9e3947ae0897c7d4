// Calls in any order, with ids that may be stale or of the wrong kind. A mutation that forgot to
// refuse one would break a rule or panic, and get a 500.
import calls { Edit, Seen }
import server/scenarios { Reply }
import ../share/details { BeatDetails, SceneDetails, SecretDetails }
import ../share/plain_reader
import ../share/script { BeatId, BeatKind, CharacterId, Manner, Order, SceneId, SecretId }
import ../share/taking_out
import ./beats
import ./characters
import ./desk { Desk, sample_play }
import ./main { play }
import ./notes
import ./plays
import ./scenes
import ./secrets

// Each range has the sample's ids of that kind, and one or two that aren't.
type Who = Int where 0 <= it <= 7
type What = Int where 7 <= it <= 11
type Where = Int where 10 <= it <= 18
type Which = Int where 18 <= it <= 34

type Step =
  | remove_character(Who)
  | add_secret(List<Who>)
  | remove_secret(What)
  | recast(Where, List<Who>)
  | move(Order, Where, Where?)
  | cut(Where, Bool)
  | cut_and_delete(Where)
  | add_beat(Where, BeatKind, What?, Who?, Manner, List<Who>)
  | move_beat(Where, Which, Which?)
  | transfer_beat(Where, Which, Where)
  | transfer_last_beat(Where, Where)
  | remove_first_beat(Where)
  | add_scene(List<Who>)
  | note(Where)

fn Desk.attempt(self, step: Step) -> Reply? {
  (script, id) = (@script(), copy @id)
  match step {
    :remove_character(who) => @client.post_call(
      Server.characters.remove(id, Seen.of(copy try script.character(CharacterId(who))))
    )
    :add_secret(holders) => @client.post_call(Server.secrets.add(id, SecretDetails {
      title: "Secret {script.last_id}",
      holders: cast(holders),
    }))
    :remove_secret(what) =>
      @client.post_call(Server.secrets.remove(id, Seen.of(copy try script.secret(SecretId(what)))))
    :recast(scene, present) => {
      saved = try script.scene(SceneId(scene))
      (was, agreed) = (SceneDetails(saved), taking_out.drops(saved, cast(present)))
      change = Edit.of(was, SceneDetails { ..was, present: cast(present) })
      @client.post_call(Server.scenes.update(id, SceneId(scene), change, agreed))
    }
    :move(order, scene, before) => @client.post_call(
      Server.scenes.move(id, order, SceneId(scene), before.map(it => SceneId(it)))
    )
    :cut(scene, is_cut) => @client.post_call(Server.scenes.set_cut(id, SceneId(scene), is_cut))
    :cut_and_delete(number) => {
      title = try script.scene(SceneId(number))?.title
      @set_cut(title, true)
      @client.post_call(@delete_call(title))
    }
    :add_beat(scene, kind, what, who, manner, named) => {
      details = BeatDetails {
        kind,
        secret: what.map(it => SecretId(it)),
        character: who.map(it => CharacterId(it)),
        manner,
        named: cast(named),
      }

      @client.post_call(Server.beats.add(id, SceneId(scene), details))
    }
    :move_beat(scene, beat, before) => @client.post_call(
      Server.beats.move(id, SceneId(scene), BeatId(beat), before.map(it => BeatId(it)))
    )
    :transfer_beat(scene, beat, to) =>
      @client.post_call(Server.beats.transfer(id, SceneId(scene), BeatId(beat), SceneId(to)))
    :transfer_last_beat(scene, to) => {
      beat = copy try script.scene(SceneId(scene))?.beats.last()
      @client.post_call(Server.beats.transfer(id, SceneId(scene), beat.id, SceneId(to)))
    }
    :remove_first_beat(scene) => {
      beat = copy try script.scene(SceneId(scene))?.beats.first()
      @client.post_call(Server.beats.remove(id, SceneId(scene), Seen.of(beat)))
    }
    :add_scene(present) => @client.post_call(Server.scenes.add(id, SceneDetails {
      title: "Coda",
      present: cast(present),
    }))
    :note(scene) => @client.post_call(Server.notes.add(id, SceneId(scene), none, "Hmm."))
  }
}

fn cast(numbers: [Who]) -> List<CharacterId> { numbers.map(it => CharacterId(it)) }

test "any run of changes is saved or refused in words" (steps: [Step; 30]) with scenarios {
  set_time_limit(5m)
  play(() => {
    ann = sample_play("ann")
    for step in steps {
      reply = ann.attempt(step) else continue
      expect reply.status() is 200 | 400 | 404
    }

    expect ann.client.send(Server.plays.list())[0].gap_count
      == plain_reader.gap_ids(ann.script()).size
  })
}
