// Makes each change that only a playwright may, so that the tests of access have a working example
// of every one.
import calls { CallErrorKind, Edit, ExportCall, Seen }
import server/scenarios { TestClient }
import ../share/details { BeatDetails, CharacterDetails, SceneDetails, SecretDetails }
import ./advisers
import ./beats
import ./characters
import ./desk { address, Desk }
import ./plays
import ./scenes
import ./secrets

// An outsider is told this whether or not the play exists.
pub const no_such_play = "That play has been deleted, or isn't shared with you."

// Each of `others` tries every call just before the playwright does, and has to be refused in
// their own way. `word` goes in each text that's saved.
pub data Rehearsal { desk: Desk, word: Text, others: List<(TestClient, CallErrorKind)> = [] }

pub fn Rehearsal.send<T: Owned>(self, call: ExportCall<T>) -> ignorable T {
  for (client, kind) in @others {
    expect client.send(call) fails e
      and e.kind == kind
      and (kind != :not_found or e.message == no_such_play)
  }

  @desk.client.send(call)
}

pub fn Rehearsal.make_every_change(self) {
  id = copy @desk.id
  @send(Server.plays.rename(id, Edit.of(@desk.script().title, "The {@word}")))
  @send(Server.advisers.invite(id, address("guest-{@word}")))
  @send(Server.advisers.withdraw_invitation(id, "guest-{@word}@example.com"))

  hero = CharacterDetails { name: "Old {@word}" }
  who = @send(Server.characters.add(id, hero))
  @send(Server.characters.update(id, who, Edit.of(hero, CharacterDetails {
    name: "Young {@word}",
  })))

  will = SecretDetails { title: "The {@word}'s will", holders: [who] }
  secret = @send(Server.secrets.add(id, will))
  @send(Server.secrets.update(id, secret, Edit.of(will, SecretDetails {
    title: "The {@word}'s debt",
  })))

  @change_a_scene(BeatDetails { kind: :acted_on, secret, character: who, description: @word })
  @send(Server.secrets.remove(id, Seen.of(@desk.secret("The {@word}'s debt"))))
  @send(Server.characters.remove(id, Seen.of(@desk.character("Young {@word}"))))
}

fn Rehearsal.change_a_scene(self, beat: BeatDetails) {
  id = copy @desk.id
  dawn = SceneDetails { title: "Dawn for {@word}", present: [beat.character else never] }
  scene = @send(Server.scenes.add(id, dawn))
  @send(Server.scenes.update(id, scene, Edit.of(dawn, SceneDetails { ..dawn, when: @word }), []))
  @send(Server.scenes.move(id, :story, scene, @desk.script().story[0]))

  for _ in 0..2 { @send(Server.beats.add(id, scene, beat)) }
  [first, second] = @desk.scene(dawn.title).beats else never
  @send(Server.beats.move(id, scene, second.id, first.id))
  @send(Server.beats.update(id, scene, first.id, Edit.of(beat, BeatDetails {
    ..beat,
    kind: :revealed,
  })))

  @send(Server.beats.remove(id, scene, Seen.of(second)))
  @change_an_entrance(dawn.title, BeatDetails { kind: :entrance, named: dawn.present })

  dusk = @send(Server.scenes.add(id, SceneDetails { ..dawn, title: "Dusk for {@word}" }))
  @send(Server.beats.transfer(id, scene, first.id, dusk))
  @send(Server.beats.transfer(id, dusk, first.id, scene))

  @send(Server.scenes.set_cut(id, scene, true))
  @send(@desk.delete_call(dawn.title))
}

fn Rehearsal.change_an_entrance(self, title: Str, entrance: BeatDetails) {
  (id, scene) = (copy @desk.id, @desk.scene(title).id)
  @send(Server.beats.add(id, scene, entrance))
  [moment, added] = @desk.scene(title).beats else never
  @send(Server.beats.move(id, scene, added.id, moment.id))
  @send(Server.beats.update(id, scene, added.id, Edit.of(entrance, BeatDetails {
    ..entrance,
    kind: :exit,
  })))

  @send(Server.beats.remove(id, scene, Seen.of(@desk.scene(title).beats[0])))
}
