// A play's characters, and its secrets with whoever holds each from the start.
import avatar { Avatar }
import calls
import icons { Icon }
import widgets/dialog
import ../../share/script { Character, Secret }
import ../../src/characters
import ../../src/plays { OpenPlay }
import ../../src/secrets
import ./buttons { IconButton }
import ./cast_forms { CharacterEditor, NewCharacterForm, NewSecretDialog, SecretEditor }
import ./play_layout { PlayLayout }
import ../../share/words

view CastScreen(play_id: Text) at "/plays/{play_id}/cast" in PlayLayout {
  live play = await Server.plays.open(play_id)

  <title>"Cast & secrets · {@play.script.title}"</title>
  <main class="flow">
    <header>
      <hgroup>
        <h1>"Cast & secrets"</h1>
        <p>
          "Who is in the play, and what there is to know. It all comes out in the "
          <a href="/plays/{play_id}">"scenes"</a> "."
        </p>
      </hgroup>
    </header>
    <div class="columns">
      <Characters play={@play}/>
      <Secrets play={@play}/>
    </div>
  </main>
}

view Characters(play: OpenPlay) {
  <section class="stack">
    <h2>"Characters"</h2>
    if play.script.characters.is_empty() {
      <p class="empty">"There's nobody in this play yet."</p>
    }
    <ul class="list characters">
      for character in play.script.characters { <CharacterRow play={play} character={character}/> }
    </ul>
    if play.is_playwright {
      <NewCharacterForm play_id={play.id}/>
    }
  </section>
}

view CharacterRow(play: OpenPlay, character: Character) {
  live decision = calls.deciding_on(character)
  var is_editing = false

  fn remove() {
    question = "Remove {character.name} from the play?"
    if await dialog.confirm(question, accept: "Remove", is_destructive: true) {
      await Server.characters.remove(play.id, @decision.seen)
    }
  }

  <li tabindex="-1">
    <Avatar name={character.name}/>
    <div><b>{character.name}</b> <small>{character.description}</small></div>
    if play.is_playwright {
      <IconButton icon={icons.pencil} label="Edit {character.name}" on.click={@is_editing = true}/>
      <IconButton icon={icons.trash_2} label="Remove {character.name}" on.click={await remove()}/>
    }
    if @is_editing {
      <CharacterEditor play_id={play.id} character={character} on.close={@is_editing = false}/>
    }
  </li>
}

view Secrets(play: OpenPlay) {
  var is_adding = false

  <section class="stack">
    <h2>"Secrets"</h2>
    if play.script.secrets.is_empty() {
      <p class="empty">"A secret is anything that some characters know and others don't."</p>
    }
    <ul class="list secrets">
      for secret in play.script.secrets { <SecretRow play={play} secret={secret}/> }
    </ul>
    if play.is_playwright {
      <div class="row">
        <button on.click={@is_adding = true}><Icon name={icons.plus}/>"New secret"</button>
      </div>
    }
    if @is_adding {
      <NewSecretDialog play={play} on.close={@is_adding = false}/>
    }
  </section>
}

view SecretRow(play: OpenPlay, secret: Secret) {
  live decision = calls.deciding_on(secret)
  live holders = words.joined(play.script.names_of(secret.holders), if_none: "nobody")
  var is_editing = false

  fn remove() {
    question = "Remove the secret “{secret.title}”?"
    if await dialog.confirm(question, accept: "Remove", is_destructive: true) {
      await Server.secrets.remove(play.id, @decision.seen)
    }
  }

  <li tabindex="-1">
    <Icon name={icons.key_round} class="muted"/>
    <div><b>{secret.title}</b> <small>"Held from the start by {@holders}"</small></div>
    if play.is_playwright {
      <IconButton icon={icons.pencil} label="Edit {secret.title}" on.click={@is_editing = true}/>
      <IconButton icon={icons.trash_2} label="Remove {secret.title}" on.click={await remove()}/>
    }
    if @is_editing {
      <SecretEditor play={play} secret={secret} on.close={@is_editing = false}/>
    }
  </li>
}
