// Names and secrets that would be drawn just like one that the play already has.
import calls { Edit }
import server/scenarios
import ../share/details { CharacterDetails }
import ./characters
import ./desk { Desk, sample_play }
import ./main { play }

const name_taken = "There's already a character with that name."
const secret_taken = "The play already has that secret."

fn Desk.rename(self, name: Str, to: Str) {
  character = @character(name)
  change = Edit.of(CharacterDetails(character), CharacterDetails { name: to })
  _ = @client.send(Server.characters.update(@id, character.id, change))
}

test "a secret is a repeat despite an extra space or a curly apostrophe" with scenarios {
  play(() => {
    ann = sample_play("ann")
    for title in ["The boatyard is  mortgaged", "Tom is Walter’s son"] {
      expect ann.add_secret(title) fails e and e.message == secret_taken and e.field == "title"
    }
  })
}

test "no character is added or renamed to look like another, or like the audience" with scenarios {
  (name, refusal) = each(
    ("Mr  Pryce", name_taken),
    ("Mr\u{a0}Pryce", name_taken),
    ("the Audience", "The chart already has a row for the audience. Choose another name."),
  )

  play(() => {
    ann = sample_play("ann")
    expect ann.add_characters([name]) fails e and e.message == refusal and e.field == "name"
    expect ann.rename("Tom", to: name) fails e and e.message == refusal and e.field == "name"
  })
}

test "a name that only comes close is accepted" with scenarios {
  play(() => {
    ann = sample_play("ann")
    ann.add_characters(["Mr. Pryce", "Audience member", "MrPryce"])
    ann.rename("Mr Pryce", to: "MR  PRYCE")
    expect ann.script().characters.size == 9
  })
}
