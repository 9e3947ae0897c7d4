// Names and secrets that would be drawn just like one that the play already has.
// old_plays.tests has a play that was saved with some.
import calls { Edit }
import test_tabs
import server/scenarios
import ../share/details { CharacterDetails, SecretDetails }
import ./characters
import ./desk { Desk, empty_play, sample_play }
import ./main { play }
import ./secrets

const name_taken = "There's already a character with that name."
const secret_taken = "The play already has that secret."

fn Desk.rename(self, name: Str, to: Str) {
  character = @character(name)
  change = Edit.of(CharacterDetails(character), CharacterDetails { name: to })
  _ = @client.send(Server.characters.update(@id, character.id, change))
}

fn Desk.reword(self, title: Str, to: Str) {
  secret = @secret(title)
  change = Edit.of(SecretDetails(secret), SecretDetails { title: to })
  _ = @client.send(Server.secrets.update(@id, secret.id, change))
}

test "two characters can't have the same name, however it's written" with scenarios {
  play(() => {
    ann = empty_play("ann")
    ann.add_characters(["Élise", "Tom"])
    expect ann.add_characters(["éLISE "]) fails e and e.field == "name"
    expect ann.rename("Tom", to: "Élise") fails e and e.message == name_taken
  })
}

test "a secret that the play already has is refused, and what was typed stays"
    with scenarios, test_tabs {
  play(() => {
    ann = empty_play("ann")
    ann.add_secret("The will")
    tab = ann.open_tab("/cast")
    tab.click("New secret")
    tab.type("The secret", "the will")
    tab.click("Add secret")
    expect tab.is_visible(secret_taken)
    expect tab.value("The secret") == "the will"
  })
}

test "a secret is a repeat despite an extra space or a curly apostrophe" with scenarios {
  play(() => {
    ann = sample_play("ann")
    for title in ["The boatyard is  mortgaged", "Tom is Walter’s son"] {
      expect ann.add_secret(title) fails e and e.message == secret_taken and e.field == "title"
    }
  })
}

test "no character is added or renamed to look like another, or like the audience" with scenarios {
  (name, refusal) = each(
    ("Mr  Pryce", name_taken),
    ("Mr\u{a0}Pryce", name_taken),
    ("the Audience", "The chart already has a row for the audience. Choose another name."),
  )

  play(() => {
    ann = sample_play("ann")
    expect ann.add_characters([name]) fails e and e.message == refusal and e.field == "name"
    expect ann.rename("Tom", to: name) fails e and e.message == refusal and e.field == "name"
  })
}

test "a name that only comes close is accepted" with scenarios {
  play(() => {
    ann = sample_play("ann")
    ann.add_characters(["Mr. Pryce", "Audience member", "MrPryce"])
    ann.rename("Mr Pryce", to: "MR  PRYCE")
    expect ann.script().characters.size == 9
  })
}

test "a secret can be respelled as itself, but not as another" with scenarios {
  play(() => {
    ann = sample_play("ann")
    ann.reword("The boatyard is mortgaged", to: "THE BOATYARD  IS MORTGAGED")
    expect ann.reword("THE BOATYARD  IS MORTGAGED", to: "there is a  second will") fails e
      and e.message == secret_taken
  })
}

test "a Cyrillic letter isn't taken for the Latin one that it looks like" with scenarios {
  play(() => {
    ann = sample_play("ann")
    ann.add_characters(["N\u{43e}ra"])
    expect ann.script().characters.size == 7
  })
}

// ## Any two spellings

// A word is what a reader sees, and a spelling is one way to type it.
type Word = the | audience | apostrophe | quotation_mark

table spellings(word: Word) -> List<Text> {
  :the            => ["the", "The", "THE"]
  :audience       => ["audience", "Audience"]
  :apostrophe     => ["o'er", "o’er", "O‘er", "o‛er", "o‚er"]
  :quotation_mark => [`"it"`, "“it”", "„It“", "\u{201f}it”"]
}

const spaces: List<Text> = [
  " ",
  "  ",
  "\t",
  "\n",
  "\u{a0}",
  " \u{a0}",
  "\u{2009}",
  "\u{202f}",
  "\u{3000}",
  " \u{200b}",
]

data Typing { spelling: u8, space: u8 }

fn typed(words: [Word; 2], how: [Typing; 2]) -> Text {
  List
    .filled_by(2, i => {
      choices = spellings(words[i])
      "{choices[Int(how[i].spelling) % choices.size]}{spaces[Int(how[i].space) % spaces.size]}"
    })
    .join("")
}

fn is_refused(change: fn() fails calls.CallError) -> Bool {
  change() catch error {
    expect error.kind is :invalid
    return true
  }

  false
}

test "a name or a secret is refused just when it reads as another, whether it's new or changed" (
  tries: [([Word; 2], [Typing; 2], Bool); 16],
) with scenarios {
  set_time_limit(2m)
  play(() => {
    ann = empty_play("ann")
    var seen = List<[Word; 2]>()
    for i, (words, how, is_new) in tries {
      (text, stand_in) = (typed(words, how), Text("Number {i}"))
      if not is_new {
        ann.add_characters([stand_in])
        ann.add_secret(stand_in)
      }

      is_secret_refused = is_refused(() => {
        if is_new { ann.add_secret(text) } else { ann.reword(stand_in, text) }
      })

      is_name_refused = is_refused(() => {
        if is_new { ann.add_characters([text]) } else { ann.rename(stand_in, text) }
      })

      expect is_secret_refused == seen.has(words)
      expect is_name_refused == (seen.has(words) or words == [:the, :audience])
      seen.push(words)
    }
  })
}
