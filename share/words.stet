// Sentences and phrases that several screens use, and the server too.
import ./script { Beat, Script }

// What the chart calls the row that's above the characters'.
pub const audience = "The audience"

// Such as "Nora acts on “The will”", or "Tom and Edith exit".
pub fn describe(script: Script, beat: Beat) -> Text {
  what: Text = "“{script.title_of(beat.secret else return describe_direction(script, beat))}”"
  who = script.name_of(beat.character else return "{what} comes to light")
  if beat.kind is :revealed { "{who} reveals {what}" } else { "{who} acts on {what}" }
}

fn describe_direction(script: Script, beat: Beat) -> Text {
  names = script.names_of(beat.named)
  verb = if beat.kind is :exit { "exit" } else { "enter" }
  ending = if names.size == 1 { "s" } else { "" }
  how = if beat.kind is :hidden_entrance { " in hiding" } else { "" }
  "{joined(names)} {verb}{ending}{how}"
}

pub fn joined(names: [Text], if_none: Str = "") -> Text {
  last = names.last() else return if_none
  if names.size == 1 { last } else { "{names[..names.size - 1].join(", ")} and {last}" }
}

expect joined([], if_none: "nobody") == "nobody"
expect joined(["Nora"]) == "Nora"
expect joined(["Nora", "Tom", "Edith"]) == "Nora, Tom and Edith"

pub fn ordinal(number: Int) -> Text {
  suffix = match (number % 100, number % 10) {
    (11..=13, _) => "th"
    (_, 1) => "st"
    (_, 2) => "nd"
    (_, 3) => "rd"
    else => "th"
  }

  "{number}{suffix}"
}

expect [1, 2, 3, 4, 12, 21, 113].map(ordinal).join(" ") == "1st 2nd 3rd 4th 12th 21st 113th"
