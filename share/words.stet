// Sentences and phrases that several screens use.

// What the chart calls the row that's above the characters'.
pub const audience = "The audience"

pub fn joined(names: [Text], if_none: Str = "") -> Text {
  last = names.last() else return if_none
  if names.size == 1 { last } else { "{names[..names.size - 1].join(", ")} and {last}" }
}

expect joined([], if_none: "nobody") == "nobody"
expect joined(["Nora"]) == "Nora"
expect joined(["Nora", "Tom", "Edith"]) == "Nora, Tom and Edith"

pub fn ordinal(number: Int) -> Text {
  suffix = match (number % 100, number % 10) {
    (11..=13, _) => "th"
    (_, 1) => "st"
    (_, 2) => "nd"
    (_, 3) => "rd"
    else => "th"
  }

  "{number}{suffix}"
}

expect [1, 2, 3, 4, 12, 21, 113].map(ordinal).join(" ") == "1st 2nd 3rd 4th 12th 21st 113th"
