// Sentences and phrases that several screens use.

pub fn joined(names: [Text], if_none: Str = "") -> Text {
  last = names.last() else return if_none
  if names.size == 1 { last } else { "{names[..names.size - 1].join(", ")} and {last}" }
}

expect joined([], if_none: "nobody") == "nobody"
expect joined(["Nora"]) == "Nora"
expect joined(["Nora", "Tom", "Edith"]) == "Nora, Tom and Edith"
