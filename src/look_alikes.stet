// Whether two names, or two secrets, would look the same on the page.
import unicode

pub fn are_alike(a: Str, b: Str) -> Bool { plain(a) == plain(b) }

// `unicode.words` knows every kind of space but the one that has no width.
fn plain(text: Str) -> Text {
  var straight = ""
  for c in text.chars {
    match c {
      '\u{2018}'..='\u{201b}' => straight.add("'")
      '\u{201c}'..='\u{201f}' => straight.add(`"`)
      '\u{200b}' => straight.add(" ")
      else => straight.push_char(c)
    }
  }

  unicode.name_key(unicode.words(straight).join(" "))
}
