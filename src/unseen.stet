// Characters that whoever edits a list can't see, and so can't have meant.
import unicode

// Returns the text without the invisible characters, or spaces of any kind, at its ends.
pub fn trim_unseen(text: Str) -> Str {
  unicode.trim_where(text, character => character.is_space() or is_invisible(character))
}

pub fn without_invisible(text: Str) -> Text {
  var seen = ""
  for character in text.chars {
    if not is_invisible(character) { seen.push_char(character) }
  }

  seen
}

fn is_invisible(character: Char) -> Bool {
  unicode.is_default_ignorable(character) or unicode.category(character) is :control | :format
}
