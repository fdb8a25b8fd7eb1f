// Characters that whoever edits a list can't see, and so can't have meant. They're ignored in the
// name of a column or a signer, but refused in a stamp, so each use has a set of its own.
import unicode

// Returns the text without the invisible characters, or spaces of any kind, at its ends.
pub fn trim_unseen(text: Str) -> Str {
  unicode.trim_where(text, character => character.is_space() or is_invisible(character))
}

pub fn without_invisible(text: Str) -> Text {
  var seen = ""
  for character in text.chars {
    if not is_invisible(character) { seen.push_char(character) }
  }

  seen
}

// What's invisible is only ever ignored, so this can take in every control and format character.
// It leaves out spaces, which matter between words.
fn is_invisible(character: Char) -> Bool {
  unicode.is_default_ignorable(character) or unicode.category(character) is :control | :format
}

// Such a character would give a page a prefix of its own, and nobody could see why. Unlike
// is_invisible, this counts the spaces that pass for a plain one. It lets through the format
// characters that may be drawn, such as the Arabic number sign, and leaves control characters to
// fits_load_file. Barring more would stop an export that remembers such a stamp from opening.
pub fn is_barred_from_stamps(character: Char) -> Bool {
  unicode.is_default_ignorable(character) or (character.is_space() and character != ' ')
}
