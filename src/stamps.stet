// The stamps that number a case's pages, such as ABC000012, or ABC000012.001 for a page that was
// slotted in after it.
import unicode

// Where a stamp falls in stamped order. Two stamps name the same page if their places are equal,
// so letter case and leading zeros don't matter. A stamp with no suffix has the suffix 0.
pub data Place { prefix: Text, number: Int, suffix: Int }

Place is Ordered

// `text` is the stamp as it was written.
pub type Stamp { pub readonly text: Text, pub readonly place: Place }

pub Stamp is Shown {
  fn text(self) -> Text { @text }
}

// A stamp as a list has it, before it's known where its prefix ends.
pub type Spelling { text: Text }

pub Spelling is Shown {
  fn text(self) -> Text { @text }
}

pub Spelling is FromText {
  misfit = "must be a stamp, such as ABC000012 or ABC000012.001, with no hidden character"

  fn read(text: Str) -> Spelling? {
    if text.char_list().all(fits_stamp) and ends_in_digit(text) { Spelling { text } } else { none }
  }
}

// Returns none if the number or the suffix is too large.
pub fn Stamp.read(take spelling: Spelling) -> Stamp? {
  text = take spelling.text
  (stem, suffix) = cut_suffix(text)
  (prefix, digits) = cut_number(stem)
  place = Place {
    prefix: prefix_key(prefix),
    number: try digits.parse_digits(10),
    suffix: try suffix.parse_digits(10),
  }

  Stamp { text, place }
}

// Returns the stamp for another number, with this one's prefix and padding, and no suffix.
pub fn Stamp.with_number(self, number: Int) -> Stamp {
  require number >= 0

  (prefix, digits) = cut_number(cut_suffix(@text).0)
  Stamp {
    text: "{prefix}{number.zero_pad(digits.size)}",
    place: Place { prefix: @place.prefix, number, suffix: 0 },
  }
}

// Returns the stamp for another suffix, spelled like this one.
pub fn Stamp.with_suffix(self, suffix: Int) -> Stamp {
  require suffix >= 0

  (stem, digits) = cut_suffix(@text)
  Stamp { text: "{stem}.{suffix.zero_pad(digits.size)}", place: Place { ..@place, suffix } }
}

// How a run of stamps is written.
pub data Pattern { prefix: Text, digit_count: Size }

pub fn Stamp.pattern(self) -> Pattern {
  Pattern { prefix: @place.prefix, digit_count: cut_number(cut_suffix(@text).0).1.size }
}

// Returns the patterns of the stamps that the prefix starts with, as ABC0012_ starts with ABC0012.
pub fn Stamp.patterns_in_prefix(self) -> List<Pattern> {
  var patterns = List<Pattern>(), rest = @place.prefix[..]
  while rest.bytes.find_last_where(byte => byte.is_digit()) is some(at) {
    (prefix, digits) = cut_number(rest[..at + 1])
    patterns.push(Pattern { prefix, digit_count: digits.size })
    rest = prefix
  }

  patterns
}

// Control characters and the thorn are a load file's delimiters, and can't be escaped.
pub fn fits_load_file(character: Char) -> Bool {
  not character.is_unsafe_to_print() and character != 'þ'
}

// An Opticon file has no way to quote a comma, and semicolons separate a parent's attachments.
fn fits_stamp(character: Char) -> Bool {
  fits_load_file(character) and character is not ',' | ';' and not is_hidden(character)
}

// Such a character would give a page a prefix of its own, and nobody could see why.
fn is_hidden(character: Char) -> Bool {
  unicode.is_default_ignorable(character) or (character.is_space() and character != ' ')
}

// Returns one spelling for a prefix, whatever its case and however its accents were typed.
fn prefix_key(prefix: Str) -> Text {
  if prefix.is_ascii() { return prefix.upper_ascii() }
  unicode.nfc(unicode.upper(unicode.fold_full(unicode.nfd(prefix))))
}

// A dot only starts a suffix if it follows a digit, since a prefix may end in one, as in ABC.0012.
fn cut_suffix(text: Str) -> (Str, Str) {
  (stem, after) = text.cut_last('.')
  if after is some(suffix) and ends_in_digit(stem) and suffix.bytes.all(byte => byte.is_digit()) {
    return (stem, suffix)
  }

  (text, "0")
}

fn ends_in_digit(text: Str) -> Bool { text.bytes.last() is some(last) and last.is_digit() }

// Splits off the digits at the end.
fn cut_number(stem: Str) -> (Str, Str) {
  start = if stem.bytes.find_last_where(byte => not byte.is_digit()) is some(at) {
    at + 1
  } else {
    0
  }

  (stem[..start], stem[start..])
}
