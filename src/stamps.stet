// The stamps that number a case's pages, such as ABC000012, or ABC000012.001 for a page that was
// slotted in after it.
import unicode
import ./unseen { is_barred_from_stamps }

// Where a stamp falls in stamped order. Two stamps name the same page if their places are equal,
// so letter case and leading zeros don't matter. A stamp with no suffix has the suffix 0.
pub data Place { prefix: Text, number: Int, suffix: Int }

Place is Ordered

// `text` is the stamp as it was written, and `stem_size` is where its number ends.
pub type Stamp { pub readonly text: Text, pub readonly place: Place, stem_size: Size }

pub Stamp is Shown {
  fn text(self) -> Text { @text }
}

// A stamp as a list has it, before it's known where its prefix ends.
pub type Spelling { text: Text }

pub Spelling is Shown {
  fn text(self) -> Text { @text }
}

pub Spelling is FromText {
  misfit = "must be a stamp, such as ABC000012 or ABC000012.001, with no hidden character"

  fn read(text: Str) -> Spelling? {
    if text.char_list().all(fits_stamp) and ends_in_digit(text) { Spelling { text } } else { none }
  }
}

pub type Prefix = Text
  where not it.is_empty() and not ends_in_digit(it), "can't be empty or end in a digit"

// The prefixes that a case lists. A volume is one that ends in a digit and a dot.
pub type Prefixes { by_key: Map<Text, Prefix>, volumes_by_shape: Map<Text, Prefix> }

pub fn Prefixes.new(listed: [Prefix]) -> Prefixes {
  volumes = listed.filter(prefix => prefix.strip_suffix(".") is some(rest) and ends_in_digit(rest))
  Prefixes {
    by_key: Map.of(listed, prefix => (prefix_key(prefix), prefix)),
    volumes_by_shape: Map.of(volumes, prefix => (shape_of(prefix), prefix)),
  }
}

// Returns a listed prefix that isn't among these, which are spelled as in a Place.
pub fn Prefixes.first_outside(self, used: Set<Text>) -> Prefix? {
  for key, prefix in @by_key {
    if not used.has(key) { return prefix }
  }

  none
}

// If the stamp fits no listed prefix, returns a volume that it would fit with other numbers.
pub fn Prefixes.volume_like(self, stamp: Stamp) -> Prefix? {
  if @volumes_by_shape.is_empty() or @by_key.has(stamp.place.prefix) { return none }

  // What was read as the suffix may really be the number.
  @volumes_by_shape.get(shape_of(cut_number(stamp.text).0))
    else @volumes_by_shape.get(shape_of(stamp.place.prefix))
}

// Returns none if the number or the suffix is too large.
pub fn Stamp.read(take spelling: Spelling, prefixes: Prefixes) -> Stamp? {
  read_with(spelling, prefix => prefixes.by_key.has(prefix))
}

pub fn Spelling.place(self, prefixes: Prefixes) -> Place? { Stamp.read(self, prefixes)?.place }

// Reads a stamp that's known to have this page's prefix. A gap after A1.5.1 is spelled A1.6, which
// by itself would be page A1 with a suffix.
pub fn Spelling.place_beside(self, page: Place) -> Place? {
  read_with(self, prefix => prefix == page.prefix)?.place
}

fn read_with(take spelling: Spelling, is_prefix: fn(Str) -> Bool) -> Stamp? {
  text = take spelling.text

  // No prefix ends in a digit, so at most two fit: all before the last number, or all before a
  // number and its suffix. The shorter is the usual reading, so only the longer is looked up.
  longer = cut_number(text).0
  is_listed = longer.ends_with(".") and is_prefix(prefix_key(longer))
  (stem, suffix) = if is_listed { (text[..], "0") } else { cut_suffix(text) }
  (prefix, digits) = cut_number(stem)
  place = Place {
    prefix: prefix_key(prefix),
    number: try digits.parse_digits(10),
    suffix: try suffix.parse_digits(10),
  }

  stem_size = stem.size
  Stamp { text, place, stem_size }
}

pub fn Stamp.spelling(self) -> Spelling { Spelling { text: @text } }

fn Stamp.stem(self) -> Str { @text[..@stem_size] }

// Returns the stamp for another number, with this one's prefix and padding, and no suffix.
pub fn Stamp.with_number(self, number: Int) -> Stamp {
  require number >= 0

  (prefix, digits) = cut_number(@stem())
  text = "{prefix}{number.zero_pad(digits.size)}"
  Stamp { stem_size: text.size, text, place: Place { prefix: @place.prefix, number, suffix: 0 } }
}

// Returns the stamp for another suffix, spelled like this one.
pub fn Stamp.with_suffix(self, suffix: Int) -> Stamp {
  require suffix >= 0

  digits = @text[@stem_size..].trim_prefix(".")
  text = "{@stem()}.{suffix.zero_pad(digits.size)}"
  Stamp { ..self, text, place: Place { ..@place, suffix } }
}

// How a run of stamps is written.
pub data Pattern { prefix: Text, digit_count: Size }

pub fn Stamp.pattern(self) -> Pattern {
  Pattern { prefix: @place.prefix, digit_count: cut_number(@stem()).1.size }
}

// Returns the patterns of the stamps that the prefix starts with, as ABC0012_ starts with ABC0012.
pub fn Stamp.patterns_in_prefix(self) -> List<Pattern> {
  var patterns = List<Pattern>(), rest = @place.prefix[..]
  while rest.bytes.find_last_where(byte => byte.is_digit()) is some(at) {
    (prefix, digits) = cut_number(rest[..at + 1])
    patterns.push(Pattern { prefix, digit_count: digits.size })
    rest = prefix
  }

  patterns
}

// Control characters and the thorn are a load file's delimiters, and can't be escaped.
pub fn fits_load_file(character: Char) -> Bool {
  not character.is_unsafe_to_print() and character != 'þ'
}

// An Opticon file has no way to quote a comma, and semicolons separate a parent's attachments.
fn fits_stamp(character: Char) -> Bool {
  fits_load_file(character) and character is not ',' | ';' and not is_barred_from_stamps(character)
}

// Returns one spelling for a prefix, whatever its case and however its accents were typed.
fn prefix_key(prefix: Str) -> Text {
  if prefix.is_ascii() { return prefix.upper_ascii() }
  unicode.nfc(unicode.upper(unicode.fold_full(unicode.nfd(prefix))))
}

// Returns the prefix's key with each of its numbers as 0, so that VOL1. and vol10. are the same.
fn shape_of(prefix: Str) -> Text {
  var shape = ""
  for character in prefix_key(prefix).chars {
    if not character.is_digit() {
      shape.push_char(character)
    } else if not ends_in_digit(shape) {
      shape.push('0')
    }
  }

  shape
}

// A dot only starts a suffix if it follows a digit, since a prefix may end in one, as in ABC.0012.
fn cut_suffix(text: Str) -> (Str, Str) {
  (stem, after) = text.cut_last('.')
  if after is some(suffix) and ends_in_digit(stem) and suffix.bytes.all(byte => byte.is_digit()) {
    return (stem, suffix)
  }

  (text, "0")
}

fn ends_in_digit(text: Str) -> Bool { text.bytes.last() is some(last) and last.is_digit() }

// Splits off the digits at the end.
fn cut_number(stem: Str) -> (Str, Str) {
  start = if stem.bytes.find_last_where(byte => not byte.is_digit()) is some(at) {
    at + 1
  } else {
    0
  }

  (stem[..start], stem[start..])
}
