import unicode
import ./helpers { read_stamp }

fn place_of(text: Str) -> Place? { read_stamp(text)?.place }

fn is_before(first: Str, second: Str) -> Bool {
  (place_of(first) else panic("not a stamp")) < (place_of(second) else panic("not a stamp"))
}

test "a stamp has a prefix, a number and perhaps a suffix" {
  expect place_of("ABC000012") == Place { prefix: "ABC", number: 12, suffix: 0 }
  expect place_of("ABC000012.003") == Place { prefix: "ABC", number: 12, suffix: 3 }
  expect place_of("ABC.0012") == Place { prefix: "ABC.", number: 12, suffix: 0 }
  expect place_of("V2.ABC-7") == Place { prefix: "V2.ABC-", number: 7, suffix: 0 }
  expect place_of("MÜLLER 7") == Place { prefix: "MÜLLER ", number: 7, suffix: 0 }
  expect place_of("0012") == Place { prefix: "", number: 12, suffix: 0 }
}

test "any number and suffix are read back, however they're padded" (
  number: u32,
  suffix: u16,
  width: u8,
) {
  prefix = each("", "ABC", "ABC.", "V2-")
  padded = "{prefix}{Int(number).zero_pad(Int(width))}"
  expect place_of(padded) == Place { prefix, number: Int(number), suffix: 0 }
  expect place_of("{padded.lower_ascii()}.{Int(suffix).zero_pad(Int(width))}")
    == Place { prefix, number: Int(number), suffix: Int(suffix) }
}

test "letter case and leading zeros don't change which page is meant" {
  expect place_of("abc12.1") == place_of("ABC000012.001")
}

// These are the planes of Unicode that have letters with cases, and the one with invisible tags.
fn characters() -> List<Char> {
  List
    .filled_by(0x21000, at => if at < 0x20000 { at } else { at + 0xc0000 })
    .filter_map(code => Char.of(u32(code)))
}

test "no letter's case, or way of typing its accent, changes which page is meant" {
  for character in characters() {
    text = "A{character}-1"
    place = place_of(text) else continue
    for other in [unicode.lower(text), unicode.upper(text), unicode.nfd(text)] {
      // Þ and the Greek question mark turn into a load file's delimiters.
      is_refused = other.contains("þ") or other.has(';')
      expect place_of(other) == if is_refused { none } else { place }
    }
  }
}

test "a letter with an accent names another page than one without" {
  expect place_of("MÜLLER1") != place_of("MULLER1")
}

test "no character that can't be seen makes a stamp name another page" {
  for character in characters() {
    if unicode.is_default_ignorable(character) or (character.is_space() and character != ' ') {
      for text in ["{character}A12", "A{character}12", "A1{character}2", "A12.{character}1"] {
        expect place_of(text) is none
      }
    }
  }
}

test "a stamp may have a format character that isn't default ignorable" {
  prefix = each("A\u{600}", "A\u{fff9}")
  expect place_of("{prefix}12") == Place { prefix, number: 12, suffix: 0 }
}

test "stamps are ordered by their numbers, and not by their spelling" {
  expect is_before("A9", "A10")
  expect is_before("A9", "A9.1")
  expect is_before("A9.2", "A9.10")
  expect is_before("A9.10", "A10")
  expect is_before("A10", "B1")
}

test "text isn't a stamp if it lacks a final number, has a delimiter or is too large" {
  expect place_of(each("", "ABC", "A1B", "A1.", "A,1", "A;1", "Aþ1", "A\n1", "A\u{14}1")) is none
  expect place_of(each("A99999999999999999999", "A1.99999999999999999999")) is none
}

test "a stamp keeps its spelling" (text: Text, number: u16) {
  written = each(text, "{text}{number}")
  if read_stamp(written) is some(stamp) { expect stamp.text == written }
}

test "a listed prefix is read as one, in any case, and the longer of two wins" (
  number: u32,
  suffix: u16,
) {
  listed: List<Prefix> = ["vol", "VOL1.", "ABC.001.", "ABC.001.002.", "Ü99999999999999999999."]
  prefix = each("VOL1.", "ABC.001.002.", "Ü99999999999999999999.")
  expect read_stamp("{prefix}0{number}", listed)?.place
    == Place { prefix, number: Int(number), suffix: 0 }
  expect read_stamp("{unicode.nfd(unicode.lower(prefix))}{number}.0{suffix}", listed)?.place
    == Place { prefix, number: Int(number), suffix: Int(suffix) }
}

test "a stamp that fits no listed volume is read as if nothing were listed" {
  text = each("VOL1", "VOL2.5", "VOL01.5", "XVOL1.5", "VOL1.A5", "VOL1.2.3.4", "VOL1.", "VOL1.5A")
  expect read_stamp(text, ["VOL", "VOL1."]) == read_stamp(text)
}
