fn place_of(text: Str) -> Place? { Stamp.read(text)?.place }

fn is_before(first: Str, second: Str) -> Bool {
  (place_of(first) else panic("not a stamp")) < (place_of(second) else panic("not a stamp"))
}

test "a stamp has a prefix, a number and perhaps a suffix" {
  expect place_of("ABC000012") == Place { prefix: "ABC", number: 12, suffix: 0 }
  expect place_of("ABC000012.003") == Place { prefix: "ABC", number: 12, suffix: 3 }
  expect place_of("ABC.0012") == Place { prefix: "ABC.", number: 12, suffix: 0 }
  expect place_of("V2.ABC-7") == Place { prefix: "V2.ABC-", number: 7, suffix: 0 }
  expect place_of("MÜLLER 7") == Place { prefix: "MÜLLER ", number: 7, suffix: 0 }
  expect place_of("0012") == Place { prefix: "", number: 12, suffix: 0 }
}

test "any number and suffix are read back, however they're padded" (
  number: u32,
  suffix: u16,
  width: u8,
) {
  prefix = each("", "ABC", "ABC.", "V2-")
  padded = "{prefix}{Int(number).zero_pad(Int(width))}"
  expect place_of(padded) == Place { prefix, number: Int(number), suffix: 0 }
  expect place_of("{padded.lower_ascii()}.{Int(suffix).zero_pad(Int(width))}")
    == Place { prefix, number: Int(number), suffix: Int(suffix) }
}

test "letter case and leading zeros don't change which page is meant" {
  expect place_of("abc12.1") == place_of("ABC000012.001")
}

test "stamps are ordered by their numbers, and not by their spelling" {
  expect is_before("A9", "A10")
  expect is_before("A9", "A9.1")
  expect is_before("A9.2", "A9.10")
  expect is_before("A9.10", "A10")
  expect is_before("A10", "B1")
}

test "other text isn't a stamp" {
  expect place_of(each("", "ABC", "A1B", "A1.", "A,1", "A;1", "Aþ1", "A\n1", "A\u{14}1")) is none
  expect place_of(each("A99999999999999999999", "A1.99999999999999999999")) is none
}

test "a stamp keeps its spelling" (text: Text, number: u16) {
  written = each(text, "{text}{number}")
  if Stamp.read(written) is some(stamp) { expect stamp.text == written }
}
