import sim
import ./export { files }
import ./helpers { scan, scans, stamps }
import ./lists { Case }
import ./remembering { remember }
import ./remodeling { remodel }

// Reads this sheet, from an export that offers A1,A1,no_break and A1,A2,gap. Shows each signature.
fn read_sheet(sheet: Str) -> List<Text> {
  memory =
    json.encode(remember(remodel(Case { originals: scans("A1 A3 A4"), breaks: stamps("A4") })))
  earlier = read_earlier(name => if name == memory_name { memory } else { sheet }, Prefixes([]))
  earlier.signatures.map((key, each) => "{key.reason.name}: {each.by}/{each.note}")
}

const header = "document,stamp,reason,by,note\n"

test "a sheet is read like any list, and needs no note" {
  sheet = "\u{feff}By, Reason ,Stamp,Box,document\r\n\r\n Ann ,gap,a002,7,A01.0\r\n"
  expect read_sheet(sheet) == ["gap: Ann/"]
  expect read_sheet("document,stamp,reason,note\n") fails Refusal {
    message: "signoffs.csv: the header has no column by",
  }

  expect read_sheet("{header}A1,A2,gap,,\"see\nA1,A1,no_break,Bo,2\"\n") fails Refusal {
    message: "signoffs.csv: a cell has a line break in it, perhaps from a stray quote, on line 2",
  }
}

test "a row with no name is skipped, whatever else it has" {
  by = each("", " \t", `" "`, "\u{a0}", "\u{200b}")
  expect read_sheet("{header}A1,A2,gap,{by},fine\n,,,{by},\nTotal,2,holds,{by},\n").is_empty()
}

// What `by` may be made of. The filler is invisible, though Unicode calls it a letter.
table Piece  | text: Str  | is_seen: Bool | can_name: Bool {
  latin      | "Noel"     | true          | true
  han        | "李"       | true          | true
  digit      | "7"        | true          | true
  arabic     | "\u{667}"  | true          | true
  dash       | "-"        | true          | false
  tick       | "✓"        | true          | false
  accent     | "\u{301}"  | true          | false
  space      | " "        | false         | false
  no_break   | "\u{a0}"   | false         | false
  zero_width | "\u{200b}" | false         | false
  filler     | "\u{3164}" | false         | false
  null       | "\u{0}"    | false         | false
  control_z  | "\u{1a}"   | false         | false
  delete     | "\u{7f}"   | false         | false
}

type Pieces = List<Piece> where it.size <= 3

fn joined(pieces: [Piece]) -> Text { pieces.map(piece => piece.text).join("") }

fn signs(by: Str) -> Bool { not read_sheet("{header}A1,A2,gap,{by},\n").is_empty() }

test "a row is only signed by a letter or a digit, in any script" (pieces: Pieces) {
  expect signs(joined(pieces)) == pieces.any(piece => piece.can_name)
}

test "a refusal under by doesn't sign a row, in any letter case, unless more can be seen" (
  before: Pieces,
  after: Pieces,
) {
  letters = sim.one_of(["no", "n/a", "rejected"])
    .char_list()
    .map(letter => { "{sim.one_of([letter, letter.upper_ascii()])}" })

  word = letters.join(sim.one_of(["", "\u{ad}"]))
  expect signs(joined(before) + word + joined(after))
    == (before + after).any(piece => piece.is_seen)
}

test "if a hold is signed twice, the first counts" {
  rows = "A1,A2,gap,,no\nA1,A2,gap,Ann,\nA1,A1,no_break,Cy,fine\na1,A02,gap,Bo,late\n"
  expect read_sheet(header + rows) == ["gap: Ann/", "no_break: Cy/fine"]
}

test "a signed row that was never offered is refused, with its line" {
  hold = each("A3,A2,gap", "A4,A2,gap", "A1,A1,gap", "A1,A2,resized", "A1,A2,Gap", "A1,x,gap", ",,")
  expect read_sheet("{header}A1,A2,gap,Ann,\n\n{hold},Bo,\n") fails Refusal {
    message: "signoffs.csv: the earlier export didn't offer \"{hold}\" to sign, on line 4",
  }
}

test "what's remembered can't be cut short, or replaced" {
  text = each("", "\{}", "[]", `{"families":[`, `{"families":[{"documents":[]}]}`, header)
  expect read_earlier(_ => copy text, Prefixes([])) fails Damaged { .. }
}

// Returns the export after the one whose sheet this is, for a case with one hold.
fn next_round(prefix: Str, texts: Map<Text, Text>) -> Map<Text, Text> {
  case = Case { originals: [scan("{prefix}1")] }
  earlier = if texts.is_empty() {
    Earlier {}
  } else {
    read_earlier(name => texts[name], case.prefixes)
  }

  Map.of(files(remodel(case, earlier), []), file => (copy file.name, file.text))
}

table Scrap | text: Str {
  letter    | "é"
  digits    | "007"
  equals    | "="
  minus     | "-"
  at        | "@"
  mark      | "'"
  quote     | "\""
  comma     | ","
  semicolon | "; "
}

test "a name and a note carry on unchanged, though a spreadsheet could run them" (
  scraps: List<Scrap>,
) {
  prefix = sim.one_of(["A", "=A", "-A", "'=A", "'"])
  words = scraps.map(scrap => scrap.text).join("") + "x"
  var texts = next_round(prefix, Map())
  var writer = csv.Writer.for_people(',')
  writer.write_row(["document", "stamp", "reason", "by", "note"])
  writer.write_row(["{prefix}1", "{prefix}1", "no_break", words, words])
  texts["signoffs.csv"] = writer.take_text()

  second = next_round(prefix, texts)
  expect next_round(prefix, second) == second
  expect csv.rows(second["signoffs.csv"], ',')[1][4..].map(each => csv.unescape_formula(each))
    == [words, words, ""]
}
