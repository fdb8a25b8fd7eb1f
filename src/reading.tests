import sim
import unicode
import ./helpers { stamp }

fn read_ranges(text: Str) -> List<Range> {
  read_list("attachments.csv", _ => copy text, (take each: RangeCells) => each.row(Prefixes([])))
}

test "a range can't run backward, or from one prefix to another" {
  text = "first,last\n{each("A2,A1", "A1,B2")}\n"
  message = "attachments.csv: a range has to run forward within one prefix, on line 2"
  expect read_ranges(text) fails Refusal { message }
}

test "a marking is looked up by its field and its name" {
  precedence = ranked([
    PrecedenceRow { field: "Secret", marking: "Yes", means: :confidential },
    PrecedenceRow { field: "Hot", marking: "Yes", means: :other },
  ])

  marks = looked_up([MarkRow { stamp: stamp("A1"), field: "Hot", marking: "Yes" }], precedence)
  expect marks[0].marking == Marking { field: "Hot", name: "Yes", meaning: :other, rank: 1 }
  expect looked_up(
    [MarkRow { stamp: stamp("A1"), field: "Secret", marking: "Yse" }],
    precedence,
  ) fails Refusal { message: `markings.csv: A1 has Secret "Yse", which isn't in precedence.csv` }
}

test "a marking can't be ranked twice" {
  row = PrecedenceRow { field: "Access", marking: "Open", means: :cleared }
  expect ranked([row, PrecedenceRow { ..row, means: :confidential }]) fails Refusal {
    message: `precedence.csv: Access has "Open" twice`,
  }
}

test "a marking's meaning can't be left blank" {
  text = "field,marking,means\nAccess,Secret,\n"
  message = "precedence.csv: means: is empty, "
    + "but must be one of the allowed values (confidential, cleared, other), on line 2"
  expect read_list(
    "precedence.csv",
    _ => copy text,
    (take row: PrecedenceRow) => row,
  ) fails Refusal { message }
}

// Spaces and invisible characters, of each kind.
table Blank  | text: Str {
  space      | " "
  tab        | "\t"
  no_break   | "\u{a0}"
  wide       | "\u{3000}"
  zero_width | "\u{200b}"
  order_mark | "\u{feff}"
  filler     | "\u{3164}"
  anchor     | "\u{fff9}"
  control_z  | "\u{1a}"
}

type Padding = List<Blank> where it.size <= 2

fn padded(text: Str, padding: (Padding, Padding)) -> Text {
  [padding.0, padding.1].map(side => side.map(blank => blank.text).join("")).join(text)
}

// Returns a list of a small case, which has a row in every list.
fn small_list(name: Str) -> Text {
  match name {
    "pages.csv" => "stamp,image,width,height\nA1,1.tif,1,1\nV1.1,2.tif,1,1"
    "inserts.csv" | "rescans.csv" => "stamp,image,width,height\nA2,2.tif,1,1"
    "breaks.csv" => "stamp\nA1"
    "attachments.csv" => "first,last\nA1,A2"
    "precedence.csv" => "field,marking,means\nF1,M1,confidential"
    "markings.csv" => "stamp,field,marking,last\nA1,F1,M1,A2"
    "blackouts.csv" => "stamp,x,y,width,height,label\nA1,1,1,1,1,Name"
    "prefixes.csv" => "prefix\nV1."
    else => panic("a case has no such list")
  }
}

fn read_with_markings(text: Str) -> Case {
  read_case(name => if name == "markings.csv" { copy text } else { small_list(name) }, _ => true)
}

test "nothing unseen around a column's name changes how any list is read" (
  padding: (Padding, Padding),
) {
  case = read_case(
    name => {
      (header, rows) = small_list(name).cut('\n')
      "{header.split(',').map(column => padded(column, padding)).join(",")}\n{rows else ""}"
    },
    _ => true,
  )

  expect case == read_case(name => small_list(name), _ => true)
}

test "the column last is found with any space, control character or invisible one around it" {
  for code in 0..0xe1000 {
    character = Char.of(u32(code)) else continue
    is_unseen = character.is_space()
      or unicode.is_default_ignorable(character)
      or unicode.category(character) is :control | :format
    if not is_unseen or character is '\n' | '\r' { continue }
    text = "stamp,field,marking,{character}last{character}\nA1,F1,M1,A2"
    expect read_with_markings(text).marks[0].last == stamp("A2")
  }
}

// What an ignored cell may have, in a row whose stamp is A5.1.
table Aside    | text: Str               | could_end_run: Bool {
  later        | "A10"                   | true
  later_suffix | "A5.2"                  | true
  respelled    | "a0006"                 | true
  same         | "a05.001"               | false
  earlier      | "A5"                    | false
  other_prefix | "B9"                    | false
  number       | "17"                    | false
  words        | "see A9"                | false
  too_large    | "A99999999999999999999" | false
  empty        | ""                      | false
}

test "no run's end is ignored, whatever its column is called, unless there's a column last" (
  rows: List<[Aside; 2]>,
  padding: (Padding, Padding),
) {
  (before, after) = sim.one_of([("end", "note"), ("first", "Last Page"), ("", ""), ("to", "lst")])
  lines = rows.map(row => {
    "{padded(row[0].text, padding)},A5.1,F1,M1,{padded(row[1].text, padding)}"
  })

  header = "{before},stamp,field,marking,{after}"
  text = "{header}\n{lines.join("\n")}"
  if rows.find_where(row => row.any(aside => aside.could_end_run)) is some(at) {
    message = read_with_markings(text).marks.size.text() catch e { e.message }
    expect message.starts_with("markings.csv: the header has no column last, ")
    expect message.contains(", on line {at + 2}. ")
  } else {
    expect read_with_markings(text).marks.count(mark => mark.last is none) == rows.size
  }

  with_last = "last,{header}\n{lines.map(line => ",{line}").join("\n")}"
  expect read_with_markings(with_last).marks.count(mark => mark.last is none) == rows.size
}

test "an ignored cell is read with the listed prefixes, and a field or a marking isn't ignored" {
  header = "stamp,field,marking,end\n"
  expect read_with_markings("{header}V1.1,F1,M1,V1.1.1") fails Refusal { .. }
  expect read_with_markings("{header}V1.1,F1,M1,V2.1\nF0,F1,M1,\nM0,F1,M1,").marks.size == 3
}

// Reads a case that has just these prefixes and pages. Returns its refusal, if there is one.
fn refusal_with(listed: [Text], originals: [Text], inserts: [Text] = []) -> Text? {
  _ = read_case(
    name => small_list(name).cut('\n').0 + match name {
      "prefixes.csv" => listed.map(prefix => "\n{prefix}").join("")
      "pages.csv" => originals.map(page => "\n{page},1.tif,1,1").join("")
      "inserts.csv" => inserts.map(page => "\n{page},1.tif,1,1").join("")
      else => ""
    },
    _ => true,
  ) catch e {
    return e.message
  }

  none
}

table Digits | text: Str {
  one        | "1"
  two        | "2"
  padded     | "01"
  ten        | "10"
  long       | "123456"
}

type Volume = (Digits, Digits)
type Volumes = List<Volume> where 1 <= it.size <= 3

test "a page is refused exactly when its volume isn't listed, though another is" (
  volumes: Volumes,
  volume: Volume,
  is_inserted: Bool,
) {
  form = sim.one_of(["VOL#.", "ABC.#.%.", "Ü#-BOX%.", "#."])
  prefixes = (volumes + [volume]).map(((a, b)) => form.replace("#", a.text).replace("%", b.text))
  (listed, prefix) = (prefixes[..volumes.size], prefixes[volumes.size])
  spelled = sim.one_of([prefix, unicode.nfd(unicode.lower(prefix))])
  page = "{spelled}{sim.one_of(["0", "000005", "5.001"])}"

  others = listed.map(each => "{each}1")
  refusal = if is_inserted {
    refusal_with(listed, others, [page])
  } else {
    refusal_with(listed, others + [page])
  }

  if listed.has(prefix) {
    expect refusal is none
  } else {
    expect refusal is some(message) and message.starts_with("prefixes.csv: the prefix of {page} ")
  }
}

test "a page isn't taken for a forgotten volume if it differs in more, or fits a listed prefix" {
  (listed, page) = each(
    ("VOL1.", "VOL10"),
    ("VOL1.", "VOL.5"),
    ("VOL1.", "VOL10-5"),
    ("VOL1.", "XVOL10.5"),
    ("VOL1.", "VOL10.A5"),
    ("VOL1.", "VOL10.2.3.4"),
    ("VOL1.2.", "VOL10.5"),
    ("VOL1-", "VOL10-5"),
    ("VOL1-A.", "VOL10-A.5"),
    ("VOL1. VOL", "VOL10.5"),
    ("VOL1.2. VOL1.", "VOL1.30.5"),
  )

  prefixes = listed.words().map(prefix => copy prefix)
  expect refusal_with(prefixes, prefixes.map(prefix => "{prefix}1") + [copy page]) is none
}
