import unicode
import ./helpers { scan, stamp }
import ./lists { Case, Range }
import ./reading { read_case }
import ./remodeling { remodel }

type Spot = stamp | image | field | marking

// Returns a list of a one-page case, with this character in one spot. The page is confidential.
fn list_with(name: Str, spot: Spot, character: Char) -> Text {
  odd = "{character}".replace("\"", "\"\"")
  [stamp, image, field, marking] = Spot.all.map(
    each => "\"A{if each == spot { odd } else { "" }}B1\""
  ) else panic("there are four spots")
  match name {
    "pages.csv" => "stamp,image,width,height\n{stamp},{image},1,1"
    "precedence.csv" => "field,marking,means\n{field},{marking},confidential"
    "markings.csv" => "stamp,field,marking\n{stamp},{field},{marking}"
    else => "stamp,image,width,height,first,last,x,y,label"
  }
}

// Load files can't escape anything, so one stray delimiter would move STATUS to another column.
fn expect_shape_or_refusal(spot: Spot, character: Char) {
  is_refused = character.is_unsafe_to_print()
    or character == 'þ'
    or (character == ',' and spot is :stamp | :image)
    or (character == ';' and spot == :stamp)
    or (unicode.is_default_ignorable(character) and spot == :stamp)
    or (character.is_space() and character != ' ' and spot == :stamp)
  if is_refused {
    expect read_case(name => list_with(name, spot, character), _ => false) fails Refusal { .. }
    return
  }

  case = read_case(name => list_with(name, spot, character), _ => false)
  [dat, opt, ..] = files(remodel(case), case.precedence) else panic("the load files come first")
  expect dat.text.lines().map(line => (line.count("\u{14}"), line.count("þ")))
    == [(10, 22), (10, 22)]
  expect dat.text.lines()[1].split('\u{14}').get(8) == "þconfidentialþ"
  expect opt.text.lines().map(line => line.count(",")) == [6]
}

test "no character in a list can shift a load file's rows or columns" (
  spot: Spot,
  character: Char,
) {
  expect_shape_or_refusal(spot, character)
}

test "no delimiter, or other character below 256, can shift a load file's rows or columns" {
  spot = each(Spot.all)
  for code in 0..256 { expect_shape_or_refusal(spot, Char(u8(code))) }
}

type Number = Int where 1 <= it <= 9

// Returns the export of a case whose stamps are VOL1, the joint and a number. Page 5 always exists.
fn export_with(
  joint: Str,
  lost: [Number],
  breaks: [Number],
  ranges: [(Number, Number)],
) -> List<Text> {
  names = List.filled_by(10, number => "VOL1{joint}00{number}")
  pages = List.filled_by(9, at => at + 1).filter(number => number == 5 or not lost.has(number))
  case = Case {
    originals: pages.map(number => scan(names[number])),
    breaks: breaks.map(number => stamp(names[number])),
    ranges: ranges.map(((a, b)) => {
      Range { first: stamp(names[min(a, b)]), last: stamp(names[max(a, b)]) }
    }),
  }

  files(remodel(case), []).map(file => file.text)
}

test "pages that are numbered after a dot are exported as those after a dash are" (
  lost: List<Number>,
  breaks: List<Number>,
  ranges: List<(Number, Number)>,
) {
  expect export_with(".", lost, breaks, ranges)
    == export_with("-", lost, breaks, ranges).map(text => text.replace("VOL1-", "VOL1."))
}

table Field | text: Str {
  plain     | "Accès"
  lower     | "accès"
  upper     | "ACCÈS"
  split     | "Acce\u{300}s"
  other     | "Issue"
  fixed     | "Status"
}

test "no two of the load file's columns can be taken for each other" (fields: List<Field>) {
  precedence = List.filled_by(fields.size, rank => {
    Marking { field: fields[rank].text, name: "M{rank}", meaning: :other, rank }
  })

  if fields.has(:fixed) or Set.of(fields.filter(field => field != :other)).size > 1 {
    expect files(remodel(Case {}), precedence) fails Refusal { .. }
  } else {
    expect field_names(precedence) == Set.of(fields).keys().map(field => copy field.text)
  }
}
