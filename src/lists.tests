import ./helpers { scan, stamp }

fn read_scans(text: Str) -> List<Scan> { read_list("pages.csv", _ => copy text) }

fn read_ranges(text: Str) -> List<Range> { read_list("attachments.csv", _ => copy text) }

fn refusal_of(text: Str) -> Text {
  _ = read_scans(text) catch e { return e.message }
  "accepted"
}

test "columns are found by name, in a file as a spreadsheet saves it" {
  text = "\u{feff}Height,Box, Stamp ,width,image\r\n200,7, A1 ,100,\"IMG\\1.tif\"\r\n\r\n"
  expect read_scans(text) == [scan("A1", "IMG\\1.tif", 100, 200)]
}

test "a list needs its header, even if it has no rows" {
  expect read_scans("stamp,image,width,height\n").is_empty()
  expect refusal_of(each("", "A1,1.tif,100,200\n")) == "pages.csv: the header has no column stamp"
}

test "a bad cell is refused with its line and column" {
  header = "stamp,image,width,height\n"
  expect refusal_of("{header}cover,1.tif,100,200")
    == "pages.csv: stamp: must be a stamp, such as ABC000012 or ABC000012.001, "
      + "with no hidden character, on line 2"
  expect refusal_of("{header}A1,\"1,2.tif\",100,200")
    == "pages.csv: image: must be a path with no comma, thorn or control character, on line 2"
  expect refusal_of("{header}A1,1.tif,0,200") == "pages.csv: width: must be at least 1, on line 2"
  expect refusal_of("{header}A1,1.tif,100")
    == "pages.csv: a row has a different number of cells than the header, on line 2"
}

test "a range can't run backward, or from one prefix to another" {
  text = "first,last\n{each("A2,A1", "A1,B2")}\n"
  message = "attachments.csv: a range has to run forward within one prefix, on line 2"
  expect read_ranges(text) fails Refusal { message }
}

test "a marking is looked up by its field and its name" {
  precedence = ranked([
    PrecedenceRow { field: "Secret", marking: "Yes", means: :confidential },
    PrecedenceRow { field: "Hot", marking: "Yes", means: :other },
  ])

  marks = looked_up([MarkRow { stamp: stamp("A1"), field: "Hot", marking: "Yes" }], precedence)
  expect marks[0].marking == Marking { field: "Hot", name: "Yes", meaning: :other, rank: 1 }
  expect looked_up(
    [MarkRow { stamp: stamp("A1"), field: "Secret", marking: "Yse" }],
    precedence,
  ) fails Refusal { message: `markings.csv: A1 has Secret "Yse", which isn't in precedence.csv` }
}

test "a marking can't be ranked twice" {
  row = PrecedenceRow { field: "Access", marking: "Open", means: :cleared }
  expect ranked([row, PrecedenceRow { ..row, means: :confidential }]) fails Refusal {
    message: `precedence.csv: Access has "Open" twice`,
  }
}

test "a marking's meaning can't be left blank" {
  expect parse_rows<PrecedenceRow>("field,marking,means\nAccess,Secret,\n") fails csv.RecordError {
    column: "means",
    line: 2,
    ..,
  }
}
