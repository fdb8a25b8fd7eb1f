import ./cells { ScanCells }
import ./helpers { scan }
import ./lists { Scan }
import ./stamps { Prefixes }

fn read_scans(text: Str) -> List<Scan> {
  read_list("pages.csv", _ => copy text, (take each: ScanCells) => each.row(Prefixes([])))
}

fn refusal_of(text: Str) -> Text {
  _ = read_scans(text) catch e { return e.message }
  "accepted"
}

test "columns are found by name, in a file as a spreadsheet saves it" {
  text = "\u{feff}Height,Box, Stamp ,width,image\r\n200,7, A1 ,100,\"IMG\\1.tif\"\r\n\r\n"
  expect read_scans(text) == [scan("A1", "IMG\\1.tif", 100, 200)]
}

test "a list needs its header, even if it has no rows" {
  expect read_scans("stamp,image,width,height\n").is_empty()
  expect refusal_of(each("", "A1,1.tif,100,200\n")) == "pages.csv: the header has no column stamp"
}

test "a bad cell is refused with its line and column" {
  header = "stamp,image,width,height\n"
  expect refusal_of("{header}{each("cover", "A99999999999999999999")},1.tif,100,200")
    == "pages.csv: stamp: must be a stamp, such as ABC000012 or ABC000012.001, "
      + "with no hidden character, on line 2"
  expect refusal_of("{header}A1,\"1,2.tif\",100,200")
    == "pages.csv: image: must be a path with no comma, thorn or control character, on line 2"
  expect refusal_of("{header}A1,1.tif,0,200") == "pages.csv: width: must be at least 1, on line 2"
  expect refusal_of("{header}A1,1.tif,100")
    == "pages.csv: a row has a different number of cells than the header, on line 2"
}

table Note | text: Str {
  plain    | "fine"
  quoted   | `"a, ""b"""`
  opens    | `"see page 2`
  inches   | `margin is 2"`
  ditto    | `"`
}

test "each line is a row of its own or the list is refused, whatever quotes its notes have" (
  title: Note,
  notes: List<Note>,
) {
  text = "stamp,image,width,height,{title.text}\n"
    + notes.map(note => "A1,1.tif,1,1,{note.text}\n").join("")
  if (notes + [title]).all(note => note is :plain | :quoted) {
    expect read_scans(text).size == notes.size
  } else {
    expect read_scans(text) fails Refusal { .. }
  }
}

test "a line break is refused at the line where its cell starts" {
  end = each("\n", "\r\n", "\r")
  header = "stamp,image,width,height"
  (text, line) = each(
    ("\n\n{header},\"note{end}\"\n", 3),
    ("{header}\n\"A1{end}\",1.tif,1,1\n", 2),
    ("{header},note\r\nA1,1.tif,1,1,\r\n\r\nA2,2.tif,1,1,\"a{end}b{end}c\"", 4),
    // These rows are malformed as well, further on.
    ("{header},note\nA1,1.tif,1,1,\"a{end}A2,2.tif,1,1,2\" wide\n", 2),
    ("{header},note\nA1,1.tif,1,1,\"a{end}A2,2\",1,1,\n", 2),
  )

  expect refusal_of(text)
    == "pages.csv: a cell has a line break in it, perhaps from a stray quote, on line {line}"
}
