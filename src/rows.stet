// Reads the rows of any CSV list, and refuses a list in which a row could be lost.
import csv
import ./lists { Refusal }
import ./unseen { trim_unseen }

// Reads a list whose cells are the fields of C, and ignores any other column.
pub fn read_list<C: csv.Csv + Owned, T: Owned, E>(
  name: Str,
  read_file: fn(Str) -> Text fails E,
  to_row: fn(take C) -> T fails Refusal,
  options: csv.RecordOptions = csv.RecordOptions { trim_cells: true },
) -> List<T> {
  claim if succeeds {
    any read_rows<C, T>(list, _) returned rows { list == name and rows == result }
  }

  read_rows<C, T, E>(name, read_file, options, reader => decode_row(reader, to_row, options))
}

// Reads a list that has the columns of C. `read_row` gets the reader at each row in turn.
pub fn read_rows<C: csv.Csv, T: Owned, E>(
  name: Str,
  read_file: fn(Str) -> Text fails E,
  options: csv.RecordOptions,
  read_row: fn(csv.Reader) -> T fails Refusal | csv.RecordError,
) -> List<T> {
  // The list is all that was parsed, and a file that can't be parsed never passes for an empty one.
  claim if succeeds {
    any parse_rows<C, T>(_, _) returned rows { rows == result }
  }

  text = read_file(name)
  parse_rows<C, T>(text, options, read_row) catch e { fail Refusal { message: "{name}: {e}" } }
}

// Makes a row from the reader's present cells. A refusal gets the number of their line.
pub fn decode_row<C: csv.Csv + Owned, T: Owned>(
  reader: csv.Reader,
  to_row: fn(take C) -> T fails Refusal,
  options: csv.RecordOptions,
) -> T {
  cells = reader.decode<C>(options)
  to_row(cells) catch e { fail Refusal { message: "{e}, on line {reader.line}" } }
}

spec fn is_one_line(cells: [Text]) -> Bool {
  every cell in cells { not cell.has('\n') and not cell.has('\r') }
}

fn parse_rows<C: csv.Csv, T: Owned>(
  text: Str,
  options: csv.RecordOptions,
  read_row: fn(csv.Reader) -> T fails Refusal | csv.RecordError,
) -> List<T> {
  // No row is skipped: there's a record for each one that the reader finds, to the end of the text.
  claim if succeeds {
    last has_next_row returned false and result.size == has_next_row.calls.size - 1
  }

  // Nor is one hidden in the header, which read_header's claim covers.
  claim if succeeds { read_header returned _ }

  var reader = read_header(text)
  reader.rename_columns(name => trim_unseen(name).lower_ascii())

  // Without this, a lone row in a file with no header would be taken for the header, and lost.
  for column in csv.column_names<C>() {
    if not reader.names.has(column) and not options.allow_missing.has(column) {
      fail Refusal { message: "the header has no column {column}" }
    }
  }

  var rows = List<T>()
  while has_next_row(edit reader) {
    invariant rows.size == has_next_row.calls.size

    rows.push(read_row(reader))
  }

  rows
}

fn read_header(text: Str) -> csv.Reader {
  // No row is hidden inside the header.
  claim if succeeds { is_one_line(result.names) }

  reader = csv.named_reader(text, ',')
  refuse_line_breaks(reader.names, reader.line)
  reader
}

// A claim can count these calls, which leave out any that the library makes for the header.
fn has_next_row(edit reader: csv.Reader) -> Bool {
  claim if succeeds {
    csv.Reader.next.calls.size == 1 and last csv.Reader.next returned result
  }

  // No row is hidden inside another's cell.
  claim if succeeds and result { is_one_line(reader.row) }

  has_row = reader.next() catch e {
    // The reader stops where a stray quote is closed, but the mistake is where it was opened.
    refuse_line_breaks(reader.row, reader.line)
    fail e
  }

  refuse_line_breaks(reader.row, reader.line)
  has_row
}

// CSV allows them, but two stray quotes would then hide the rows in between. The first cell that
// has one starts on its row's first line.
fn refuse_line_breaks(cells: [Text], line: Size) {
  if cells.any(cell => cell.has('\n') or cell.has('\r')) {
    fail Refusal {
      message: "a cell has a line break in it, perhaps from a stray quote, on line {line}",
    }
  }
}
