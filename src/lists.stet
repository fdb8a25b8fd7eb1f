// The lists that a case is stored as, and how they're read from CSV.
import csv
import ./cells { BlackoutCells, BreakCells, MarkCells, RangeCells, ScanCells, refuse_ignored_run }
import ./stamps { Prefix, Prefixes, Stamp, fits_load_file }
import ./unseen { trim_unseen }

// An Opticon file has no way to quote a comma.
pub type ImagePath = Text
  where not it.is_empty() and not it.has(',') and it.char_list().all(fits_load_file),
    "must be a path with no comma, thorn or control character"

pub type Length = Int where it >= 1

// One image of a page. Its width and height are in pixels.
pub data Scan { stamp: Stamp, image: ImagePath, width: Length, height: Length }

// The pages of a parent and its attachments.
pub data Range { first: Stamp, last: Stamp } where runs_forward(first, last)

pub fn runs_forward(first: Stamp, last: Stamp) -> Bool {
  first.place.prefix == last.place.prefix and first.place <= last.place
}

pub type Label = Text
  where not it.is_empty() and it.char_list().all(fits_load_file),
    "must be a name with no thorn or control character"

pub type Meaning = confidential | cleared | other

// A value that a field can take. `rank` is its position in the precedence, so lower is stronger.
pub data Marking { field: Label, name: Label, meaning: Meaning, rank: Size }

// A marking that a reviewer put on a page, or on the run of pages from `stamp` to a later `last`.
pub data Mark { stamp: Stamp, marking: Marking, last: Stamp? = none }
  where last is not some(end) or (runs_forward(stamp, end) and stamp.place != end.place)

// `means` has no default, since a confidential marking mustn't pass for another by being left
// blank.
data PrecedenceRow { field: Label, marking: Label, means: Meaning }

PrecedenceRow is csv.Csv

pub data MarkRow { stamp: Stamp, field: Label, marking: Label, last: Stamp? = none }

pub type Offset = Int where it >= 0

// A box that hides part of a page, in pixels from the top left corner.
pub data Blackout {
  stamp: Stamp,
  x: Offset,
  y: Offset,
  width: Length,
  height: Length,
  label: Text?,
}

data PrefixRow { prefix: Prefix }

PrefixRow is csv.Csv

pub data Case {
  originals: List<Scan> = [],
  inserts: List<Scan> = [],
  rescans: List<Scan> = [],  // oldest first
  breaks: List<Stamp> = [],  // the first page of each document
  ranges: List<Range> = [],
  precedence: List<Marking> = [],
  marks: List<Mark> = [],
  blackouts: List<Blackout> = [],
  prefixes: Prefixes = Prefixes([]),
}

// A mistake in the lists that can't be settled, so nothing is exported.
pub data Refusal { message: Text }

pub Refusal is Shown {
  fn text(self) -> Text { @message }
}

// True if the marking is what the precedence's row at its rank says.
spec fn is_ranked(marking: Marking, rows: [PrecedenceRow]) -> Bool {
  rows.get(marking.rank) is some(row)
    and marking.field == row.field
    and marking.name == row.marking
    and marking.meaning == row.means
}

// True if there's a marking for each row, in order, and no two rows name the same one.
spec fn is_precedence(markings: [Marking], rows: [PrecedenceRow]) -> Bool {
  markings.size == rows.size
    and (every rank, marking in markings { marking.rank == rank and is_ranked(marking, rows) })
    and every j in 0..rows.size {
      every i in 0..j {
        rows[i].field != rows[j].field or rows[i].marking != rows[j].marking
      }
    }
}

// True if there's a mark for each row, with the precedence's marking of that field and name.
spec fn are_marks(marks: [Mark], rows: [MarkRow], precedence: [Marking]) -> Bool {
  marks.size == rows.size and every at, mark in marks {
    mark.stamp == rows[at].stamp
      and mark.last == rows[at].last
      and mark.marking.field == rows[at].field
      and mark.marking.name == rows[at].marking
      and precedence.has(mark.marking)
  }
}

// Every list but prefixes.csv has to be there, so that a misnamed file is noticed.
pub fn read_case<E>(read_file: fn(Str) -> Text fails E, has_file: fn(Str) -> Bool fails E) -> Case {
  // Each row of markings.csv becomes a marking, with the meaning and rank that precedence.csv
  // gives.
  claim if succeeds {
    any read_list<PrecedenceRow, PrecedenceRow>(name, _) returned rows {
      name == "precedence.csv" and is_precedence(result.precedence, rows)
    }
  }

  claim if succeeds {
    any read_list<MarkCells, MarkRow>(name, _) returned rows {
      name == "markings.csv" and are_marks(result.marks, rows, result.precedence)
    }
  }

  // Each other list is its own file's rows, all of them and in order.
  claim if succeeds {
    (any read_list<ScanCells, Scan>(name, _) returned rows {
      name == "pages.csv" and rows == result.originals
    })
      and (any read_list<ScanCells, Scan>(name, _) returned rows {
        name == "inserts.csv" and rows == result.inserts
      })
      and (any read_list<ScanCells, Scan>(name, _) returned rows {
        name == "rescans.csv" and rows == result.rescans
      })
      and (any read_list<BreakCells, Stamp>(name, _) returned rows {
        name == "breaks.csv" and rows == result.breaks
      })
      and (any read_list<RangeCells, Range>(name, _) returned rows {
        name == "attachments.csv" and rows == result.ranges
      })
      and (any read_list<BlackoutCells, Blackout>(name, _) returned rows {
        name == "blackouts.csv" and rows == result.blackouts
      })
  }

  precedence = ranked(
    read_list<PrecedenceRow, PrecedenceRow, E>("precedence.csv", read_file, (take row) => row)
  )
  prefixes = read_prefixes(read_file, has_file)
  originals = read_list("pages.csv", read_file, (take each: ScanCells) => each.row(prefixes))
  inserts = read_list("inserts.csv", read_file, (take each: ScanCells) => each.row(prefixes))

  // These come first, since a mistyped or forgotten prefix can make the other lists look wrong.
  refuse_unused(prefixes, originals, inserts)
  refuse_unlisted(prefixes, originals)
  refuse_unlisted(prefixes, inserts)
  Case {
    originals,
    inserts,
    rescans: read_list("rescans.csv", read_file, (take each: ScanCells) => each.row(prefixes)),
    breaks: read_list("breaks.csv", read_file, (take each: BreakCells) => each.row(prefixes)),
    ranges: read_list("attachments.csv", read_file, (take each: RangeCells) => each.row(prefixes)),
    precedence: precedence.values(),
    marks: looked_up(
      read_list(
        "markings.csv",
        read_file,
        (take each: MarkCells) => each.row(prefixes),
        csv.RecordOptions { allow_missing: ["last"], trim_cells: true },
        (row, reader) => refuse_ignored_run(row.stamp, reader, prefixes),
      ),
      precedence,
    ),
    blackouts: read_list(
      "blackouts.csv",
      read_file,
      (take each: BlackoutCells) => each.row(prefixes),
    ),
    prefixes,
  }
}

fn read_prefixes<E>(
  read_file: fn(Str) -> Text fails E,
  has_file: fn(Str) -> Bool fails E,
) -> Prefixes {
  if not has_file("prefixes.csv") { return Prefixes([]) }
  Prefixes(read_list("prefixes.csv", read_file, (take row: PrefixRow) => row.prefix))
}

fn refuse_unused(prefixes: Prefixes, originals: [Scan], inserts: [Scan]) {
  var used = Set<Text>()
  for scan in originals { used.add(scan.stamp.place.prefix) }
  for scan in inserts { used.add(scan.stamp.place.prefix) }
  if prefixes.first_outside(used) is some(prefix) {
    fail Refusal { message: "prefixes.csv: no page has the prefix \"{prefix}\"" }
  }
}

// A forgotten volume would be read as one page with many suffixes, which can hide its gaps.
fn refuse_unlisted(prefixes: Prefixes, scans: [Scan]) {
  for scan in scans {
    volume = prefixes.volume_like(scan.stamp) else continue
    fail Refusal {
      message: "prefixes.csv: the prefix of {scan.stamp} isn't listed, "
        + "though \"{volume}\" is and only its numbers differ",
    }
  }
}

// Returns the markings by field and name, strongest first.
fn ranked(rows: [PrecedenceRow]) -> Map<(Text, Text), Marking> {
  claim if succeeds { is_precedence(result.values(), rows) }
  claim if succeeds {
    every key, marking in result { key.0 == marking.field and key.1 == marking.name }
  }

  var markings = Map<(Text, Text), Marking>()
  for rank, row in rows {
    invariant is_precedence(markings.entry_list().map(entry => entry.value), rows[..rank])
    invariant every key, marking in markings { key.0 == marking.field and key.1 == marking.name }

    key: (Text, Text) = (row.field, row.marking)
    if markings.has(key) {
      fail Refusal { message: "precedence.csv: {row.field} has \"{row.marking}\" twice" }
    }

    markings[key] = Marking { field: row.field, name: row.marking, meaning: row.means, rank }
  }

  markings
}

// A marking that the precedence lacks is refused, since it could be a misspelled confidential one.
fn looked_up(rows: [MarkRow], precedence: Map<(Text, Text), Marking>) -> List<Mark> {
  proved require every key, marking in precedence {
    key.0 == marking.field and key.1 == marking.name
  }

  claim if succeeds { are_marks(result, rows, precedence.values()) }

  rows.map(row => {
    marking = precedence.get((row.field, row.marking)) else fail Refusal {
      message: "markings.csv: {row.stamp} has {row.field} \"{row.marking}\", "
        + "which isn't in precedence.csv",
    }

    Mark { stamp: row.stamp, marking, last: row.last }
  })
}

pub fn read_list<C: csv.Csv + Owned, T: Owned, E>(
  name: Str,
  read_file: fn(Str) -> Text fails E,
  to_row: fn(take C) -> T fails Refusal,
  options: csv.RecordOptions = csv.RecordOptions { trim_cells: true },
  check_ignored: fn(T, csv.Reader) fails Refusal = allow_any,
) -> List<T> {
  // The list is all that was parsed, and a file that can't be parsed never passes for an empty one.
  claim if succeeds {
    any parse_rows<C, T>(_, _) returned rows { rows == result }
  }

  text = read_file(name)
  parse_rows<C, T>(text, to_row, options, check_ignored) catch e {
    fail Refusal { message: "{name}: {e}" }
  }
}

// Most lists may have anything in the columns that they ignore.
pub fn allow_any<T>(_row: T, _reader: csv.Reader) {}

spec fn is_one_line(cells: [Text]) -> Bool {
  every cell in cells { not cell.has('\n') and not cell.has('\r') }
}

fn parse_rows<C: csv.Csv + Owned, T: Owned>(
  text: Str,
  to_row: fn(take C) -> T fails Refusal,
  options: csv.RecordOptions,
  check_ignored: fn(T, csv.Reader) fails Refusal,
) -> List<T> {
  // No row is skipped: there's a record for each one that the reader finds, to the end of the text.
  claim if succeeds {
    last has_next_row returned false and result.size == has_next_row.calls.size - 1
  }

  // Nor is one hidden in the header, which read_header's claim covers.
  claim if succeeds { read_header returned _ }

  var reader = read_header(text)
  reader.rename_columns(name => trim_unseen(name).lower_ascii())

  // Without this, a lone row in a file with no header would be taken for the header, and lost.
  for column in csv.column_names<C>() {
    if not reader.names.has(column) and not options.allow_missing.has(column) {
      fail Refusal { message: "the header has no column {column}" }
    }
  }

  var rows = List<T>()
  while has_next_row(edit reader) {
    invariant rows.size == has_next_row.calls.size

    decoded = reader.decode<C>(options)
    row = to_row(decoded) catch e { fail Refusal { message: "{e}, on line {reader.line}" } }
    check_ignored(row, reader)
    rows.push(row)
  }

  rows
}

fn read_header(text: Str) -> csv.Reader {
  // No row is hidden inside the header.
  claim if succeeds { is_one_line(result.names) }

  reader = csv.named_reader(text, ',')
  refuse_line_breaks(reader.names, reader.line)
  reader
}

// A claim can count these calls, which leave out any that the library makes for the header.
fn has_next_row(edit reader: csv.Reader) -> Bool {
  claim if succeeds {
    csv.Reader.next.calls.size == 1 and last csv.Reader.next returned result
  }

  // No row is hidden inside another's cell.
  claim if succeeds and result { is_one_line(reader.row) }

  has_row = reader.next() catch e {
    // The reader stops where a stray quote is closed, but the mistake is where it was opened.
    refuse_line_breaks(reader.row, reader.line)
    fail e
  }

  refuse_line_breaks(reader.row, reader.line)
  has_row
}

// CSV allows them, but two stray quotes would then hide the rows in between. The first cell that
// has one starts on its row's first line.
fn refuse_line_breaks(cells: [Text], line: Size) {
  if cells.any(cell => cell.has('\n') or cell.has('\r')) {
    fail Refusal {
      message: "a cell has a line break in it, perhaps from a stray quote, on line {line}",
    }
  }
}
