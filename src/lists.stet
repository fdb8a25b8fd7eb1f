// The lists that a case is stored as, and how they're read from CSV.
import csv
import ./stamps { Stamp, fits_load_file }

// An Opticon file has no way to quote a comma.
pub type ImagePath = Text
  where not it.is_empty() and not it.has(',') and it.char_list().all(fits_load_file),
    "must be a path with no comma, thorn or control character"

pub type Length = Int where it >= 1

// One image of a page. Its width and height are in pixels.
pub data Scan { stamp: Stamp, image: ImagePath, width: Length, height: Length }

Scan is csv.Csv

data Break { stamp: Stamp }

Break is csv.Csv

// The pages of a parent and its attachments.
pub data Range { first: Stamp, last: Stamp }
  where first.place.prefix == last.place.prefix and first.place <= last.place,
    "a range has to run forward within one prefix"

Range is csv.Csv

pub data Case {
  originals: List<Scan> = [],
  inserts: List<Scan> = [],
  rescans: List<Scan> = [],  // oldest first
  breaks: List<Stamp> = [],  // the first page of each document
  ranges: List<Range> = [],
}

// A mistake in the lists that can't be settled, so nothing is exported.
pub data Refusal { message: Text }

pub Refusal is Shown {
  fn text(self) -> Text { @message }
}

// Every list has to be there. If one could be left out, a misnamed file would go unnoticed.
pub fn read_case<E>(read_file: fn(Str) -> Text fails E) -> Case {
  Case {
    originals: read_list<Scan, E>("pages.csv", read_file),
    inserts: read_list<Scan, E>("inserts.csv", read_file),
    rescans: read_list<Scan, E>("rescans.csv", read_file),
    breaks: read_list<Break, E>("breaks.csv", read_file).map(row => row.stamp),
    ranges: read_list<Range, E>("attachments.csv", read_file),
  }
}

fn read_list<T: csv.Csv + Owned, E>(name: Str, read_file: fn(Str) -> Text fails E) -> List<T> {
  text = read_file(name)
  parse_rows<T>(text) catch e { fail Refusal { message: "{name}: {e}" } }
}

fn parse_rows<T: csv.Csv + Owned>(text: Str) -> List<T> {
  var reader = csv.named_reader(text, ',')
  reader.rename_columns(name => name.trim().lower_ascii())

  // Without this, a lone row in a file with no header would be taken for the header, and lost.
  for column in csv.column_names<T>() {
    if not reader.names.has(column) {
      fail Refusal { message: "the header has no column {column}" }
    }
  }

  var rows = List<T>()
  while reader.next() {
    rows.push(reader.decode<T>(csv.RecordOptions { trim_cells: true }))
  }

  rows
}
