// The cells of each list that has stamps, and how they become a row. A stamp is read in this second
// step, since what it means depends on the case's prefixes.
import csv
import ./lists {
  Blackout, ImagePath, Label, Length, Offset, Range, Refusal, Scan, is_run, runs_forward,
}
import ./stamps { Prefixes, Spelling, Stamp }
import ./unseen { trim_unseen }

pub type ScanCells { stamp: Spelling, image: ImagePath, width: Length, height: Length }

pub ScanCells is csv.Csv

pub fn ScanCells.row(take self, prefixes: Prefixes) -> Scan {
  stamp = stamp_in("stamp", @stamp, prefixes)
  Scan { stamp, image: @image, width: @width, height: @height }
}

pub type BreakCells { stamp: Spelling }

pub BreakCells is csv.Csv

pub fn BreakCells.row(take self, prefixes: Prefixes) -> Stamp {
  stamp_in("stamp", @stamp, prefixes)
}

pub type RangeCells { first: Spelling, last: Spelling }

pub RangeCells is csv.Csv

pub fn RangeCells.row(take self, prefixes: Prefixes) -> Range {
  first = stamp_in("first", @first, prefixes)
  last = stamp_in("last", @last, prefixes)
  if not runs_forward(first, last) {
    fail Refusal { message: "a range has to run forward within one prefix" }
  }

  Range { first, last }
}

// A row of markings.csv, before its marking is looked up in the precedence.
pub data MarkRow { stamp: Stamp, field: Label, marking: Label, last: Stamp? = none }

pub type MarkCells { stamp: Spelling, field: Label, marking: Label, last: Spelling? }

pub MarkCells is csv.Csv

const mark_columns: List<Text> = csv.column_names<MarkCells>()

pub fn MarkCells.row(take self, prefixes: Prefixes) -> MarkRow {
  stamp = stamp_in("stamp", @stamp, prefixes)
  last = run_end(stamp, @last, prefixes)
  MarkRow { stamp, field: @field, marking: @marking, last }
}

// Returns none if the row marks just one page, which is then only named once.
fn run_end(first: Stamp, take cell: Spelling?, prefixes: Prefixes) -> Stamp? {
  last = stamp_in("last", try cell, prefixes)
  if last.place == first.place { return none }
  if not is_run(first, last) {
    fail Refusal { message: "a run has to go forward within one prefix" }
  }

  last
}

// With no column `last`, a run's end may be under another name. Ignoring it would leave the run's
// other pages unmarked.
pub fn refuse_ignored_run(first: Stamp, reader: csv.Reader, prefixes: Prefixes) {
  if reader.names.has("last") { return }
  for at, cell in reader.row {
    if mark_columns.has(reader.names[at]) { continue }
    spelling = Spelling.read(trim_unseen(cell)) else continue
    last = Stamp.read(spelling, prefixes) else continue
    if is_run(first, last) {
      fail Refusal {
        message: "the header has no column last, but {last} could end a run from {first}, "
          + "on line {reader.line}. If it does, name its column last. "
          + "If not, adding an empty last column keeps such cells ignored",
      }
    }
  }
}

pub type BlackoutCells {
  stamp: Spelling,
  x: Offset,
  y: Offset,
  width: Length,
  height: Length,
  label: Text?,
}

pub BlackoutCells is csv.Csv

pub fn BlackoutCells.row(take self, prefixes: Prefixes) -> Blackout {
  stamp = stamp_in("stamp", @stamp, prefixes)
  Blackout { stamp, x: @x, y: @y, width: @width, height: @height, label: @label }
}

fn stamp_in(column: Str, take spelling: Spelling, prefixes: Prefixes) -> Stamp {
  Stamp.read(spelling, prefixes) else fail Refusal { message: "{column}: {Spelling.misfit}" }
}
