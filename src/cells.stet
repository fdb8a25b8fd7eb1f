// The cells of each list that has stamps, and how they become a row. A stamp is read in this second
// step, since its own cell isn't always enough to say what it means.
import csv
import ./lists {
  Blackout, ImagePath, Label, Length, MarkRow, Offset, Range, Refusal, Scan, runs_forward,
}
import ./stamps { Spelling, Stamp }

pub type ScanCells { stamp: Spelling, image: ImagePath, width: Length, height: Length }

pub ScanCells is csv.Csv

pub fn ScanCells.row(take self) -> Scan {
  Scan { stamp: stamp_in("stamp", @stamp), image: @image, width: @width, height: @height }
}

pub type BreakCells { stamp: Spelling }

pub BreakCells is csv.Csv

pub fn BreakCells.row(take self) -> Stamp { stamp_in("stamp", @stamp) }

pub type RangeCells { first: Spelling, last: Spelling }

pub RangeCells is csv.Csv

pub fn RangeCells.row(take self) -> Range {
  first = stamp_in("first", @first)
  last = stamp_in("last", @last)
  if not runs_forward(first, last) {
    fail Refusal { message: "a range has to run forward within one prefix" }
  }

  Range { first, last }
}

pub type MarkCells { stamp: Spelling, field: Label, marking: Label }

pub MarkCells is csv.Csv

pub fn MarkCells.row(take self) -> MarkRow {
  MarkRow { stamp: stamp_in("stamp", @stamp), field: @field, marking: @marking }
}

pub type BlackoutCells {
  stamp: Spelling,
  x: Offset,
  y: Offset,
  width: Length,
  height: Length,
  label: Text?,
}

pub BlackoutCells is csv.Csv

pub fn BlackoutCells.row(take self) -> Blackout {
  stamp = stamp_in("stamp", @stamp)
  Blackout { stamp, x: @x, y: @y, width: @width, height: @height, label: @label }
}

fn stamp_in(column: Str, take spelling: Spelling) -> Stamp {
  Stamp.read(spelling) else fail Refusal { message: "{column}: {Spelling.misfit}" }
}
