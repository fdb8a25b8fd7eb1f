// What a case's lists say, once they're read. reading.stet reads them.
import ./stamps { Prefixes, Stamp, fits_load_file }

// An Opticon file has no way to quote a comma.
pub type ImagePath = Text
  where not it.is_empty() and not it.has(',') and it.char_list().all(fits_load_file),
    "must be a path with no comma, thorn or control character"

pub type Length = Int where it >= 1

// One image of a page. Its width and height are in pixels.
pub data Scan { stamp: Stamp, image: ImagePath, width: Length, height: Length }

// The pages of a parent and its attachments.
pub data Range { first: Stamp, last: Stamp } where runs_forward(first, last)

pub fn runs_forward(first: Stamp, last: Stamp) -> Bool {
  first.place.prefix == last.place.prefix and first.place <= last.place
}

pub type Label = Text
  where not it.is_empty() and it.char_list().all(fits_load_file),
    "must be a name with no thorn or control character"

pub type Meaning = confidential | cleared | other

// A value that a field can take. `rank` is its position in the precedence, so lower is stronger.
pub data Marking { field: Label, name: Label, meaning: Meaning, rank: Size }

// A marking that a reviewer put on a page, or on the run of pages from `stamp` to a later `last`.
pub data Mark { stamp: Stamp, marking: Marking, last: Stamp? = none }
  where last is not some(end) or is_run(stamp, end)

pub fn is_run(first: Stamp, last: Stamp) -> Bool {
  runs_forward(first, last) and first.place != last.place
}

pub type Offset = Int where it >= 0

// A box that hides part of a page, in pixels from the top left corner.
pub data Blackout {
  stamp: Stamp,
  x: Offset,
  y: Offset,
  width: Length,
  height: Length,
  label: Text?,
}

pub data Case {
  originals: List<Scan> = [],
  inserts: List<Scan> = [],
  rescans: List<Scan> = [],  // oldest first
  breaks: List<Stamp> = [],  // the first page of each document
  ranges: List<Range> = [],
  precedence: List<Marking> = [],
  marks: List<Mark> = [],
  blackouts: List<Blackout> = [],
  prefixes: Prefixes = Prefixes([]),
}

// A mistake in the lists that can't be settled, so nothing is exported.
pub data Refusal { message: Text }

pub Refusal is Shown {
  fn text(self) -> Text { @message }
}
