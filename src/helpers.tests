// Builds cases for tests from a few words each.
import json
import ./lists { Blackout, Case, Mark, Marking, Scan }
import ./memory { memory_name }
import ./remembering { remember }
import ./remodeling { remodel }
import ./signoffs { Earlier, read_earlier }
import ./stamps { Prefix, Prefixes, Spelling, Stamp }

pub const open = Marking { field: "Access", name: "Open", meaning: :cleared, rank: 0 }
pub const secret = Marking { field: "Access", name: "Secret", meaning: :confidential, rank: 1 }
pub const hot = Marking { field: "Issue", name: "Hot", meaning: :other, rank: 2 }

pub fn read_stamp(text: Str, listed: [Prefix] = []) -> Stamp? {
  Stamp.read(try Spelling.read(text), Prefixes(listed))
}

pub fn stamp(text: Str) -> Stamp { read_stamp(text) else panic("that's not a stamp") }

pub fn scan(text: Str, image: Str = "page.tif", width: Int = 100, height: Int = 200) -> Scan {
  Scan { stamp: stamp(text), image, width, height }
}

pub fn run(first: Str, last: Str, marking: Marking) -> Mark {
  Mark { stamp: stamp(first), marking, last: stamp(last) }
}

pub fn box_on(page: Str, x: Int = 10, y: Int = 10) -> Blackout {
  Blackout { stamp: stamp(page), x, y, width: 20, height: 30, label: none }
}

// Takes stamps with spaces between them.
pub fn stamps(texts: Str) -> List<Stamp> { texts.words().map(text => stamp(text)) }

pub fn scans(texts: Str) -> List<Scan> { texts.words().map(text => scan(text)) }

// Shows the case's documents, as in "A1 A2 | A3".
pub fn outline(case: Case) -> Text {
  remodel(case).documents
    .map(document => document.pages.map(page => page.stamp().text).join(" "))
    .join(" | ")
}

// Shows each concern after its document, as in "A1: no_break A1".
pub fn holds(case: Case, earlier: Earlier = Earlier {}) -> List<Text> {
  remodel(case, earlier).documents.flat_map(document => document.concerns.map(concern => {
    "{document.first_stamp()}: {concern.reason.name} {concern.stamp}"
  }))
}

// Exports the case, and has Ann sign some holds, such as "A1,A2,gap A4,A4,resized".
pub fn signed(case: Case, rows: Str) -> Earlier {
  memory = json.encode(remember(remodel(case)))
  sheet = "document,stamp,reason,by\n" + rows.words().map(row => "{row},Ann\n").join("")
  read_earlier(name => if name == memory_name { memory } else { sheet }, case.prefixes)
}
