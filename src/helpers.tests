// Builds cases for tests from a few words each.
import ./documents { remodel }
import ./lists { Case, Scan }
import ./stamps { Prefix, Prefixes, Spelling, Stamp }

pub fn read_stamp(text: Str, listed: [Prefix] = []) -> Stamp? {
  Stamp.read(try Spelling.read(text), Prefixes(listed))
}

pub fn stamp(text: Str) -> Stamp { read_stamp(text) else panic("that's not a stamp") }

pub fn scan(text: Str, image: Str = "page.tif", width: Int = 100, height: Int = 200) -> Scan {
  Scan { stamp: stamp(text), image, width, height }
}

// Takes stamps with spaces between them.
pub fn stamps(texts: Str) -> List<Stamp> { texts.words().map(text => stamp(text)) }

pub fn scans(texts: Str) -> List<Scan> { texts.words().map(text => scan(text)) }

// Shows the case's documents, as in "A1 A2 | A3".
pub fn outline(case: Case) -> Text {
  remodel(case).documents
    .map(document => document.pages.map(page => page.stamp().text).join(" "))
    .join(" | ")
}

// Shows each concern after its document, as in "A1: no_break A1".
pub fn holds(case: Case) -> List<Text> {
  remodel(case).documents.flat_map(document => document.concerns.map(concern => {
    "{document.first_stamp()}: {concern.reason.name} {concern.stamp}"
  }))
}
