// Builds cases for tests from a few words each.
import ./lists { Scan }
import ./stamps { Stamp }

pub fn stamp(text: Str) -> Stamp { Stamp.read(text) else panic("that's not a stamp") }

pub fn scan(text: Str, image: Str = "page.tif", width: Int = 100, height: Int = 200) -> Scan {
  Scan { stamp: stamp(text), image, width, height }
}

// Takes stamps with spaces between them.
pub fn scans(texts: Str) -> List<Scan> { texts.words().map(text => scan(text)) }
