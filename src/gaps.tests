import ./helpers { holds, scan, scans, stamp, stamps }
import ./lists { Case, Range }
import ./remodeling { remodel }

fn gaps_in(pages: Str) -> List<Text> {
  remodel(Case { originals: scans(pages) }).gaps.map(gap => "{gap.first} {gap.last} {gap.count()}")
}

test "a gap is spelled like the page before it" {
  expect gaps_in("abc008 ABC12 ABC14") == ["abc009 abc011 3", "ABC13 ABC13 1"]
  expect gaps_in("A098 A098.001 A1002") == ["A099 A1001 903"]
}

test "a new prefix or a sparse suffix isn't a gap" {
  expect gaps_in("A5 A5.2 A5.7 A6 B9").is_empty()
}

test "a suffixed page doesn't stand in for its number" {
  expect gaps_in("A1 A2.1 A3") == ["A2 A2 1"]
}

test "the widest gap is counted exactly" {
  expect gaps_in("A0 A9223372036854775807.1 A9223372036854775807.2")
    == ["A1 A9223372036854775807 9223372036854775807"]
}

test "an insert fills a gap" {
  expect remodel(Case { originals: scans("A1 A3"), inserts: scans("A2") }).gaps.is_empty()
}

test "a gap inside a document holds it, and one between families holds nothing" {
  case = Case { originals: scans("A1 A3 A4 A7"), breaks: stamps("A1 A3") }
  expect remodel(case).gaps.map(gap => gap.inside) == [none, 1]
  expect holds(case) == ["A3: gap A5"]
}

test "pages that are numbered after a dot have gaps too" {
  pages = "VOL1.000123 VOL1.000124 VOL1.000130"
  expect gaps_in(pages) == ["VOL1.000125 VOL1.000129 5"]
  expect holds(Case { originals: scans(pages), breaks: stamps("VOL1.000123") })
    == ["VOL1.000123: gap VOL1.000125"]
}

type Fate = lost | kept | starts_document

test "a family has a held document exactly when its range has lost a page" (fates: List<Fate>) {
  var case = Case {
    originals: scans("A0"),
    breaks: stamps("A0"),
    ranges: [Range { first: stamp("A0"), last: stamp("A{fates.size}") }],
  }

  for at, fate in fates {
    if fate != :lost { case.originals.push(scan("A{at + 1}")) }
    if fate == :starts_document { case.breaks.push(stamp("A{at + 1}")) }
  }

  expect remodel(case).documents.any(document => document.is_held()) == fates.has(:lost)
}
