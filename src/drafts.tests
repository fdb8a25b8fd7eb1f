import ./helpers { holds, outline, scan, scans, stamp, stamps }
import ./lists { Case }
import ./remodeling { remodel }

fn case_of(pages: Str, breaks: Str, inserts: Str = "") -> Case {
  Case { originals: scans(pages), breaks: stamps(breaks), inserts: scans(inserts) }
}

test "breaks start documents, in any order and however often they're listed" {
  case = case_of("A1 A2 A3 A4 A5", breaks: "A4 A1 a03 A4")
  expect outline(case) == "A1 A2 | A3 | A4 A5"
  expect holds(case).is_empty()
}

test "a case with no pages has no documents" { expect outline(Case {}) == "" }

test "each prefix starts a document, which is held if it has no break" {
  case = case_of("A1 A2 B1 B2 C1", breaks: "A2 C1")
  expect outline(case) == "A1 | A2 | B1 B2 | C1"
  expect holds(case) == ["A1: no_break A1", "B1: no_break B1"]
}

test "a break on a missing page moves to the next page, and holds both sides" {
  case = case_of("A1 A2 A4 A5", breaks: "A1 A3 A3 A5")
  expect outline(case) == "A1 A2 | A4 | A5"
  expect holds(case) == ["A1: unknown_page A3", "A4: unknown_page A3"]
}

test "a repeated row is listed once, even with another spelling in between" {
  expect holds(case_of("A1", breaks: "A1 A3 a03 A3"))
    == ["A1: unknown_page A3", "A1: unknown_page a03"]
}

test "a break past the end of its prefix holds only that prefix's last document" {
  expect holds(case_of("A1 A2 B1", breaks: "A1 A2 A9 B1 B9"))
    == ["A2: unknown_page A9", "B1: unknown_page B9"]
}

test "a break with a prefix that no page has is refused" {
  expect outline(case_of(each("", "A1 C1"), breaks: "B1")) fails Refusal {
    message: "breaks.csv: no page has the prefix of B1",
  }
}

test "an insert joins the document around it, or starts its own at a break" {
  case = case_of("A1 A2 A3", breaks: "A1 A2.1 A3", inserts: "A1.1 A2.1 A2.2 A3.1")
  expect outline(case) == "A1 A1.1 A2 | A2.1 A2.2 | A3 A3.1"
  expect holds(case).is_empty()
}

test "an insert just before a break holds the documents on both sides" {
  case = case_of("A1 A2 A3", breaks: "A1 A2 A3", inserts: "A1.1")
  expect outline(case) == "A1 A1.1 | A2 | A3"
  expect holds(case) == ["A1: insert_at_break A1.1", "A2: insert_at_break A1.1"]
}

// B1.1 takes no other page with it, B3 has no suffix, and no page comes before C0.1.
test "a slotted-in page that splits a document holds both parts, and no insert in between" {
  case = case_of(
    "A1 A2 B1 B2 B4 C1",
    breaks: "A1 A1.1 A1.2 B1 B1.1 B2 B3 C0.1",
    inserts: "A1.1 A1.2 B1.1 B3 C0.1",
  )

  expect outline(case) == "A1 | A1.1 | A1.2 A2 | B1 | B1.1 | B2 | B3 B4 | C0.1 C1"
  expect holds(case) == ["A1: split_by_insert A1.2", "A1.2: split_by_insert A1.2"]
}

test "an original page with a suffix isn't slotted in" {
  expect holds(case_of("A1 A1.1 A2", breaks: "A1 A1.1")).is_empty()
  expect holds(case_of("A1 A1.1 A1.3", breaks: "A1 A1.1 A1.2", inserts: "A1.2"))
    == ["A1.1: split_by_insert A1.2", "A1.2: split_by_insert A1.2"]
}

type Number = Int where 0 <= it <= 4
type Suffix = Int where 1 <= it <= 3

test "however pages are slotted in, a document keeps all its pages or each part of it is held" (
  breaks: List<Number>,
  inserts: Map<(Number, Suffix), Bool>,
) {
  var case = case_of("A0 A1 A2 A3 A4", breaks: "A0")
  for number in breaks { case.breaks.push(stamp("A{number}")) }
  wholes = remodel(case).documents.map(document => document.pages)

  for (number, suffix), has_break in inserts {
    case.inserts.push(scan("A{number}.{suffix}"))
    if has_break { case.breaks.push(stamp("A{number}.{suffix}")) }
  }

  for document in remodel(case).documents {
    originals = document.pages.filter(page => not page.is_inserted)
    is_part = not originals.is_empty() and not wholes.has(originals)
    expect document.concerns.any(concern => concern.reason == :split_by_insert) == is_part
  }
}
