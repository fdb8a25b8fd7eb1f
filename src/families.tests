import ./helpers { holds, scans, signed, stamp, stamps }
import ./lists { Case, Refusal }
import ./remodeling { remodel }

// Has the documents A1-2, A3, A4-5, A6 and A9. Takes ranges such as "A1-A3 A4-A6".
fn case_with(ranges: Str) -> Case {
  Case {
    originals: scans("A1 A2 A3 A4 A5 A6 A9"),
    breaks: stamps("A1 A3 A4 A6 A9"),
    ranges: ranges.words().map(text => {
      (first, last) = text.cut('-')
      Range { first: stamp(first), last: stamp(last else first) }
    }),
  }
}

// Shows each family's documents, as in "A1 A3 | A4".
fn family_outline(case: Case) -> Text {
  remodeled = remodel(case)
  names = remodeled.documents.map(document => document.first_stamp().text)
  remodeled.families.map(family => names[family.start..family.end].join(" ")).join(" | ")
}

test "ranges that fit the breaks make families, in any order and however often they're listed" {
  case = case_with("A4-A6 A1-A3 a01-a03 A9")
  expect family_outline(case) == "A1 A3 | A4 A6 | A9"
  expect holds(case).is_empty()
}

test "a range that starts or ends inside a document takes in all of it, and holds the family" {
  case = case_with("A2-A4")
  expect family_outline(case) == "A1 A3 A4 | A6 | A9"
  expect holds(case) == ["A1: range_misfit A2", "A3: unsettled_family A1", "A4: range_misfit A4"]
}

test "the page to look at is spelled as pages.csv has it" {
  expect holds(case_with("a02-a003 a3.0-a04"))
    == ["A1: range_misfit A2", "A3: ranges_overlap A3", "A4: range_misfit A4"]
}

test "ranges that share a document make one family" {
  case = case_with("A1-A3 A3-A5")
  expect family_outline(case) == "A1 A3 A4 | A6 | A9"
  expect holds(case)
    == ["A1: unsettled_family A3", "A3: ranges_overlap A3", "A4: unsettled_family A3"]
}

test "each document that two ranges share is held as an overlap" {
  expect holds(case_with("A1-A6 A3-A9")) == [
    "A1: unsettled_family A3",
    "A3: ranges_overlap A3",
    "A4: ranges_overlap A4",
    "A6: ranges_overlap A6",
    "A6: gap A7",
    "A9: unsettled_family A3",
    "A9: gap A7",
  ]
}

test "a range inside another doesn't end the family early" {
  expect family_outline(case_with("A1-A6 A3")) == "A1 A3 A4 A6 | A9"
}

test "a range that ends on a missing page keeps the documents that it has" {
  case = case_with("A4-A8")
  expect family_outline(case) == "A1 | A3 | A4 A6 | A9"
  expect holds(case) == ["A4: unsettled_family A6", "A6: range_misfit A8"]
}

test "a range with no pages holds its neighbors, or is refused if it has none" {
  expect family_outline(case_with("A7-A8")) == "A1 | A3 | A4 | A6 | A9"
  expect holds(case_with("A7-A8")) == ["A6: range_misfit A7", "A9: range_misfit A7"]
  expect holds(case_with("B1-B2")) fails Refusal {
    message: "attachments.csv: no page has the prefix of B1",
  }
}

test "a page that's inserted after a range's last page stays in the family" {
  case = Case { ..case_with("A6-A9"), inserts: scans("A9.1") }
  expect family_outline(case) == "A1 | A3 | A4 | A6 A9"
  expect holds(case) == ["A6: gap A7", "A9: gap A7"]
}

test "a range that ends early is held, even if the pages are numbered after a dot" {
  case = Case {
    originals: scans("VOL1.001 VOL1.002 VOL1.003"),
    breaks: stamps("VOL1.001 VOL1.002"),
    ranges: [Range { first: stamp("VOL1.001"), last: stamp("VOL1.002") }],
  }

  expect holds(case) == ["VOL1.001: unsettled_family VOL1.002", "VOL1.002: range_misfit VOL1.002"]
}

test "a family is unsettled by the range holds that are still open" {
  case = case_with("A2-A4")
  expect holds(case, signed(case, "A1,A2,range_misfit"))
    == ["A1: unsettled_family A4", "A3: unsettled_family A4", "A4: range_misfit A4"]
  expect holds(case, signed(case, "A1,A2,range_misfit A4,A4,range_misfit")).is_empty()
}
