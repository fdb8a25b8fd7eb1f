import ./helpers { run, scans }
import ./lists { Case }
import ./pages { current_pages }

const open = Marking { field: "Access", name: "Open", meaning: :cleared, rank: 0 }
const secret = Marking { field: "Access", name: "Secret", meaning: :confidential, rank: 1 }
const hot = Marking { field: "Issue", name: "Hot", meaning: :other, rank: 2 }

// A9.1 has a suffix but wasn't inserted, and A11 was inserted but has none.
fn pages_with(marking: Marking, marks: List<Mark>) -> Text {
  case = Case { originals: scans("A8 A9 A9.1 A10 A12 B9"), inserts: scans("A10.1 A11"), marks }
  current_pages(case)
    .filter(page => page.markings.has(marking))
    .map(page => page.stamp().text)
    .join(" ")
}

test "a run marks the pages from its first stamp to its last, and no others" {
  marking = each(open, secret, hot)
  expect pages_with(marking, [run("A9", "A10", marking)]) == "A9 A9.1 A10"
  expect pages_with(marking, [run("a08", "A009", marking)]) == "A8 A9"
  expect pages_with(marking, [run("A12", "A99", marking)]) == "A12"
  expect pages_with(marking, [run("A1", "A7", marking)]) == ""
}

test "a clearance only reaches an inserted page that its row names" {
  expect pages_with(open, [run("A10", "A12", open)]) == "A10 A12"
  expect pages_with(open, [run("A10.1", "A12", open)]) == "A10.1 A12"
  expect pages_with(open, [run("A10", "A11", open)]) == "A10 A11"
}

test "any other marking reaches inserted pages too" {
  marking = each(secret, hot)
  expect pages_with(marking, [run("A10", "A12", marking)]) == "A10 A10.1 A11 A12"
}

test "a run inside another doesn't cut it short, and still names its own ends" {
  expect pages_with(open, [run("A9", "A10.1", open), run("A8", "A12", open)])
    == "A8 A9 A9.1 A10 A10.1 A12"
}

test "another marking's row can't name an inserted page for a clearance" {
  expect pages_with(open, [run("A10", "A12", open), run("A10.1", "A11", hot)]) == "A10 A12"
}

test "however many runs pass over a page, it gets their marking once" {
  case = Case { originals: scans("A1 A2 A3"), marks: List.filled(9, run("A1", "A3", hot)) }
  expect current_pages(case)[1].markings == [hot]
}
