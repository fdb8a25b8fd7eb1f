import ./helpers { holds, hot, open, run, scans, secret, signed, stamps }
import ./lists { Case }
import ./pages { current_pages }
import ./remodeling { remodel }

// A9.1 has a suffix but wasn't inserted, and A11 was inserted but has none.
fn pages_with(marking: Marking, marks: List<Mark>) -> Text {
  case = Case { originals: scans("A8 A9 A9.1 A10 A12 B9"), inserts: scans("A10.1 A11"), marks }
  current_pages(case)
    .filter(page => page.markings.has(marking))
    .map(page => page.stamp().text)
    .join(" ")
}

test "a run marks the pages from its first stamp to its last, and no others" {
  marking = each(open, secret, hot)
  expect pages_with(marking, [run("A9", "A10", marking)]) == "A9 A9.1 A10"
  expect pages_with(marking, [run("a08", "A009", marking)]) == "A8 A9"
  expect pages_with(marking, [run("A12", "A99", marking)]) == "A12"
  expect pages_with(marking, [run("A1", "A7", marking)]) == ""
}

test "a clearance only reaches an inserted page that its row names" {
  expect pages_with(open, [run("A10", "A12", open)]) == "A10 A12"
  expect pages_with(open, [run("A10.1", "A12", open)]) == "A10.1 A12"
  expect pages_with(open, [run("A10", "A11", open)]) == "A10 A11"
}

test "a run of a marking that isn't a clearance reaches inserted pages too" {
  marking = each(secret, hot)
  expect pages_with(marking, [run("A10", "A12", marking)]) == "A10 A10.1 A11 A12"
}

test "a run inside another doesn't cut it short, and still names its own ends" {
  expect pages_with(open, [run("A9", "A10.1", open), run("A8", "A12", open)])
    == "A8 A9 A9.1 A10 A10.1 A12"
}

test "another marking's row can't name an inserted page for a clearance" {
  expect pages_with(open, [run("A10", "A12", open), run("A10.1", "A11", hot)]) == "A10 A12"
}

test "however many runs pass over a page, it gets their marking once" {
  case = Case { originals: scans("A1 A2 A3"), marks: List.filled(9, run("A1", "A3", hot)) }
  expect current_pages(case)[1].markings == [hot]
}

// Has the documents A1 to A2 and A6 to A7.
fn with_lost_pages(marks: List<Mark>) -> Case {
  Case { originals: scans("A1 A2 A6 A7"), breaks: stamps("A1 A6"), marks }
}

test "a missing page at either end of a run holds the documents around it" {
  expect holds(with_lost_pages([run("A1", "A3", open)]))
    == ["A1: unknown_page A3", "A6: unknown_page A3"]
  expect holds(with_lost_pages([run("A0", "A8", open)]))
    == ["A1: unknown_page A0", "A6: unknown_page A8"]
}

test "a missing page between a run's ends holds nothing" {
  expect holds(with_lost_pages([run("A1", "A7", each(open, secret))])).is_empty()
}

test "nobody can sign for a missing page that a confidential run reaches" {
  (first, last) = each(("A4", "A5"), ("A1", "A4"), ("A1", "A7"))
  case = Case { ..with_lost_pages([run(first, last, secret)]), breaks: stamps("A1 A4") }
  for document in remodel(case).documents {
    expect document.holds.size > 0 and document.holds.all(hold => not hold.can_be_signed)
  }
}

test "a sign-off for a missing page lapses only if a run changes that page's markings" {
  case = Case { ..with_lost_pages([run("A1", "A7", hot)]), breaks: stamps("A1 A4") }
  earlier = signed(case, "A1,A4,unknown_page A6,A4,unknown_page")
  expect holds(Case { ..case, marks: [run("A2", "A4", hot)] }, earlier).is_empty()
  expect holds(Case { ..case, marks: [run("A1", "A2", hot)] }, earlier).size == 2
  expect holds(Case { ..case, marks: case.marks + [run("A1", "A7", open)] }, earlier).size == 2
}
