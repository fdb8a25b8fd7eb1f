import ./helpers { box_on, holds, hot, scan, scans, secret, signed, stamp, stamps }
import ./lists { Mark, Range }
import ./remodeling { remodel }
import ./signoffs { Earlier }

// A1 to A3 is the parent of A4 to A5, and has lost a page that has a marking and a box.
fn base() -> Case {
  Case {
    originals: scans("A1 A3 A4 A5 A6"),
    breaks: stamps("A1 A4 A6"),
    ranges: [Range { first: stamp("A1"), last: stamp("A5") }],
    marks: [Mark { stamp: stamp("A2"), marking: hot }],
    blackouts: [box_on("A2"), box_on("A3"), box_on("A3", x: 9)],
  }
}

// Shows how some sign-offs stand in this case. By default, they're of both holds of the base case.
fn standings(
  case: Case,
  earlier: Earlier = signed(base(), "A1,A2,gap A1,A2,unknown_page"),
) -> Text {
  remodel(case, earlier).documents
    .flat_map(document => document.holds)
    .filter_map(hold => match hold.standing {
      :unsigned => none
      :signed(_) => "{hold.reason.name} signed"
      :lapsed(_) => "{hold.reason.name} lapsed"
    })
    .join(", ")
}

test "a sign-off lifts only the hold that it names" {
  expect holds(base(), signed(base(), "A1,A2,unknown_page")) == ["A1: gap A2"]
  expect holds(base(), signed(base(), "A1,A2,unknown_page A1,A2,gap")).is_empty()
}

test "a sign-off outlasts changes to spelling, order, markings and other documents" {
  var case = base()
  match each(0..8) {
    0 => case.originals = scans("a06 a05 a04 a03 a01.0")
    1 => case.blackouts.reverse()
    2 => case.blackouts.append(base().blackouts)
    3 => case.marks.push(Mark { stamp: stamp("A1"), marking: hot })
    4 => case.marks[0].marking.rank = 7
    5 => case.rescans = [scan("A1", "other.tif"), scan("A1"), scan("A4", "other.tif")]
    6 => case.blackouts.push(box_on("A4"))
    else => case.inserts = scans("A0.5 A6.1 B1")
  }

  expect standings(case) == "gap signed, unknown_page signed"
}

test "a sign-off lapses if the family's pages change, or the look of its document's own" {
  var case = base()
  match each(0..11) {
    0 => case.inserts = scans("A4.1")
    1 => case.originals = scans("A1 A3 A4 A6")
    2 => case.breaks.push(stamp("A5"))
    3 => case.ranges.clear()
    4 => case.ranges[0].last = stamp("A6")
    5 => case.rescans = [scan("A1", "other.tif")]
    6 => case.rescans = [scan("A1", width: 101)]
    7 => case.rescans = [scan("A1", height: 201)]
    8 => case.blackouts[1].label = "Name"
    9 => case.originals = scans("A1 A3 A4 A4.1 A6")
    else => case.blackouts[1].stamp = stamp("A1")
  }

  expect standings(case) == "gap lapsed, unknown_page lapsed"
}

test "a sign-off for a missing page lapses if that page's markings or boxes change" {
  var case = base()
  match each(0..4) {
    0 => case.marks.clear()
    1 => case.marks[0].marking.field = "Topic"
    2 => case.marks[0].marking.meaning = :confidential
    else => case.blackouts[0].label = "Name"
  }

  expect standings(case) == "gap signed, unknown_page lapsed"
}

test "a sign-off is dropped if its hold has gone" {
  expect standings(Case { ..base(), inserts: scans("A2") }) == ""
  expect standings(Case { ..base(), inserts: scans("A0"), breaks: stamps("A0 A4 A6") }) == ""
  expect standings(Case {}) == ""
}

test "a gap can be signed though its stamp, by itself, would have another prefix" {
  case = Case { originals: scans("A1.5.1 A1.7.1"), breaks: stamps("A1.5.1") }
  expect holds(case) == ["A1.5.1: gap A1.6"]
  expect holds(case, signed(case, "A1.5.1,A1.6,gap")).is_empty()
}

// One side of a doubtful break, in the case below: its hold, and a page on the other side.
table Side     | hold: Str                   | other_page: Str {
  before_break | "A1,A2.5,insert_at_break"   | "A3"
  after_break  | "A3,A2.5,insert_at_break"   | "A1"
  before_split | "B1,B2.5,split_by_insert"   | "B3"
  after_split  | "B2.5,B2.5,split_by_insert" | "B1"
}

// The insert B2.3 is a document of its own, between the two halves of the split.
fn doubtful() -> Case {
  Case {
    originals: scans("A1 A2 A3 A4 B1 B2 B3 B4"),
    inserts: scans("A2.5 B2.3 B2.5"),
    breaks: stamps("A1 A3 B1 B2.3 B2.5"),
  }
}

test "a sign-off at a doubtful break lapses if the other side changes or turns confidential" {
  side = each(Side.all)
  var case = doubtful()
  match each(0..6) {
    0 => case.rescans = [scan(side.other_page, "other.tif")]
    1 => case.rescans = [scan(side.other_page, width: 101)]
    2 => case.rescans = [scan(side.other_page, height: 201)]
    3 => case.inserts.push(scan("{side.other_page}.1"))
    4 => case.originals.retain(each => each.stamp != stamp(side.other_page))
    else => case.marks.push(Mark { stamp: stamp(side.other_page), marking: secret })
  }

  expect standings(case, signed(doubtful(), side.hold)).ends_with(" lapsed")
}

test "a sign-off outlasts the other side's boxes, other markings and having been confidential" {
  side = each(Side.all)
  mark = Mark { stamp: stamp(side.other_page), marking: secret }
  var before = doubtful(), case = doubtful()
  match each(0..5) {
    0 => case.blackouts = [box_on(side.other_page)]
    1 => case.marks = [Mark { ..mark, marking: hot }]
    2 => (before.marks, case.marks) = ([mark], [mark])
    3 => before.marks = [mark]
    else => case.rescans = [scan("B2.3", "other.tif")]
  }

  expect standings(case, signed(before, side.hold)).ends_with(" signed")
}

test "a sign-off lapses if another document takes the other side's place, though none changed" {
  case = Case { originals: scans("A1 A2 A3"), inserts: scans("A1.5"), breaks: stamps("A1 A2") }
  between = Case { ..case, inserts: scans("A1.5 A1.7"), breaks: stamps("A1 A1.7 A2") }
  hold = "A1,A1.5,insert_at_break"
  expect standings(between, signed(case, hold)) == "insert_at_break lapsed"
  expect standings(case, signed(between, hold)) == "insert_at_break lapsed"
}
