import ./documents { remodel }
import ./helpers { holds, scan, scans, signed, stamp, stamps }
import ./lists { Case, Mark, Marking, Range }

const hot = Marking { field: "Issue", name: "Hot", meaning: :other, rank: 0 }

fn box_on(page: Str, x: Int = 1, label: Text? = none) -> Blackout {
  Blackout { stamp: stamp(page), x, y: 2, width: 3, height: 4, label }
}

// A1 to A3 is the parent of A4 to A5, and has lost a page that has a marking and a box.
fn base() -> Case {
  Case {
    originals: scans("A1 A3 A4 A5 A6"),
    breaks: stamps("A1 A4 A6"),
    ranges: [Range { first: stamp("A1"), last: stamp("A5") }],
    marks: [Mark { stamp: stamp("A2"), marking: hot }],
    blackouts: [box_on("A2"), box_on("A3"), box_on("A3", x: 9)],
  }
}

// Signs both holds of the base case, and then shows how they stand in this one.
fn standings(case: Case) -> Text {
  earlier = signed(base(), "A1,A2,gap A1,A2,unknown_page")
  remodel(case, earlier).documents
    .flat_map(document => document.holds)
    .filter_map(hold => match hold.standing {
      :unsigned => none
      :signed(_) => "{hold.reason.name} signed"
      :lapsed(_) => "{hold.reason.name} lapsed"
    })
    .join(", ")
}

test "a sign-off lifts only the hold that it names" {
  expect holds(base(), signed(base(), "A1,A2,unknown_page")) == ["A1: gap A2"]
  expect holds(base(), signed(base(), "A1,A2,unknown_page A1,A2,gap")).is_empty()
}

test "a sign-off outlasts any other change" {
  var case = base()
  match each(0..8) {
    0 => case.originals = scans("a06 a05 a04 a03 a01.0")
    1 => case.blackouts.reverse()
    2 => case.blackouts.append(base().blackouts)
    3 => case.marks.push(Mark { stamp: stamp("A1"), marking: hot })
    4 => case.marks[0].marking.rank = 7
    5 => case.rescans = [scan("A1", "other.tif"), scan("A1"), scan("A4", "other.tif")]
    6 => case.blackouts.push(box_on("A4"))
    else => case.inserts = scans("A0.5 A6.1 B1")
  }

  expect standings(case) == "gap signed, unknown_page signed"
}

test "it lapses if the family's pages change, or the look of its document's own" {
  var case = base()
  match each(0..11) {
    0 => case.inserts = scans("A4.1")
    1 => case.originals = scans("A1 A3 A4 A6")
    2 => case.breaks.push(stamp("A5"))
    3 => case.ranges.clear()
    4 => case.ranges[0].last = stamp("A6")
    5 => case.rescans = [scan("A1", "other.tif")]
    6 => case.rescans = [scan("A1", width: 101)]
    7 => case.rescans = [scan("A1", height: 201)]
    8 => case.blackouts[1].label = "Name"
    9 => case.originals = scans("A1 A3 A4 A4.1 A6")
    else => case.blackouts[1].stamp = stamp("A1")
  }

  expect standings(case) == "gap lapsed, unknown_page lapsed"
}

test "one for a missing page also lapses if that page's markings or boxes change" {
  var case = base()
  match each(0..4) {
    0 => case.marks.clear()
    1 => case.marks[0].marking.field = "Topic"
    2 => case.marks[0].marking.meaning = :confidential
    else => case.blackouts[0].label = "Name"
  }

  expect standings(case) == "gap signed, unknown_page lapsed"
}

test "it's dropped if its hold has gone" {
  expect standings(Case { ..base(), inserts: scans("A2") }) == ""
  expect standings(Case { ..base(), inserts: scans("A0"), breaks: stamps("A0 A4 A6") }) == ""
  expect standings(Case {}) == ""
}

test "a gap can be signed though its stamp, by itself, would have another prefix" {
  case = Case { originals: scans("A1.5.1 A1.7.1"), breaks: stamps("A1.5.1") }
  expect holds(case) == ["A1.5.1: gap A1.6"]
  expect holds(case, signed(case, "A1.5.1,A1.6,gap")).is_empty()
}
