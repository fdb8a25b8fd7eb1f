import ./helpers { box_on, holds, scan, scans, stamps }
import ./lists { Case }
import ./remodeling { remodel }

// Has the documents A1 and A2, whose pages are 100 by 200.
fn case_with(blackouts: [Blackout], rescans: [Scan] = []) -> Case {
  Case { originals: scans("A1 A2"), breaks: stamps("A1 A2"), blackouts, rescans }
}

test "a rescan of the same size inherits its boxes" {
  case = case_with([box_on("A1")], [scan("A1", "again.tif")])
  expect remodel(case).documents[0].pages[0].blackouts == [box_on("A1")]
  expect holds(case).is_empty()
}

test "a rescan of another size keeps its boxes, and is held" {
  (width, height) = each((101, 200), (100, 199), (200, 100), (200, 400))
  case = case_with([box_on("A1")], [scan("A1", "again.tif", width, height)])
  expect remodel(case).documents[0].pages[0].blackouts == [box_on("A1")]
  expect holds(case) == ["A1: resized A1"]
}

test "a resized page with no boxes isn't held" {
  expect holds(case_with([box_on("A1")], [scan("A2", width: 300)])).is_empty()
}

test "a page that's rescanned back to its first size is still held" {
  expect holds(case_with([box_on("A1")], [scan("A1", width: 300), scan("A1")]))
    == ["A1: resized A1"]
}

test "an inserted page with boxes that's resized is held for both reasons" {
  case = Case { ..case_with([box_on("A3")], [scan("A3", width: 300)]), inserts: scans("A3") }
  expect holds(case) == ["A2: boxes_on_insert A3", "A2: resized A3"]
}

test "each inserted page that has boxes gets one row, whatever its size" {
  boxes = "A2 A2.1 A2.1 A4".words().map(page => box_on(page))
  expect holds(Case { ..case_with(boxes), inserts: scans("A2.1 A3 A4") })
    == ["A2: boxes_on_insert A2.1", "A2: boxes_on_insert A4"]
}

test "a box may touch the page's edge, but not cross it" {
  expect holds(case_with([box_on("A1", 80, 170)])).is_empty()
  (x, y) = each((81, 170), (80, 171), (Int.max_value(), Int.max_value()))
  expect holds(case_with([box_on("A1", x, y)])) == ["A1: box_off_page A1"]
}

test "a box on a missing page holds the documents around it" {
  expect holds(case_with([box_on("A1.5")])) == ["A1: unknown_page A1.5", "A2: unknown_page A1.5"]
}
