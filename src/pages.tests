import ./helpers { scan, scans }

test "inserted pages are slotted in by their stamps" {
  pages = current_pages(Case { originals: scans("B1 A10 A9 A12"), inserts: scans("A11 A9.1") })
  expect pages.map(page => page.stamp().text).join(" ") == "A9 A9.1 A10 A11 A12 B1"
  expect pages.map(page => page.is_inserted) == [false, true, false, true, false, false]
}

test "the last rescan of a page is its current image" {
  pages = current_pages(Case {
    originals: [scan("A01", "first.tif"), scan("A02", "kept.tif")],
    inserts: [scan("A03", "inserted.tif")],
    rescans: [scan("A01", "second.tif"), scan("A03", "again.tif"), scan("a1", "third.tif")],
  })

  expect pages.map(page => "{page.stamp()} {page.current_scan().image}")
    == ["A01 third.tif", "A02 kept.tif", "A03 again.tif"]
}

test "two pages can't share a stamp" {
  message = "two pages are stamped A1: page.tif and page.tif. A replacement goes in rescans.csv"
  expect current_pages(Case { originals: scans("A1 A2 a01") }) fails Refusal { message }
  expect current_pages(Case { originals: scans("A1"), inserts: scans("A1") }) fails Refusal {
    message,
  }
}

test "a rescan has to replace a page" {
  case = Case { originals: scans("A2 A4"), rescans: scans(each("A1", "A3", "A5", "B2")) }
  expect current_pages(case) fails Refusal { .. }
}

table Joint  | text: Str {
  dot        | "."
  underscore | "_"
  dash       | "-"
  space      | " "
  letters    | "-R"
}

type Digit = Int where 1 <= it <= 3
type Additions = List<(Joint, Digit)> where it.size <= 3

// These stamps are padded alike, so stamped order is the order of their text.
test "a page is put in stamped order or refused, whatever is added to its stamp" (
  number: Digit,
  additions: Additions,
  is_inserted: Bool,
) {
  added = "ABC00{number}" + additions.map(((joint, digit)) => "{joint.text}0{digit}").join("")
  others = ["ABC001", "ABC003", "ABC004"].filter(text => text != added).map(text => scan(text))
  case = if is_inserted {
    Case { originals: others, inserts: [scan(added)] }
  } else {
    Case { originals: others + [scan(added)] }
  }

  if additions is [] | [(:dot, _)] {
    expect current_pages(case).map(page => page.stamp().text).is_sorted()
  } else {
    expect current_pages(case) fails Refusal { .. }
  }
}

test "a prefix may have a number in it, if it can't be taken for another page's stamp" {
  expect current_pages(Case { originals: scans("ABC002 ABC2-001 ABC2-002 V1_1 V2_1") }).size == 5
}
