// Decides whether a page's blackout boxes can be trusted on its current image. Boxes are never
// moved or scaled, since a rescan may have been cropped or turned as well as resized.
import ./lists { Blackout, Scan }
import ./pages { Page }
import ./review { Concern, has_reason }

// True if any two of the page's scans differ in width or height.
pub spec fn was_resized(page: Page) -> Bool {
  any rescan in page.rescans {
    rescan.width != page.first_scan.width or rescan.height != page.first_scan.height
  }
}

// An insert may stand in for a lost page, whose size no list has.
pub spec fn has_original_size(page: Page) -> Bool { not page.is_inserted and not was_resized(page) }

pub spec fn has_box_off_page(page: Page) -> Bool {
  scan = page.rescans.last() else page.first_scan
  any box in page.blackouts {
    box.x + box.width > scan.width or box.y + box.height > scan.height
  }
}

pub fn blackout_concerns(page: Page) -> List<Concern> {
  claim result.any(concern => concern.reason == :resized)
    == (page.blackouts.size > 0 and was_resized(page))
  claim has_reason(result, :box_off_page) == has_box_off_page(page)
  claim has_reason(result, :boxes_on_insert) == (page.blackouts.size > 0 and page.is_inserted)
  claim every concern in result {
    concern.stamp == page.stamp() and concern.reason is :resized | :boxes_on_insert | :box_off_page
  }

  var concerns = List<Concern>()
  if page.blackouts.is_empty() { return concerns }
  current = page.current_scan()

  // Nothing says which scan a box was drawn on, so any of another size counts.
  scans = [page.first_scan] + page.rescans
  if scans.first_where(scan => not is_same_size(scan, current)) is some(earlier) {
    message = "has blackout boxes, and was rescanned from {size_of(earlier)} to {size_of(current)}"
    concerns.push(Concern { stamp: page.stamp(), reason: :resized, message })
  }

  if page.is_inserted {
    message = "inserted with blackout boxes that may be for another image"
    concerns.push(Concern { stamp: page.stamp(), reason: :boxes_on_insert, message })
  }

  if not page.blackouts.all(box => fits(box, current)) {
    message = "a blackout box runs off the page, which is {size_of(current)}"
    concerns.push(Concern { stamp: page.stamp(), reason: :box_off_page, message })
  }

  concerns
}

fn is_same_size(a: Scan, b: Scan) -> Bool { a.width == b.width and a.height == b.height }

fn size_of(scan: Scan) -> Text { "{scan.width}x{scan.height}" }

fn fits(box: Blackout, scan: Scan) -> Bool {
  box.x <= scan.width - box.width and box.y <= scan.height - box.height
}
