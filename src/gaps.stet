// Finds the numbers that a case's stamps skip.
import ./drafts { Draft }
import ./pages { Page }
import ./review { Concern, Finding }
import ./stamps { Place, Stamp }

pub data Gap {
  first: Stamp,
  last: Stamp,
  inside: Size?,  // the position of the document that has pages on both sides of it
}

pub fn Gap.count(self) -> Int { @last.place.number - @first.place.number + 1 }

// Returns the gaps in stamped order.
pub fn find_gaps(drafts: [Draft]) -> List<Gap> {
  var gaps = List<Gap>()
  for position, draft in drafts {
    if position > 0 and gap_between(drafts[position - 1].last(), draft.first(), none) is some(gap) {
      gaps.push(gap)
    }

    for at in 1..draft.pages.size {
      if gap_between(draft.pages[at - 1], draft.pages[at], position) is some(gap) { gaps.push(gap) }
    }
  }

  gaps
}

fn gap_between(earlier: Page, later: Page, inside: Size?) -> Gap? {
  (first, last) = try skipped_numbers(earlier.place(), later.place())
  Gap { first: earlier.stamp().with_number(first), last: earlier.stamp().with_number(last), inside }
}

// Returns the first and the last number that two neighboring pages skip. A12.1 doesn't stand in for
// A12. Suffixes themselves are often left sparse on purpose, so they make no gaps.
fn skipped_numbers(earlier: Place, later: Place) -> (Int, Int)? {
  if earlier.prefix != later.prefix { return none }
  last = if later.suffix > 0 { later.number } else { later.number - 1 }
  if earlier.number < last { (earlier.number + 1, last) } else { none }
}

// A document with a gap inside it may be incomplete, or may be two documents.
pub fn gap_findings(gaps: [Gap]) -> List<Finding> {
  gaps.filter_map(gap => {
    message = "{gap.count().with_noun("page is", "pages are")} missing from the document"
    Finding {
      document: try gap.inside,
      concern: Concern { stamp: gap.first, reason: :gap, message },
    }
  })
}
