// Why a document needs another look. One doubt passes through four types:
// - A Concern is a stamp, a reason and a message. While it's open, it's a row of review.csv.
// - A Finding is a Concern and the position of its document. A check that looks across the case
//   returns these, and `remodel` hands each concern to its document.
// - A Hold, in holds.stet, is all of a document's concerns with one stamp and one reason. If it can
//   be signed, it's a row of signoffs.csv, and lifting it closes all of those concerns.
// - An Offer, in memory.stet, is what remembered.json keeps of such a Hold. The next round only
//   accepts a sign-off for a hold that was offered.
// A HoldKey names the same hold in the sheet, in the memory and in the case as it is now.
import ./stamps { Stamp }

pub type Reason =
  | no_break          // It had to start, but no break says so.
  | unknown_page      // A list names a page in it or beside it, and there's no such page.
  | insert_at_break   // An inserted page could belong on either side of its edge.
  | split_by_insert   // A slotted-in page starts a document, which may be the rest of another.
  | gap               // Pages are missing inside it, or beside it in its family.
  | range_misfit      // An attachment range doesn't start or end where a document does.
  | ranges_overlap    // It's in two different attachment ranges.
  | unsettled_family  // Another document in its family has one of those two reasons.
  | disputed_page     // One page is marked both confidential and cleared.
  | partly_cleared    // Only some of its pages are cleared in a field, and nothing settles it.
  | resized           // A page with blackout boxes was replaced by one of another size.
  | boxes_on_insert   // An inserted page has blackout boxes, which may be a lost page's.
  | box_off_page      // A blackout box doesn't fit on its page.

// `stamp` is where to look, and needn't be a page that exists.
pub data Concern { stamp: Stamp, reason: Reason, message: Text }

// A concern about the document at this position in the case.
pub data Finding { document: Size, concern: Concern }

pub spec fn has_reason(concerns: [Concern], reason: Reason) -> Bool {
  any concern in concerns { concern.reason == reason }
}

pub spec fn is_found(findings: [Finding], document: Int, reason: Reason) -> Bool {
  any finding in findings {
    finding.document == document and finding.concern.reason == reason
  }
}

// Returns the concerns in stamped order, without repeats.
pub fn in_order(concerns: [Concern]) -> List<Concern> {
  claim every concern in concerns { result.has(concern) }
  claim every concern in result { concerns.has(concern) }

  // The key has every part of a concern, so that repeats end up side by side.
  var sorted = concerns.sorted_by(each => {
    (each.stamp.place, each.reason.name, each.message[..], each.stamp.text[..])
  })

  sorted.dedup()
  sorted
}
