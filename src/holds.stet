// A hold is a document, a stamp and a reason. It's what a reviewer signs off.
import ./missing { MissingPages }
import ./review { Concern, Reason }
import ./stamps { Place, Stamp }

// All of a document's concerns that have one stamp and one reason.
pub data Hold { stamp: Stamp, reason: Reason, details: List<Text>, can_be_signed: Bool }

// Names a hold, however its stamps are spelled. `document` is the place of its first page.
pub data HoldKey { document: Place, stamp: Place, reason: Reason }

pub data Signature { by: Text, note: Text }

pub fn can_sign(place: Place, reason: Reason, missing: MissingPages) -> Bool {
  match reason {
    :unsettled_family => false
    :unknown_page => missing.get(place) is some(page) and not page.is_confidential
    else => true
  }
}

// Takes a document's concerns as review.in_order leaves them, with those of one hold side by side.
pub fn gather(concerns: [Concern], missing: MissingPages) -> List<Hold> {
  var holds = List<Hold>()
  for concern in concerns {
    (place, reason) = (concern.stamp.place, concern.reason)
    if edit holds.last() is some(hold) and hold.stamp.place == place and hold.reason == reason {
      if hold.details.last() != concern.message { hold.details.push(concern.message) }
      continue
    }

    holds.push(Hold {
      stamp: concern.stamp,
      reason,
      details: [concern.message],
      can_be_signed: can_sign(place, reason, missing),
    })
  }

  holds
}
