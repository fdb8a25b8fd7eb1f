// What an export saves about how its documents stood. remembering.stet builds it, and lapses.stet
// uses it to tell whether a sign-off still counts.
import json { Json }
import ./holds { HoldKey }
import ./looks { Look }
import ./missing { MissingPage }
import ./review { Reason }
import ./stamps { Place, Prefixes, Spelling }

pub const memory_name = "remembered.json"

// Has only the families that have a hold to sign. Stamps are kept as they were spelled, since the
// case's prefixes may change.
pub data Memory { families: List<SeenFamily> }

pub Memory is Json { is_saved = true }

pub data SeenFamily { documents: List<SeenDocument> } where documents.size > 0

pub data SeenDocument {
  pages: List<SeenPage>,
  offers: List<Offer>,
  is_confidential: Bool? = none,  // Older exports don't say.
} where pages.size > 0

pub data SeenPage { stamp: Spelling, look: Look }

// A hold that the export's sheet had. Only one for unknown_page has `missing`.
pub data Offer { stamp: Spelling, reason: Reason, missing: MissingPage? }

pub fn Offer.key(self, document: Place) -> HoldKey? {
  HoldKey { document, stamp: try @stamp.place_beside(document), reason: @reason }
}

// The holds that an export offered, each with its document as it stood then.
pub type Offered = Map<HoldKey, read SeenDocument>

// True if the hold was this document's, and was offered.
pub spec fn had_hold(seen: SeenDocument, key: HoldKey, prefixes: Prefixes) -> Bool {
  seen.pages[0].stamp.place(prefixes) == key.document and any offer in seen.offers {
    offer.reason == key.reason and offer.stamp.place_beside(key.document) == key.stamp
  }
}

pub spec fn were_offered(offered: Offered, memory: Memory, prefixes: Prefixes) -> Bool {
  every key, seen in offered {
    had_hold(seen, key, prefixes) and any family in memory.families {
      any document in family.documents { identical(document, seen) }
    }
  }
}

// Returns the holds that have the wanted reasons.
pub fn Memory.offered(self, prefixes: Prefixes, is_wanted: fn(Reason) -> Bool) -> Offered {
  claim were_offered(result, self, prefixes)

  var offered = Map<HoldKey, read SeenDocument>()
  for family in @families {
    for document in family.documents {
      if not document.offers.any(offer => is_wanted(offer.reason)) { continue }
      first = document.pages[0].stamp.place(prefixes) else continue
      for offer in document.offers {
        if not is_wanted(offer.reason) { continue }
        key = offer.key(first) else continue
        offered[key] = document
      }
    }
  }

  offered
}
