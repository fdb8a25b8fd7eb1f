// What the claims on `remodel` mean. Only claims use this.
import ./documents { Document }
import ./drafts { Draft }
import ./families { Span }
import ./holds { Hold, HoldKey, is_signed }
import ./lapses { is_as_seen, is_other_side_as_seen }
import ./lists { Case, Marking }
import ./missing { is_marked_confidential }
import ./pages { Page }
import ./signoffs { Earlier }
import ./stamps { Stamp }

// The documents as they were cut, for the claims that only look at their pages.
pub spec fn drafts_of(documents: [Document]) -> [Draft] {
  documents.map(document => Draft { pages: document.pages })
}

// True if a document has a hold because a list names this stamp, and no page has it.
pub spec fn is_up_for_review(documents: [Document], stamp: Stamp) -> Bool {
  any document in documents {
    (any concern in document.concerns {
      concern.reason == :unknown_page and concern.stamp == stamp
    })
      or any hold in document.holds {
        is_signed(hold) and hold.reason == :unknown_page and hold.stamp.place == stamp.place
      }
  }
}

pub spec fn keeps_marking(documents: [Document], stamp: Stamp, marking: Marking) -> Bool {
  is_up_for_review(documents, stamp) or any document in documents {
    any page in document.pages { page.place() == stamp.place and page.markings.has(marking) }
  }
}

// True if each marking and each box is on the pages that its row names, or else a document has a
// hold over it.
pub spec fn keeps_every_row(documents: [Document], case: Case) -> Bool {
  (every mark in case.marks {
    keeps_marking(documents, mark.stamp, mark.marking)
      and keeps_marking(documents, mark.last else mark.stamp, mark.marking)
  })
    and every box in case.blackouts {
      is_up_for_review(documents, box.stamp) or any document in documents {
        any page in document.pages { page.place() == box.stamp.place and page.blackouts.has(box) }
      }
    }
}

// False if the document is cleared, with a confidential marking anywhere from its first stamp to
// its last, or a run of one over any part of that.
pub spec fn heeds_confidential_marks(document: Document, case: Case) -> Bool {
  document.status != :cleared or not any mark in case.marks {
    mark.marking.meaning == :confidential
      and document.first_stamp().place <= (mark.last else mark.stamp).place
      and mark.stamp.place <= document.last_stamp().place
  }
}

// True if each of the page's markings comes from a row that has the page between its ends.
pub spec fn is_marked_within_runs(page: Page, case: Case) -> Bool {
  every marking in page.markings {
    any mark in case.marks {
      mark.marking == marking
        and mark.stamp.place.prefix == page.place().prefix
        and mark.stamp.place <= page.place() <= (mark.last else mark.stamp).place
    }
  }
}

// False if the document is cleared, with an inserted page that no clearance names.
pub spec fn clears_only_named_inserts(document: Document, case: Case) -> Bool {
  document.status != :cleared or every page in document.pages {
    if any scan in case.inserts { scan.stamp.place == page.place() } {
      any mark in case.marks {
        mark.marking.meaning == :cleared
          and (mark.stamp.place == page.place() or mark.last?.place == page.place())
      }
    }
  }
}

pub spec fn may_be_signed(hold: Hold, case: Case) -> Bool {
  hold.reason != :unsettled_family
    and not (hold.reason == :unknown_page and is_marked_confidential(hold.stamp.place, case.marks))
}

// True if the hold is unsigned unless a signature names it, and then has that signature. It's only
// lifted if it may be, and its document and any other side are as the signer saw them.
pub spec fn follows_sheet(
  hold: Hold,
  key: HoldKey,
  earlier: Earlier,
  drafts: [Draft],
  families: [Span],
  case: Case,
) -> Bool {
  match hold.standing {
    :unsigned => not earlier.signatures.has(key)
    :lapsed(name) => earlier.signatures.get(key) is some(signature) and signature.by == name
    :signed(signature) => earlier.signatures.get(key) == signature
      and may_be_signed(hold, case)
      and is_as_seen(key, earlier.memory, drafts, families, case)
      and is_other_side_as_seen(key, earlier.memory, drafts, case.prefixes)
  }
}
