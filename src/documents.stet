// A document as the new platform stores it, with its holds, its status and its markings.
import ./blackouts { blackout_concerns, has_original_size }
import ./causes { has_own_cause }
import ./drafts { Draft }
import ./holds { Hold, HoldKey, Signoffs, gather, has_hold, is_hold_of, is_signed, stands_by }
import ./lists { Marking }
import ./markings {
  Status, Verdict, are_strongest, has_clearance_in, has_meaning, is_overruled, is_verdict_on,
  lacks_clearance, lift, marking_concerns, markings_on, verdict_on,
}
import ./pages { Page }
import ./review { Concern, Reason, has_reason }
import ./stamps { Stamp }

pub type Document {
  pub readonly pages: List<Page>,
  pub readonly concerns: List<Concern>,  // those of its open holds
  pub readonly holds: List<Hold>,        // open or not
  pub readonly status: Status,
  pub readonly markings: List<Marking>,
} where pages.size > 0
  // A document is confidential exactly when one of its pages is.
  claim (@status == :confidential)
    == any page in @pages { has_meaning(page.markings, :confidential) }
  // Any other document is cleared exactly when it isn't held, its pages are all marked cleared in
  // the same fields, and nothing overrules that.
  claim (@status == :cleared)
    == (@status != :confidential
      and @concerns.is_empty()
      and (every page in @pages {
        has_meaning(page.markings, :cleared) and not lacks_clearance(page, @pages)
      })
      and not is_overruled(markings_on(@pages)))
  // Each field takes its strongest marking, but a clearance only counts in a cleared document.
  claim are_strongest(
    @markings,
    markings_on(@pages).filter(marking => @status == :cleared or marking.meaning != :cleared),
  )
  // No field calls a document cleared unless its status does.
  claim @status == :cleared or not has_meaning(@markings, :cleared)
  // Nor does a field show a clearance unless every page has one in that field.
  claim every marking in @markings {
    if marking.meaning == :cleared {
      every page in @pages { has_clearance_in(page.markings, marking.field) }
    }
  }
  // No page has boxes without a hold, unless it's known to have the size that it always had.
  claim every page in @pages {
    if page.blackouts.size > 0 and not has_original_size(page) {
      any hold in @holds {
        hold.stamp.place == page.place() and hold.reason is :resized | :boxes_on_insert
      }
    }
  }
  // Each hold is either up for review or signed, and nothing else is up for review.
  claim every hold in @holds {
    is_signed(hold) != any concern in @concerns { is_hold_of(hold, concern) }
  }
  claim every concern in @concerns {
    any hold in @holds { is_hold_of(hold, concern) }
  }
  // A signed hold keeps its row in the sheet.
  claim every hold in @holds { hold.can_be_signed or not is_signed(hold) }

pub fn Document.first_stamp(self) -> read Stamp { @pages[0].stamp() }

pub fn Document.last_stamp(self) -> read Stamp { @pages[@pages.size - 1].stamp() }

pub fn Document.is_held(self) -> Bool { not @concerns.is_empty() }

// True if the concern is up for review, or else its hold is signed.
pub spec fn keeps(document: Document, concern: Concern) -> Bool {
  document.concerns.has(concern)
    or any hold in document.holds { is_signed(hold) and is_hold_of(hold, concern) }
}

// `found` has the concerns that other documents or the lists give it.
pub fn Document.new(take draft: Draft, found: [Concern], signoffs: Signoffs) -> Document {
  claim result.pages == (old draft).pages
  claim every concern in found { keeps(result, concern) }
  claim every hold in result.holds { stands_by(hold, result.pages[0].place(), signoffs) }
  claim every hold in result.holds {
    has_own_cause(result.pages, hold.reason) or any concern in found { is_hold_of(hold, concern) }
  }

  claim every reason: Reason {
    has_hold(result.holds, reason)
      == (has_reason(found, reason) or has_own_cause(result.pages, reason))
  }

  pages = take draft.pages
  first = pages[0].place()
  verdict = verdict_on(pages)
  var concerns = review.in_order(found + own_concerns(pages, verdict))
  holds = gather(first, concerns, signoffs)
  concerns.retain(concern => not signoffs.lifts(HoldKey(first, concern)))
  status = verdict.status(is_held: not concerns.is_empty())
  markings = lift(pages, status)
  Document { pages, concerns, holds, status, markings }
}

fn own_concerns(pages: [Page], verdict: Verdict) -> List<Concern> {
  proved require is_verdict_on(verdict, pages)
  claim every reason: Reason { has_reason(result, reason) == has_own_cause(pages, reason) } by {
    cases reason
  }

  claim every page in pages {
    if page.blackouts.size > 0 and not has_original_size(page) {
      any concern in result {
        concern.stamp == page.stamp() and concern.reason is :resized | :boxes_on_insert
      }
    }
  }

  marking_concerns(pages, verdict) + pages.flat_map(page => blackout_concerns(page))
}
