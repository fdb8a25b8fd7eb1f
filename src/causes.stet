// What each reason for a hold means, as README.md gives it. Only claims use this.
import ./blackouts { has_box_off_page, was_resized }
import ./documents { Document }
import ./drafts { Draft, follows_insert, is_split_by_insert, lacks_break }
import ./families { Span }
import ./gaps { follows_family_gap, has_gap }
import ./lists { Case }
import ./markings { is_cleared_in_part, is_disputed }
import ./pages { Page }
import ./ranges { has_misfit, is_in_two_ranges }
import ./review { Reason, has_reason }
import ./strays { has_stray, named_stamps }

// True if the reason applies, and the document's own pages are enough to tell.
pub spec fn has_own_cause(pages: [Page], reason: Reason) -> Bool {
  match reason {
    :disputed_page => any page in pages { is_disputed(page) }
    :partly_cleared => is_cleared_in_part(pages)
    :resized => any page in pages { page.blackouts.size > 0 and was_resized(page) }
    :boxes_on_insert => any page in pages { page.blackouts.size > 0 and page.is_inserted }
    :box_off_page => any page in pages { has_box_off_page(page) }
    else => false
  }
}

// True if the reason applies to the document at this position, and comes from a break, a gap or a
// range.
pub spec fn has_boundary_cause(
  drafts: [Draft],
  at: Int,
  reason: Reason,
  case: Case,
  families: [Span],
) -> Bool {
  0 <= at < drafts.size and match reason {
    :no_break => lacks_break(drafts, at, case.breaks)
    :insert_at_break => follows_insert(drafts, at) or follows_insert(drafts, at + 1)
    :split_by_insert => is_split_by_insert(drafts, at)
    :gap => has_gap(drafts[at].pages, drafts)
      or follows_family_gap(drafts, at, families)
      or follows_family_gap(drafts, at + 1, families)
    :range_misfit => has_misfit(drafts, at, case.ranges)
    :ranges_overlap => is_in_two_ranges(drafts, at, case.ranges)
    else => false
  }
}

// True if the reason applies to the document at this position, and doesn't depend on sign-offs.
pub spec fn has_cause(
  drafts: [Draft],
  at: Int,
  reason: Reason,
  case: Case,
  families: [Span],
) -> Bool {
  0 <= at < drafts.size
    and (has_own_cause(drafts[at].pages, reason)
      or has_boundary_cause(drafts, at, reason, case, families)
      or (reason == :unknown_page and has_stray(drafts, at, named_stamps(case))))
}

pub spec fn has_open_range_hold(document: Document) -> Bool {
  has_reason(document.concerns, :range_misfit) or has_reason(document.concerns, :ranges_overlap)
}

// True if another document in this one's family has an open range hold, and this one doesn't.
pub spec fn is_unsettled(documents: [Document], at: Int, families: [Span]) -> Bool {
  0 <= at < documents.size and not has_open_range_hold(documents[at]) and any family in families {
    family.start <= at < family.end and any other in family.start..family.end {
      other < documents.size and has_open_range_hold(documents[other])
    }
  }
}
