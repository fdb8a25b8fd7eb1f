// Remodels a case as the documents that the new platform stores.
part proofs/documents

import ./blackouts { blackout_concerns, has_original_size }
import ./causes { has_boundary_cause, has_cause, has_open_range_hold, has_own_cause, is_unsettled }
import ./drafts {
  Draft, are_in_order, break_findings, follow_breaks, has_page, is_around, split, split_findings,
}
import ./families { Span, are_tied, find_families, is_family_end, is_partition }
import ./gaps { Gap, family_gap_findings, find_gaps, gap_findings, has_gap, has_gap_inside }
import ./holds {
  Hold, HoldKey, Signoffs, gather, has_hold, is_hold_of, is_signed, key_of, stands_by,
}
import ./lapses { are_as_seen, is_as_seen, is_other_side_as_seen, unchanged_holds }
import ./lists { Case, Marking }
import ./markings {
  Status, are_strongest, has_clearance_in, has_meaning, is_overruled, lacks_clearance, lift,
  marking_concerns, markings_on, status_of,
}
import ./missing { MissingPages, describes, is_marked_confidential, missing_pages }
import ./pages { Page, are_current, current_pages, has_its_rows }
import ./ranges { range_findings }
import ./review { Concern, Finding, Reason, has_reason, is_found }
import ./signoffs { Earlier }
import ./stamps { Stamp }
import ./strays { cover, has_stray, named_stamps, stray_findings }
import ./unsettled { has_open_range_finding, is_unsettled_in, unsettled_findings }

pub type Document {
  pub readonly pages: List<Page>,
  pub readonly concerns: List<Concern>,  // those of its open holds
  pub readonly holds: List<Hold>,        // open or not
  pub readonly status: Status,
  pub readonly markings: List<Marking>,
} where pages.size > 0
  // A document is confidential exactly when one of its pages is.
  claim (@status == :confidential)
    == any page in @pages { has_meaning(page.markings, :confidential) }
  // A held document isn't cleared, and nor is one with a page that nobody cleared.
  claim if @status == :cleared {
    @concerns.is_empty() and every page in @pages { has_meaning(page.markings, :cleared) }
  }
  // Any other document whose pages are all marked cleared, in the same fields, is cleared, unless
  // that's overruled.
  claim (@status == :cleared)
    == (@status != :confidential
      and @concerns.is_empty()
      and (every page in @pages {
        has_meaning(page.markings, :cleared) and not lacks_clearance(page, @pages)
      })
      and not is_overruled(markings_on(@pages)))
  // Each field takes its strongest marking, but a clearance only counts in a cleared document.
  claim are_strongest(
    @markings,
    markings_on(@pages).filter(marking => @status == :cleared or marking.meaning != :cleared),
  )
  // No field calls a document cleared unless its status does.
  claim @status == :cleared or not has_meaning(@markings, :cleared)
  // Nor does a field show a clearance unless every page has one in that field.
  claim every marking in @markings {
    if marking.meaning == :cleared {
      every page in @pages { has_clearance_in(page.markings, marking.field) }
    }
  }
  // No page has boxes without a hold, unless it's known to have the size that it always had.
  claim every page in @pages {
    if page.blackouts.size > 0 and not has_original_size(page) {
      any hold in @holds {
        hold.stamp.place == page.place() and hold.reason is :resized | :boxes_on_insert
      }
    }
  }
  // Each hold is either up for review or signed, and nothing else is up for review.
  claim every hold in @holds {
    is_signed(hold) != any concern in @concerns { is_hold_of(hold, concern) }
  }
  claim every concern in @concerns {
    any hold in @holds { is_hold_of(hold, concern) }
  }
  // A signed hold keeps its row in the sheet.
  claim every hold in @holds { hold.can_be_signed or not is_signed(hold) }

pub fn Document.first_stamp(self) -> read Stamp { @pages[0].stamp() }

pub fn Document.last_stamp(self) -> read Stamp { @pages[@pages.size - 1].stamp() }

pub fn Document.is_held(self) -> Bool { not @concerns.is_empty() }

// True if the concern is up for review, or else its hold is signed.
spec fn keeps(document: Document, concern: Concern) -> Bool {
  document.concerns.has(concern)
    or any hold in document.holds { is_signed(hold) and is_hold_of(hold, concern) }
}

fn Document.new(take draft: Draft, found: [Concern], signoffs: Signoffs) -> Document {
  claim result.pages == (old draft).pages
  claim every concern in found { keeps(result, concern) }
  claim every hold in result.holds { stands_by(hold, result.pages[0].place(), signoffs) }
  claim every hold in result.holds {
    has_own_cause(result.pages, hold.reason) or any concern in found { is_hold_of(hold, concern) }
  }

  claim every reason: Reason {
    has_hold(result.holds, reason)
      == (has_reason(found, reason) or has_own_cause(result.pages, reason))
  }

  pages = take draft.pages
  first = pages[0].place()
  var concerns = review.in_order(found + own_concerns(pages))
  holds = gather(first, concerns, signoffs)
  concerns.retain(concern => not signoffs.lifts(HoldKey(first, concern)))
  status = status_of(pages, is_held: not concerns.is_empty())
  markings = lift(pages, status)
  Document { pages, concerns, holds, status, markings }
}

fn own_concerns(pages: [Page]) -> List<Concern> {
  claim every reason: Reason { has_reason(result, reason) == has_own_cause(pages, reason) } by {
    cases reason
  }

  claim every page in pages {
    if page.blackouts.size > 0 and not has_original_size(page) {
      any concern in result {
        concern.stamp == page.stamp() and concern.reason is :resized | :boxes_on_insert
      }
    }
  }

  marking_concerns(pages) + pages.flat_map(page => blackout_concerns(page))
}

// Each list is in stamped order.
pub data Remodeled {
  documents: List<Document>,
  families: List<Span>,
  gaps: List<Gap>,
  missing: MissingPages,
}

// The documents as they were cut, for the claims that only look at their pages.
pub spec fn drafts_of(documents: [Document]) -> [Draft] {
  documents.map(document => Draft { pages: document.pages })
}

// True if a document has a hold because a list names this stamp, and no page has it.
pub spec fn is_up_for_review(documents: [Document], stamp: Stamp) -> Bool {
  any document in documents {
    (any concern in document.concerns {
      concern.reason == :unknown_page and concern.stamp == stamp
    })
      or any hold in document.holds {
        is_signed(hold) and hold.reason == :unknown_page and hold.stamp.place == stamp.place
      }
  }
}

spec fn keeps_marking(documents: [Document], stamp: Stamp, marking: Marking) -> Bool {
  is_up_for_review(documents, stamp) or any document in documents {
    any page in document.pages { page.place() == stamp.place and page.markings.has(marking) }
  }
}

// True if each marking and each box is on the pages that its row names, or else a document has a
// hold over it.
pub spec fn keeps_every_row(documents: [Document], case: Case) -> Bool {
  (every mark in case.marks {
    keeps_marking(documents, mark.stamp, mark.marking)
      and keeps_marking(documents, mark.last else mark.stamp, mark.marking)
  })
    and every box in case.blackouts {
      is_up_for_review(documents, box.stamp) or any document in documents {
        any page in document.pages { page.place() == box.stamp.place and page.blackouts.has(box) }
      }
    }
}

// False if the document is cleared, with a confidential marking anywhere from its first stamp to
// its last, or a run of one over any part of that.
pub spec fn heeds_confidential_marks(document: Document, case: Case) -> Bool {
  document.status != :cleared or not any mark in case.marks {
    mark.marking.meaning == :confidential
      and document.first_stamp().place <= (mark.last else mark.stamp).place
      and mark.stamp.place <= document.last_stamp().place
  }
}

// True if each of the page's markings comes from a row that has the page between its ends.
pub spec fn is_marked_within_runs(page: Page, case: Case) -> Bool {
  every marking in page.markings {
    any mark in case.marks {
      mark.marking == marking
        and mark.stamp.place.prefix == page.place().prefix
        and mark.stamp.place <= page.place() <= (mark.last else mark.stamp).place
    }
  }
}

// False if the document is cleared, with an inserted page that no clearance names.
pub spec fn clears_only_named_inserts(document: Document, case: Case) -> Bool {
  document.status != :cleared or every page in document.pages {
    if any scan in case.inserts { scan.stamp.place == page.place() } {
      any mark in case.marks {
        mark.marking.meaning == :cleared
          and (mark.stamp.place == page.place() or mark.last?.place == page.place())
      }
    }
  }
}

pub spec fn may_be_signed(hold: Hold, case: Case) -> Bool {
  hold.reason != :unsettled_family
    and not (hold.reason == :unknown_page and is_marked_confidential(hold.stamp.place, case.marks))
}

// True if the hold is unsigned unless a signature names it, and then has that signature. It's only
// lifted if it may be, and its document and any other side are as the signer saw them.
pub spec fn follows_sheet(
  hold: Hold,
  key: HoldKey,
  earlier: Earlier,
  drafts: [Draft],
  families: [Span],
  case: Case,
) -> Bool {
  match hold.standing {
    :unsigned => not earlier.signatures.has(key)
    :lapsed(name) => earlier.signatures.get(key) is some(signature) and signature.by == name
    :signed(signature) => earlier.signatures.get(key) == signature
      and may_be_signed(hold, case)
      and is_as_seen(key, earlier.memory, drafts, families, case)
      and is_other_side_as_seen(key, earlier.memory, drafts, case.prefixes)
  }
}

pub fn remodel(case: Case, earlier: Earlier = Earlier {}) -> Remodeled {
  // Every current page belongs to exactly one document, in stamped order.
  claim if succeeds {
    are_current(result.documents.flat_map(document => document.pages), case)
  }

  // A document starts at each break and each new prefix, and nowhere else.
  claim if succeeds { follow_breaks(drafts_of(result.documents), case.breaks) }

  // Document's claims are about what its pages carry, and this ties that to the case's lists.
  claim if succeeds {
    every document in result.documents {
      every page in document.pages { has_its_rows(page, case) }
    }
  }

  // A document has a hold for each reason that applies to it, and for no other.
  claim if succeeds {
    every at, document in result.documents {
      every reason: Reason {
        has_hold(document.holds, reason)
          == if reason == :unsettled_family {
            is_unsettled(result.documents, at, result.families)
          } else {
            has_cause(drafts_of(result.documents), at, reason, case, result.families)
          }
      }
    }
  }

  // A sign-off lifts only the hold that it names, and only while the document is as its signer saw
  // it.
  claim if succeeds {
    every document in result.documents {
      every hold in document.holds {
        hold.can_be_signed == may_be_signed(hold, case)
          and follows_sheet(
            hold,
            key_of(document.pages[0].place(), hold),
            earlier,
            drafts_of(result.documents),
            result.families,
            case,
          )
      }
    }
  }

  // No marking or box is dropped without a word.
  claim if succeeds { keeps_every_row(result.documents, case) }

  // A confidential marking keeps a document from being cleared, even if its page has gone missing.
  claim if succeeds {
    every document in result.documents { heeds_confidential_marks(document, case) }
  }

  // A run marks no page outside it, and clears no document with an insert that nobody has seen.
  claim if succeeds {
    every document in result.documents {
      clears_only_named_inserts(document, case)
        and every page in document.pages { is_marked_within_runs(page, case) }
    }
  }

  // Each document is in one family, and neighbors share one exactly when a range ties them.
  claim if succeeds { is_partition(result.families, result.documents.size) }
  claim if succeeds {
    every at in 1..result.documents.size {
      before = result.documents[at - 1].pages
      after = result.documents[at].pages
      is_family_end(result.families, at)
        == not are_tied(before[before.size - 1], after[0], case.ranges)
    }
  }

  cut = split(current_pages(case), case.breaks)
  families = find_families(cut, case.ranges)
  gaps = find_gaps(cut)
  strays = stray_findings(cut, case)
  spec reported = strays
  missing = missing_pages(strays, case)
  findings = boundary_findings(cut, case, families, gaps) + strays

  unchanged = unchanged_holds(earlier.memory, cut, families, missing, case)
  signoffs = Signoffs { signatures: earlier.signatures, unchanged, missing }
  unsettled = unsettled_findings(cut, families, findings, signoffs)

  documents = finish(cut, findings, unsettled, signoffs)
  proof families_are_unsettled(documents, findings, unsettled, families, signoffs)
  proof holds_follow_sheet(documents, findings + unsettled, signoffs, earlier, families, case)
  proof pages_have_their_rows(documents, case)
  proof rows_are_kept(documents, reported, case)
  proof runs_do_no_harm(documents, case)
  Remodeled { documents, families, gaps, missing }
}

// Finds what's doubtful about where the documents and their families start and end.
fn boundary_findings(cut: [Draft], case: Case, families: [Span], gaps: [Gap]) -> List<Finding> {
  proved require are_in_order(cut) and is_partition(families, cut.size)
  proved require every at, draft in cut { has_gap_inside(gaps, at) == has_gap(draft.pages, cut) }
  claim if succeeds {
    every finding in result {
      finding.concern.reason is not :unknown_page | :unsettled_family
    }
  }

  claim if succeeds {
    every at in 0..cut.size {
      every reason: Reason {
        is_found(result, at, reason) == has_boundary_cause(cut, at, reason, case, families)
      }
    }
  }

  findings = break_findings(cut, case.breaks)
    + split_findings(cut)
    + range_findings(cut, case.ranges)
    + gap_findings(gaps)
    + family_gap_findings(cut, families)

  prove every at in 0..cut.size {
    every reason: Reason {
      is_found(findings, at, reason) == has_boundary_cause(cut, at, reason, case, families)
    }
  } by {
    // Taking one reason at a time keeps the proof quick.
    cases reason
  }

  findings
}

// True if the documents have every finding, and each hold that isn't over their own pages has one.
spec fn follow_findings(documents: [Document], findings: [Finding], signoffs: Signoffs) -> Bool {
  (every finding in findings {
    finding.document < documents.size and keeps(documents[finding.document], finding.concern)
  })
    and every at, document in documents {
      every hold in document.holds {
        stands_by(hold, document.pages[0].place(), signoffs)
          and (has_own_cause(document.pages, hold.reason) or any finding in findings {
            finding.document == at and is_hold_of(hold, finding.concern)
          })
      }
    }
}

fn finish(
  take drafts: List<Draft>,
  findings: [Finding],
  unsettled: [Finding],
  signoffs: Signoffs,
) -> List<Document> {
  claim drafts_of(result) == old drafts
  claim result.flat_map(document => document.pages) == (old drafts).flat_map(draft => draft.pages)
  claim follow_findings(result, findings + unsettled, signoffs)
  claim every at, document in result {
    every reason: Reason {
      has_hold(document.holds, reason)
        == (is_found(findings + unsettled, at, reason) or has_own_cause(document.pages, reason))
    }
  }

  var concerns = List.filled(drafts.size, List<Concern>())
  file_by_document(edit concerns, findings)
  file_by_document(edit concerns, unsettled)
  var documents = List<Document>()
  for at, draft in take drafts { documents.push(Document(draft, concerns[at], signoffs)) }

  documents
}

// Adds each finding's concern to the list at its document's position.
fn file_by_document(edit concerns: [List<Concern>], findings: [Finding]) {
  claim every finding in findings { finding.document < concerns.size }
  claim every at, list in concerns {
    every concern: Concern {
      list.has(concern)
        == ((old concerns)[at].has(concern)
          or any finding in findings { finding.document == at and finding.concern == concern })
    }
  }

  for done, finding in findings {
    invariant every earlier in findings[..done] { earlier.document < concerns.size }
    invariant every at, list in concerns {
      every concern: Concern {
        list.has(concern)
          == ((old concerns)[at].has(concern) or any earlier in findings[..done] {
            earlier.document == at and earlier.concern == concern
          })
      }
    }

    concerns[finding.document].push(finding.concern)
  }
}
