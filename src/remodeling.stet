// Remodels a case as the documents that the new platform stores.
part proofs/remodeling

import ./causes { has_boundary_cause, has_cause, has_open_range_hold, has_own_cause, is_unsettled }
import ./documents { Document, keeps }
import ./drafts {
  Draft, are_in_order, break_findings, follow_breaks, has_page, is_around, split, split_findings,
}
import ./families { Span, are_tied, find_families, is_family_end, is_partition }
import ./gaps { Gap, family_gap_findings, find_gaps, gap_findings, has_gap, has_gap_inside }
import ./holds { Signoffs, has_hold, is_hold_of, key_of, stands_by }
import ./lapses { are_as_seen, unchanged_holds }
import ./lists { Case }
import ./missing { MissingPages, describes, missing_pages }
import ./pages { are_current, current_pages, has_its_rows }
import ./promises {
  clears_only_named_inserts, drafts_of, follows_sheet, heeds_confidential_marks,
  is_marked_within_runs, is_up_for_review, keeps_every_row, keeps_marking, may_be_signed,
}
import ./ranges { range_findings }
import ./review { Concern, Finding, Reason, is_found }
import ./signoffs { Earlier }
import ./strays { named_stamps, report_strays, stray_findings }
import ./unsettled { has_open_range_finding, is_unsettled_in, unsettled_findings }

// Each list is in stamped order.
pub data Remodeled {
  documents: List<Document>,
  families: List<Span>,
  gaps: List<Gap>,
  missing: MissingPages,
}

pub fn remodel(case: Case, earlier: Earlier = Earlier {}) -> Remodeled {
  // Every current page belongs to exactly one document, in stamped order.
  claim if succeeds {
    are_current(result.documents.flat_map(document => document.pages), case)
  }

  // A document starts at each break and each new prefix, and nowhere else.
  claim if succeeds { follow_breaks(drafts_of(result.documents), case.breaks) }

  // Document's claims are about what its pages carry, and this ties that to the case's lists.
  claim if succeeds {
    every document in result.documents {
      every page in document.pages { has_its_rows(page, case) }
    }
  }

  // A document has a hold for each reason that applies to it, and for no other.
  claim if succeeds {
    every at, document in result.documents {
      every reason: Reason {
        has_hold(document.holds, reason)
          == if reason == :unsettled_family {
            is_unsettled(result.documents, at, result.families)
          } else {
            has_cause(drafts_of(result.documents), at, reason, case, result.families)
          }
      }
    }
  }

  // A sign-off lifts only the hold that it names, and only while the document is as its signer saw
  // it.
  claim if succeeds {
    every document in result.documents {
      every hold in document.holds {
        hold.can_be_signed == may_be_signed(hold, case)
          and follows_sheet(
            hold,
            key_of(document.pages[0].place(), hold),
            earlier,
            drafts_of(result.documents),
            result.families,
            case,
          )
      }
    }
  }

  // No marking or box is dropped without a word.
  claim if succeeds { keeps_every_row(result.documents, case) }

  // A confidential marking keeps a document from being cleared, even if its page has gone missing.
  claim if succeeds {
    every document in result.documents { heeds_confidential_marks(document, case) }
  }

  // A run marks no page outside it, and clears no document with an insert that nobody has seen.
  claim if succeeds {
    every document in result.documents {
      clears_only_named_inserts(document, case)
        and every page in document.pages { is_marked_within_runs(page, case) }
    }
  }

  // Each document is in one family, and neighbors share one exactly when a range ties them.
  claim if succeeds { is_partition(result.families, result.documents.size) }
  claim if succeeds {
    every at in 1..result.documents.size {
      before = result.documents[at - 1].pages
      after = result.documents[at].pages
      is_family_end(result.families, at)
        == not are_tied(before[before.size - 1], after[0], case.ranges)
    }
  }

  // Cut the pages into documents, and group those into families.
  drafts = split(current_pages(case), case.breaks)
  families = find_families(drafts, case.ranges)
  gaps = find_gaps(drafts)

  // Find the doubts that a document's own pages wouldn't show.
  strays = stray_findings(drafts, case)
  missing = missing_pages(strays, case)
  findings = boundary_findings(drafts, case, families, gaps) + strays

  // Work out which sign-offs count, and so which families are still unsettled.
  unchanged = unchanged_holds(earlier.memory, drafts, families, missing, case)
  signoffs = Signoffs { signatures: earlier.signatures, unchanged, missing }
  unsettled = unsettled_findings(drafts, families, findings, signoffs)

  // Give each document its holds, status and markings.
  documents = finish(drafts, findings, unsettled, signoffs)

  // These lemmas, in proofs/remodeling.stet, lead from there to the claims above.
  proof families_are_unsettled(documents, findings, unsettled, families, signoffs)
  proof holds_follow_sheet(documents, findings + unsettled, signoffs, earlier, families, case)
  proof pages_have_their_rows(documents, case)
  proof rows_are_kept(documents, findings, case)
  proof runs_do_no_harm(documents, case)
  Remodeled { documents, families, gaps, missing }
}

// Finds what's doubtful about where the documents and their families start and end.
fn boundary_findings(drafts: [Draft], case: Case, families: [Span], gaps: [Gap]) -> List<Finding> {
  proved require are_in_order(drafts) and is_partition(families, drafts.size)
  proved require every at, draft in drafts {
    has_gap_inside(gaps, at) == has_gap(draft.pages, drafts)
  }

  claim if succeeds {
    every finding in result {
      finding.concern.reason is not :unknown_page | :unsettled_family
    }
  }

  claim if succeeds {
    every at in 0..drafts.size {
      every reason: Reason {
        is_found(result, at, reason) == has_boundary_cause(drafts, at, reason, case, families)
      }
    }
  }

  findings = break_findings(drafts, case.breaks)
    + split_findings(drafts)
    + range_findings(drafts, case.ranges)
    + gap_findings(gaps)
    + family_gap_findings(drafts, families)

  prove every at in 0..drafts.size {
    every reason: Reason {
      is_found(findings, at, reason) == has_boundary_cause(drafts, at, reason, case, families)
    }
  } by {
    // Taking one reason at a time keeps the proof quick.
    cases reason
  }

  findings
}

fn finish(
  take drafts: List<Draft>,
  findings: [Finding],
  unsettled: [Finding],
  signoffs: Signoffs,
) -> List<Document> {
  claim drafts_of(result) == old drafts
  claim result.flat_map(document => document.pages) == (old drafts).flat_map(draft => draft.pages)
  claim follow_findings(result, findings + unsettled, signoffs)
  claim every at, document in result {
    every reason: Reason {
      has_hold(document.holds, reason)
        == (is_found(findings + unsettled, at, reason) or has_own_cause(document.pages, reason))
    }
  }

  var concerns = List.filled(drafts.size, List<Concern>())
  file_by_document(edit concerns, findings)
  file_by_document(edit concerns, unsettled)

  // Each document's list has the concerns of its own findings, and no others.
  prove every finding in findings + unsettled {
    finding.document < concerns.size and concerns[finding.document].has(finding.concern)
  }

  // Saying the second half apart keeps the proof quick.
  prove every at, list in concerns {
    every concern in list {
      any finding in findings + unsettled { finding.document == at and finding.concern == concern }
    }
  }

  var documents = List<Document>()
  for at, draft in take drafts { documents.push(Document(draft, concerns[at], signoffs)) }

  documents
}

// Adds each finding's concern to the list at its document's position.
fn file_by_document(edit concerns: [List<Concern>], findings: [Finding]) {
  claim every finding in findings { finding.document < concerns.size }
  claim every at, list in concerns {
    every concern: Concern {
      list.has(concern)
        == ((old concerns)[at].has(concern)
          or any finding in findings { finding.document == at and finding.concern == concern })
    }
  }

  for finding in findings { concerns[finding.document].push(finding.concern) }
}
