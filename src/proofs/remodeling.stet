// The lemmas behind remodel's claims.
part of remodeling

// True if the documents have every finding, and each hold that isn't over their own pages has one.
spec fn follow_findings(documents: [Document], findings: [Finding], signoffs: Signoffs) -> Bool {
  (every finding in findings {
    finding.document < documents.size and keeps(documents[finding.document], finding.concern)
  })
    and every at, document in documents {
      every hold in document.holds {
        stands_by(hold, document.pages[0].place(), signoffs)
          and (has_own_cause(document.pages, hold.reason) or any finding in findings {
            finding.document == at and is_hold_of(hold, finding.concern)
          })
      }
    }
}

// What's known of the pages as one list holds in each document. By itself, this is quick to prove.
proof fn pages_have_their_rows(documents: [Document], case: Case) {
  require every page in documents.flat_map(document => document.pages) { has_its_rows(page, case) }
  claim every document in documents {
    every page in document.pages { has_its_rows(page, case) }
  }
}

proof fn runs_do_no_harm(documents: [Document], case: Case) {
  require every document in documents {
    every page in document.pages { has_its_rows(page, case) }
  }

  claim every document in documents {
    clears_only_named_inserts(document, case)
      and every page in document.pages { is_marked_within_runs(page, case) }
  }
}

// A row either names a page, which then has it, or is among the strays that hold a document.
proof fn rows_are_kept(documents: [Document], findings: [Finding], case: Case) {
  require are_in_order(drafts_of(documents))
  require report_strays(findings, drafts_of(documents), named_stamps(case))
  require every finding in findings {
    finding.document < documents.size and keeps(documents[finding.document], finding.concern)
  }

  require every document in documents {
    every page in document.pages { has_its_rows(page, case) }
  }

  require every document in documents {
    every hold in document.holds { hold.can_be_signed == may_be_signed(hold, case) }
  }

  claim keeps_every_row(documents, case)
  claim every at, document in documents { heeds_confidential_marks(document, case) } by {
    confidential_strays_stay_open(documents, at, findings, case)
    confidential_marks_are_heeded(documents, at, case)
  }

  drafts = drafts_of(documents)

  prove every stamp in named_stamps(case) {
    has_page(drafts, stamp.place) or is_up_for_review(documents, stamp)
  }

  prove every document in documents {
    every page in document.pages {
      every mark in case.marks {
        if page.place() == mark.stamp.place or page.place() == (mark.last else mark.stamp).place {
          page.markings.has(mark.marking)
        }
      }
    }
  }

  // Taking each end of a marking's row by itself keeps the proof quick.
  prove every mark in case.marks { keeps_marking(documents, mark.stamp, mark.marking) }

  // This is the other end.
  prove every mark in case.marks {
    keeps_marking(documents, mark.last else mark.stamp, mark.marking)
  }
}

// A marking within a document is on one of its own pages, or else is a stray that holds it.
proof fn confidential_marks_are_heeded(documents: [Document], at: Int, case: Case) {
  require 0 <= at < documents.size and are_in_order(drafts_of(documents))
  require every document in documents {
    every page in document.pages { has_its_rows(page, case) }
  }

  require every mark in case.marks {
    if mark.marking.meaning == :confidential
        and not has_page(drafts_of(documents), mark.stamp.place)
        and is_around(drafts_of(documents), at, mark.stamp.place) {
      documents[at].is_held()
    }
  }

  claim heeds_confidential_marks(documents[at], case)

  drafts = drafts_of(documents)
  document = documents[at]
  prove every mark in case.marks {
    if mark.marking.meaning == :confidential
        and document.first_stamp().place <= mark.stamp.place <= document.last_stamp().place {
      document.status != :cleared
    }
  } by {
    prove is_around(drafts, at, mark.stamp.place)
    prove every other, draft in drafts {
      every page in draft.pages { other == at or page.place() != mark.stamp.place }
    }

    prove every page in document.pages {
      if page.place() == mark.stamp.place { page.markings.has(mark.marking) }
    }
  }

  // A run that comes in from before the document reaches its first page.
  prove every mark in case.marks {
    if mark.marking.meaning == :confidential
        and mark.stamp.place < document.first_stamp().place <= (mark.last else mark.stamp).place {
      document.pages[0].markings.has(mark.marking)
    }
  }
}

// A confidential marking on a missing page gives the documents around it a hold that nobody can
// sign.
proof fn confidential_strays_stay_open(
  documents: [Document],
  at: Int,
  findings: [Finding],
  case: Case,
) {
  require 0 <= at < documents.size
    and report_strays(findings, drafts_of(documents), named_stamps(case))
  require every finding in findings {
    finding.document < documents.size and keeps(documents[finding.document], finding.concern)
  }

  require every hold in documents[at].holds { hold.can_be_signed == may_be_signed(hold, case) }
  claim every mark in case.marks {
    if mark.marking.meaning == :confidential
        and not has_page(drafts_of(documents), mark.stamp.place)
        and is_around(drafts_of(documents), at, mark.stamp.place) {
      documents[at].is_held()
    }
  }
}

// The findings that unsettle a family are just those that end up as open range holds.
proof fn families_are_unsettled(
  documents: [Document],
  findings: [Finding],
  unsettled: [Finding],
  families: [Span],
  signoffs: Signoffs,
) {
  require follow_findings(documents, findings + unsettled, signoffs)
  require every finding in unsettled { finding.concern.reason == :unsettled_family }
  claim every at in 0..documents.size {
    is_unsettled(documents, at, families) == any family in families {
      is_unsettled_in(family, at, findings, drafts_of(documents), signoffs)
    }
  }

  prove every at, document in documents {
    if has_open_range_finding(findings, at, drafts_of(documents), signoffs) {
      has_open_range_hold(document)
    }
  }

  prove every at, document in documents {
    if has_open_range_hold(document) {
      has_open_range_finding(findings, at, drafts_of(documents), signoffs)
    }
  }
}

// Goes from what Signoffs decides to what the sheet, the memory and the case say.
proof fn holds_follow_sheet(
  documents: [Document],
  findings: [Finding],
  signoffs: Signoffs,
  earlier: Earlier,
  families: [Span],
  case: Case,
) {
  require follow_findings(documents, findings, signoffs)
  require identical(signoffs.signatures, earlier.signatures)
  require are_as_seen(signoffs.unchanged, earlier.memory, drafts_of(documents), families, case)
  require every place, page in signoffs.missing { describes(page, place, case) }
  require every finding in findings {
    if finding.concern.reason == :unknown_page { signoffs.missing.has(finding.concern.stamp.place) }
  }

  claim every document in documents {
    every hold in document.holds {
      hold.can_be_signed == may_be_signed(hold, case)
        and follows_sheet(
          hold,
          key_of(document.pages[0].place(), hold),
          earlier,
          drafts_of(documents),
          families,
          case,
        )
    }
  }
}
