// The lemmas behind remodel's claims.
part of documents

// What's known of the pages as one list holds in each document. By itself, this is quick to prove.
proof fn pages_have_their_rows(documents: [Document], case: Case) {
  require every page in documents.flat_map(document => document.pages) { has_its_rows(page, case) }
  claim every document in documents {
    every page in document.pages { has_its_rows(page, case) }
  }
}

// A row either names a page, which then has it, or is among the strays that hold a document.
proof fn rows_are_kept(documents: [Document], strays: [Finding], case: Case) {
  require are_in_order(drafts_of(documents))
  require cover(strays, drafts_of(documents), named_stamps(case))
  require every finding in strays {
    finding.document < documents.size and documents[finding.document].concerns.has(finding.concern)
  }

  require every document in documents {
    every page in document.pages { has_its_rows(page, case) }
  }

  claim keeps_every_row(documents, case)
  claim every at, document in documents { heeds_confidential_marks(document, case) } by {
    confidential_marks_are_heeded(documents, at, case)
  }

  drafts = drafts_of(documents)

  prove every at, mark in case.marks { named_stamps(case)[case.breaks.size + at] == mark.stamp }
  prove every at, box in case.blackouts {
    named_stamps(case)[case.breaks.size + case.marks.size + at] == box.stamp
  }

  prove every stamp in named_stamps(case) {
    has_page(drafts, stamp.place) or is_up_for_review(documents, stamp)
  }

  prove every document in documents {
    every page in document.pages {
      every mark in case.marks {
        if page.place() == mark.stamp.place { page.markings.has(mark.marking) }
      }
    }
  }
}

// A marking within a document is on one of its own pages, or else is a stray that holds it.
proof fn confidential_marks_are_heeded(documents: [Document], at: Int, case: Case) {
  require 0 <= at < documents.size and are_in_order(drafts_of(documents))
  require every document in documents {
    every page in document.pages { has_its_rows(page, case) }
  }

  require if has_stray(drafts_of(documents), at, named_stamps(case)) { documents[at].is_held() }
  claim heeds_confidential_marks(documents[at], case)

  drafts = drafts_of(documents)
  document = documents[at]
  prove every row, mark in case.marks {
    if mark.marking.meaning == :confidential
        and document.first_stamp().place <= mark.stamp.place <= document.last_stamp().place {
      document.status != :cleared
    }
  } by {
    prove named_stamps(case)[case.breaks.size + row] == mark.stamp
    prove is_around(drafts, at, mark.stamp.place)
    prove every other, draft in drafts {
      every page in draft.pages { other == at or page.place() != mark.stamp.place }
    }

    prove every page in document.pages {
      if page.place() == mark.stamp.place { page.markings.has(mark.marking) }
    }
  }
}
