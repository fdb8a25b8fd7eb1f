// Remodels a case as the documents that the new platform stores.
import ./drafts { Draft }
import ./families { Span, family_findings, find_families }
import ./gaps { Gap, find_gaps, gap_findings }
import ./lists { Case }
import ./pages { Page, current_pages }
import ./review { Concern }
import ./stamps { Stamp }

pub type Document { pub readonly pages: List<Page>, pub readonly concerns: List<Concern> }
  where pages.size > 0

pub fn Document.first_stamp(self) -> read Stamp { @pages[0].stamp() }

pub fn Document.last_stamp(self) -> read Stamp { @pages[@pages.size - 1].stamp() }

pub fn Document.is_held(self) -> Bool { not @concerns.is_empty() }

fn Document.new(take draft: Draft, concerns: [Concern]) -> Document {
  Document { pages: draft.pages, concerns: review.in_order(concerns) }
}

// Each list is in stamped order.
pub data Remodeled { documents: List<Document>, families: List<Span>, gaps: List<Gap> }

pub fn remodel(case: Case) -> Remodeled {
  cut = drafts.split(current_pages(case), case.breaks)
  families = find_families(cut, case.ranges)
  gaps = find_gaps(cut)
  findings = drafts.break_findings(cut, case.breaks)
    + family_findings(cut, case.ranges, families)
    + gap_findings(gaps)

  var concerns = List.filled(cut.size, List<Concern>())
  for finding in take findings { concerns[finding.document].push(finding.concern) }

  var documents = List<Document>()
  for at, draft in take cut { documents.push(Document(draft, concerns[at])) }
  Remodeled { documents, families, gaps }
}
