// What the lists say about the pages that they name, but that the case doesn't have.
import ./lists { Case }
import ./review { Finding }
import ./stamps { Place }

pub data MissingPage { is_confidential: Bool = false }

pub type MissingPages = Map<Place, MissingPage>

// Returns the page that each of these findings is about.
pub fn missing_pages(strays: [Finding], case: Case) -> MissingPages {
  var pages = Map.of(strays, finding => (finding.concern.stamp.place, MissingPage {}))
  for mark in case.marks {
    edit page = pages.get(mark.stamp.place) else continue
    if mark.marking.meaning == :confidential { page.is_confidential = true }
  }

  pages
}
