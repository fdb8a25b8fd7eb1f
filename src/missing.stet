// What the lists say about the pages that they name, but that the case doesn't have.
import ./lists { Case, Label }
import ./memory { Patch }
import ./review { Finding }
import ./stamps { Place }

pub data MissingPage {
  markings: Set<(Label, Label)>,  // each by its field and name
  boxes: Set<Patch>,
  is_confidential: Bool,
}

pub type MissingPages = Map<Place, MissingPage>

// Returns the page that each of these findings is about.
pub fn missing_pages(strays: [Finding], case: Case) -> MissingPages {
  blank = MissingPage { markings: Set(), boxes: Set(), is_confidential: false }
  var pages = Map.of(strays, finding => (finding.concern.stamp.place, blank))
  for mark in case.marks {
    edit page = pages.get(mark.stamp.place) else continue
    _ = page.markings.add((mark.marking.field, mark.marking.name))
    if mark.marking.meaning == :confidential { page.is_confidential = true }
  }

  for box in case.blackouts {
    edit page = pages.get(box.stamp.place) else continue
    _ = page.boxes.add(Patch(box))
  }

  pages
}
