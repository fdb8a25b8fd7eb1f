// What the lists say about the pages that they name, but that the case doesn't have.
import ./lists { Case, Label, Mark, Marking }
import ./looks { Patch, has_boxes }
import ./review { Finding }
import ./runs { markings_at, reaches }
import ./stamps { Place }

pub data MissingPage {
  markings: Set<(Label, Label)>,  // each by its field and name
  boxes: Set<Patch>,
  is_confidential: Bool,
}

fn MissingPage.new(markings: [Marking]) -> MissingPage {
  MissingPage {
    markings: Set.of(markings.map(marking => (marking.field, marking.name))),
    boxes: Set(),
    is_confidential: markings.any(marking => marking.meaning == :confidential),
  }
}

pub type MissingPages = Map<Place, MissingPage>

// True if the page has the markings and boxes that the lists give this place, and no others.
pub spec fn describes(page: MissingPage, place: Place, case: Case) -> Bool {
  has_marks(page, place, case.marks)
    and has_boxes(page.boxes, case.blackouts.filter(box => box.stamp.place == place))
}

spec fn has_marks(page: MissingPage, place: Place, marks: [Mark]) -> Bool {
  page.is_confidential == is_marked_confidential(place, marks) and every name: (Label, Label) {
    page.markings.has(name) == any mark in marks {
      reaches(mark, place, is_inserted: false)
        and mark.marking.field == name.0
        and mark.marking.name == name.1
    }
  }
}

pub spec fn is_marked_confidential(place: Place, marks: [Mark]) -> Bool {
  any mark in marks {
    reaches(mark, place, is_inserted: false) and mark.marking.meaning == :confidential
  }
}

// Returns the page that each of these findings is about.
pub fn missing_pages(strays: [Finding], case: Case) -> MissingPages {
  claim every finding in strays { result.has(finding.concern.stamp.place) }
  claim every place, page in result { describes(page, place, case) }

  places = Set.of(strays.map(finding => finding.concern.stamp.place)).keys().sorted()
  var pages = Map<Place, MissingPage>()
  for at, markings in markings_at(places, inserted: Set(), case.marks) {
    invariant every place in places[..at] { pages.has(place) }
    invariant every place, page in pages {
      page.boxes.is_empty() and has_marks(page, place, case.marks)
    }

    pages[places[at]] = MissingPage(markings)
  }

  for done, box in case.blackouts {
    invariant every finding in strays { pages.has(finding.concern.stamp.place) }
    invariant every place, page in pages { has_marks(page, place, case.marks) }
    invariant every place, page in pages {
      has_boxes(page.boxes, case.blackouts[..done].filter(each => each.stamp.place == place))
    }

    edit page = pages.get(box.stamp.place) else continue
    _ = page.boxes.add(Patch(box))
  }

  pages
}
