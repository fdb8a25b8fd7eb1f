// Lifts the markings on a document's pages to the document.
import ./lists { Marking, Meaning }
import ./pages { Page }
import ./review { Concern }

pub type Status = confidential | cleared | uncleared

pub spec fn has_meaning(markings: [Marking], meaning: Meaning) -> Bool {
  any marking in markings { marking.meaning == meaning }
}

fn is_marked(page: Page, meaning: Meaning) -> Bool {
  page.markings.any(marking => marking.meaning == meaning)
}

// No precedence can put a clearance over a confidential page, so that's decided first.
pub fn status_of(pages: [Page], is_held: Bool) -> Status {
  if pages.any(page => is_marked(page, :confidential)) { return :confidential }
  is_cleared = pages.all(page => is_marked(page, :cleared)) and not is_clearance_outranked(pages)
  if is_cleared and not is_held { :cleared } else { :uncleared }
}

// Returns the document's marking for each field that it has one in. A clearance only counts if the
// document is cleared, so that no column can say what its status denies.
pub fn lift(pages: [Page], status: Status) -> List<Marking> {
  markings = pages.flat_map(page => page.markings)
  strongest(markings.filter(marking => status == :cleared or marking.meaning != :cleared))
}

// Returns the marking that comes first in the precedence, for each field.
fn strongest(markings: [Marking]) -> List<Marking> {
  claim every winner in result { markings.has(winner) }
  claim every marking in markings {
    any winner in result {
      winner.field == marking.field and winner.rank <= marking.rank
    }
  }

  claim every j in 0..result.size {
    every i in 0..j { result[i].field != result[j].field }
  }

  var winners = List<Marking>()
  for marking in markings {
    at = winners.find_where(winner => winner.field == marking.field) else {
      winners.push(marking)
      continue
    }

    if marking.rank < winners[at].rank { winners[at] = marking }
  }

  winners
}

// True if a field that has a clearance is won by something else, such as Privileged.
fn is_clearance_outranked(pages: [Page]) -> Bool {
  markings = pages.flat_map(page => page.markings)
  strongest(markings).any(winner => {
    winner.meaning != :cleared
      and markings.any(marking => marking.field == winner.field and marking.meaning == :cleared)
  })
}

pub fn marking_concerns(pages: [Page]) -> List<Concern> {
  var concerns = List<Concern>()
  is_partly_cleared = pages.any(page => is_marked(page, :cleared))
    and not pages.any(page => is_marked(page, :confidential))
    and not is_clearance_outranked(pages)

  for page in pages {
    if is_marked(page, :cleared) and is_marked(page, :confidential) {
      message = "marked both confidential and cleared, and exported as confidential"
      concerns.push(Concern { stamp: page.stamp(), reason: :disputed_page, message })
    }

    if is_partly_cleared and not is_marked(page, :cleared) {
      message = "not marked cleared, though other pages of the document are"
      concerns.push(Concern { stamp: page.stamp(), reason: :partly_cleared, message })
    }
  }

  concerns
}
