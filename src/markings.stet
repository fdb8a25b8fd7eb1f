// Lifts the markings on a document's pages to the document.
import ./lists { Label, Marking, Meaning }
import ./pages { Page }
import ./review { Concern, has_reason }

pub type Status = confidential | cleared | uncleared

// What a document's markings come to, whether or not it's held.
pub type Verdict =
  | confidential
  | no_clearance
  | overruled
  | partly_cleared(fields: List<Label>)  // Some page has a clearance in each of these.
  | wholly_cleared

pub spec fn has_meaning(markings: [Marking], meaning: Meaning) -> Bool {
  any marking in markings { marking.meaning == meaning }
}

pub spec fn has_clearance_in(markings: [Marking], field: Label) -> Bool {
  any marking in markings { marking.meaning == :cleared and marking.field == field }
}

pub spec fn markings_on(pages: [Page]) -> [Marking] { pages.flat_map(page => page.markings) }

// True if one of the pages has a clearance in a field where this page has none.
pub spec fn lacks_clearance(page: Page, pages: [Page]) -> Bool {
  any marking in markings_on(pages) {
    marking.meaning == :cleared and not has_clearance_in(page.markings, marking.field)
  }
}

// True if a field has a clearance, but also some other marking that none of its clearances beats.
pub spec fn is_overruled(markings: [Marking]) -> Bool {
  any clearance in markings {
    clearance.meaning == :cleared and any other in markings {
      other.field == clearance.field and other.meaning != :cleared and every each in markings {
        if each.field == other.field and each.meaning == :cleared { other.rank <= each.rank }
      }
    }
  }
}

// True if `winners` has the strongest of the markings for each of their fields, and no more.
pub spec fn are_strongest(winners: [Marking], markings: [Marking]) -> Bool {
  (every winner in winners { markings.has(winner) })
    and (every marking in markings {
      any winner in winners {
        winner.field == marking.field and winner.rank <= marking.rank
      }
    })
    and every j in 0..winners.size {
      every i in 0..j { winners[i].field != winners[j].field }
    }
}

pub spec fn is_disputed(page: Page) -> Bool {
  has_meaning(page.markings, :cleared) and has_meaning(page.markings, :confidential)
}

// True if only some pages have a clearance in a field, and no other marking settles the document.
pub spec fn is_cleared_in_part(pages: [Page]) -> Bool {
  (any page in pages { lacks_clearance(page, pages) })
    and not (any page in pages { has_meaning(page.markings, :confidential) })
    and not is_overruled(markings_on(pages))
}

pub spec fn is_verdict_on(verdict: Verdict, pages: [Page]) -> Bool {
  (verdict is :confidential) == (any page in pages { has_meaning(page.markings, :confidential) })
    and (verdict is :wholly_cleared)
      == (verdict is not :confidential
        and (every page in pages {
          has_meaning(page.markings, :cleared) and not lacks_clearance(page, pages)
        })
        and not is_overruled(markings_on(pages)))
    and (verdict is :partly_cleared(_)) == is_cleared_in_part(pages)
    and if verdict is :partly_cleared(fields) {
      every field: Label {
        fields.has(field) == has_clearance_in(markings_on(pages), field)
      }
    }
}

// No precedence can put a clearance over a confidential page, so that's decided first.
pub fn verdict_on(pages: [Page]) -> Verdict {
  proved require pages.size > 0
  claim is_verdict_on(result, pages)

  if pages.any(page => is_marked(page, :confidential)) { return :confidential }
  fields = cleared_fields(pages)
  if fields.is_empty() { return :no_clearance }
  if is_clearance_overruled(pages) { return :overruled }
  if pages.all(page => is_cleared_in_all(page, fields)) {
    :wholly_cleared
  } else {
    :partly_cleared(fields)
  }
}

pub fn Verdict.status(self, is_held: Bool) -> Status {
  match self {
    :confidential => :confidential
    :wholly_cleared => if is_held { :uncleared } else { :cleared }
    :no_clearance | :overruled | :partly_cleared(_) => :uncleared
  }
}

pub fn marking_concerns(pages: [Page], verdict: Verdict) -> List<Concern> {
  proved require is_verdict_on(verdict, pages)
  claim has_reason(result, :disputed_page) == any page in pages { is_disputed(page) }
  claim has_reason(result, :partly_cleared) == is_cleared_in_part(pages)
  claim every concern in result { concern.reason is :disputed_page | :partly_cleared }

  var concerns = List<Concern>()
  for done, page in pages {
    invariant has_reason(concerns, :partly_cleared)
      == (verdict is :partly_cleared(_)
        and any earlier in pages[..done] { lacks_clearance(earlier, pages) })

    if is_marked(page, :cleared) and is_marked(page, :confidential) {
      message = "marked both confidential and cleared, and exported as confidential"
      concerns.push(Concern { stamp: page.stamp(), reason: :disputed_page, message })
    }

    if verdict is :partly_cleared(fields) and not is_cleared_in_all(page, fields) {
      lacking = fields.filter(field => not is_cleared_in(page, field)).sorted().join(" or ")
      message = "not marked cleared in {lacking}, though other pages of the document are"
      concerns.push(Concern { stamp: page.stamp(), reason: :partly_cleared, message })
    }
  }

  concerns
}

pub fn is_marked(page: Page, meaning: Meaning) -> Bool {
  page.markings.any(marking => marking.meaning == meaning)
}

// Returns the fields that any of the pages has a clearance in.
fn cleared_fields(pages: [Page]) -> List<Label> {
  claim every field: Label {
    result.has(field) == has_clearance_in(markings_on(pages), field)
  }

  var fields = List<Label>()
  for page in pages {
    spec before = fields
    for at, marking in page.markings {
      invariant every field: Label {
        fields.has(field) == (before.has(field) or has_clearance_in(page.markings[..at], field))
      }

      if marking.meaning == :cleared and not fields.has(marking.field) {
        fields.push(marking.field)
      }
    }
  }

  fields
}

fn is_cleared_in(page: Page, field: Label) -> Bool {
  page.markings.any(marking => marking.meaning == :cleared and marking.field == field)
}

fn is_cleared_in_all(page: Page, fields: [Label]) -> Bool {
  fields.all(field => is_cleared_in(page, field))
}

// Returns the document's marking for each field that it has one in. A clearance only counts if the
// document is cleared, so that no column can say what its status denies.
pub fn lift(pages: [Page], status: Status) -> List<Marking> {
  markings = pages.flat_map(page => page.markings)
  strongest(markings.filter(marking => status == :cleared or marking.meaning != :cleared))
}

// Returns the marking that comes first in the precedence, for each field.
fn strongest(markings: [Marking]) -> List<Marking> {
  claim are_strongest(result, markings)

  var winners = List<Marking>()
  for marking in markings {
    at = winners.find_where(winner => winner.field == marking.field) else {
      winners.push(marking)
      continue
    }

    if marking.rank < winners[at].rank { winners[at] = marking }
  }

  winners
}

// True if a field that has a clearance is won by something else, such as Privileged.
fn is_clearance_overruled(pages: [Page]) -> Bool {
  claim result == is_overruled(markings_on(pages))

  markings = pages.flat_map(page => page.markings)
  strongest(markings.filter(marking => marking.meaning == :cleared)).any(clearance => {
    markings.any(other => {
      other.field == clearance.field and other.meaning != :cleared and other.rank <= clearance.rank
    })
  })
}
