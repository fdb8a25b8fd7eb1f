// How an export's documents stood, so that a later run can tell whether a sign-off still applies.
import json { Json }
import ./documents { Document, Remodeled }
import ./drafts { Draft, first_reaching }
import ./families { Span }
import ./holds { HoldKey }
import ./lists { Blackout, ImagePath, Length, Offset }
import ./missing { MissingPage, MissingPages }
import ./pages { Page }
import ./review { Reason }
import ./stamps { Place, Prefixes, Spelling }

pub const memory_name = "remembered.json"

// Has only the families that have a hold to sign. Stamps are kept as they were spelled, since the
// case's prefixes may change.
pub data Memory { families: List<SeenFamily> }

pub Memory is Json { is_saved = true }

pub data SeenFamily { documents: List<SeenDocument> } where documents.size > 0

pub data SeenDocument { pages: List<SeenPage>, offers: List<Offer> } where pages.size > 0

pub data SeenPage { stamp: Spelling, look: Look }

// What a reviewer sees on a page.
pub data Look { image: ImagePath, width: Length, height: Length, boxes: Set<Patch> }

// A blackout box, apart from its page's stamp.
pub data Patch { x: Offset, y: Offset, width: Length, height: Length, label: Text? }

pub fn Patch.new(box: Blackout) -> Patch {
  Patch { x: box.x, y: box.y, width: box.width, height: box.height, label: box.label }
}

// A hold that the export's sheet had. Only one for unknown_page has `missing`.
pub data Offer { stamp: Spelling, reason: Reason, missing: MissingPage? }

pub fn remember(remodeled: Remodeled) -> Memory {
  var families = List<SeenFamily>()
  for span in remodeled.families {
    members = remodeled.documents[span.start..span.end]
    if members.any(document => document.holds.any(hold => hold.can_be_signed)) {
      families.push(SeenFamily { documents: members.map(each => seen(each, remodeled.missing)) })
    }
  }

  Memory { families }
}

fn seen(document: Document, missing: MissingPages) -> SeenDocument {
  SeenDocument {
    pages: document.pages.map(page => SeenPage {
      stamp: page.stamp().spelling(),
      look: look_of(page),
    }),
    offers: document.holds.filter(hold => hold.can_be_signed).map(hold => Offer {
      stamp: hold.stamp.spelling(),
      reason: hold.reason,
      missing: if hold.reason == :unknown_page { missing.get(hold.stamp.place) } else { none },
    }),
  }
}

fn look_of(page: Page) -> Look {
  scan = page.current_scan()
  boxes = Set.of(page.blackouts.map(box => Patch(box)))
  Look { image: scan.image, width: scan.width, height: scan.height, boxes }
}

pub fn Memory.offered(self, prefixes: Prefixes) -> Set<HoldKey> {
  var keys = Set<HoldKey>()
  for family in @families {
    for document in family.documents {
      first = document.pages[0].stamp.place(prefixes) else continue
      keys.extend(document.offers.filter_map(offer => offer.key(first)))
    }
  }

  keys
}

fn Offer.key(self, document: Place) -> HoldKey? {
  HoldKey { document, stamp: try @stamp.place_beside(document), reason: @reason }
}

// Returns the holds that were offered, and whose documents are still as they were then.
pub fn Memory.unchanged(
  self,
  drafts: [Draft],
  families: [Span],
  missing: MissingPages,
  prefixes: Prefixes,
) -> Set<HoldKey> {
  var keys = Set<HoldKey>()
  for family in @families {
    first = family.documents[0].pages[0].stamp.place(prefixes) else continue
    at = first_reaching(drafts, first)
    span = families.get(families.partition_point(each => each.end <= at)) else continue
    members = drafts[span.start..span.end]
    if not family.has_same_pages(members, prefixes) { continue }
    for position, document in family.documents {
      keys.extend(document.unchanged(members[position], missing))
    }
  }

  keys
}

fn SeenFamily.has_same_pages(self, members: [Draft], prefixes: Prefixes) -> Bool {
  if @documents.size != members.size { return false }
  for position, document in @documents {
    if not document.has_same_pages(members[position], prefixes) { return false }
  }

  true
}

fn SeenDocument.has_same_pages(self, draft: Draft, prefixes: Prefixes) -> Bool {
  if @pages.size != draft.pages.size { return false }
  for at, page in @pages {
    if page.stamp.place(prefixes) != draft.pages[at].place() { return false }
  }

  true
}

// Takes the document that now has the same pages.
fn SeenDocument.unchanged(self, draft: Draft, missing: MissingPages) -> List<HoldKey> {
  require @pages.size == draft.pages.size

  for at, page in @pages {
    if page.look != look_of(draft.pages[at]) { return [] }
  }

  @offers.filter_map(offer => {
    key = try offer.key(draft.first().place())
    if key.reason == :unknown_page and offer.missing != missing.get(key.stamp) { none } else { key }
  })
}
