// How an export's documents stood, so that a later run can tell whether a sign-off still applies.
import json { Json }
import ./documents { Document, Remodeled }
import ./drafts { Draft, first_reaching, pair_at }
import ./families { Span }
import ./holds { HoldKey }
import ./lists { Blackout, Case, ImagePath, Length, Offset }
import ./markings { is_marked }
import ./missing { MissingPage, MissingPages, describes }
import ./pages { Page }
import ./review { Reason }
import ./stamps { Place, Prefixes, Spelling }

pub const memory_name = "remembered.json"

// Has only the families that have a hold to sign. Stamps are kept as they were spelled, since the
// case's prefixes may change.
pub data Memory { families: List<SeenFamily> }

pub Memory is Json { is_saved = true }

pub data SeenFamily { documents: List<SeenDocument> } where documents.size > 0

pub data SeenDocument {
  pages: List<SeenPage>,
  offers: List<Offer>,
  is_confidential: Bool? = none,  // Older exports don't say.
} where pages.size > 0

pub data SeenPage { stamp: Spelling, look: Look }

// What a reviewer sees on a page.
pub data Look { image: ImagePath, width: Length, height: Length, boxes: Set<Patch> }

// A blackout box, apart from its page's stamp.
pub data Patch { x: Offset, y: Offset, width: Length, height: Length, label: Text? }

pub fn Patch.new(box: Blackout) -> Patch {
  Patch { x: box.x, y: box.y, width: box.width, height: box.height, label: box.label }
}

// True if these are the boxes, with their labels, in any order and however often each is listed.
pub spec fn has_boxes(patches: Set<Patch>, boxes: [Blackout]) -> Bool {
  every patch: Patch {
    patches.has(patch) == any box in boxes {
      patch.x == box.x
        and patch.y == box.y
        and patch.width == box.width
        and patch.height == box.height
        and patch.label == box.label
    }
  }
}

// A hold that the export's sheet had. Only one for unknown_page has `missing`.
pub data Offer { stamp: Spelling, reason: Reason, missing: MissingPage? }

pub fn remember(remodeled: Remodeled) -> Memory {
  var families = List<SeenFamily>()
  for span in remodeled.families {
    members = remodeled.documents[span.start..span.end]
    if members.any(document => document.holds.any(hold => hold.can_be_signed)) {
      families.push(SeenFamily { documents: members.map(each => seen(each, remodeled.missing)) })
    }
  }

  Memory { families }
}

fn seen(document: Document, missing: MissingPages) -> SeenDocument {
  SeenDocument {
    pages: document.pages.map(page => SeenPage {
      stamp: page.stamp().spelling(),
      look: look_of(page),
    }),
    offers: document.holds.filter(hold => hold.can_be_signed).map(hold => Offer {
      stamp: hold.stamp.spelling(),
      reason: hold.reason,
      missing: if hold.reason == :unknown_page { missing.get(hold.stamp.place) } else { none },
    }),
    is_confidential: document.status == :confidential,
  }
}

spec fn shows(look: Look, page: Page) -> Bool {
  scan = page.rescans.last() else page.first_scan
  look.image == scan.image
    and look.width == scan.width
    and look.height == scan.height
    and has_boxes(look.boxes, page.blackouts)
}

fn look_of(page: Page) -> Look {
  claim shows(result, page)

  scan = page.current_scan()
  boxes = Set.of(page.blackouts.map(box => Patch(box)))
  Look { image: scan.image, width: scan.width, height: scan.height, boxes }
}

pub fn Memory.offered(self, prefixes: Prefixes) -> Set<HoldKey> {
  var keys = Set<HoldKey>()
  for family in @families {
    for document in family.documents {
      first = document.pages[0].stamp.place(prefixes) else continue
      keys.extend(document.offers.filter_map(offer => offer.key(first)))
    }
  }

  keys
}

fn Offer.key(self, document: Place) -> HoldKey? {
  HoldKey { document, stamp: try @stamp.place_beside(document), reason: @reason }
}

// True if the family is remembered with just these documents, each with just these pages.
spec fn is_same_family(seen: SeenFamily, members: [Draft], prefixes: Prefixes) -> Bool {
  seen.documents.size == members.size and every position, document in seen.documents {
    document.pages.size == members[position].pages.size and every at, page in document.pages {
      page.stamp.place(prefixes) == members[position].pages[at].place()
    }
  }
}

// True if the hold is this document's and was offered, and its pages look as they did. For
// unknown_page, the missing page has to have the same markings and boxes too.
spec fn is_same_hold(key: HoldKey, seen: SeenDocument, draft: Draft, case: Case) -> Bool {
  key.document == draft.first().place()
    and seen.pages.size == draft.pages.size
    and (every at, page in seen.pages { shows(page.look, draft.pages[at]) })
    and any offer in seen.offers {
      offer.reason == key.reason
        and offer.stamp.place_beside(key.document) == key.stamp
        and (key.reason != :unknown_page
          or (offer.missing is some(page) and describes(page, key.stamp, case)))
    }
}

spec fn is_in_same_family(key: HoldKey, seen: SeenFamily, members: [Draft], case: Case) -> Bool {
  is_same_family(seen, members, case.prefixes) and any position, document in seen.documents {
    is_same_hold(key, document, members[position], case)
  }
}

// True if the hold's document and its family are as the earlier export remembers them.
pub spec fn is_as_seen(
  key: HoldKey,
  memory: Memory,
  drafts: [Draft],
  families: [Span],
  case: Case,
) -> Bool {
  opaque
  any seen in memory.families {
    any span in families {
      span.start <= span.end <= drafts.size
        and is_in_same_family(key, seen, drafts[span.start..span.end], case)
    }
  }
}

// Returns the holds that were offered, and whose documents are still as they were then. For a hold
// on a pair, that includes the other side.
pub fn Memory.unchanged(
  self,
  drafts: [Draft],
  families: [Span],
  missing: MissingPages,
  case: Case,
) -> Set<HoldKey> {
  proved require every place, page in missing { describes(page, place, case) }
  claim every key in result { is_as_seen(key, self, drafts, families, case) }

  var keys = Set<HoldKey>()
  for family in @families {
    invariant every key in keys { is_as_seen(key, self, drafts, families, case) }

    first = family.documents[0].pages[0].stamp.place(case.prefixes) else continue
    at = first_reaching(drafts, first)
    span = families.get(families.partition_point(each => each.end <= at)) else continue
    keys.extend(family.unchanged(drafts[span.start..span.end], missing, case))
  }

  sides = @sides(case.prefixes)
  keys.retain(
    key => not key.reason.holds_pair() or has_same_other_side(key, sides, drafts, case.prefixes)
  )
  keys
}

// Returns the documents that were held as one of a pair, by that hold. Both sides of a pair are
// always remembered, since each has a hold to sign.
fn Memory.sides(self, prefixes: Prefixes) -> Map<HoldKey, read SeenDocument> {
  var sides = Map<HoldKey, read SeenDocument>()
  for family in @families {
    for document in family.documents {
      for offer in document.offers {
        if not offer.reason.holds_pair() { continue }
        first = document.pages[0].stamp.place(prefixes) else continue
        key = offer.key(first) else continue
        sides[key] = document
      }
    }
  }

  sides
}

fn has_same_other_side(
  key: HoldKey,
  sides: Map<HoldKey, read SeenDocument>,
  drafts: [Draft],
  prefixes: Prefixes,
) -> Bool {
  (earlier, later) = pair_at(drafts, key.stamp, key.reason) else return false
  other = drafts[if drafts[earlier].first().place() == key.document { later } else { earlier }]
  seen = sides.get(HoldKey { ..key, document: other.first().place() }) else return false

  // An older export may have carried a sign-off past a change to the other side.
  was_confidential = seen.is_confidential else return false
  if not was_confidential and other.pages.any(page => is_marked(page, :confidential)) {
    return false
  }

  seen.has_same_scans(other, prefixes)
}

fn SeenDocument.has_same_scans(self, draft: Draft, prefixes: Prefixes) -> Bool {
  if not @has_same_pages(draft, prefixes) { return false }
  for at, page in @pages {
    scan = draft.pages[at].current_scan()
    if page.look.image != scan.image
        or page.look.width != scan.width
        or page.look.height != scan.height {
      return false
    }
  }

  true
}

fn SeenFamily.unchanged(
  self,
  members: [Draft],
  missing: MissingPages,
  case: Case,
) -> List<HoldKey> {
  proved require every place, page in missing { describes(page, place, case) }
  claim every key in result { is_in_same_family(key, self, members, case) }

  if not @has_same_pages(members, case.prefixes) { return [] }
  var keys = List<HoldKey>()
  for position, document in @documents {
    keys.append(document.unchanged(members[position], missing, case))
  }

  keys
}

fn SeenFamily.has_same_pages(self, members: [Draft], prefixes: Prefixes) -> Bool {
  claim result == is_same_family(self, members, prefixes)

  if @documents.size != members.size { return false }
  for position, document in @documents {
    if not document.has_same_pages(members[position], prefixes) { return false }
  }

  true
}

fn SeenDocument.has_same_pages(self, draft: Draft, prefixes: Prefixes) -> Bool {
  if @pages.size != draft.pages.size { return false }
  for at, page in @pages {
    if page.stamp.place(prefixes) != draft.pages[at].place() { return false }
  }

  true
}

// Takes the document that now has the same pages.
fn SeenDocument.unchanged(self, draft: Draft, missing: MissingPages, case: Case) -> List<HoldKey> {
  proved require @pages.size == draft.pages.size
  proved require every place, page in missing { describes(page, place, case) }
  claim every key in result { is_same_hold(key, self, draft, case) }

  for at, page in @pages {
    if page.look != look_of(draft.pages[at]) { return [] }
  }

  var keys = List<HoldKey>()
  for offer in @offers {
    key = offer.key(draft.first().place()) else continue
    if key.reason == :unknown_page {
      page = missing.get(key.stamp) else continue
      if offer.missing != page { continue }
      prove offer.missing is some(seen) and describes(seen, key.stamp, case)
    }

    keys.push(key)
  }

  keys
}
