// How an export's documents stood, so that a later run can tell whether a sign-off still applies.
import json { Json }
import ./documents { Document, Remodeled }
import ./drafts { Draft, are_pair, first_reaching, pair_at }
import ./families { Span }
import ./holds { HoldKey }
import ./lists { Blackout, Case, ImagePath, Length, Offset }
import ./looks { Look, shows, shows_scan }
import ./markings { has_meaning, is_marked }
import ./missing { MissingPage, MissingPages, describes }
import ./review { Reason }
import ./stamps { Place, Prefixes, Spelling }

pub const memory_name = "remembered.json"

// Has only the families that have a hold to sign. Stamps are kept as they were spelled, since the
// case's prefixes may change.
pub data Memory { families: List<SeenFamily> }

pub Memory is Json { is_saved = true }

pub data SeenFamily { documents: List<SeenDocument> } where documents.size > 0

pub data SeenDocument {
  pages: List<SeenPage>,
  offers: List<Offer>,
  is_confidential: Bool? = none,  // Older exports don't say.
} where pages.size > 0

pub data SeenPage { stamp: Spelling, look: Look }

// A hold that the export's sheet had. Only one for unknown_page has `missing`.
pub data Offer { stamp: Spelling, reason: Reason, missing: MissingPage? }

pub fn remember(remodeled: Remodeled) -> Memory {
  var families = List<SeenFamily>()
  for span in remodeled.families {
    members = remodeled.documents[span.start..span.end]
    if members.any(document => document.holds.any(hold => hold.can_be_signed)) {
      families.push(SeenFamily { documents: members.map(each => seen(each, remodeled.missing)) })
    }
  }

  Memory { families }
}

fn seen(document: Document, missing: MissingPages) -> SeenDocument {
  SeenDocument {
    pages: document.pages.map(page => SeenPage {
      stamp: page.stamp().spelling(),
      look: Look(page),
    }),
    offers: document.holds.filter(hold => hold.can_be_signed).map(hold => Offer {
      stamp: hold.stamp.spelling(),
      reason: hold.reason,
      missing: if hold.reason == :unknown_page { missing.get(hold.stamp.place) } else { none },
    }),
    is_confidential: document.status == :confidential,
  }
}

pub fn Memory.offered(self, prefixes: Prefixes) -> Set<HoldKey> {
  var keys = Set<HoldKey>()
  for family in @families {
    for document in family.documents {
      first = document.pages[0].stamp.place(prefixes) else continue
      keys.extend(document.offers.filter_map(offer => offer.key(first)))
    }
  }

  keys
}

fn Offer.key(self, document: Place) -> HoldKey? {
  HoldKey { document, stamp: try @stamp.place_beside(document), reason: @reason }
}

// True if the document is remembered with just these pages.
spec fn are_same_pages(seen: SeenDocument, draft: Draft, prefixes: Prefixes) -> Bool {
  seen.pages.size == draft.pages.size
    and every at, page in seen.pages { page.stamp.place(prefixes) == draft.pages[at].place() }
}

// True if the family is remembered with just these documents, each with just these pages.
spec fn is_same_family(seen: SeenFamily, members: [Draft], prefixes: Prefixes) -> Bool {
  seen.documents.size == members.size and every position, document in seen.documents {
    are_same_pages(document, members[position], prefixes)
  }
}

// True if the hold is this document's and was offered, and its pages look as they did. For
// unknown_page, the missing page has to have the same markings and boxes too.
spec fn is_same_hold(key: HoldKey, seen: SeenDocument, draft: Draft, case: Case) -> Bool {
  key.document == draft.first().place()
    and seen.pages.size == draft.pages.size
    and (every at, page in seen.pages { shows(page.look, draft.pages[at]) })
    and any offer in seen.offers {
      offer.reason == key.reason
        and offer.stamp.place_beside(key.document) == key.stamp
        and (key.reason != :unknown_page
          or (offer.missing is some(page) and describes(page, key.stamp, case)))
    }
}

spec fn is_in_same_family(key: HoldKey, seen: SeenFamily, members: [Draft], case: Case) -> Bool {
  is_same_family(seen, members, case.prefixes) and any position, document in seen.documents {
    is_same_hold(key, document, members[position], case)
  }
}

// True if the hold's document and its family are as the earlier export remembers them.
pub spec fn is_as_seen(
  key: HoldKey,
  memory: Memory,
  drafts: [Draft],
  families: [Span],
  case: Case,
) -> Bool {
  opaque
  any seen in memory.families {
    any span in families {
      span.start <= span.end <= drafts.size
        and is_in_same_family(key, seen, drafts[span.start..span.end], case)
    }
  }
}

// True if the hold was this document's, and was offered.
spec fn had_hold(seen: SeenDocument, key: HoldKey, prefixes: Prefixes) -> Bool {
  seen.pages[0].stamp.place(prefixes) == key.document and any offer in seen.offers {
    offer.reason == key.reason and offer.stamp.place_beside(key.document) == key.stamp
  }
}

// True if the document has the pages, images and sizes that it had, and hasn't become confidential.
spec fn is_same_side(seen: SeenDocument, draft: Draft, prefixes: Prefixes) -> Bool {
  are_same_pages(seen, draft, prefixes)
    and (every at, page in seen.pages { shows_scan(page.look, draft.pages[at]) })
    and (seen.is_confidential == true
      or not any page in draft.pages { has_meaning(page.markings, :confidential) })
}

// True if this document had the same hold in the earlier export, and is as it was then.
spec fn is_side_as_seen(key: HoldKey, memory: Memory, draft: Draft, prefixes: Prefixes) -> Bool {
  any family in memory.families {
    any seen in family.documents {
      had_hold(seen, HoldKey { ..key, document: draft.first().place() }, prefixes)
        and is_same_side(seen, draft, prefixes)
    }
  }
}

// True if the hold pairs its own document with the one at this position.
spec fn is_other_side(drafts: [Draft], key: HoldKey, other: Int) -> Bool {
  any own, draft in drafts {
    draft.first().place() == key.document
      and (are_pair(drafts, own, other, key.stamp, key.reason)
        or are_pair(drafts, other, own, key.stamp, key.reason))
  }
}

// True unless the hold is on a pair of documents, and the other one isn't as it's remembered.
pub spec fn is_other_side_as_seen(
  key: HoldKey,
  memory: Memory,
  drafts: [Draft],
  prefixes: Prefixes,
) -> Bool {
  opaque
  key.reason is not :insert_at_break | :split_by_insert or any other in 0..drafts.size {
    is_other_side(drafts, key, other) and is_side_as_seen(key, memory, drafts[other], prefixes)
  }
}

// Returns the holds that were offered, and whose documents are still as they were then. For a hold
// on a pair, that includes the other side.
pub fn Memory.unchanged(
  self,
  drafts: [Draft],
  families: [Span],
  missing: MissingPages,
  case: Case,
) -> Set<HoldKey> {
  proved require every place, page in missing { describes(page, place, case) }
  claim every key in result { is_as_seen(key, self, drafts, families, case) }
  claim every key in result { is_other_side_as_seen(key, self, drafts, case.prefixes) }

  var keys = Set<HoldKey>()
  for family in @families {
    invariant every key in keys { is_as_seen(key, self, drafts, families, case) }

    first = family.documents[0].pages[0].stamp.place(case.prefixes) else continue
    at = first_reaching(drafts, first)
    span = families.get(families.partition_point(each => each.end <= at)) else continue
    keys.extend(family.unchanged(drafts[span.start..span.end], missing, case))
  }

  @with_same_other_side(keys, drafts, case.prefixes)
}

// Leaves out each hold on a pair whose other side has changed.
fn Memory.with_same_other_side(
  self,
  keys: Set<HoldKey>,
  drafts: [Draft],
  prefixes: Prefixes,
) -> Set<HoldKey> {
  claim every key in result {
    keys.has(key) and is_other_side_as_seen(key, self, drafts, prefixes)
  }

  sides = @sides(prefixes)
  var kept = Set<HoldKey>()
  for key in keys {
    invariant every each in kept {
      keys.has(each) and is_other_side_as_seen(each, self, drafts, prefixes)
    }

    if key.reason.holds_pair() {
      other = other_side(drafts, key) else continue
      seen = sides.get(HoldKey { ..key, document: drafts[other].first().place() }) else continue
      if not seen.is_unchanged_side(drafts[other], prefixes) { continue }
      prove is_side_as_seen(key, self, drafts[other], prefixes)
      prove is_other_side_as_seen(key, self, drafts, prefixes)
    }

    kept.add(key)
  }

  kept
}

// Returns the position of the document that this hold pairs its own with.
fn other_side(drafts: [Draft], key: HoldKey) -> Size? {
  claim if result is some(other) { is_other_side(drafts, key, other) }

  (earlier, later) = try pair_at(drafts, key.stamp, key.reason)
  if drafts[earlier].first().place() == key.document { return later }
  if drafts[later].first().place() == key.document { earlier } else { none }
}

// Returns the documents that were held as one of a pair, by that hold. Both sides of a pair are
// always remembered, since each has a hold to sign.
fn Memory.sides(self, prefixes: Prefixes) -> Map<HoldKey, read SeenDocument> {
  claim every key, seen in result {
    had_hold(seen, key, prefixes) and any family in @families {
      any document in family.documents { identical(document, seen) }
    }
  }

  var sides = Map<HoldKey, read SeenDocument>()
  for family in @families {
    for document in family.documents {
      for offer in document.offers {
        if not offer.reason.holds_pair() { continue }
        first = document.pages[0].stamp.place(prefixes) else continue
        key = offer.key(first) else continue
        sides[key] = document
      }
    }
  }

  sides
}

fn SeenDocument.is_unchanged_side(self, draft: Draft, prefixes: Prefixes) -> Bool {
  claim if result { is_same_side(self, draft, prefixes) }

  // An older export may have carried a sign-off past a change to this side.
  was_confidential = @is_confidential else return false
  if not was_confidential and draft.pages.any(page => is_marked(page, :confidential)) {
    return false
  }

  if not @has_same_pages(draft, prefixes) { return false }
  for at, page in @pages {
    if not page.look.has_same_image(draft.pages[at]) { return false }
  }

  true
}

fn SeenFamily.unchanged(
  self,
  members: [Draft],
  missing: MissingPages,
  case: Case,
) -> List<HoldKey> {
  proved require every place, page in missing { describes(page, place, case) }
  claim every key in result { is_in_same_family(key, self, members, case) }

  if not @has_same_pages(members, case.prefixes) { return [] }
  var keys = List<HoldKey>()
  for position, document in @documents {
    keys.append(document.unchanged(members[position], missing, case))
  }

  keys
}

fn SeenFamily.has_same_pages(self, members: [Draft], prefixes: Prefixes) -> Bool {
  claim result == is_same_family(self, members, prefixes)

  if @documents.size != members.size { return false }
  for position, document in @documents {
    if not document.has_same_pages(members[position], prefixes) { return false }
  }

  true
}

fn SeenDocument.has_same_pages(self, draft: Draft, prefixes: Prefixes) -> Bool {
  claim result == are_same_pages(self, draft, prefixes)

  if @pages.size != draft.pages.size { return false }
  for at, page in @pages {
    if page.stamp.place(prefixes) != draft.pages[at].place() { return false }
  }

  true
}

// Takes the document that now has the same pages.
fn SeenDocument.unchanged(self, draft: Draft, missing: MissingPages, case: Case) -> List<HoldKey> {
  proved require @pages.size == draft.pages.size
  proved require every place, page in missing { describes(page, place, case) }
  claim every key in result { is_same_hold(key, self, draft, case) }

  for at, page in @pages {
    now = draft.pages[at]
    if not (page.look.has_same_image(now) and page.look.has_same_boxes(now)) { return [] }
  }

  var keys = List<HoldKey>()
  for offer in @offers {
    key = offer.key(draft.first().place()) else continue
    if key.reason == :unknown_page {
      page = missing.get(key.stamp) else continue
      if offer.missing != page { continue }
      prove offer.missing is some(seen) and describes(seen, key.stamp, case)
    }

    keys.push(key)
  }

  keys
}
