// Judges which of an earlier export's holds are still as its reviewers saw them. A sign-off for any
// other hold lapses.
import ./drafts { Draft, are_pair, first_reaching, pair_at }
import ./families { Span }
import ./holds { HoldKey }
import ./lists { Case }
import ./looks { shows, shows_scan }
import ./markings { has_meaning, is_marked }
import ./memory { Memory, Offered, SeenDocument, SeenFamily, had_hold, were_offered }
import ./missing { MissingPages, describes }
import ./stamps { Prefixes }

// Returns the holds that were offered, and for which nothing that matters has changed. That's the
// family's pages, the look of the document's own, and whatever else the hold's reason is about.
pub fn unchanged_holds(
  memory: Memory,
  drafts: [Draft],
  families: [Span],
  missing: MissingPages,
  case: Case,
) -> Set<HoldKey> {
  proved require every place, page in missing { describes(page, place, case) }
  claim are_as_seen(result, memory, drafts, families, case)

  // Only the other side of a pair is looked up by its hold.
  offered = memory.offered(case.prefixes, reason => reason is :insert_at_break | :split_by_insert)
  var keys = Set<HoldKey>()
  for family in memory.families {
    invariant are_as_seen(keys, memory, drafts, families, case)

    span = find_same_family(family, drafts, families, case.prefixes) else continue
    members = drafts[span.start..span.end]
    for position, seen in family.documents {
      invariant are_as_seen(keys, memory, drafts, families, case)

      unchanged = unchanged_offers(seen, members[position], offered, drafts, missing, case)
      prove every key in unchanged { is_in_same_family(key, family, members, case) }
      prove every key in unchanged { is_as_seen(key, memory, drafts, families, case) }
      prove every key in unchanged {
        is_other_side_as_seen(key, memory, drafts, case.prefixes)
      } by {
        offered_side_was_seen(key, offered, memory, drafts, case.prefixes)
      }

      keys.extend(unchanged)
    }
  }

  keys
}

// Takes a remembered document, and the draft that now has the same pages.
fn unchanged_offers(
  seen: SeenDocument,
  draft: Draft,
  offered: Offered,
  drafts: [Draft],
  missing: MissingPages,
  case: Case,
) -> List<HoldKey> {
  proved require seen.pages.size == draft.pages.size
  proved require every place, page in missing { describes(page, place, case) }
  claim every key in result { is_same_hold(key, seen, draft, case) }
  claim every key in result {
    key.reason is not :insert_at_break | :split_by_insert
      or is_other_side_as_offered(key, offered, drafts, case.prefixes)
  }

  if not has_same_look(seen, draft) { return [] }
  var keys = List<HoldKey>()
  for offer in seen.offers {
    key = offer.key(draft.first().place()) else continue
    is_unchanged = match key.reason {
      :unknown_page => missing.get(key.stamp) is some(page) and offer.missing == page
      :insert_at_break | :split_by_insert =>
        has_same_other_side(key, offered, drafts, case.prefixes)
      else => true
    }

    if not is_unchanged { continue }
    prove key.reason != :unknown_page
      or (offer.missing is some(page) and describes(page, key.stamp, case))
    keys.push(key)
  }

  keys
}

// Returns the family that now has just these documents, each with just these pages.
fn find_same_family(
  seen: SeenFamily,
  drafts: [Draft],
  families: [Span],
  prefixes: Prefixes,
) -> Span? {
  claim if result is some(span) {
    families.has(span)
      and span.start <= span.end <= drafts.size
      and is_same_family(seen, drafts[span.start..span.end], prefixes)
  }

  at = first_reaching(drafts, try seen.documents[0].pages[0].stamp.place(prefixes))
  span = try families.get(families.partition_point(each => each.end <= at))
  members = drafts[span.start..span.end]
  if seen.documents.size != members.size { return none }
  for position, document in seen.documents {
    if not has_same_pages(document, members[position], prefixes) { return none }
  }

  span
}

// Takes a hold on a pair. Both sides of one are always remembered, since each has a hold to sign.
fn has_same_other_side(
  key: HoldKey,
  offered: Offered,
  drafts: [Draft],
  prefixes: Prefixes,
) -> Bool {
  claim if result { is_other_side_as_offered(key, offered, drafts, prefixes) }

  other = other_side(drafts, key) else return false
  draft = drafts[other]
  seen = offered.get(HoldKey { ..key, document: draft.first().place() }) else return false

  // An older export may have carried a sign-off past a change to this side.
  was_confidential = seen.is_confidential else return false
  has_same_pages(seen, draft, prefixes)
    and has_same_images(seen, draft)
    and (was_confidential or not draft.pages.any(page => is_marked(page, :confidential)))
}

// Returns the position of the document that this hold pairs its own with.
fn other_side(drafts: [Draft], key: HoldKey) -> Size? {
  claim if result is some(other) { is_other_side(drafts, key, other) }

  (earlier, later) = try pair_at(drafts, key.stamp, key.reason)
  if drafts[earlier].first().place() == key.document { return later }
  if drafts[later].first().place() == key.document { earlier } else { none }
}

fn has_same_pages(seen: SeenDocument, draft: Draft, prefixes: Prefixes) -> Bool {
  claim result == are_same_pages(seen, draft, prefixes)

  seen.pages.size == draft.pages.size
    and every at, page in seen.pages { page.stamp.place(prefixes) == draft.pages[at].place() }
}

fn has_same_images(seen: SeenDocument, draft: Draft) -> Bool {
  proved require seen.pages.size == draft.pages.size
  claim if result {
    every at, page in seen.pages { shows_scan(page.look, draft.pages[at]) }
  }

  every at, page in seen.pages { page.look.has_same_image(draft.pages[at]) }
}

fn has_same_look(seen: SeenDocument, draft: Draft) -> Bool {
  proved require seen.pages.size == draft.pages.size
  claim if result {
    every at, page in seen.pages { shows(page.look, draft.pages[at]) }
  }

  for at, page in seen.pages {
    if not page.look.has_same_boxes(draft.pages[at]) { return false }
  }

  has_same_images(seen, draft)
}

// The rest of this file says what the claims above mean. None of it is ever run.

// True if the document is remembered with just these pages.
spec fn are_same_pages(seen: SeenDocument, draft: Draft, prefixes: Prefixes) -> Bool {
  seen.pages.size == draft.pages.size
    and every at, page in seen.pages { page.stamp.place(prefixes) == draft.pages[at].place() }
}

// True if the family is remembered with just these documents, each with just these pages.
spec fn is_same_family(seen: SeenFamily, members: [Draft], prefixes: Prefixes) -> Bool {
  seen.documents.size == members.size and every position, document in seen.documents {
    are_same_pages(document, members[position], prefixes)
  }
}

// True if the hold is this document's and was offered, and its pages look as they did. For
// unknown_page, the missing page has to have the same markings and boxes too.
spec fn is_same_hold(key: HoldKey, seen: SeenDocument, draft: Draft, case: Case) -> Bool {
  key.document == draft.first().place()
    and seen.pages.size == draft.pages.size
    and (every at, page in seen.pages { shows(page.look, draft.pages[at]) })
    and any offer in seen.offers {
      offer.reason == key.reason
        and offer.stamp.place_beside(key.document) == key.stamp
        and (key.reason != :unknown_page
          or (offer.missing is some(page) and describes(page, key.stamp, case)))
    }
}

spec fn is_in_same_family(key: HoldKey, seen: SeenFamily, members: [Draft], case: Case) -> Bool {
  is_same_family(seen, members, case.prefixes) and any position, document in seen.documents {
    is_same_hold(key, document, members[position], case)
  }
}

// True if the hold's document and its family are as the earlier export remembers them.
pub spec fn is_as_seen(
  key: HoldKey,
  memory: Memory,
  drafts: [Draft],
  families: [Span],
  case: Case,
) -> Bool {
  opaque
  any seen in memory.families {
    any span in families {
      span.start <= span.end <= drafts.size
        and is_in_same_family(key, seen, drafts[span.start..span.end], case)
    }
  }
}

// True if the document has the pages, images and sizes that it had, and hasn't become confidential.
spec fn is_same_side(seen: SeenDocument, draft: Draft, prefixes: Prefixes) -> Bool {
  are_same_pages(seen, draft, prefixes)
    and (every at, page in seen.pages { shows_scan(page.look, draft.pages[at]) })
    and (seen.is_confidential == true
      or not any page in draft.pages { has_meaning(page.markings, :confidential) })
}

// True if this document had the same hold in the earlier export, and is as it was then.
spec fn is_side_as_seen(key: HoldKey, memory: Memory, draft: Draft, prefixes: Prefixes) -> Bool {
  any family in memory.families {
    any seen in family.documents {
      had_hold(seen, HoldKey { ..key, document: draft.first().place() }, prefixes)
        and is_same_side(seen, draft, prefixes)
    }
  }
}

// True if the hold pairs its own document with the one at this position.
spec fn is_other_side(drafts: [Draft], key: HoldKey, other: Int) -> Bool {
  any own, draft in drafts {
    draft.first().place() == key.document
      and (are_pair(drafts, own, other, key.stamp, key.reason)
        or are_pair(drafts, other, own, key.stamp, key.reason))
  }
}

// True if the other document of the pair was offered the same hold, and is as it was then.
spec fn is_other_side_as_offered(
  key: HoldKey,
  offered: Offered,
  drafts: [Draft],
  prefixes: Prefixes,
) -> Bool {
  any other in 0..drafts.size {
    is_other_side(drafts, key, other)
      and offered.get(HoldKey { ..key, document: drafts[other].first().place() }) is some(seen)
      and is_same_side(seen, drafts[other], prefixes)
  }
}

// True unless the hold is on a pair of documents, and the other one isn't as it's remembered.
pub spec fn is_other_side_as_seen(
  key: HoldKey,
  memory: Memory,
  drafts: [Draft],
  prefixes: Prefixes,
) -> Bool {
  opaque
  key.reason is not :insert_at_break | :split_by_insert or any other in 0..drafts.size {
    is_other_side(drafts, key, other) and is_side_as_seen(key, memory, drafts[other], prefixes)
  }
}

pub spec fn are_as_seen(
  keys: Set<HoldKey>,
  memory: Memory,
  drafts: [Draft],
  families: [Span],
  case: Case,
) -> Bool {
  every key in keys {
    is_as_seen(key, memory, drafts, families, case)
      and is_other_side_as_seen(key, memory, drafts, case.prefixes)
  }
}

proof fn offered_side_was_seen(
  key: HoldKey,
  offered: Offered,
  memory: Memory,
  drafts: [Draft],
  prefixes: Prefixes,
) {
  require were_offered(offered, memory, prefixes)
  require key.reason is not :insert_at_break | :split_by_insert
    or is_other_side_as_offered(key, offered, drafts, prefixes)
  claim is_other_side_as_seen(key, memory, drafts, prefixes)
}
