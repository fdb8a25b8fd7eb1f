// Cuts a case's pages into documents at its breaks.
import ./lists { Refusal }
import ./pages { Page }
import ./review { Concern, Finding, Reason, is_found }
import ./stamps { Place, Stamp }

// A document's pages, before its family and its markings are worked out.
pub data Draft { pages: List<Page> } where pages.size > 0

pub fn Draft.first(self) -> read Page { @pages[0] }

pub fn Draft.last(self) -> read Page { @pages[@pages.size - 1] }

fn Draft.is_slotted_in(self) -> Bool { @pages.all(page => page.is_slotted_in()) }

pub spec fn is_ascending(pages: [Page]) -> Bool {
  every j in 0..pages.size {
    every i in 0..j { pages[i].place() < pages[j].place() }
  }
}

pub spec fn are_in_order(drafts: [Draft]) -> Bool {
  (every draft in drafts { is_ascending(draft.pages) }) and every j in 0..drafts.size {
    every i in 0..j { drafts[i].last().place() < drafts[j].first().place() }
  }
}

// True if a new prefix or a listed break comes between these two pages.
pub spec fn are_parted(earlier: Page, later: Page, breaks: [Stamp]) -> Bool {
  earlier.place().prefix != later.place().prefix
    or any stamp in breaks { earlier.place() < stamp.place <= later.place() }
}

// True if nothing parts any two neighbors among these pages.
pub spec fn is_unbroken(pages: [Page], breaks: [Stamp]) -> Bool {
  every at in 1..pages.size { not are_parted(pages[at - 1], pages[at], breaks) }
}

// True if the documents are cut wherever two pages are parted, and nowhere else.
pub spec fn follow_breaks(drafts: [Draft], breaks: [Stamp]) -> Bool {
  (every draft in drafts { is_unbroken(draft.pages, breaks) }) and every at in 1..drafts.size {
    are_parted(drafts[at - 1].last(), drafts[at].first(), breaks)
  }
}

pub fn split(take pages: List<Page>, breaks: [Stamp]) -> List<Draft> {
  proved require every at in 1..pages.size { pages[at - 1].place() < pages[at].place() }
  claim result.flat_map(draft => draft.pages) == old pages
  claim are_in_order(result)
  claim follow_breaks(result, breaks)

  starts = document_starts(pages, breaks)
  var drafts = List<Draft>()
  for at, page in take pages {
    invariant drafts.flat_map(draft => draft.pages) == (old pages)[..at]
    invariant are_in_order(drafts)
    invariant follow_breaks(drafts, breaks)
    invariant drafts.size == 0 or (at > 0 and drafts[drafts.size - 1].last() == (old pages)[at - 1])

    if starts[at] or drafts.is_empty() {
      drafts.push(Draft { pages: [page] })
    } else {
      drafts[drafts.size - 1].pages.push(page)
    }
  }

  drafts
}

// Says of each page whether it starts a document.
fn document_starts(pages: [Page], breaks: [Stamp]) -> List<Bool> {
  proved require every at in 1..pages.size { pages[at - 1].place() < pages[at].place() }
  claim result.size == pages.size
  claim every at in 1..pages.size { result[at] == are_parted(pages[at - 1], pages[at], breaks) }

  var starts = List.filled_by(
    pages.size,
    at => at == 0 or pages[at - 1].place().prefix != pages[at].place().prefix,
  )

  // If a break's page is missing, the next page is what's left of that document.
  for done, stamp in breaks {
    invariant every at in 1..pages.size {
      starts[at] == are_parted(pages[at - 1], pages[at], breaks[..done])
    }

    at = pages.partition_point(page => page.place() < stamp.place)
    if at < pages.size { starts[at] = true }
  }

  starts
}

// True if this document has the same prefix as the one before it.
pub spec fn continues_prefix(drafts: [Draft], at: Int) -> Bool {
  0 < at < drafts.size and drafts[at - 1].last().place().prefix == drafts[at].first().place().prefix
}

pub spec fn lacks_break(drafts: [Draft], at: Int, breaks: [Stamp]) -> Bool {
  0 <= at < drafts.size
    and not continues_prefix(drafts, at)
    and not any stamp in breaks { stamp.place == drafts[at].first().place() }
}

// True if the page just before this document was inserted after an original page, and could as well
// belong here.
pub spec fn follows_insert(drafts: [Draft], at: Int) -> Bool {
  continues_prefix(drafts, at)
    and drafts[at - 1].last().is_inserted
    and any page in drafts[at - 1].pages { not page.is_inserted }
}

// Finds the boundaries that `split` had to guess.
pub fn break_findings(drafts: [Draft], breaks: [Stamp]) -> List<Finding> {
  claim every finding in result { finding.concern.reason is :no_break | :insert_at_break }
  claim every at in 0..drafts.size {
    is_found(result, at, :no_break) == lacks_break(drafts, at, breaks)
      and is_found(result, at, :insert_at_break)
        == (follows_insert(drafts, at) or follows_insert(drafts, at + 1))
  }

  var findings = List<Finding>()
  listed = Set.of(breaks.map(stamp => stamp.place))
  for at, draft in drafts {
    invariant every each in 0..drafts.size {
      is_found(findings, each, :no_break) == (each < at and lacks_break(drafts, each, breaks))
    }

    invariant every each in 0..drafts.size {
      is_found(findings, each, :insert_at_break)
        == ((each < at and follows_insert(drafts, each))
          or (each + 1 < at and follows_insert(drafts, each + 1)))
    }

    first = draft.first()
    if at > 0 and drafts[at - 1].last().place().prefix == first.place().prefix {
      if has_loose_insert(drafts[at - 1]) {
        concern = Concern {
          stamp: drafts[at - 1].last().stamp(),
          reason: :insert_at_break,
          message: "inserted just before the break at {first.stamp()}, and kept with the page before",
        }

        findings.push(Finding { document: at - 1, concern })
        findings.push(Finding { document: at, concern })
      }
    } else if not listed.has(first.place()) {
      concern = Concern {
        stamp: first.stamp(),
        reason: :no_break,
        message: "the first page with its prefix, but not in breaks.csv",
      }

      findings.push(Finding { document: at, concern })
    }
  }

  findings
}

// True if inserted pages end a document that isn't itself an insert.
fn has_loose_insert(draft: Draft) -> Bool {
  draft.last().is_inserted and not draft.pages.all(page => page.is_inserted)
}

spec fn are_slotted_in(pages: [Page]) -> Bool {
  every page in pages { page.is_inserted and page.place().suffix != 0 }
}

// True if the later document starts at a slotted-in page and has another kind too, and the earlier
// one has the nearest such page of their prefix.
spec fn are_split_by_insert(drafts: [Draft], earlier: Int, later: Int) -> Bool {
  0 <= earlier < later < drafts.size
    and are_slotted_in([drafts[later].first()])
    and not are_slotted_in(drafts[later].pages)
    and not are_slotted_in(drafts[earlier].pages)
    and drafts[earlier].last().place().prefix == drafts[later].first().place().prefix
    and every between in earlier + 1..later { are_slotted_in(drafts[between].pages) }
}

pub spec fn is_split_by_insert(drafts: [Draft], at: Int) -> Bool {
  any other in 0..drafts.size {
    are_split_by_insert(drafts, other, at) or are_split_by_insert(drafts, at, other)
  }
}

// A break on a slotted-in page may only have been meant for the insert, so both parts are held.
pub fn split_findings(drafts: [Draft]) -> List<Finding> {
  claim every finding in result { finding.concern.reason == :split_by_insert }
  claim every at in 0..drafts.size {
    is_found(result, at, :split_by_insert) == is_split_by_insert(drafts, at)
  }

  var findings = List<Finding>()
  for at, draft in drafts {
    invariant every each in 0..drafts.size {
      is_found(findings, each, :split_by_insert)
        == (each < at and any other in 0..at {
          are_split_by_insert(drafts, other, each) or are_split_by_insert(drafts, each, other)
        })
    }

    earlier = part_before(drafts, at) else continue
    concern = Concern {
      stamp: draft.first().stamp(),
      reason: :split_by_insert,
      message: "a document starts at this insert and takes the pages after it",
    }

    findings.push(Finding { document: earlier, concern })
    findings.push(Finding { document: at, concern })
  }

  findings
}

// Returns the document that a slotted-in page has split this one from. The search only passes over
// documents that are wholly slotted in, and those start no search, so the work stays linear.
fn part_before(drafts: [Draft], at: Size) -> Size? {
  proved require at < drafts.size
  claim every earlier: Int {
    are_split_by_insert(drafts, earlier, at) == (result is some(found) and found == earlier)
  }

  first = drafts[at].first()
  if not first.is_slotted_in() or drafts[at].is_slotted_in() { return none }
  before = try drafts[..at].find_last_where(draft => not draft.is_slotted_in())
  if drafts[before].last().place().prefix == first.place().prefix { before } else { none }
}

// True if these are the two documents that this reason would hold over this stamp.
pub spec fn are_pair(
  drafts: [Draft],
  earlier: Int,
  later: Int,
  stamp: Place,
  reason: Reason,
) -> Bool {
  0 <= earlier < later < drafts.size and match reason {
    :insert_at_break => later == earlier + 1 and drafts[earlier].last().place() == stamp
    :split_by_insert =>
      are_split_by_insert(drafts, earlier, later) and drafts[later].first().place() == stamp
    else => false
  }
}

pub fn pair_at(drafts: [Draft], stamp: Place, reason: Reason) -> (Size, Size)? {
  claim if result is some((earlier, later)) { are_pair(drafts, earlier, later, stamp, reason) }

  at = first_reaching(drafts, stamp)
  draft = try drafts.get(at)
  match reason {
    :insert_at_break if draft.last().place() == stamp and at + 1 < drafts.size => (at, at + 1)
    :split_by_insert if draft.first().place() == stamp => (try part_before(drafts, at), at)
    else => none
  }
}

pub spec fn has_page(drafts: [Draft], place: Place) -> Bool {
  any draft in drafts {
    any page in draft.pages { page.place() == place }
  }
}

pub fn find_page(drafts: [Draft], place: Place) -> read Page? {
  claim if are_in_order(drafts) { (result is not none) == has_page(drafts, place) }

  draft = try drafts.get(first_reaching(drafts, place))
  page = draft.pages[draft.pages.partition_point(each => each.place() < place)]
  if page.place() == place { page } else { none }
}

// Returns the position of the first document that ends at or after this place.
pub fn first_reaching(drafts: [Draft], place: Place) -> Size {
  drafts.partition_point(draft => draft.last().place() < place)
}

// True if the place is inside this document, or has its prefix and no other document is in between.
pub spec fn is_around(drafts: [Draft], at: Int, place: Place) -> Bool {
  if not (0 <= at < drafts.size) { return false }
  (first, last) = (drafts[at].first().place(), drafts[at].last().place())
  if place < first {
    place.prefix == first.prefix and (at == 0 or drafts[at - 1].last().place() < place)
  } else if last < place {
    place.prefix == last.prefix
      and (at + 1 == drafts.size or place < drafts[at + 1].first().place())
  } else {
    true
  }
}

// Returns the document that a missing page falls inside, or else those on each side of it that have
// its prefix. If there are none, nothing could be held, so the list is refused.
pub fn documents_around(drafts: [Draft], stamp: Stamp, list: Str) -> List<Size> {
  claim if succeeds {
    result.size > 0 and every at in result { at < drafts.size }
  }

  claim if succeeds and are_in_order(drafts) {
    every at in 0..drafts.size { result.has(at) == is_around(drafts, at, stamp.place) }
  }

  at = first_reaching(drafts, stamp.place)
  if drafts.get(at) is some(draft) and draft.first().place() <= stamp.place { return [at] }

  var around = List<Size>()
  if at > 0 and drafts[at - 1].last().place().prefix == stamp.place.prefix { around.push(at - 1) }
  if at < drafts.size and drafts[at].first().place().prefix == stamp.place.prefix {
    around.push(at)
  }

  if around.is_empty() {
    fail Refusal { message: "{list}: no page has the prefix of {stamp}" }
  }

  around
}
