// Finds the numbers that a case's stamps skip.
import ./drafts { Draft, are_in_order, find_page, has_page }
import ./families { Span, is_family_end }
import ./pages { Page }
import ./review { Concern, Finding, is_found }
import ./stamps { Place, Stamp }

pub data Gap {
  first: Stamp,
  last: Stamp,
  inside: Size?,  // the position of the document that has pages on both sides of it
}

// A gap is either a run of whole numbers, or a run of one number's suffixes.
pub fn Gap.count(self) -> Int {
  (@last.place.number - @first.place.number) + (@last.place.suffix - @first.place.suffix) + 1
}

// True if the next whole number after the earlier page comes before the later page.
pub spec fn skips_a_number(earlier: Place, later: Place) -> Bool {
  earlier.prefix == later.prefix
    and (earlier.number + 1 < later.number
      or (earlier.number + 1 == later.number and later.suffix > 0))
}

// True if a suffix comes between the pages, and their number has no page without a suffix.
spec fn skips_a_suffix(earlier: Place, later: Place, drafts: [Draft]) -> Bool {
  earlier.prefix == later.prefix
    and earlier.number == later.number
    and earlier.suffix + 1 < later.suffix
    and not has_page(drafts, Place { ..earlier, suffix: 0 })
}

spec fn skips_a_page(earlier: Page, later: Page, drafts: [Draft]) -> Bool {
  skips_a_number(earlier.place(), later.place())
    or skips_a_suffix(earlier.place(), later.place(), drafts)
}

pub spec fn has_gap(pages: [Page], drafts: [Draft]) -> Bool {
  any at in 1..pages.size { skips_a_page(pages[at - 1], pages[at], drafts) }
}

// True if a gap lies between this document and the one before it, and they share a family.
pub spec fn follows_family_gap(drafts: [Draft], at: Int, families: [Span]) -> Bool {
  0 < at < drafts.size
    and not is_family_end(families, at)
    and skips_a_page(drafts[at - 1].last(), drafts[at].first(), drafts)
}

pub spec fn has_gap_inside(gaps: [Gap], document: Int) -> Bool {
  any gap in gaps { gap.inside is some(position) and position == document }
}

// Returns the gaps in stamped order.
pub fn find_gaps(drafts: [Draft]) -> List<Gap> {
  proved require are_in_order(drafts)
  claim every position, draft in drafts {
    has_gap_inside(result, position) == has_gap(draft.pages, drafts)
  }

  var gaps = List<Gap>()
  for position, draft in drafts {
    if position > 0
        and gap_between(drafts, drafts[position - 1].last(), draft.first(), none) is some(gap) {
      gaps.push(gap)
    }

    for at in 1..draft.pages.size {
      invariant every each, other in drafts {
        each == position
          or has_gap_inside(gaps, each) == (each < position and has_gap(other.pages, drafts))
      }

      invariant has_gap_inside(gaps, position) == any done in 1..at {
        skips_a_page(draft.pages[done - 1], draft.pages[done], drafts)
      }

      if gap_between(drafts, draft.pages[at - 1], draft.pages[at], position) is some(gap) {
        gaps.push(gap)
      }
    }
  }

  gaps
}

fn gap_between(drafts: [Draft], earlier: Page, later: Page, inside: Size?) -> Gap? {
  proved require are_in_order(drafts)
  claim (result is not none) == skips_a_page(earlier, later, drafts)
  claim if result is some(gap) { gap.inside == inside }

  stamp = earlier.stamp()
  if skipped_numbers(earlier.place(), later.place()) is some((first, last)) {
    return Gap { first: stamp.with_number(first), last: stamp.with_number(last), inside }
  }

  (first, last) = try skipped_suffixes(drafts, earlier.place(), later.place())
  Gap { first: stamp.with_suffix(first), last: stamp.with_suffix(last), inside }
}

// Returns the first and the last number that two neighboring pages skip. A12.1 doesn't stand in for
// A12.
fn skipped_numbers(earlier: Place, later: Place) -> (Int, Int)? {
  if earlier.prefix != later.prefix { return none }
  last = if later.suffix > 0 { later.number } else { later.number - 1 }
  if earlier.number < last { (earlier.number + 1, last) } else { none }
}

// The suffixes of pages that were slotted in after A12 are often left sparse on purpose. But if
// there's no page VOL1, the suffix of VOL1.000123 is what numbers the pages.
fn skipped_suffixes(drafts: [Draft], earlier: Place, later: Place) -> (Int, Int)? {
  is_skipped = earlier.prefix == later.prefix
    and earlier.number == later.number
    and earlier.suffix < later.suffix - 1
    and find_page(drafts, Place { ..earlier, suffix: 0 }) is none
  if is_skipped { (earlier.suffix + 1, later.suffix - 1) } else { none }
}

// A document with a gap inside it may be incomplete, or may be two documents.
pub fn gap_findings(gaps: [Gap]) -> List<Finding> {
  claim every finding in result { finding.concern.reason == :gap }
  claim every document: Int {
    is_found(result, document, :gap) == has_gap_inside(gaps, document)
  }

  gaps.filter_map(gap => Finding { document: try gap.inside, concern: gap.concern("document") })
}

// A gap between two documents of one family may be the end of the first, or a lost attachment.
pub fn family_gap_findings(drafts: [Draft], families: [Span]) -> List<Finding> {
  proved require are_in_order(drafts)
  claim every finding in result { finding.concern.reason == :gap }
  claim every at in 0..drafts.size {
    is_found(result, at, :gap)
      == (follows_family_gap(drafts, at, families) or follows_family_gap(drafts, at + 1, families))
  }

  var findings = List<Finding>()
  family_ends = Set.of(families.map(family => family.end))
  for at, draft in drafts {
    invariant every each in 0..drafts.size {
      is_found(findings, each, :gap)
        == ((each < at and follows_family_gap(drafts, each, families))
          or (each + 1 < at and follows_family_gap(drafts, each + 1, families)))
    }

    if at == 0 or family_ends.has(at) { continue }
    gap = gap_between(drafts, drafts[at - 1].last(), draft.first(), none) else continue
    concern = gap.concern("family")
    findings.push(Finding { document: at - 1, concern })
    findings.push(Finding { document: at, concern })
  }

  findings
}

fn Gap.concern(self, whole: Str) -> Concern {
  message = "{@count().with_noun("page is", "pages are")} missing from the {whole}"
  Concern { stamp: @first, reason: :gap, message }
}
