// Groups documents into families by the attachment ranges. Where the ranges and the breaks
// disagree, the breaks win: a family grows to take in whole documents, and no document is cut.
import ./drafts { Draft, are_in_order, documents_around, find_page, first_reaching }
import ./lists { Range }
import ./pages { Page }
import ./review { Concern, Finding, Reason }
import ./stamps { Stamp }

// The documents at the positions start..end. In a family, the first is the parent.
pub data Span { start: Size, end: Size }

// True if each of this many documents is in exactly one family, and no family is empty.
pub spec fn is_partition(families: [Span], document_count: Int) -> Bool {
  (every at, family in families {
    family.start < family.end and family.start == if at == 0 { 0 } else { families[at - 1].end }
  }) and document_count == if families.size == 0 { 0 } else { families[families.size - 1].end }
}

// True if one range runs across the break between these two pages.
pub spec fn are_tied(earlier: Page, later: Page, ranges: [Range]) -> Bool {
  any range in ranges {
    range.first.place <= earlier.place() and later.place() <= range.last.place
  }
}

pub spec fn is_family_end(families: [Span], at: Int) -> Bool {
  any family in families { family.end == at }
}

pub fn find_families(drafts: [Draft], ranges: [Range]) -> List<Span> {
  proved require are_in_order(drafts)
  claim is_partition(result, drafts.size)
  claim every at in 1..drafts.size {
    is_family_end(result, at) == not are_tied(drafts[at - 1].last(), drafts[at].first(), ranges)
  }

  merge(ranges.map(range => span_of(drafts, range)), drafts.size)
}

// Returns the documents that a range reaches into.
fn span_of(drafts: [Draft], range: Range) -> Span {
  claim if are_in_order(drafts) {
    every at, draft in drafts {
      (result.start <= at) == (range.first.place <= draft.last().place())
        and (at < result.end) == (draft.first().place() <= range.last.place)
    }
  }

  Span {
    start: first_reaching(drafts, range.first.place),
    end: drafts.partition_point(draft => draft.first().place() <= range.last.place),
  }
}

// Joins the spans that share a document. A document that's in none is a family by itself.
fn merge(spans: [Span], document_count: Size) -> List<Span> {
  require every span in spans { span.end <= document_count }
  claim is_partition(result, document_count)
  claim every at in 1..document_count {
    is_family_end(result, at) == not any span in spans { span.start < at < span.end }
  }

  var furthest_end = List.filled(document_count, 0)
  for done, span in spans {
    invariant every earlier in spans[..done] {
      earlier.start >= earlier.end or earlier.end <= furthest_end[earlier.start]
    }

    invariant every at, end in furthest_end {
      end == 0 or any earlier in spans { earlier.start == at and earlier.end == end }
    }

    if span.start < span.end {
      furthest_end[span.start] = max(furthest_end[span.start], span.end)
    }
  }

  var families = List<Span>(), start = 0, reach = 0
  for at in 0..document_count {
    // `reach` is the furthest end of the spans that start before `at`.
    invariant every earlier in 0..at { furthest_end[earlier] <= reach }
    invariant reach == 0 or any span in spans { span.start < at and span.end == reach }
    invariant start <= at and (start == at or reach > at) and is_partition(families, start)
    invariant every end in 1..=at {
      is_family_end(families, end) == not any span in spans { span.start < end < span.end }
    }

    reach = max(reach, furthest_end[at])
    if reach <= at + 1 {
      families.push(Span { start, end: at + 1 })
      start = at + 1
    }
  }

  families
}

// Finds the ranges that disagree with the breaks or with each other, and holds their whole
// families.
pub fn family_findings(drafts: [Draft], ranges: [Range], families: [Span]) -> List<Finding> {
  claim if succeeds {
    every finding in result {
      finding.concern.reason is :range_misfit | :ranges_overlap | :unsettled_family
    }
  }

  var findings = range_findings(drafts, ranges)
  disputed = Set.of(findings.map(finding => finding.document))
  for family in families {
    members = List.filled_by(family.end - family.start, offset => family.start + offset)
    cause = members.first_where(document => disputed.has(document)) else continue
    concern = Concern {
      stamp: drafts[cause].first().stamp(),
      reason: :unsettled_family,
      message: "in one family with this document, whose attachment range needs another look",
    }

    for document in members {
      if not disputed.has(document) { findings.push(Finding { document, concern }) }
    }
  }

  findings
}

fn range_findings(drafts: [Draft], ranges: [Range]) -> List<Finding> {
  // Many platforms repeat a family's range for each of its members.
  var distinct = ranges.sorted_by(range => (range.first.place, range.last.place))
  distinct.dedup_by(range => (range.first.place, range.last.place))

  var findings = List<Finding>(), reach = 0, overlap_end = 0
  for range in distinct {
    span = span_of(drafts, range)
    if span.start >= span.end {
      for document in documents_around(drafts, range.first, "attachments.csv") {
        findings.push(finding(document, range.first, :range_misfit, range, "has no pages"))
      }

      continue
    }

    (first, last) = (respelled(drafts, range.first), respelled(drafts, range.last))
    if drafts[span.start].first().place() != range.first.place {
      problem = "doesn't start where a document does"
      findings.push(finding(span.start, first, :range_misfit, range, problem))
    }

    if not ends_at(drafts[span.end - 1], range.last) {
      problem = "doesn't end where a document does"
      findings.push(finding(span.end - 1, last, :range_misfit, range, problem))
    }

    if span.start < reach {
      problem = "shares this document with another range, so they make one family"
      findings.push(finding(span.start, first, :ranges_overlap, range, problem))

      // Going on from the last overlap keeps the work linear, however many ranges overlap.
      for document in max(span.start + 1, overlap_end)..min(span.end, reach) {
        stamp = drafts[document].first().stamp()
        findings.push(finding(document, stamp, :ranges_overlap, range, problem))
        overlap_end = document + 1
      }
    }

    reach = max(reach, span.end)
  }

  findings
}

// Returns the stamp as its page spells it, if there's such a page.
fn respelled(drafts: [Draft], stamp: Stamp) -> Stamp {
  find_page(drafts, stamp.place)?.stamp() else stamp
}

// A range that ends at A12 was drawn before A12.1 was slotted in, so it still fits that document.
fn ends_at(draft: Draft, stamp: Stamp) -> Bool {
  last = draft.last().place()
  last.number == stamp.place.number and last.suffix >= stamp.place.suffix
}

fn finding(document: Size, stamp: Stamp, reason: Reason, range: Range, problem: Str) -> Finding {
  message = "the attachment range {range.first} to {range.last} {problem}"
  Finding { document, concern: Concern { stamp, reason, message } }
}
