// Groups documents into families by the attachment ranges. Where the ranges and the breaks
// disagree, the breaks win: a family grows to take in whole documents, and no document is cut.
import ./drafts { Draft, are_in_order, first_reaching }
import ./lists { Range }
import ./pages { Page }

// The documents at the positions start..end. In a family, the first is the parent.
pub data Span { start: Size, end: Size }

// True if each of this many documents is in exactly one family, and no family is empty.
pub spec fn is_partition(families: [Span], document_count: Int) -> Bool {
  (every at, family in families {
    family.start < family.end and family.start == if at == 0 { 0 } else { families[at - 1].end }
  }) and document_count == if families.size == 0 { 0 } else { families[families.size - 1].end }
}

// True if one range runs across the break between these two pages.
pub spec fn are_tied(earlier: Page, later: Page, ranges: [Range]) -> Bool {
  any range in ranges {
    range.first.place <= earlier.place() and later.place() <= range.last.place
  }
}

pub spec fn is_family_end(families: [Span], at: Int) -> Bool {
  any family in families { family.end == at }
}

pub fn find_families(drafts: [Draft], ranges: [Range]) -> List<Span> {
  proved require are_in_order(drafts)
  claim is_partition(result, drafts.size)
  claim every at in 1..drafts.size {
    is_family_end(result, at) == not are_tied(drafts[at - 1].last(), drafts[at].first(), ranges)
  }

  merge(ranges.map(range => span_of(drafts, range)), drafts.size)
}

// Returns the documents that a range reaches into.
pub fn span_of(drafts: [Draft], range: Range) -> Span {
  claim if are_in_order(drafts) {
    every at, draft in drafts {
      (result.start <= at) == (range.first.place <= draft.last().place())
        and (at < result.end) == (draft.first().place() <= range.last.place)
    }
  }

  Span {
    start: first_reaching(drafts, range.first.place),
    end: drafts.partition_point(draft => draft.first().place() <= range.last.place),
  }
}

// Joins the spans that share a document. A document that's in none is a family by itself.
fn merge(spans: [Span], document_count: Size) -> List<Span> {
  require every span in spans { span.end <= document_count }
  claim is_partition(result, document_count)
  claim every at in 1..document_count {
    is_family_end(result, at) == not any span in spans { span.start < at < span.end }
  }

  var furthest_end = List.filled(document_count, 0)
  for done, span in spans {
    invariant every earlier in spans[..done] {
      earlier.start >= earlier.end or earlier.end <= furthest_end[earlier.start]
    }

    invariant every at, end in furthest_end {
      end == 0 or any earlier in spans { earlier.start == at and earlier.end == end }
    }

    if span.start < span.end {
      furthest_end[span.start] = max(furthest_end[span.start], span.end)
    }
  }

  var families = List<Span>(), start = 0, reach = 0
  for at in 0..document_count {
    // `reach` is the furthest end of the spans that start before `at`.
    invariant every earlier in 0..at { furthest_end[earlier] <= reach }
    invariant reach == 0 or any span in spans { span.start < at and span.end == reach }
    invariant start <= at and (start == at or reach > at) and is_partition(families, start)

    // So far, a family ends wherever no span runs across.
    invariant every end in 1..=at {
      is_family_end(families, end) == not any span in spans { span.start < end < span.end }
    }

    reach = max(reach, furthest_end[at])
    if reach <= at + 1 {
      families.push(Span { start, end: at + 1 })
      start = at + 1
    }
  }

  families
}
