// Finds the attachment ranges that disagree with the breaks or with each other.
import ./drafts { Draft, are_in_order, documents_around, find_page, is_around }
import ./families { Span, span_of }
import ./lists { Range }
import ./review { Concern, Finding, Reason, is_found }
import ./stamps { Stamp }

pub spec fn reaches(range: Range, drafts: [Draft], at: Int) -> Bool {
  0 <= at < drafts.size
    and range.first.place <= drafts[at].last().place()
    and drafts[at].first().place() <= range.last.place
}

// True if the range starts or ends in this document but not at its edge, or else is beside it and
// has no pages.
pub spec fn misfits(range: Range, drafts: [Draft], at: Int) -> Bool {
  if not reaches(range, drafts, at) {
    return is_around(drafts, at, range.first.place)
      and not any other in 0..drafts.size { reaches(range, drafts, other) }
  }

  (first, last) = (drafts[at].first().place(), drafts[at].last().place())
  starts_well = reaches(range, drafts, at - 1) or first == range.first.place
  ends_well = reaches(range, drafts, at + 1)
    or last == range.last.place
    or (range.last.place.suffix == 0 and last.number == range.last.place.number)
  not starts_well or not ends_well
}

pub spec fn has_misfit(drafts: [Draft], at: Int, ranges: [Range]) -> Bool {
  any range in ranges { misfits(range, drafts, at) }
}

pub spec fn is_same_range(a: Range, b: Range) -> Bool {
  a.first.place == b.first.place and a.last.place == b.last.place
}

pub spec fn is_in_two_ranges(drafts: [Draft], at: Int, ranges: [Range]) -> Bool {
  any a in ranges {
    any b in ranges {
      not is_same_range(a, b) and reaches(a, drafts, at) and reaches(b, drafts, at)
    }
  }
}

// Holds each document that a range has a fault in.
pub fn range_findings(drafts: [Draft], ranges: [Range]) -> List<Finding> {
  proved require are_in_order(drafts)
  claim if succeeds {
    every finding in result { finding.concern.reason is :range_misfit | :ranges_overlap }
  }

  claim if succeeds {
    every at in 0..drafts.size {
      is_found(result, at, :range_misfit) == has_misfit(drafts, at, ranges)
        and is_found(result, at, :ranges_overlap) == is_in_two_ranges(drafts, at, ranges)
    }
  }

  distinct = without_repeats(ranges)
  prove every at in 0..drafts.size {
    has_misfit(drafts, at, distinct) == has_misfit(drafts, at, ranges)
  }

  prove every at in 0..drafts.size {
    is_in_two_ranges(drafts, at, distinct) == is_in_two_ranges(drafts, at, ranges)
  }

  var findings = List<Finding>()
  for done, range in distinct {
    invariant every finding in findings { finding.concern.reason == :range_misfit }
    invariant every at in 0..drafts.size {
      is_found(findings, at, :range_misfit) == has_misfit(drafts, at, distinct[..done])
    }

    findings.append(misfit_findings(drafts, range))
  }

  findings + overlap_findings(drafts, distinct)
}

// Returns the ranges in order. Many platforms repeat a family's range for each of its members.
fn without_repeats(ranges: [Range]) -> List<Range> {
  claim every range in result { ranges.has(range) }
  claim every range in ranges {
    any kept in result { is_same_range(kept, range) }
  }

  claim are_distinct_in_order(result)

  var distinct = ranges.sorted_by(range => (range.first.place, range.last.place))
  distinct.dedup_by(range => (range.first.place, range.last.place))
  prove every at in 1..distinct.size { is_before(distinct[at - 1], distinct[at]) }
  prove every j in 0..distinct.size {
    every i in 0..j { is_before(distinct[i], distinct[j]) }
  }

  distinct
}

spec fn is_before(a: Range, b: Range) -> Bool {
  a.first.place < b.first.place or (a.first.place == b.first.place and a.last.place < b.last.place)
}

spec fn are_distinct_in_order(ranges: [Range]) -> Bool {
  every j in 0..ranges.size {
    every i in 0..j { is_before(ranges[i], ranges[j]) }
  }
}

fn misfit_findings(drafts: [Draft], range: Range) -> List<Finding> {
  proved require are_in_order(drafts)
  claim if succeeds {
    every finding in result { finding.concern.reason == :range_misfit }
  }

  claim if succeeds {
    every at in 0..drafts.size {
      is_found(result, at, :range_misfit) == misfits(range, drafts, at)
    }
  }

  span = span_of(drafts, range)
  if span.start >= span.end {
    return documents_around(drafts, range.first, "attachments.csv")
      .map(document => finding(document, range.first, :range_misfit, range, "has no pages"))
  }

  var findings = List<Finding>()
  if drafts[span.start].first().place() != range.first.place {
    problem = "doesn't start where a document does"
    findings.push(
      finding(span.start, respelled(drafts, range.first), :range_misfit, range, problem)
    )
  }

  if not ends_at(drafts[span.end - 1], range.last) {
    problem = "doesn't end where a document does"
    findings.push(
      finding(span.end - 1, respelled(drafts, range.last), :range_misfit, range, problem)
    )
  }

  findings
}

fn overlap_findings(drafts: [Draft], ranges: [Range]) -> List<Finding> {
  proved require are_in_order(drafts) and are_distinct_in_order(ranges)
  claim every finding in result { finding.concern.reason == :ranges_overlap }
  claim every at in 0..drafts.size {
    is_found(result, at, :ranges_overlap) == is_in_two_ranges(drafts, at, ranges)
  }

  problem = "shares this document with another range, so they make one family"
  var findings = List<Finding>(), reach = 0, overlap_end = 0
  for done, range in ranges {
    invariant every at in 0..drafts.size {
      is_found(findings, at, :ranges_overlap) == is_in_two_ranges(drafts, at, ranges[..done])
    }

    // `reach` is where the earlier ranges end, and `overlap_end` is where their overlaps do.
    invariant every at in 0..drafts.size {
      (at < reach)
        == any earlier in ranges[..done] { drafts[at].first().place() <= earlier.last.place }
    }

    invariant every at in 0..overlap_end {
      done > 0
        and (is_found(findings, at, :ranges_overlap)
          or drafts[at].last().place() < ranges[done - 1].first.place)
    }

    span = span_of(drafts, range)
    shared_end = min(span.end, reach)

    // No earlier range starts after this one, so it shares just the documents up to their reach.
    prove every at in 0..drafts.size {
      (span.start <= at < shared_end)
        == (reaches(range, drafts, at)
          and any earlier in ranges[..done] { reaches(earlier, drafts, at) })
    }

    if span.start < shared_end {
      first = respelled(drafts, range.first)
      findings.push(finding(span.start, first, :ranges_overlap, range, problem))

      // Going on from the last overlap keeps the work linear, however many ranges overlap.
      from = max(span.start + 1, overlap_end)
      for document in from..shared_end {
        invariant every at in 0..drafts.size {
          is_found(findings, at, :ranges_overlap)
            == (is_in_two_ranges(drafts, at, ranges[..done])
              or at == span.start
              or from <= at < document)
        }

        stamp = drafts[document].first().stamp()
        findings.push(finding(document, stamp, :ranges_overlap, range, problem))
      }

      overlap_end = max(overlap_end, shared_end)
    }

    reach = max(reach, span.end)
  }

  findings
}

// Returns the stamp as its page spells it, if there's such a page.
fn respelled(drafts: [Draft], stamp: Stamp) -> Stamp {
  find_page(drafts, stamp.place)?.stamp() else stamp
}

// A range that ends at A12 was drawn before A12.1 was slotted in, so it still fits that document.
// One that ends at a suffix has to be exact, since the suffix may be what numbers the pages.
fn ends_at(draft: Draft, stamp: Stamp) -> Bool {
  last = draft.last().place()
  last == stamp.place or (stamp.place.suffix == 0 and last.number == stamp.place.number)
}

fn finding(document: Size, stamp: Stamp, reason: Reason, range: Range, problem: Str) -> Finding {
  message = "the attachment range {range.first} to {range.last} {problem}"
  Finding { document, concern: Concern { stamp, reason, message } }
}
