// Holds the rest of a family while one of its documents has a range hold that nobody has signed.
import ./drafts { Draft }
import ./families { Span }
import ./holds { HoldKey, Signoffs }
import ./review { Concern, Finding, is_found }

// True if one of the findings gives this document a range hold that's still open.
pub spec fn has_open_range_finding(
  findings: [Finding],
  at: Int,
  drafts: [Draft],
  signoffs: Signoffs,
) -> Bool {
  0 <= at < drafts.size and any finding in findings {
    finding.document == at
      and finding.concern.reason is :range_misfit | :ranges_overlap
      and not signoffs.lifts(HoldKey(drafts[at].first().place(), finding.concern))
  }
}

// True if this document has no open range hold, but another in the family has.
pub spec fn is_unsettled_in(
  family: Span,
  at: Int,
  findings: [Finding],
  drafts: [Draft],
  signoffs: Signoffs,
) -> Bool {
  family.start <= at < family.end
    and not has_open_range_finding(findings, at, drafts, signoffs)
    and any other in family.start..family.end {
      has_open_range_finding(findings, other, drafts, signoffs)
    }
}

// Takes the case's other findings.
pub fn unsettled_findings(
  drafts: [Draft],
  families: [Span],
  findings: [Finding],
  signoffs: Signoffs,
) -> List<Finding> {
  claim every finding in result { finding.concern.reason == :unsettled_family }
  claim every at in 0..drafts.size {
    is_found(result, at, :unsettled_family)
      == any family in families { is_unsettled_in(family, at, findings, drafts, signoffs) }
  }

  causes = with_open_range_holds(drafts, findings, signoffs)
  var unsettled = List<Finding>()
  for family in families { unsettled.append(hold_family(drafts, family, causes)) }

  unsettled
}

// Returns the positions of the documents that have one.
fn with_open_range_holds(drafts: [Draft], findings: [Finding], signoffs: Signoffs) -> Set<Size> {
  claim every at in 0..drafts.size {
    result.has(at) == has_open_range_finding(findings, at, drafts, signoffs)
  }

  open = findings.filter(finding => {
    finding.concern.reason is :range_misfit | :ranges_overlap
      and not signoffs.lifts(HoldKey(drafts[finding.document].first().place(), finding.concern))
  })

  Set.of(open.map(finding => finding.document))
}

// If any of the family's documents is among the causes, holds those that aren't.
fn hold_family(drafts: [Draft], family: Span, causes: Set<Size>) -> List<Finding> {
  claim every finding in result { finding.concern.reason == :unsettled_family }
  claim every at in 0..drafts.size {
    is_found(result, at, :unsettled_family)
      == (family.start <= at < family.end
        and not causes.has(at)
        and any other in family.start..family.end { other < drafts.size and causes.has(other) })
  }

  members = List.filled_by(family.end - family.start, offset => family.start + offset)
  prove every at in family.start..family.end { members[at - family.start] == at }
  cause = members.first_where(document => causes.has(document)) else return []
  concern = Concern {
    stamp: drafts[cause].first().stamp(),
    reason: :unsettled_family,
    message: "in one family with this document, whose attachment range needs another look",
  }

  members
    .filter(document => not causes.has(document))
    .map(document => Finding { document, concern })
}
