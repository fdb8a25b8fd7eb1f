// Finds the breaks, markings and blackout boxes that have no page to go on.
import ./drafts { Draft, are_in_order, documents_around, find_page, has_page, is_around }
import ./lists { Case, Marking }
import ./review { Concern, Finding, Reason, is_found }
import ./stamps { Place, Stamp }

// The stamps that the case's breaks, markings and boxes name. A run names its two ends.
pub spec fn named_stamps(case: Case) -> [Stamp] {
  case.breaks
    + case.marks.map(mark => mark.stamp)
    + case.blackouts.map(box => box.stamp)
    + case.marks.map(mark => mark.last else mark.stamp)
}

// True if one of the stamps has no page, and could have been meant for this document.
pub spec fn has_stray(drafts: [Draft], at: Int, stamps: [Stamp]) -> Bool {
  any stamp in stamps {
    not has_page(drafts, stamp.place) and is_around(drafts, at, stamp.place)
  }
}

// True if a finding reports this stamp as having no page.
pub spec fn is_reported(findings: [Finding], stamp: Stamp) -> Bool {
  any finding in findings {
    finding.concern.reason == :unknown_page and finding.concern.stamp == stamp
  }
}

// True if a finding holds this document over this place.
pub spec fn is_held_over(findings: [Finding], at: Int, place: Place) -> Bool {
  any finding in findings {
    finding.document == at and finding.concern.stamp.place == place
  }
}

// True if the findings report each stamp that has no page, hold the documents around it, and do no
// more.
pub spec fn cover(findings: [Finding], drafts: [Draft], stamps: [Stamp]) -> Bool {
  (every stamp in stamps {
    has_page(drafts, stamp.place) or is_reported(findings, stamp)
  })
    and (every finding in findings { finding.concern.reason == :unknown_page })
    and (every stamp in stamps {
      every at in 0..drafts.size {
        if not has_page(drafts, stamp.place) and is_around(drafts, at, stamp.place) {
          is_held_over(findings, at, stamp.place)
        }
      }
    })
    and every at in 0..drafts.size {
      is_found(findings, at, :unknown_page) == has_stray(drafts, at, stamps)
    }
}

pub fn stray_findings(drafts: [Draft], case: Case) -> List<Finding> {
  proved require are_in_order(drafts)
  claim if succeeds { cover(result, drafts, named_stamps(case)) }

  var findings = List<Finding>()
  for done, stamp in case.breaks {
    invariant cover(findings, drafts, case.breaks[..done])

    findings.append(unknown_page_findings(drafts, stamp, "breaks.csv", "a break"))
  }

  for done, mark in case.marks {
    invariant cover(findings, drafts, named_stamps(case)[..case.breaks.size + done])

    findings.append(unknown_page_findings(drafts, mark.stamp, "markings.csv", named(mark.marking)))
  }

  for done, box in case.blackouts {
    invariant cover(
      findings,
      drafts,
      named_stamps(case)[..case.breaks.size + case.marks.size + done],
    )

    findings.append(unknown_page_findings(drafts, box.stamp, "blackouts.csv", "a blackout box"))
  }

  for done, mark in case.marks {
    invariant cover(
      findings,
      drafts,
      named_stamps(case)[..case.breaks.size + case.marks.size + case.blackouts.size + done],
    )

    last = mark.last else continue
    findings.append(unknown_page_findings(drafts, last, "markings.csv", named(mark.marking)))
  }

  findings
}

fn named(marking: Marking) -> Text { "{marking.field} \"{marking.name}\"" }

// Checks a row of a list, which puts `what` on the page with this stamp. If there's no such page,
// every document that the row could have been meant for is held.
fn unknown_page_findings(drafts: [Draft], stamp: Stamp, list: Str, what: Str) -> List<Finding> {
  proved require are_in_order(drafts)
  claim if succeeds { cover(result, drafts, [stamp]) }

  if find_page(drafts, stamp.place) is not none { return [] }
  concern = Concern {
    stamp,
    reason: :unknown_page,
    message: "no such page, but {list} gives it {what}",
  }

  documents_around(drafts, stamp, list).map(document => Finding { document, concern })
}
