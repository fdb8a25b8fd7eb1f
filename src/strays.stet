// Finds the breaks, markings and blackout boxes that have no page to go on.
import ./drafts { Draft, are_in_order, documents_around, find_page, has_page, is_around }
import ./lists { Case, Marking }
import ./review { Concern, Finding, Reason, is_found }
import ./stamps { Place, Stamp }

// The stamps that the case's breaks, markings and boxes name. A run names its two ends.
pub spec fn named_stamps(case: Case) -> [Stamp] {
  claim every mark in case.marks {
    result.has(mark.stamp) and result.has(mark.last else mark.stamp)
  }

  claim every box in case.blackouts { result.has(box.stamp) }

  case.breaks
    + case.marks.flat_map(mark => [mark.stamp, mark.last else mark.stamp])
    + case.blackouts.map(box => box.stamp)
}

// True if one of the stamps has no page, and could have been meant for this document.
pub spec fn has_stray(drafts: [Draft], at: Int, stamps: [Stamp]) -> Bool {
  any stamp in stamps {
    not has_page(drafts, stamp.place) and is_around(drafts, at, stamp.place)
  }
}

// True if a finding reports this stamp as having no page.
pub spec fn is_reported(findings: [Finding], stamp: Stamp) -> Bool {
  any finding in findings {
    finding.concern.reason == :unknown_page and finding.concern.stamp == stamp
  }
}

// True if a finding holds this document because this place has no page.
pub spec fn is_held_over(findings: [Finding], at: Int, place: Place) -> Bool {
  any finding in findings {
    finding.document == at
      and finding.concern.reason == :unknown_page
      and finding.concern.stamp.place == place
  }
}

// True if the findings report each stamp that has no page, and hold the documents around it.
pub spec fn report_strays(findings: [Finding], drafts: [Draft], stamps: [Stamp]) -> Bool {
  (every stamp in stamps {
    has_page(drafts, stamp.place) or is_reported(findings, stamp)
  })
    and every stamp in stamps {
      every at in 0..drafts.size {
        if not has_page(drafts, stamp.place) and is_around(drafts, at, stamp.place) {
          is_held_over(findings, at, stamp.place)
        }
      }
    }
}

// True if the findings report those stamps, and do no more.
spec fn cover(findings: [Finding], drafts: [Draft], stamps: [Stamp]) -> Bool {
  report_strays(findings, drafts, stamps)
    and (every finding in findings { finding.concern.reason == :unknown_page })
    and every at in 0..drafts.size {
      is_found(findings, at, :unknown_page) == has_stray(drafts, at, stamps)
    }
}

pub fn stray_findings(drafts: [Draft], case: Case) -> List<Finding> {
  proved require are_in_order(drafts)
  claim if succeeds { cover(result, drafts, named_stamps(case)) }

  mentions = mentions_in(case)
  var findings = List<Finding>()
  for done, mention in mentions {
    invariant cover(findings, drafts, mentions[..done].map(each => each.stamp))

    findings.append(unknown_page_findings(drafts, mention))
  }

  findings
}

// A stamp that a row names, and what the row puts on that page.
data Mention { stamp: read Stamp, subject: Subject }

type Subject = start | marking(read Marking) | box

// Returns them list by list, which is the order that a case's mistakes are refused in.
fn mentions_in(case: Case) -> List<Mention> {
  claim every mention in result { named_stamps(case).has(mention.stamp) }
  claim every stamp in named_stamps(case) {
    any mention in result { mention.stamp == stamp }
  }

  var mentions = case.breaks.map(stamp => Mention { stamp, subject: :start })
  for mark in case.marks {
    subject = Subject.marking(mark.marking)
    mentions.push(Mention { stamp: mark.stamp, subject })
    if mark.last is some(last) { mentions.push(Mention { stamp: last, subject }) }
  }

  mentions + case.blackouts.map(box => Mention { stamp: box.stamp, subject: :box })
}

// If there's no such page, every document that the row could have been meant for is held.
fn unknown_page_findings(drafts: [Draft], mention: Mention) -> List<Finding> {
  proved require are_in_order(drafts)
  claim if succeeds { cover(result, drafts, [mention.stamp]) }

  stamp = mention.stamp
  if find_page(drafts, stamp.place) is not none { return [] }
  (list, what): (Str, Text) = match mention.subject {
    :start => ("breaks.csv", "a break")
    :marking(marking) => ("markings.csv", "{marking.field} \"{marking.name}\"")
    :box => ("blackouts.csv", "a blackout box")
  }

  concern = Concern {
    stamp,
    reason: :unknown_page,
    message: "no such page, but {list} gives it {what}",
  }

  documents_around(drafts, stamp, list).map(document => Finding { document, concern })
}
