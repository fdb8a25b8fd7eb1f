// Works out a case's current pages, with the inserts and rescans slotted in.
import ./lists { Blackout, Case, Marking, Refusal, Scan }
import ./runs { are_markings_at, markings_at }
import ./stamps { Pattern, Place, Stamp }

pub data Page {
  first_scan: Scan,
  rescans: List<Scan>,  // oldest first
  is_inserted: Bool,
  markings: List<Marking>,
  blackouts: List<Blackout>,
}

// A page keeps the spelling of its stamp, however a rescan spells it.
pub fn Page.stamp(self) -> read Stamp { @first_scan.stamp }

pub fn Page.place(self) -> read Place { @first_scan.stamp.place }

pub fn Page.is_slotted_in(self) -> Bool { @is_inserted and @place().suffix != 0 }

pub fn Page.current_scan(self) -> read Scan {
  if @rescans.is_empty() { @first_scan } else { @rescans[@rescans.size - 1] }
}

// True if these are the case's original and inserted pages, each once, in stamped order.
pub spec fn are_current(pages: [Page], case: Case) -> Bool {
  is_permutation(pages.map(page => page.first_scan), case.originals + case.inserts)
    and every at in 1..pages.size { pages[at - 1].place() < pages[at].place() }
}

// True if the page has the rescans, markings and boxes that the lists give its stamp, and no
// others, and knows whether it was inserted.
pub spec fn has_its_rows(page: Page, case: Case) -> Bool {
  page.rescans == case.rescans.filter(scan => scan.stamp.place == page.place())
    and page.blackouts == case.blackouts.filter(box => box.stamp.place == page.place())
    and page.is_inserted == (any scan in case.inserts { scan.stamp.place == page.place() })
    and are_markings_at(page.markings, page.place(), page.is_inserted, case.marks)
}

pub fn current_pages(case: Case) -> List<Page> {
  claim if succeeds { are_current(result, case) }
  claim if succeeds {
    every page in result { has_its_rows(page, case) }
  }

  // No rescan is dropped, which would leave the old image in the export.
  claim if succeeds {
    every rescan in case.rescans {
      any page in result { page.place() == rescan.stamp.place }
    }
  }

  scans = first_scans(case)
  refuse_extended_stamps(scans)
  rescans = case.rescans.group_by(scan => scan.stamp.place)
  blackouts = case.blackouts.group_by(box => box.stamp.place)
  inserted = Set.of(case.inserts.map(scan => scan.stamp.place))
  markings = markings_at(scans.map(scan => scan.stamp.place), inserted, case.marks)

  pages = List.filled_by(scans.size, at => {
    scan = scans[at]
    Page {
      first_scan: scan,
      rescans: rescans.get(scan.stamp.place) else [],
      is_inserted: inserted.has(scan.stamp.place),
      markings: markings[at],
      blackouts: blackouts.get(scan.stamp.place) else [],
    }
  })

  // Taking one part of has_its_rows at a time keeps the proof quick.
  prove every page in pages {
    are_markings_at(page.markings, page.place(), page.is_inserted, case.marks)
  }

  prove every page in pages {
    page.rescans == case.rescans.filter(scan => scan.stamp.place == page.place())
  }

  prove every page in pages {
    page.blackouts == case.blackouts.filter(box => box.stamp.place == page.place())
  }

  prove every page in pages {
    page.is_inserted == (any scan in case.inserts { scan.stamp.place == page.place() })
  }

  for rescan in case.rescans {
    at = pages.partition_point(page => page.place() < rescan.stamp.place)
    if pages.get(at)?.place() != rescan.stamp.place {
      fail Refusal {
        message: "rescans.csv: {rescan.stamp} replaces no page. A new page goes in inserts.csv",
      }
    }
  }

  pages
}

// Returns the original and the inserted scans together, in stamped order.
fn first_scans(case: Case) -> List<Scan> {
  claim if succeeds { is_permutation(result, case.originals + case.inserts) }
  claim if succeeds {
    every at in 1..result.size { result[at - 1].stamp.place < result[at].stamp.place }
  }

  var scans = case.originals + case.inserts
  scans.sort_by(scan => scan.stamp.place)
  for at in 1..scans.size {
    earlier = scans[at - 1]
    later = scans[at]
    if earlier.stamp.place == later.stamp.place {
      fail Refusal {
        message: "two pages are stamped {earlier.stamp}: {earlier.image} and {later.image}. "
          + "A replacement goes in rescans.csv",
      }
    }
  }

  scans
}

// ABC0012_001 reads as having a prefix of its own. Among stamps like ABC0013, that would take the
// page out of its document, which could then be cleared without it.
fn refuse_extended_stamps(scans: [Scan]) {
  var examples = Map<Pattern, Stamp>()
  for scan in scans {
    _ = examples.get_or_insert_by(scan.stamp.pattern(), () => scan.stamp)
  }

  for scan in scans {
    for pattern in scan.stamp.patterns_in_prefix() {
      example = examples.get(pattern) else continue
      fail Refusal {
        message: "{scan.stamp} can't be put in order among stamps like {example}. "
          + "A stamp can only have one suffix, after a dot. "
          + "If a prefix ends in a digit and a dot, check prefixes.csv",
      }
    }
  }
}
