// Reads a case from its lists.
import csv
import ./cells {
  BlackoutCells, BreakCells, MarkCells, MarkRow, RangeCells, ScanCells, refuse_ignored_run,
}
import ./lists { Blackout, Case, Label, Mark, Marking, Meaning, Range, Refusal, Scan }
import ./prefixes { read_prefixes, refuse_wrong_prefixes }
import ./rows { decode_row, read_list, read_rows }
import ./stamps { Prefixes, Stamp }

// `means` has no default, since a confidential marking mustn't pass for another by being left
// blank.
data PrecedenceRow { field: Label, marking: Label, means: Meaning }

PrecedenceRow is csv.Csv

// True if the marking is what the precedence's row at its rank says.
spec fn is_ranked(marking: Marking, rows: [PrecedenceRow]) -> Bool {
  rows.get(marking.rank) is some(row)
    and marking.field == row.field
    and marking.name == row.marking
    and marking.meaning == row.means
}

// True if there's a marking for each row, in order, and no two rows name the same one.
spec fn is_precedence(markings: [Marking], rows: [PrecedenceRow]) -> Bool {
  markings.size == rows.size
    and (every rank, marking in markings { marking.rank == rank and is_ranked(marking, rows) })
    and every j in 0..rows.size {
      every i in 0..j {
        rows[i].field != rows[j].field or rows[i].marking != rows[j].marking
      }
    }
}

// True if there's a mark for each row, with the precedence's marking of that field and name.
spec fn are_marks(marks: [Mark], rows: [MarkRow], precedence: [Marking]) -> Bool {
  marks.size == rows.size and every at, mark in marks {
    mark.stamp == rows[at].stamp
      and mark.last == rows[at].last
      and mark.marking.field == rows[at].field
      and mark.marking.name == rows[at].marking
      and precedence.has(mark.marking)
  }
}

// Every list but prefixes.csv has to be there, so that a misnamed file is noticed.
pub fn read_case<E>(read_file: fn(Str) -> Text fails E, has_file: fn(Str) -> Bool fails E) -> Case {
  // Each row of markings.csv becomes a marking, with the meaning and rank that precedence.csv
  // gives.
  claim if succeeds {
    any read_list<PrecedenceRow, PrecedenceRow>(name, _) returned rows {
      name == "precedence.csv" and is_precedence(result.precedence, rows)
    }
  }

  claim if succeeds {
    any read_rows<MarkCells, MarkRow>(name, _) returned rows {
      name == "markings.csv" and are_marks(result.marks, rows, result.precedence)
    }
  }

  // Each other list is its own file's rows, all of them and in order.
  claim if succeeds {
    (any read_list<ScanCells, Scan>(name, _) returned rows {
      name == "pages.csv" and rows == result.originals
    })
      and (any read_list<ScanCells, Scan>(name, _) returned rows {
        name == "inserts.csv" and rows == result.inserts
      })
      and (any read_list<ScanCells, Scan>(name, _) returned rows {
        name == "rescans.csv" and rows == result.rescans
      })
      and (any read_list<BreakCells, Stamp>(name, _) returned rows {
        name == "breaks.csv" and rows == result.breaks
      })
      and (any read_list<RangeCells, Range>(name, _) returned rows {
        name == "attachments.csv" and rows == result.ranges
      })
      and (any read_list<BlackoutCells, Blackout>(name, _) returned rows {
        name == "blackouts.csv" and rows == result.blackouts
      })
  }

  precedence = ranked(
    read_list<PrecedenceRow, PrecedenceRow, E>("precedence.csv", read_file, (take row) => row)
  )
  prefixes = read_prefixes(read_file, has_file)
  originals = read_list("pages.csv", read_file, (take each: ScanCells) => each.row(prefixes))
  inserts = read_list("inserts.csv", read_file, (take each: ScanCells) => each.row(prefixes))

  // This comes first, since a mistyped or forgotten prefix can make the other lists look wrong.
  refuse_wrong_prefixes(prefixes, originals, inserts)
  Case {
    originals,
    inserts,
    rescans: read_list("rescans.csv", read_file, (take each: ScanCells) => each.row(prefixes)),
    breaks: read_list("breaks.csv", read_file, (take each: BreakCells) => each.row(prefixes)),
    ranges: read_list("attachments.csv", read_file, (take each: RangeCells) => each.row(prefixes)),
    precedence: precedence.values(),
    marks: looked_up(read_marks(read_file, prefixes), precedence),
    blackouts: read_list(
      "blackouts.csv",
      read_file,
      (take each: BlackoutCells) => each.row(prefixes),
    ),
    prefixes,
  }
}

// This is the only list whose ignored cells matter, since one of them could be a run's end.
fn read_marks<E>(read_file: fn(Str) -> Text fails E, prefixes: Prefixes) -> List<MarkRow> {
  options = csv.RecordOptions { allow_missing: ["last"], trim_cells: true }
  read_rows<MarkCells, MarkRow, E>("markings.csv", read_file, options, reader => {
    row = decode_row(reader, (take each: MarkCells) => each.row(prefixes), options)
    refuse_ignored_run(row.stamp, reader, prefixes)
    row
  })
}

// Returns the markings by field and name, strongest first.
fn ranked(rows: [PrecedenceRow]) -> Map<(Text, Text), Marking> {
  claim if succeeds { is_precedence(result.values(), rows) }
  claim if succeeds {
    every key, marking in result { key.0 == marking.field and key.1 == marking.name }
  }

  var markings = Map<(Text, Text), Marking>()
  for rank, row in rows {
    invariant is_precedence(markings.entry_list().map(entry => entry.value), rows[..rank])
    invariant every key, marking in markings { key.0 == marking.field and key.1 == marking.name }

    key: (Text, Text) = (row.field, row.marking)
    if markings.has(key) {
      fail Refusal { message: "precedence.csv: {row.field} has \"{row.marking}\" twice" }
    }

    markings[key] = Marking { field: row.field, name: row.marking, meaning: row.means, rank }
  }

  markings
}

// A marking that the precedence lacks is refused, since it could be a misspelled confidential one.
fn looked_up(rows: [MarkRow], precedence: Map<(Text, Text), Marking>) -> List<Mark> {
  proved require every key, marking in precedence {
    key.0 == marking.field and key.1 == marking.name
  }

  claim if succeeds { are_marks(result, rows, precedence.values()) }

  rows.map(row => {
    marking = precedence.get((row.field, row.marking)) else fail Refusal {
      message: "markings.csv: {row.stamp} has {row.field} \"{row.marking}\", "
        + "which isn't in precedence.csv",
    }

    Mark { stamp: row.stamp, marking, last: row.last }
  })
}
