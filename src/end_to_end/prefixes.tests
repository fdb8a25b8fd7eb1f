// How a stamp's prefix is read, with and without prefixes.csv.
import server/scenarios { CommandResult, read_file, run_command, write_file }
import /src/main { with_case }
import ./machine { ListFile, export_names, exported, text_of, write_case, write_list }

const extended_advice = "A stamp can only have one suffix, after a dot. "
  + "If a prefix ends in a digit and a dot, check prefixes.csv\n"

type Volume = Int where 1 <= it <= 2
type Number = Int where 0 <= it <= 4
type Suffix = Int where 0 <= it <= 2
type Spot = (Number, Suffix)

type Entry =
  | original(Spot)
  | insert(Spot)
  | rescan(Spot)
  | start(Spot)
  | attach(Spot, Spot)
  | mark(Spot, is_secret: Bool)
  | black_out(Spot)

fn dashed(volume: Volume, spot: Spot) -> Text {
  "VOL{volume}-00{spot.0}{if spot.1 == 0 { "" } else { ".0{spot.1}" }}"
}

// Returns the rows of a case that's accepted, with stamps like VOL1-002.
fn dashed_rows(entries: [(Volume, Entry)]) -> Map<ListFile, Text> {
  var rows = Map.of(ListFile.all.filter(list => list != :precedence), list => (list, Text()))
  rows[:pages] = "VOL1-002,1.tif,10,20 VOL2-002,2.tif,10,20 "
  for (volume, entry) in entries {
    pages = rows[:pages] + rows[:inserts]
    match entry {
      :original(spot) | :insert(spot) if pages.contains("{dashed(volume, spot)},") => {}
      :rescan(spot) if not pages.contains("{dashed(volume, spot)},") => {}
      :original(spot) => rows[:pages].add("{dashed(volume, spot)},old.tif,10,20 ")
      :insert(spot) => rows[:inserts].add("{dashed(volume, spot)},new.tif,10,20 ")
      :rescan(spot) => rows[:rescans].add("{dashed(volume, spot)},again.tif,20,40 ")
      :start(spot) => rows[:breaks].add("{dashed(volume, spot).lower_ascii()} ")
      :attach(a, b) =>
        rows[:attachments].add("{dashed(volume, min(a, b))},{dashed(volume, max(a, b))} ")
      :mark(spot, true) => rows[:markings].add("{dashed(volume, spot)},Access,Secret ")
      :mark(spot, false) => rows[:markings].add("{dashed(volume, spot)},Access,Open ")
      :black_out(spot) => rows[:blackouts].add("{dashed(volume, spot)},1,2,3,4, ")
    }
  }

  rows
}

// The insert is spelled in lower case, or with its accent as a character of its own.
test "a confidential insert joins its document, however its letters are spelled" with scenarios {
  insert = each("müller1.1", "MU\u{308}LLER1.1")
  with_case(() => {
    write_case(
      "MÜLLER1 MÜLLER2",
      breaks: "MÜLLER1",
      inserts: insert,
      markings: "MÜLLER1 MÜLLER2 {insert},Access,Secret",
    )
    expect run_command("case out").exit_code == 0
    expect exported("documents.dat").lines()[1..]
      == ["MÜLLER1|MÜLLER2|MÜLLER1|MÜLLER2|||3|N|confidential|Y|Secret|"]
  })
}

test "a stamp with a hidden character is refused, and isn't taken for a new prefix" with scenarios {
  insert = each("\u{feff}A1.1", "\u{a0}A1.1", "A\u{200b}1.1")
  with_case(() => {
    write_case(
      "A1 A2",
      breaks: "A1",
      inserts: "{insert},new.tif,10,20",
      markings: "A1 A2 {insert},Access,Secret",
    )
    expect run_command("case out").exit_code == 1
  })
}

// Each insert belongs right after the first page, but can only be read as having another prefix.
test "a document isn't cleared without a page whose stamp extends one of its own" with scenarios {
  (pages, insert) = each(
    ("ABC0012 ABC0013", "ABC0012_001"),
    ("ABC0012.001 ABC0012.002", "ABC0012.001.001"),
    ("VOL1.000123 VOL1.000124", "VOL1.000123.001"),
  )

  with_case(() => {
    first = pages.cut(' ').0
    write_case(pages, breaks: first, inserts: insert, markings: "{pages} {insert},Access,Secret")
    expect run_command("case out") == CommandResult {
      exit_code: 1,
      stderr: "families: {insert} can't be put in order among stamps like {first}. "
        + extended_advice,
    }

    expect read_file("out/documents.dat") is none
  })
}

test "volumes whose prefixes are listed have their own gaps and inserts" with scenarios {
  with_case(() => {
    write_case(
      "VOL1.000000 VOL1.000001 VOL1.000004 VOL2.000001 VOL2.000002 VOL2.000003",
      breaks: "VOL1.000000 VOL2.000001 VOL2.000003",
      inserts: "VOL2.000001.001",
      attachments: "VOL2.000001,VOL2.000003",
    )

    write_file("case/prefixes.csv", "prefix\nVOL1.\nvol2.\nVOL1.\n")
    expect run_command("case out")
      == CommandResult { stdout: "7 pages, 3 documents, 2 families, 1 gap, 1 held for review\n" }
    expect exported("gaps.csv").lines()[1..] == ["VOL1.000002,VOL1.000003,2,VOL1.000000"]
  })
}

test "a listed prefix may have several numbers, and other stamps needn't be listed" with scenarios {
  with_case(() => {
    write_case(
      "ABC.001.001.0001 ABC.001.001.0002 ABC.001.002.0001 ABC.001.002.0002 XYZ0001 XYZ0002",
      breaks: "ABC.001.001.0001 XYZ0001",
      inserts: "XYZ0001.005",
    )

    write_file("case/prefixes.csv", "prefix\nABC.001.001.\nABC.001.002.\n")
    expect run_command("case out")
      == CommandResult { stdout: "7 pages, 3 documents, 3 families, 0 gaps, 1 held for review\n" }
    expect exported("review.csv").contains("\nABC.001.002.0001,ABC.001.002.0001,no_break,")
  })
}

test "a range's ends are compared as the listed prefixes have them" with scenarios {
  with_case(() => {
    write_case("V1.1 V1.2 V2.1", breaks: "V1.1 V2.1", inserts: "V1.2.1", attachments: "V1.1,V1.2.1")
    write_file("case/prefixes.csv", "prefix\nV1.\nV2.\n")
    expect run_command("case out")
      == CommandResult { stdout: "4 pages, 2 documents, 2 families, 0 gaps, 0 held for review\n" }

    write_list(:attachments, "V1.1,V2.1")
    expect run_command("case other") == CommandResult {
      exit_code: 1,
      stderr: "families: attachments.csv: a range has to run forward within one prefix, on line 2\n",
    }
  })
}

test "a case with VOL1. listed is exported as if its stamps began VOL1-" (
  entries: List<(Volume, Entry)>,
) with scenarios {
  lists = dashed_rows(entries)
  with_case(() => {
    for list, rows in lists { write_list(list, rows) }
    expected = run_command("case dashed")
    expect expected.exit_code == 0

    for list, rows in lists { write_list(list, rows.replace("-", ".")) }
    write_file("case/prefixes.csv", "prefix\nVOL1.\nvol2.\n")
    expect run_command("case dotted") == expected
    for name in export_names {
      expect read_file("dotted/{name}") == text_of("dashed/{name}").replace("-", ".")
    }
  })
}

// VOL fits the page's stamp, but loses to VOL1. Only a marking has VOL3., and only an insert VOL2.
test "a prefix is refused if it's empty, ends in a digit or has no page" with scenarios {
  (row, message) = each(
    (`""`, "prefix: can't be empty or end in a digit, on line 4"),
    ("VOL1", "prefix: can't be empty or end in a digit, on line 4"),
    ("VOL3.", `no page has the prefix "VOL3."`),
    ("vol", `no page has the prefix "vol"`),
    ("\"VOL1.\n\"", "a cell has a line break in it, perhaps from a stray quote, on line 4"),
  )

  with_case(() => {
    write_case(
      "VOL1.000001",
      breaks: "VOL1.000001",
      inserts: "VOL2.000001",
      markings: "VOL3.000001,Access,Secret",
    )
    write_file("case/prefixes.csv", "prefix\nVOL1.\nVOL2.\n{row}\n")
    expect run_command("case out")
      == CommandResult { exit_code: 1, stderr: "families: prefixes.csv: {message}\n" }
  })
}

test "a volume that prefixes.csv leaves out is refused, whatever its numbers" with scenarios {
  (listed, first, others) = each(
    ("VOL1.", "VOL2.0001", ""),
    ("VOL1.", "VOL10.000000", "VOL10.000001 VOL10.000005"),
    ("ABC.001.002.", "ABC.002.001.0000", "ABC.002.001.0004"),
  )

  with_case(() => {
    write_case("{listed}0001 {first} {others}", breaks: "{listed}0001 {first}")
    write_file("case/prefixes.csv", "prefix\n{listed}\n")
    expect run_command("case out") == CommandResult {
      exit_code: 1,
      stderr: "families: prefixes.csv: the prefix of {first} isn't listed, "
        + "though \"{listed}\" is and only its numbers differ\n",
    }

    expect read_file("out/documents.dat") is none
  })
}

test "a listed prefix can't take a confidential insert out of its document" with scenarios {
  with_case(() => {
    write_case("A1 A2", breaks: "A1", inserts: "A1.1", markings: "A1 A2 A1.1,Access,Secret")
    write_file("case/prefixes.csv", "prefix\nA1.\n")
    expect run_command("case out") == CommandResult {
      exit_code: 1,
      stderr: "families: A1.1 can't be put in order among stamps like A1. " + extended_advice,
    }
  })
}

test "a listed prefix isn't let off the rule against stamps that extend another" with scenarios {
  (other, listed) = each(("VOL2.0001", "VOL1.\nVOL"), ("VOL7", "VOL1."))
  with_case(() => {
    write_case("VOL1.0001 {other}", breaks: "VOL1.0001 {other}")
    write_file("case/prefixes.csv", "prefix\n{listed}\n")
    expect run_command("case out") == CommandResult {
      exit_code: 1,
      stderr: "families: VOL1.0001 can't be put in order among stamps like {other}. "
        + extended_advice,
    }
  })
}

test "a list of prefixes that isn't UTF-8, or is a folder, exits with 2" with scenarios {
  path = each("case/prefixes.csv", "case/prefixes.csv/inside")
  with_case(() => {
    write_file(path, [u8(0xff)])
    outcome = run_command("case out")
    expect outcome.exit_code == 2 and outcome.stderr.contains("prefixes.csv")
  })
}
