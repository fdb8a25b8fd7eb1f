// These tests run the real main on a simulated machine.
import csv
import server/scenarios {
  CommandResult, check_all_or_nothing, check_concurrent, read_file, remove_file, run_command,
  write_file,
}
import ./end_to_end/machine {
  ListFile, add_rows, damage, documents_with, export_names, exported, review_rows, sheet_rows,
  sign_all, text_of, write_case, write_list,
}

// Runs a test's commands on a machine that has a small case in the folder `case`.
pub fn with_case(scene: fn()) {
  scenarios.run(main, autostart: false, files: [], () => {
    write_case(
      "A3,3.tif,10,20 A1,1.tif,10,20 A2,2.tif,10,20",
      breaks: "A3",
      inserts: "A1.1,new.tif,10,20",
      rescans: "A2,again.tif,20,40",
      attachments: "A1,A3",
      markings: "A2,Access,Secret A3,Access,Open",
    )

    scene()
  })
}

test "a case is exported as load files and a review list" with scenarios {
  with_case(() => {
    expect run_command("case out")
      == CommandResult { stdout: "4 pages, 2 documents, 1 family, 0 gaps, 1 held for review\n" }
    expect exported("documents.dat") == """
      BEGDOC|ENDDOC|BEGATTACH|ENDATTACH|PARENTID|ATTACHIDS|PGCOUNT|HELD|STATUS|FAMILYCONFIDENTIAL|Access|Issue
      A1|A2|A1|A3||A3|3|Y|confidential|Y|Secret|
      A3|A3|A1|A3|A1||1|N|cleared|Y|Open|

      """
    expect exported("images.opt") == """
      A1,,1.tif,Y,,,3
      A1.1,,new.tif,,,,
      A2,,again.tif,,,,
      A3,,3.tif,Y,,,1

      """
    expect exported("review.csv") == """
      document,stamp,reason,detail
      A1,A1,no_break,"the first page with its prefix, but not in breaks.csv"

      """
  })
}

test "boxes are exported by document and page, and a resized page is held" with scenarios {
  with_case(() => {
    write_list(:breaks, "A1 A3")
    write_file(
      "case/blackouts.csv",
      "stamp,x,y,width,height,label\na03,0,0,5,6,\nA2,1,2,3,4,\"Name, address\"\n",
    )
    _ = run_command("case out")
    expect exported("blackouts.csv") == """
      document,page,stamp,x,y,width,height,label,held
      A1,3,A2,1,2,3,4,"Name, address",Y
      A3,1,A3,0,0,5,6,,N

      """
    expect exported("review.csv") == """
      document,stamp,reason,detail
      A1,A2,resized,"has blackout boxes, and was rescanned from 10x20 to 20x40"

      """
  })
}

test "gaps are listed, with the document that each falls inside" with scenarios {
  with_case(() => {
    write_list(:inserts, "A6 A8")
    write_list(:breaks, "A1 A8")
    expect run_command("case out").stdout.contains(" 2 gaps,")
    expect exported("gaps.csv") == "first,last,count,inside_document\nA4,A5,2,A1\nA7,A7,1,\n"
    expect exported("review.csv").contains("\nA1,A4,gap,2 pages are missing from the document\n")
  })
}

test "the sheet has a row for each hold that can be signed" with scenarios {
  with_case(() => {
    write_case(
      "A1 A2 A3",
      breaks: "A1 A1.5 A3",
      attachments: "A1,A2.5",
      markings: "a1.05,Issue,Hot A1.5,Issue,Hot A4,Access,Secret",
    )
    _ = run_command("case out")
    expect exported("review.csv").contains("\nA1,A2,unsettled_family,")
    expect exported("review.csv").contains("\nA3,A4,unknown_page,")

    details = `no such page, but breaks.csv gives it a break; `
      + `no such page, but markings.csv gives it Issue "Hot"`
    expect csv.rows(exported("signoffs.csv"), ',').map(row => row.join("|")) == [
      "document|stamp|reason|detail|by|note|lapsed",
      "A1|A1.5|unknown_page|{details}|||",
      "A2|A1.5|unknown_page|{details}|||",
      "A2|A2.5|range_misfit|the attachment range A1 to A2.5 doesn't end where a document does|||",
    ]
  })
}

test "the export remembers the families that have a hold to sign, as they stand" with scenarios {
  with_case(() => {
    write_case(
      "A1 A2,old.tif,2550,3300 B1",
      breaks: "A1 A2 B1",
      rescans: "A1,again.tif,20,40",
      attachments: "A1,A2",
      markings: "a03,Issue,Hot",
      blackouts: "A2,1,2,3,4,Name A3,5,6,7,8,",
    )
    _ = run_command("case out")
    expect exported("remembered.json")
      == `{"families":[{"documents":[`
        + `{"pages":[{"stamp":"A1","look":{"image":"again.tif","width":20,"height":40,"boxes":[]}}],`
        + `"offers":[],"is_confidential":false},`
        + `{"pages":[{"stamp":"A2","look":{"image":"old.tif","width":2550,"height":3300,`
        + `"boxes":[{"x":1,"y":2,"width":3,"height":4,"label":"Name"}]}}],`
        + `"offers":[{"stamp":"A3","reason":"unknown_page","missing":{"markings":[["Issue","Hot"]],`
        + `"boxes":[{"x":5,"y":6,"width":7,"height":8}],"is_confidential":false}}],`
        + `"is_confidential":false}]}]}`
  })
}

test "the document file has Concordance's delimiters" with scenarios {
  with_case(() => {
    _ = run_command("case out")
    text = text_of("out/documents.dat")
    expect text.starts_with("\u{feff}þBEGDOCþ\u{14}þENDDOCþ\u{14}þ")
    expect text.contains("þ\r\nþA3þ\u{14}þA3þ\u{14}þ") and text.ends_with("þ\r\n")
  })
}

test "a refused case exits with 1, and nothing is written" with scenarios {
  with_case(() => {
    write_list(:breaks, "B1")
    expect run_command("case out") == CommandResult {
      exit_code: 1,
      stderr: "families: breaks.csv: no page has the prefix of B1\n",
    }

    expect read_file("out/documents.dat") is none
  })
}

test "a field can't pass for one of the load file's own columns" with scenarios {
  with_case(() => {
    add_rows(:precedence, "Status,cleared,other")
    expect run_command("case out") == CommandResult {
      exit_code: 1,
      stderr: "families: precedence.csv: the load file already has a column Status\n",
    }
  })
}

test "two fields can't differ only in letter case" with scenarios {
  with_case(() => {
    add_rows(:precedence, "access,Privileged,other")
    expect run_command("case out") == CommandResult {
      exit_code: 1,
      stderr: "families: precedence.csv: the load file already has a column access\n",
    }
  })
}

test "a missing list exits with 2" with scenarios {
  with_case(() => {
    remove_file("case/rescans.csv")
    expect run_command("case out") == CommandResult {
      exit_code: 2,
      stderr: "families: \"case/rescans.csv\": no such file or folder\n",
    }
  })
}

test "an earlier export is never overwritten" with scenarios {
  with_case(() => {
    write_file("out/review.csv", "the team's notes")
    expect run_command("case out")
      == CommandResult { exit_code: 3, stderr: "families: can't create out: it already exists\n" }
    expect read_file("out/review.csv") == "the team's notes"
    expect read_file("out/documents.dat") is none
  })
}

test "an export never overwrites a file, or the case itself" with scenarios {
  with_case(() => {
    write_file("notes", "the team's notes")
    expect run_command("case {each("notes", "case")}").exit_code == 3
    expect read_file("notes") == "the team's notes"
    expect read_file("case/blackouts.csv") == "{ListFile.blackouts.header}\n"
    expect read_file("case/documents.dat") is none
  })
}

test "a wrong command line exits with 2" with scenarios {
  with_case(() => {
    expect run_command(each("", "case", "case out more")).exit_code == 2
    expect read_file("out/documents.dat") is none
  })
}

test "whatever fails, the export is whole or absent" with scenarios {
  with_case(() => check_all_or_nothing("case out"))
}

test "of two runs at once, one makes the export" with scenarios {
  with_case(() => check_concurrent("case out", "case out"))
}

test "a damaged list is exported or refused, and never crashes the program" (
  list: ListFile,
  position: u16,
  new_byte: u8?,
) with scenarios {
  with_case(() => {
    add_rows(:blackouts, "A2,1,2,3,4,Name")
    is_text = damage(list.path(), position, new_byte)
    exit_code = run_command("case out").exit_code
    expect if is_text { exit_code is 0 | 1 } else { exit_code == 2 }
    expect (read_file("out/documents.dat") is not none) == (exit_code == 0)
  })
}

// The insert is spelled in lower case, or with its accent as a character of its own.
test "a confidential insert joins its document, however its letters are spelled" with scenarios {
  insert = each("müller1.1", "MU\u{308}LLER1.1")
  with_case(() => {
    write_case(
      "MÜLLER1 MÜLLER2",
      breaks: "MÜLLER1",
      inserts: insert,
      markings: "MÜLLER1 MÜLLER2 {insert},Access,Secret",
    )
    expect run_command("case out").exit_code == 0
    expect exported("documents.dat").lines()[1..]
      == ["MÜLLER1|MÜLLER2|MÜLLER1|MÜLLER2|||3|N|confidential|Y|Secret|"]
  })
}

test "a stamp with a hidden character is refused, and isn't taken for a new prefix" with scenarios {
  insert = each("\u{feff}A1.1", "\u{a0}A1.1", "A\u{200b}1.1")
  with_case(() => {
    write_case(
      "A1 A2",
      breaks: "A1",
      inserts: "{insert},new.tif,10,20",
      markings: "A1 A2 {insert},Access,Secret",
    )
    expect run_command("case out").exit_code == 1
  })
}

const extended_advice = "A stamp can only have one suffix, after a dot. "
  + "If a prefix ends in a digit and a dot, check prefixes.csv\n"

// Each insert belongs right after the first page, but can only be read as having another prefix.
test "a document isn't cleared without a page whose stamp extends one of its own" with scenarios {
  (pages, insert) = each(
    ("ABC0012 ABC0013", "ABC0012_001"),
    ("ABC0012.001 ABC0012.002", "ABC0012.001.001"),
    ("VOL1.000123 VOL1.000124", "VOL1.000123.001"),
  )

  with_case(() => {
    first = pages.cut(' ').0
    write_case(pages, breaks: first, inserts: insert, markings: "{pages} {insert},Access,Secret")
    expect run_command("case out") == CommandResult {
      exit_code: 1,
      stderr: "families: {insert} can't be put in order among stamps like {first}. "
        + extended_advice,
    }

    expect read_file("out/documents.dat") is none
  })
}

test "stray quotes in two notes can't hide a confidential marking" with scenarios {
  with_case(() => {
    write_case("A1 A2", breaks: "A1")
    write_file(
      "case/markings.csv",
      """
        stamp,field,marking,note
        A1,Access,Open,"see page 2
        A2,Access,Secret,margin is 2"
        A2,Access,Open,
        """,
    )
    expect run_command("case out") == CommandResult {
      exit_code: 1,
      stderr: "families: markings.csv: a cell has a line break in it, perhaps from a stray quote, "
        + "on line 2\n",
    }

    expect read_file("out/documents.dat") is none
  })
}

test "no list can have a line break in a cell" with scenarios {
  list = each(ListFile.all)
  with_case(() => {
    text = text_of(list.path())
    write_file(list.path(), "{text.cut('\n').0},\"note\n{text}\"")
    expect run_command("case out") == CommandResult {
      exit_code: 1,
      stderr: "families: {list.name}.csv: a cell has a line break in it, "
        + "perhaps from a stray quote, on line 1\n",
    }
  })
}

test "a break on an insert can't part a page from a confidential one unheld" with scenarios {
  with_case(() => {
    write_case(
      "A1 A2 A3",
      breaks: "A1 A1.1",
      inserts: "A1.1",
      markings: "A3,Access,Secret A1 A1.1 A2",
    )
    expect run_command("case out")
      == CommandResult { stdout: "4 pages, 2 documents, 2 families, 0 gaps, 2 held for review\n" }
    expect exported("documents.dat").lines()[1..]
      == ["A1|A1|A1|A1|||1|Y|uncleared|N||", "A1.1|A3|A1.1|A3|||3|Y|confidential|Y|Secret|"]
    expect exported("review.csv").lines()[1..] == [
      "A1,A1.1,split_by_insert,a document starts at this insert and takes the pages after it",
      "A1.1,A1.1,split_by_insert,a document starts at this insert and takes the pages after it",
    ]
  })
}

test "a lost page that's inserted again doesn't inherit its boxes unheld" with scenarios {
  with_case(() => {
    write_case("A1 A3 A4", breaks: "A1 A4", inserts: "A2,new.tif,200,400", blackouts: "A2 A4")
    expect run_command("case out")
      == CommandResult { stdout: "4 pages, 2 documents, 2 families, 0 gaps, 1 held for review\n" }
    expect exported("review.csv").lines()[1..]
      == ["A1,A2,boxes_on_insert,inserted with blackout boxes that may be for another image"]
  })
}

test "a gap in a family holds its neighbors, and one between families doesn't" with scenarios {
  with_case(() => {
    write_case("A1 A2 A5 A6 A9", breaks: "A1 A5 A6 A9", attachments: "A1,A6")
    expect run_command("case out")
      == CommandResult { stdout: "5 pages, 4 documents, 2 families, 2 gaps, 2 held for review\n" }
    expect exported("gaps.csv").lines()[1..] == ["A3,A4,2,", "A7,A8,2,"]
    expect exported("review.csv").lines()[1..] == [
      "A1,A3,gap,2 pages are missing from the family",
      "A5,A3,gap,2 pages are missing from the family",
    ]
  })
}

test "volumes whose prefixes are listed have their own gaps and inserts" with scenarios {
  with_case(() => {
    write_case(
      "VOL1.000000 VOL1.000001 VOL1.000004 VOL2.000001 VOL2.000002 VOL2.000003",
      breaks: "VOL1.000000 VOL2.000001 VOL2.000003",
      inserts: "VOL2.000001.001",
      attachments: "VOL2.000001,VOL2.000003",
    )

    write_file("case/prefixes.csv", "prefix\nVOL1.\nvol2.\nVOL1.\n")
    expect run_command("case out")
      == CommandResult { stdout: "7 pages, 3 documents, 2 families, 1 gap, 1 held for review\n" }
    expect exported("gaps.csv").lines()[1..] == ["VOL1.000002,VOL1.000003,2,VOL1.000000"]
  })
}

test "a listed prefix may have several numbers, and other stamps needn't be listed" with scenarios {
  with_case(() => {
    write_case(
      "ABC.001.001.0001 ABC.001.001.0002 ABC.001.002.0001 ABC.001.002.0002 XYZ0001 XYZ0002",
      breaks: "ABC.001.001.0001 XYZ0001",
      inserts: "XYZ0001.005",
    )

    write_file("case/prefixes.csv", "prefix\nABC.001.001.\nABC.001.002.\n")
    expect run_command("case out")
      == CommandResult { stdout: "7 pages, 3 documents, 3 families, 0 gaps, 1 held for review\n" }
    expect exported("review.csv").contains("\nABC.001.002.0001,ABC.001.002.0001,no_break,")
  })
}

type Volume = Int where 1 <= it <= 2
type Number = Int where 0 <= it <= 4
type Suffix = Int where 0 <= it <= 2
type Spot = (Number, Suffix)

type Entry =
  | original(Spot)
  | insert(Spot)
  | rescan(Spot)
  | start(Spot)
  | attach(Spot, Spot)
  | mark(Spot, is_secret: Bool)
  | black_out(Spot)

fn dashed(volume: Volume, spot: Spot) -> Text {
  "VOL{volume}-00{spot.0}{if spot.1 == 0 { "" } else { ".0{spot.1}" }}"
}

// Returns the rows of a case that's accepted, with stamps like VOL1-002.
fn dashed_rows(entries: [(Volume, Entry)]) -> Map<ListFile, Text> {
  var rows = Map.of(ListFile.all.filter(list => list != :precedence), list => (list, Text()))
  rows[:pages] = "VOL1-002,1.tif,10,20 VOL2-002,2.tif,10,20 "
  for (volume, entry) in entries {
    pages = rows[:pages] + rows[:inserts]
    match entry {
      :original(spot) | :insert(spot) if pages.contains("{dashed(volume, spot)},") => {}
      :rescan(spot) if not pages.contains("{dashed(volume, spot)},") => {}
      :original(spot) => rows[:pages].add("{dashed(volume, spot)},old.tif,10,20 ")
      :insert(spot) => rows[:inserts].add("{dashed(volume, spot)},new.tif,10,20 ")
      :rescan(spot) => rows[:rescans].add("{dashed(volume, spot)},again.tif,20,40 ")
      :start(spot) => rows[:breaks].add("{dashed(volume, spot).lower_ascii()} ")
      :attach(a, b) =>
        rows[:attachments].add("{dashed(volume, min(a, b))},{dashed(volume, max(a, b))} ")
      :mark(spot, true) => rows[:markings].add("{dashed(volume, spot)},Access,Secret ")
      :mark(spot, false) => rows[:markings].add("{dashed(volume, spot)},Access,Open ")
      :black_out(spot) => rows[:blackouts].add("{dashed(volume, spot)},1,2,3,4, ")
    }
  }

  rows
}

test "a case with VOL1. listed is exported as if its stamps began VOL1-" (
  entries: List<(Volume, Entry)>,
) with scenarios {
  lists = dashed_rows(entries)
  with_case(() => {
    for list, rows in lists { write_list(list, rows) }
    expected = run_command("case dashed")
    expect expected.exit_code == 0

    for list, rows in lists { write_list(list, rows.replace("-", ".")) }
    write_file("case/prefixes.csv", "prefix\nVOL1.\nvol2.\n")
    expect run_command("case dotted") == expected
    for name in export_names {
      expect read_file("dotted/{name}") == text_of("dashed/{name}").replace("-", ".")
    }
  })
}

test "a range's ends are compared as the listed prefixes have them" with scenarios {
  with_case(() => {
    write_case("V1.1 V1.2 V2.1", breaks: "V1.1 V2.1", inserts: "V1.2.1", attachments: "V1.1,V1.2.1")
    write_file("case/prefixes.csv", "prefix\nV1.\nV2.\n")
    expect run_command("case out")
      == CommandResult { stdout: "4 pages, 2 documents, 2 families, 0 gaps, 0 held for review\n" }

    write_list(:attachments, "V1.1,V2.1")
    expect run_command("case other") == CommandResult {
      exit_code: 1,
      stderr: "families: attachments.csv: a range has to run forward within one prefix, on line 2\n",
    }
  })
}

// VOL fits the page's stamp, but loses to VOL1. Only a marking has VOL3., and only an insert VOL2.
test "a prefix is refused if it's empty, ends in a digit or has no page" with scenarios {
  (row, message) = each(
    (`""`, "prefix: can't be empty or end in a digit, on line 4"),
    ("VOL1", "prefix: can't be empty or end in a digit, on line 4"),
    ("VOL3.", `no page has the prefix "VOL3."`),
    ("vol", `no page has the prefix "vol"`),
    ("\"VOL1.\n\"", "a cell has a line break in it, perhaps from a stray quote, on line 4"),
  )

  with_case(() => {
    write_case(
      "VOL1.000001",
      breaks: "VOL1.000001",
      inserts: "VOL2.000001",
      markings: "VOL3.000001,Access,Secret",
    )
    write_file("case/prefixes.csv", "prefix\nVOL1.\nVOL2.\n{row}\n")
    expect run_command("case out")
      == CommandResult { exit_code: 1, stderr: "families: prefixes.csv: {message}\n" }
  })
}

test "a listed prefix can't take a confidential insert out of its document" with scenarios {
  with_case(() => {
    write_case("A1 A2", breaks: "A1", inserts: "A1.1", markings: "A1 A2 A1.1,Access,Secret")
    write_file("case/prefixes.csv", "prefix\nA1.\n")
    expect run_command("case out") == CommandResult {
      exit_code: 1,
      stderr: "families: A1.1 can't be put in order among stamps like A1. " + extended_advice,
    }
  })
}

test "a listed prefix isn't let off the rule against stamps that extend another" with scenarios {
  (other, listed) = each(("VOL2.0001", "VOL1.\nVOL"), ("VOL7", "VOL1."))
  with_case(() => {
    write_case("VOL1.0001 {other}", breaks: "VOL1.0001 {other}")
    write_file("case/prefixes.csv", "prefix\n{listed}\n")
    expect run_command("case out") == CommandResult {
      exit_code: 1,
      stderr: "families: VOL1.0001 can't be put in order among stamps like {other}. "
        + extended_advice,
    }
  })
}

test "a list of prefixes that isn't UTF-8, or is a folder, exits with 2" with scenarios {
  path = each("case/prefixes.csv", "case/prefixes.csv/inside")
  with_case(() => {
    write_file(path, [u8(0xff)])
    outcome = run_command("case out")
    expect outcome.exit_code == 2 and outcome.stderr.contains("prefixes.csv")
  })
}

const round_pages = "A1 A3 A4 A5 A6 A7 A8 A9 A10 A11 B1 B3 C1 C3"

const round_sheet = """
  document,stamp,reason,by,note
  a0001,A02,gap,Ann,Never produced
  A4,A4,resized,Ann,
  A4,A5,resized,,
  A7,A7,range_misfit,Bo,
  A10,A11,partly_cleared,Bo,
  B1,B2,gap,Ann,
  B1,B2,unknown_page,Ann,
  C1,C2,gap,Ann,
  A1,A2,gap,Bo,
  """

// Runs a test's commands once a case with a hold of most kinds has been exported as `first`, and
// its sheet signed.
fn with_first_round(scene: fn()) {
  with_case(() => {
    write_case(
      round_pages,
      breaks: "A1 A4 A6 A7 A9 A10 B1 C1",
      rescans: "A4 A5",
      attachments: "A6,A7",
      markings: round_pages.replace("A11", "B2") + " C2,Access,Secret",
      blackouts: "A4 A5",
    )

    expect run_command("case first")
      == CommandResult { stdout: "14 pages, 8 documents, 7 families, 3 gaps, 7 held for review\n" }
    write_file("first/signoffs.csv", round_sheet)
    scene()
  })
}

// Exports the second round, changes the case, and expects this summary of the third.
fn expect_third_round(pages: Int, ending: Str, change: fn()) {
  expect run_command("case second --reviewed first").exit_code == 0
  change()
  expect run_command("case out --reviewed second")
    == CommandResult { stdout: "{pages} pages, 8 documents, 7 families, 3 gaps, {ending}\n" }
}

test "signed holds are lifted, and the earlier export is left as it was" with scenarios {
  with_first_round(() => {
    before = export_names.map(name => read_file("first/{name}"))
    expect run_command("case out --reviewed first") == CommandResult {
      stdout: "14 pages, 8 documents, 7 families, 3 gaps, 2 held for review, 7 signed off, 0 lapsed\n",
    }

    expect export_names.map(name => read_file("first/{name}")) == before
    expect documents_with("|N|cleared|") == "A1 A6 A7 A9 B1"
    expect documents_with("|Y|uncleared|") == "A4 C1"
    expect documents_with("|N|uncleared|") == "A10"
    expect exported("review.csv").lines()[1..] == [
      `A4,A5,resized,"has blackout boxes, and was rescanned from 100x200 to 200x400"`,
      `C1,C2,unknown_page,"no such page, but markings.csv gives it Access ""Secret"""`,
    ]

    expect sheet_rows() == [
      "A1,A2,gap,Ann,Never produced,",
      "A4,A4,resized,Ann,,",
      "A4,A5,resized,,,",
      "A7,A7,range_misfit,Bo,,",
      "A10,A11,partly_cleared,Bo,,",
      "B1,B2,gap,Ann,,",
      "B1,B2,unknown_page,Ann,,",
      "C1,C2,gap,Ann,,",
    ]
  })
}

test "sign-offs carry on past new markings, and rows that are sorted or respelled" with scenarios {
  with_first_round(() => {
    expect_third_round(14, "2 held for review, 6 signed off, 0 lapsed", () => {
      scans = round_pages.words().list().reversed().map(stamp => {
        "{stamp[..1].lower_ascii()}{stamp[1..].pad_start(4, '0')},{stamp}.tif,100,200"
      })

      write_list(:pages, scans.join(" "))
      add_rows(:markings, "A1,Issue,Hot A11,Access,Open")
      write_list(:blackouts, "A5 A4")
    })

    expect sheet_rows()[0] == "a0001,a0002,gap,Ann,Never produced,"
  })
}

test "a rescan, a moved box and a missing page's new marking each end a sign-off" with scenarios {
  with_first_round(() => {
    expect_third_round(14, "4 held for review, 4 signed off, 3 lapsed", () => {
      add_rows(:rescans, "A3,A3-new.tif,100,200")
      add_rows(:markings, "B2,Issue,Hot")
      write_list(:blackouts, "A4 A5,20,20,100,40,Name")
    })

    expect sheet_rows().filter(row => not row.ends_with(","))
      == ["A1,A2,gap,,,Ann", "A4,A4,resized,,,Ann", "B1,B2,unknown_page,,,Ann"]
  })
}

test "an insert in the family, or a missing page that turns confidential, ends a sign-off"
    with scenarios {
  with_first_round(() => {
    expect_third_round(15, "5 held for review, 5 signed off, 2 lapsed", () => {
      add_rows(:inserts, "A6.1,A6.1.tif,100,200")
      add_rows(:markings, "B2,Access,Secret")
    })

    expect sheet_rows().has("A7,A7,range_misfit,,,Bo")
    expect not exported("signoffs.csv").contains("unknown_page")
    expect documents_with("|N|cleared|") == "A1 A9"
  })
}

test "a hold that can't be signed is refused, and nothing is written" with scenarios {
  hold = each("C1,C2,unknown_page", "A6,A7,unsettled_family")
  with_first_round(() => {
    write_file("first/signoffs.csv", "document,stamp,reason,by\nC1,C2,gap,Ann\n{hold},Ann\n")
    expect run_command("case out --reviewed first") == CommandResult {
      exit_code: 1,
      stderr: "families: signoffs.csv: the earlier export didn't offer \"{hold}\" to sign, on line 3\n",
    }

    expect read_file("out/documents.dat") is none
  })
}

test "an earlier export that can't be read exits with 2" with scenarios {
  with_first_round(() => {
    expect run_command("case out --reviewed nowhere").exit_code == 2
    for name in ["signoffs.csv", "remembered.json"] {
      write_file("first/{name}", [u8(0xff)])
      garbled = run_command("case out --reviewed first")
      remove_file("first/{name}")
      lost = run_command("case out --reviewed first")
      expect [garbled, lost].all(run => run.exit_code == 2 and run.stderr.contains(name))
    }

    write_file("first/signoffs.csv", round_sheet)
    write_file("first/remembered.json", `{"families":[`)
    expect run_command("case out --reviewed first").exit_code == 2
    expect read_file("out/documents.dat") is none
  })
}

test "an export can't replace the earlier one, or go inside it" with scenarios {
  out = each("first", "first/next")
  with_first_round(() => {
    expect run_command("case {out} --reviewed first") == CommandResult {
      exit_code: 3,
      stderr: "families: can't create {out}: that would change the earlier export\n",
    }

    expect read_file("first/signoffs.csv") == round_sheet
    expect read_file("first/next/documents.dat") is none
  })
}

test "whatever fails in a later round, its export is whole or absent" with scenarios {
  with_first_round(() => check_all_or_nothing("case out --reviewed first"))
}

test "a damaged sheet or memory never crashes the program, or clears a document" (
  is_sheet: Bool,
  position: u16,
  new_byte: u8?,
) with scenarios {
  path: Str = if is_sheet { "first/signoffs.csv" } else { "first/remembered.json" }
  with_first_round(() => {
    write_file("first/signoffs.csv", "document,stamp,reason,by\nA4,A4,resized,Ann\nB1,B2,gap,Bo")
    is_text = damage(path, position, new_byte)
    exit_code = run_command("case out --reviewed first").exit_code
    is_unreadable = not is_text or (not is_sheet and new_byte is none)
    expect if is_unreadable {
      exit_code == 2
    } else {
      exit_code <= if is_sheet { 1 } else { 2 }
    }

    expect (read_file("out/documents.dat") is not none) == (exit_code == 0)
    if exit_code == 0 { expect documents_with("|N|cleared|") == "A9" }
  })
}

test "a sign-off outlasts adding prefixes.csv, or removing it" with scenarios {
  with_case(() => {
    write_case("VOL1.0001 VOL1.0003", breaks: "VOL1.0001")
    _ = run_command("case first")
    write_file("first/signoffs.csv", "document,stamp,reason,by\nVOL1.0001,VOL1.0002,gap,Ann\n")
    write_file("case/prefixes.csv", "prefix\nVOL1.\n")
    expect run_command("case second --reviewed first").stdout.ends_with(" 1 signed off, 0 lapsed\n")
    remove_file("case/prefixes.csv")
    expect run_command("case third --reviewed second").stdout.ends_with(" 1 signed off, 0 lapsed\n")
  })
}

test "a row with a last stamp marks a run of pages" with scenarios {
  with_case(() => {
    write_case(
      "A1 A2 A3 A4 A5 A6 A7 A8 A9",
      breaks: "A1 A4 A6 A7",
      markings: "A1,Access,Open,A3 A4,Access,Secret,A5 A6,Access,Open, A7,Access,Open,A8",
    )
    expect run_command("case out")
      == CommandResult { stdout: "9 pages, 4 documents, 4 families, 0 gaps, 1 held for review\n" }
    expect documents_with("|N|cleared|") == "A1 A6"
    expect documents_with("|N|confidential|") == "A4"
    expect review_rows() == ["A7,A9,partly_cleared"]
  })
}

test "a run may cross breaks and families, and overlap other rows" with scenarios {
  with_case(() => {
    write_case(
      "A8 A9 A10 A11 A12 A13 A14 A15",
      breaks: "A8 A10 A12 A14",
      attachments: "A8,A11",
      markings: "a008,Access,Open,A0015 A9,Access,Open,A10 A13,Access,Secret,a13",
    )
    expect run_command("case out")
      == CommandResult { stdout: "8 pages, 4 documents, 3 families, 0 gaps, 1 held for review\n" }
    expect documents_with("|N|cleared|") == "A8 A10 A14"
    expect review_rows() == ["A12,A13,disputed_page"]
  })
}

test "a run clears no inserted page unless it names it, but can make one confidential"
    with scenarios {
  with_case(() => {
    write_case(
      "A1 A2 A3 B1 B2 C1 C2 D1 D2",
      breaks: "A1 B1 C1 D1",
      inserts: "A2.001 B1.001 C1.001",
      markings: "D1,Access,Open,D2 A1,Access,Open,A3 B1,Access,Open,B1.001 B2,Access,Open, "
        + "C1,Access,Secret,C2 C1.001,Access,Open,",
    )
    expect run_command("case out")
      == CommandResult { stdout: "12 pages, 4 documents, 4 families, 0 gaps, 2 held for review\n" }
    expect documents_with("|N|cleared|") == "B1 D1"
    expect review_rows() == ["A1,A2.001,partly_cleared", "C1,C1.001,disputed_page"]
  })
}

test "a run reaches an original page with a suffix, unless it ends before it" with scenarios {
  with_case(() => {
    write_case(
      "A1 A2 A2.001 B1 B1.001 B2 C1 C2",
      breaks: "A1 B1 C1",
      markings: "A1,Access,Open,A2 B1,Access,Open,B2 C1,Access,Open,C2",
    )
    expect run_command("case out")
      == CommandResult { stdout: "8 pages, 3 documents, 3 families, 0 gaps, 1 held for review\n" }
    expect review_rows() == ["A1,A2.001,partly_cleared"]
  })
}

test "a run's last stamp is read with the listed prefixes" with scenarios {
  with_case(() => {
    write_case(
      "VOL1.0008 VOL1.0009 VOL1.0010 VOL1.0011 VOL1.0012",
      breaks: "VOL1.0008 VOL1.0011",
      inserts: "VOL1.0011.001",
      markings: "VOL1.0008,Access,Open,vol1.10 VOL1.0011,Access,Open,VOL1.0012",
    )
    write_file("case/prefixes.csv", "prefix\nVOL1.\n")
    expect run_command("case out")
      == CommandResult { stdout: "6 pages, 2 documents, 2 families, 0 gaps, 1 held for review\n" }
    expect review_rows() == ["VOL1.0011,VOL1.0011.001,partly_cleared"]
  })
}

test "a run is refused unless it ends at a stamp, later and with the same prefix" with scenarios {
  backward = "a run has to go forward within one prefix"
  no_stamp = "last: must be a stamp, such as ABC000012 or ABC000012.001, with no hidden character"
  (markings, message) = each(
    ("A3,Access,Open,A1", backward),
    ("A1.1,Access,Open,A1", backward),
    ("A1,Access,Open,B2", backward),
    ("A1,Access,Open,3", backward),
    ("A1,Access,Open,end", no_stamp),
    ("A1,Access,Open,A99999999999999999999", no_stamp),
  )

  with_case(() => {
    write_case("A1 A2 A3 B1 B2", breaks: "A1 B1", markings: markings)
    expect run_command("case out")
      == CommandResult { exit_code: 1, stderr: "families: markings.csv: {message}, on line 2\n" }
    expect read_file("out/documents.dat") is none
  })
}

test "a last that's blank, or is the row's own page, changes nothing" with scenarios {
  last = each("", "  ", `""`, "A4", " a04.0 ")
  with_case(() => {
    add_rows(:markings, "A4,Issue,Hot")
    expected = run_command("case plain")
    write_file(
      "case/markings.csv",
      " Last ,stamp,field,marking\n,A2,Access,Secret\n,A3,Access,Open\n{last},A4,Issue,Hot\n",
    )
    expect run_command("case out") == expected
    for name in export_names { expect read_file("out/{name}") == read_file("plain/{name}") }
  })
}

test "a run is read though the header last has invisible characters around it" with scenarios {
  with_case(() => {
    write_case("A1 A2 A3 A4 A5 A6", breaks: "A1 A3 A5")
    write_file("case/markings.csv", "stamp,field,marking,\u{200b}last\u{a0},see also\n")
    add_rows(:markings, "A1,Access,Secret,A4,A6")
    for page in "A3 A4 A5 A6".words() { add_rows(:markings, "{page},Access,Open,,") }
    expect run_command("case out")
      == CommandResult { stdout: "6 pages, 3 documents, 3 families, 0 gaps, 1 held for review\n" }
    expect documents_with("|confidential|") == "A1 A3"
    expect documents_with("|N|cleared|") == "A5"
  })
}

test "a run under another header is refused, and isn't cut short" with scenarios {
  with_case(() => {
    write_case("A1 A2 A3 A4", breaks: "A1 A3")
    write_file(
      "case/markings.csv",
      "stamp,field,marking,end\nA3,Access,Open,A3\nA4,Access,Open,\nA1,Access,Secret,A4\n",
    )
    expect run_command("case out") == CommandResult {
      exit_code: 1,
      stderr: "families: markings.csv: the header has no column last, but A4 could end a run from A1, "
        + "on line 4. If it does, name its column last. "
        + "If not, adding an empty last column keeps such cells ignored\n",
    }

    expect read_file("out/documents.dat") is none
  })
}

test "a refusal or a stray character under by lifts no hold" with scenarios {
  pages = "R1 R2 R3 R4 R5 R6 R7"
  with_case(() => {
    write_case(pages, breaks: pages, rescans: pages, blackouts: pages)
    _ = run_command("case first")
    write_file(
      "first/signoffs.csv",
      "document,stamp,reason,by\r\nR1,R1,resized,Noel\r\nR2,R2,resized,李\r\n"
        + "R3,R3,resized,REJECTED\r\nR4,R4,resized,No\r\nR5,R5,resized,n/a\r\n"
        + "R6,R6,resized,-\r\nR7,R7,resized,\u{1a}",
    )
    expect run_command("case out --reviewed first") == CommandResult {
      stdout: "7 pages, 7 documents, 7 families, 0 gaps, 5 held for review, 2 signed off, 0 lapsed\n",
    }

    expect documents_with("|N|cleared|") == "R1 R2"
  })
}

// A's pages were each checked for one thing, B's insert only for privacy, and E2 is privileged.
test "clearances in different fields don't add up, even once their holds are signed"
    with scenarios {
  with_case(() => {
    write_case("A1 A2 B1 B2 C1 C2 D1 D2 E1 E2", breaks: "A1 B1 C1 D1 E1", inserts: "B1.001")
    write_file(
      "case/precedence.csv",
      """
        field,marking,means
        Privilege,Privileged,other
        Privacy,No PII,cleared
        Privilege,Not Privileged,cleared
        """,
    )
    privacy = "A1 B1 B1.001 B2 C1 C2 D1 D2 E1".words().map(page => "{page},Privacy,No PII,see B2\n")
    privilege = "A2 B1 B2 C1 C2 E1".words().map(page => "{page},Privilege,Not Privileged,A1\n")
    write_file(
      "case/markings.csv",
      "stamp,field,marking,note\n{(privacy + privilege).join("")}E2,Privilege,Privileged,17\n",
    )

    expect run_command("case first")
      == CommandResult { stdout: "11 pages, 5 documents, 5 families, 0 gaps, 2 held for review\n" }

    sign_all("first")
    expect run_command("case out --reviewed first").stdout
      .ends_with(" 0 held for review, 3 signed off, 0 lapsed\n")
    expect csv.rows(exported("signoffs.csv"), ',')[1..].map(row => row[..4].join("|")) == [
      "A1|A1|partly_cleared|not marked cleared in Privilege, though other pages of the document are",
      "A1|A2|partly_cleared|not marked cleared in Privacy, though other pages of the document are",
      "B1|B1.001|partly_cleared|"
        + "not marked cleared in Privilege, though other pages of the document are",
    ]

    expect exported("documents.dat").lines()[1..] == [
      "A1|A2|A1|A2|||2|N|uncleared|N||",
      "B1|B2|B1|B2|||3|N|uncleared|N||",
      "C1|C2|C1|C2|||2|N|cleared|N|Not Privileged|No PII",
      "D1|D2|D1|D2|||2|N|cleared|N||No PII",
      "E1|E2|E1|E2|||2|N|uncleared|N|Privileged|",
    ]
  })
}

test "a volume that prefixes.csv leaves out is refused, whatever its numbers" with scenarios {
  (listed, first, others) = each(
    ("VOL1.", "VOL2.0001", ""),
    ("VOL1.", "VOL10.000000", "VOL10.000001 VOL10.000005"),
    ("ABC.001.002.", "ABC.002.001.0000", "ABC.002.001.0004"),
  )

  with_case(() => {
    write_case("{listed}0001 {first} {others}", breaks: "{listed}0001 {first}")
    write_file("case/prefixes.csv", "prefix\n{listed}\n")
    expect run_command("case out") == CommandResult {
      exit_code: 1,
      stderr: "families: prefixes.csv: the prefix of {first} isn't listed, "
        + "though \"{listed}\" is and only its numbers differ\n",
    }

    expect read_file("out/documents.dat") is none
  })
}

// Runs a test's commands once both sides of four doubtful breaks have been signed in `first`.
fn with_signed_pairs(scene: fn()) {
  with_case(() => {
    write_case(
      "A1 A2 A3 B1 B2 C1 C2 C3 D1 D2 D3",
      breaks: "A1 A3 B1 B1.001 C1 C3 D1 D3",
      inserts: "A2.001 B1.001 C2.001 D2.001",
    )
    expect run_command("case first").stdout.ends_with(" 8 held for review\n")
    sign_all("first")
    scene()
  })
}

test "a sign-off at a doubtful break lapses if the other side changes" with scenarios {
  with_signed_pairs(() => {
    add_rows(:rescans, "A2.001,again.tif,100,200 C2.001,again.tif,100,200")
    add_rows(:markings, "A2.001,Access,Secret B1,Access,Secret D2.001,Issue,Hot")
    add_rows(:blackouts, "D1,1,1,5,5,")
    expect run_command("case out --reviewed first").stdout.ends_with(" 2 signed off, 6 lapsed\n")
    expect sheet_rows().filter(row => row.ends_with(",Ann,,"))
      == ["B1,B1.001,split_by_insert,Ann,,", "D3,D2.001,insert_at_break,Ann,,"]
    expect documents_with("|N|cleared|") == "D3"
  })
}

// This is what the program wrote before it remembered which documents were confidential.
const older_memory = `{"families":[{"documents":[{"pages":[`
  + `{"stamp":"A1","look":{"image":"old.tif","width":2550,"height":3300,"boxes":[]}},`
  + `{"stamp":"A1.1","look":{"image":"new.tif","width":5100,"height":6600,"boxes":[]}}],`
  + `"offers":[{"stamp":"A1.1","reason":"insert_at_break"}]}]},{"documents":[{"pages":[`
  + `{"stamp":"A2","look":{"image":"old.tif","width":2550,"height":3300,"boxes":[]}},`
  + `{"stamp":"A4","look":{"image":"old.tif","width":2550,"height":3300,"boxes":[]}}],`
  + `"offers":[{"stamp":"A1.1","reason":"insert_at_break"},{"stamp":"A3","reason":"gap"}]}]}]}`

test "an older export's sign-offs still count, apart from those at a doubtful break"
    with scenarios {
  with_case(() => {
    write_case(
      "A1,old.tif,2550,3300 A2,old.tif,2550,3300 A4,old.tif,2550,3300",
      breaks: "A1 A2",
      inserts: "A1.1,new.tif,5100,6600",
    )
    write_file("first/remembered.json", older_memory)
    write_file(
      "first/signoffs.csv",
      "document,stamp,reason,by\nA2,A1.1,insert_at_break,Ann\nA2,A3,gap,Bo\n",
    )
    expect run_command("case out --reviewed first").exit_code == 0
    expect sheet_rows()
      == ["A1,A1.1,insert_at_break,,,", "A2,A1.1,insert_at_break,,,Ann", "A2,A3,gap,Bo,,"]
  })
}
