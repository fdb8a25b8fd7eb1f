// Rows of markings.csv that mark a run of pages.
import server/scenarios { CommandResult, read_file, run_command, write_file }
import /src/main { with_case }
import ./machine { add_rows, documents_with, export_names, four_levels, review_rows, write_case }

test "a row with a last stamp marks a run of pages" with scenarios {
  with_case(() => {
    write_case(
      "A1 A2 A3 A4 A5 A6 A7 A8 A9",
      breaks: "A1 A4 A6 A7",
      markings: "A1,Access,Open,A3 A4,Access,Secret,A5 A6,Access,Open, A7,Access,Open,A8",
    )
    expect run_command("case out")
      == CommandResult { stdout: "9 pages, 4 documents, 4 families, 0 gaps, 1 held for review\n" }
    expect documents_with("|N|cleared|") == "A1 A6"
    expect documents_with("|N|confidential|") == "A4"
    expect review_rows() == ["A7,A9,partly_cleared"]
  })
}

test "a run may cross breaks and families, and overlap other rows" with scenarios {
  with_case(() => {
    write_case(
      "A8 A9 A10 A11 A12 A13 A14 A15",
      breaks: "A8 A10 A12 A14",
      attachments: "A8,A11",
      markings: "a008,Access,Open,A0015 A9,Access,Open,A10 A13,Access,Secret,a13",
    )
    expect run_command("case out")
      == CommandResult { stdout: "8 pages, 4 documents, 3 families, 0 gaps, 1 held for review\n" }
    expect documents_with("|N|cleared|") == "A8 A10 A14"
    expect review_rows() == ["A12,A13,disputed_page"]
  })
}

test "a run clears no inserted page unless it names it, but can make one confidential"
    with scenarios {
  with_case(() => {
    write_case(
      "A1 A2 A3 B1 B2 C1 C2 D1 D2",
      breaks: "A1 B1 C1 D1",
      inserts: "A2.001 B1.001 C1.001",
      markings: "D1,Access,Open,D2 A1,Access,Open,A3 B1,Access,Open,B1.001 B2,Access,Open, "
        + "C1,Access,Secret,C2 C1.001,Access,Open,",
    )
    expect run_command("case out")
      == CommandResult { stdout: "12 pages, 4 documents, 4 families, 0 gaps, 2 held for review\n" }
    expect documents_with("|N|cleared|") == "B1 D1"
    expect review_rows() == ["A1,A2.001,partly_cleared", "C1,C1.001,disputed_page"]
  })
}

test "a run reaches an original page with a suffix, unless it ends before it" with scenarios {
  with_case(() => {
    write_case(
      "A1 A2 A2.001 B1 B1.001 B2 C1 C2",
      breaks: "A1 B1 C1",
      markings: "A1,Access,Open,A2 B1,Access,Open,B2 C1,Access,Open,C2",
    )
    expect run_command("case out")
      == CommandResult { stdout: "8 pages, 3 documents, 3 families, 0 gaps, 1 held for review\n" }
    expect review_rows() == ["A1,A2.001,partly_cleared"]
  })
}

test "a run's last stamp is read with the listed prefixes" with scenarios {
  with_case(() => {
    write_case(
      "VOL1.0008 VOL1.0009 VOL1.0010 VOL1.0011 VOL1.0012",
      breaks: "VOL1.0008 VOL1.0011",
      inserts: "VOL1.0011.001",
      markings: "VOL1.0008,Access,Open,vol1.10 VOL1.0011,Access,Open,VOL1.0012",
    )
    write_file("case/prefixes.csv", "prefix\nVOL1.\n")
    expect run_command("case out")
      == CommandResult { stdout: "6 pages, 2 documents, 2 families, 0 gaps, 1 held for review\n" }
    expect review_rows() == ["VOL1.0011,VOL1.0011.001,partly_cleared"]
  })
}

test "a run is refused unless it ends at a stamp, later and with the same prefix" with scenarios {
  backward = "a run has to go forward within one prefix"
  no_stamp = "last: must be a stamp, such as ABC000012 or ABC000012.001, with no hidden character"
  (markings, message) = each(
    ("A3,Access,Open,A1", backward),
    ("A1.1,Access,Open,A1", backward),
    ("A1,Access,Open,B2", backward),
    ("A1,Access,Open,3", backward),
    ("A1,Access,Open,end", no_stamp),
    ("A1,Access,Open,A99999999999999999999", no_stamp),
  )

  with_case(() => {
    write_case("A1 A2 A3 B1 B2", breaks: "A1 B1", markings: markings)
    expect run_command("case out")
      == CommandResult { exit_code: 1, stderr: "families: markings.csv: {message}, on line 2\n" }
    expect read_file("out/documents.dat") is none
  })
}

test "a last that's blank, or is the row's own page, changes nothing" with scenarios {
  last = each("", "  ", `""`, "A4", " a04.0 ")
  with_case(() => {
    add_rows(:markings, "A4,Issue,Hot")
    expected = run_command("case plain")
    write_file(
      "case/markings.csv",
      " Last ,stamp,field,marking\n,A2,Access,Secret\n,A3,Access,Open\n{last},A4,Issue,Hot\n",
    )
    expect run_command("case out") == expected
    for name in export_names { expect read_file("out/{name}") == read_file("plain/{name}") }
  })
}

test "a run is read though the header last has invisible characters around it" with scenarios {
  with_case(() => {
    write_case("A1 A2 A3 A4 A5 A6", breaks: "A1 A3 A5")
    write_file("case/markings.csv", "stamp,field,marking,\u{200b}last\u{a0},see also\n")
    add_rows(:markings, "A1,Access,Secret,A4,A6")
    for page in "A3 A4 A5 A6".words() { add_rows(:markings, "{page},Access,Open,,") }
    expect run_command("case out")
      == CommandResult { stdout: "6 pages, 3 documents, 3 families, 0 gaps, 1 held for review\n" }
    expect documents_with("|confidential|") == "A1 A3"
    expect documents_with("|N|cleared|") == "A5"
  })
}

test "a run under another header is refused, and isn't cut short" with scenarios {
  with_case(() => {
    write_case("A1 A2 A3 A4", breaks: "A1 A3")
    write_file(
      "case/markings.csv",
      "stamp,field,marking,end\nA3,Access,Open,A3\nA4,Access,Open,\nA1,Access,Secret,A4\n",
    )
    expect run_command("case out") == CommandResult {
      exit_code: 1,
      stderr: "families: markings.csv: the header has no column last, but A4 could end a run from A1, "
        + "on line 4. If it does, name its column last. "
        + "If not, adding an empty last column keeps such cells ignored\n",
    }

    expect read_file("out/documents.dat") is none
  })
}

test "a run under another header is refused before a later row's mistake" with scenarios {
  with_case(() => {
    write_case("A1 A2 A3", breaks: "A1", precedence: four_levels)
    write_file(
      "case/markings.csv",
      "stamp,field,marking,end\nA1,Access,Conf,A2\ncover,Access,Open,\n",
    )
    outcome = run_command("case out")
    expect outcome.exit_code == 1
    expect outcome.stderr.contains("no column last, but A2 could end a run from A1, on line 2.")
  })
}
