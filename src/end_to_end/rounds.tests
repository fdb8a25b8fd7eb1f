// Later rounds, which honor the sign-offs in an earlier export.
import server/scenarios {
  CommandResult, check_all_or_nothing, read_file, remove_file, run_command, write_file,
}
import /src/main { with_case }
import ./machine {
  add_rows, damage, documents_with, export_names, exported, four_levels, review_rows, sheet_rows,
  sign_all, write_case, write_list,
}

const round_pages = "A1 A3 A4 A5 A6 A7 A8 A9 A10 A11 B1 B3 C1 C3"

const round_sheet = """
  document,stamp,reason,by,note
  a0001,A02,gap,Ann,Never produced
  A4,A4,resized,Ann,
  A4,A5,resized,,
  A7,A7,range_misfit,Bo,
  A10,A11,partly_cleared,Bo,
  B1,B2,gap,Ann,
  B1,B2,unknown_page,Ann,
  C1,C2,gap,Ann,
  A1,A2,gap,Bo,
  """

// Runs a test's commands once a case with a hold of most kinds has been exported as `first`, and
// its sheet signed.
fn with_first_round(scene: fn()) {
  with_case(() => {
    write_case(
      round_pages,
      breaks: "A1 A4 A6 A7 A9 A10 B1 C1",
      rescans: "A4 A5",
      attachments: "A6,A7",
      markings: round_pages.replace("A11", "B2") + " C2,Access,Secret",
      blackouts: "A4 A5",
    )

    expect run_command("case first")
      == CommandResult { stdout: "14 pages, 8 documents, 7 families, 3 gaps, 7 held for review\n" }
    write_file("first/signoffs.csv", round_sheet)
    scene()
  })
}

// Exports the second round, changes the case, and expects this summary of the third.
fn expect_third_round(pages: Int, ending: Str, change: fn()) {
  expect run_command("case second --reviewed first").exit_code == 0
  change()
  expect run_command("case out --reviewed second")
    == CommandResult { stdout: "{pages} pages, 8 documents, 7 families, 3 gaps, {ending}\n" }
}

// Runs a test's commands once both sides of four doubtful breaks have been signed in `first`.
fn with_signed_pairs(scene: fn()) {
  with_case(() => {
    write_case(
      "A1 A2 A3 B1 B2 C1 C2 C3 D1 D2 D3",
      breaks: "A1 A3 B1 B1.001 C1 C3 D1 D3",
      inserts: "A2.001 B1.001 C2.001 D2.001",
    )
    expect run_command("case first").stdout.ends_with(" 8 held for review\n")
    sign_all("first")
    scene()
  })
}

// This is what the program wrote before it remembered which documents were confidential.
const older_memory = `{"families":[{"documents":[{"pages":[`
  + `{"stamp":"A1","look":{"image":"old.tif","width":2550,"height":3300,"boxes":[]}},`
  + `{"stamp":"A1.1","look":{"image":"new.tif","width":5100,"height":6600,"boxes":[]}}],`
  + `"offers":[{"stamp":"A1.1","reason":"insert_at_break"}]}]},{"documents":[{"pages":[`
  + `{"stamp":"A2","look":{"image":"old.tif","width":2550,"height":3300,"boxes":[]}},`
  + `{"stamp":"A4","look":{"image":"old.tif","width":2550,"height":3300,"boxes":[]}}],`
  + `"offers":[{"stamp":"A1.1","reason":"insert_at_break"},{"stamp":"A3","reason":"gap"}]}]}]}`

// Another memory of that age, with both kinds of doubtful break and a missing page.
const older_pairs = `{"families":[{"documents":[{"pages":[`
  + `{"stamp":"A1","look":{"image":"A1.tif","width":100,"height":200,"boxes":[]}},`
  + `{"stamp":"A1.1","look":{"image":"A1.1.tif","width":100,"height":200,"boxes":[]}}],`
  + `"offers":[{"stamp":"A1.1","reason":"insert_at_break"}]}]},{"documents":[{"pages":[`
  + `{"stamp":"A2","look":{"image":"A2.tif","width":100,"height":200,"boxes":[]}}],`
  + `"offers":[{"stamp":"A1.1","reason":"insert_at_break"}]}]},{"documents":[{"pages":[`
  + `{"stamp":"B1","look":{"image":"B1.tif","width":100,"height":200,"boxes":[]}}],`
  + `"offers":[{"stamp":"B1.1","reason":"split_by_insert"}]}]},{"documents":[{"pages":[`
  + `{"stamp":"B1.1","look":{"image":"B1.1.tif","width":100,"height":200,"boxes":[]}},`
  + `{"stamp":"B2","look":{"image":"B2.tif","width":100,"height":200,"boxes":[]}}],`
  + `"offers":[{"stamp":"B1.1","reason":"split_by_insert"}]}]},{"documents":[{"pages":[`
  + `{"stamp":"C1","look":{"image":"C1.tif","width":100,"height":200,"boxes":[]}},`
  + `{"stamp":"C3","look":{"image":"C3.tif","width":100,"height":200,"boxes":[]}}],`
  + `"offers":[{"stamp":"C2","reason":"gap"},{"stamp":"C2","reason":"unknown_page",`
  + `"missing":{"markings":[["Access","Open"]],"boxes":[],"is_confidential":false}}]}]}]}`

test "signed holds are lifted, and the earlier export is left as it was" with scenarios {
  with_first_round(() => {
    before = export_names.map(name => read_file("first/{name}"))
    expect run_command("case out --reviewed first") == CommandResult {
      stdout: "14 pages, 8 documents, 7 families, 3 gaps, 2 held for review, 7 signed off, 0 lapsed\n",
    }

    expect export_names.map(name => read_file("first/{name}")) == before
    expect documents_with("|N|cleared|") == "A1 A6 A7 A9 B1"
    expect documents_with("|Y|uncleared|") == "A4 C1"
    expect documents_with("|N|uncleared|") == "A10"
    expect exported("review.csv").lines()[1..] == [
      `A4,A5,resized,"has blackout boxes, and was rescanned from 100x200 to 200x400"`,
      `C1,C2,unknown_page,"no such page, but markings.csv gives it Access ""Secret"""`,
    ]

    expect sheet_rows() == [
      "A1,A2,gap,Ann,Never produced,",
      "A4,A4,resized,Ann,,",
      "A4,A5,resized,,,",
      "A7,A7,range_misfit,Bo,,",
      "A10,A11,partly_cleared,Bo,,",
      "B1,B2,gap,Ann,,",
      "B1,B2,unknown_page,Ann,,",
      "C1,C2,gap,Ann,,",
    ]
  })
}

test "a refusal or a stray character under by lifts no hold" with scenarios {
  pages = "R1 R2 R3 R4 R5 R6 R7"
  with_case(() => {
    write_case(pages, breaks: pages, rescans: pages, blackouts: pages)
    _ = run_command("case first")
    write_file(
      "first/signoffs.csv",
      "document,stamp,reason,by\r\nR1,R1,resized,Noel\r\nR2,R2,resized,李\r\n"
        + "R3,R3,resized,REJECTED\r\nR4,R4,resized,No\r\nR5,R5,resized,n/a\r\n"
        + "R6,R6,resized,-\r\nR7,R7,resized,\u{1a}",
    )
    expect run_command("case out --reviewed first") == CommandResult {
      stdout: "7 pages, 7 documents, 7 families, 0 gaps, 5 held for review, 2 signed off, 0 lapsed\n",
    }

    expect documents_with("|N|cleared|") == "R1 R2"
  })
}

test "sign-offs carry on past new markings, and rows that are sorted or respelled" with scenarios {
  with_first_round(() => {
    expect_third_round(14, "2 held for review, 6 signed off, 0 lapsed", () => {
      scans = round_pages.words().list().reversed().map(stamp => {
        "{stamp[..1].lower_ascii()}{stamp[1..].pad_start(4, '0')},{stamp}.tif,100,200"
      })

      write_list(:pages, scans.join(" "))
      add_rows(:markings, "A1,Issue,Hot A11,Access,Open")
      write_list(:blackouts, "A5 A4")
    })

    expect sheet_rows()[0] == "a0001,a0002,gap,Ann,Never produced,"
  })
}

test "a sign-off outlasts adding prefixes.csv, or removing it" with scenarios {
  with_case(() => {
    write_case("VOL1.0001 VOL1.0003", breaks: "VOL1.0001")
    _ = run_command("case first")
    write_file("first/signoffs.csv", "document,stamp,reason,by\nVOL1.0001,VOL1.0002,gap,Ann\n")
    write_file("case/prefixes.csv", "prefix\nVOL1.\n")
    expect run_command("case second --reviewed first").stdout.ends_with(" 1 signed off, 0 lapsed\n")
    remove_file("case/prefixes.csv")
    expect run_command("case third --reviewed second").stdout.ends_with(" 1 signed off, 0 lapsed\n")
  })
}

test "a rescan, a moved box and a missing page's new marking each end a sign-off" with scenarios {
  with_first_round(() => {
    expect_third_round(14, "4 held for review, 4 signed off, 3 lapsed", () => {
      add_rows(:rescans, "A3,A3-new.tif,100,200")
      add_rows(:markings, "B2,Issue,Hot")
      write_list(:blackouts, "A4 A5,20,20,100,40,Name")
    })

    expect sheet_rows().filter(row => not row.ends_with(","))
      == ["A1,A2,gap,,,Ann", "A4,A4,resized,,,Ann", "B1,B2,unknown_page,,,Ann"]
  })
}

test "an insert in the family, or a missing page that turns confidential, ends a sign-off"
    with scenarios {
  with_first_round(() => {
    expect_third_round(15, "5 held for review, 5 signed off, 2 lapsed", () => {
      add_rows(:inserts, "A6.1,A6.1.tif,100,200")
      add_rows(:markings, "B2,Access,Secret")
    })

    expect sheet_rows().has("A7,A7,range_misfit,,,Bo")
    expect not exported("signoffs.csv").contains("unknown_page")
    expect documents_with("|N|cleared|") == "A1 A9"
  })
}

test "a sign-off at a doubtful break lapses if the other side changes" with scenarios {
  with_signed_pairs(() => {
    add_rows(:rescans, "A2.001,again.tif,100,200 C2.001,again.tif,100,200")
    add_rows(:markings, "A2.001,Access,Secret B1,Access,Secret D2.001,Issue,Hot")
    add_rows(:blackouts, "D1,1,1,5,5,")
    expect run_command("case out --reviewed first").stdout.ends_with(" 2 signed off, 6 lapsed\n")
    expect sheet_rows().filter(row => row.ends_with(",Ann,,"))
      == ["B1,B1.001,split_by_insert,Ann,,", "D3,D2.001,insert_at_break,Ann,,"]
    expect documents_with("|N|cleared|") == "D3"
  })
}

test "sign-offs for ranges and a split count, whatever becomes of an insert between its halves"
    with scenarios {
  pages = "A1 A2 A3 A4 A5 B1 B4 C1 C2"
  with_case(() => {
    write_case(
      pages,
      breaks: "A1 A2 A3 A4 A5 B1 B4 C1 C1.1 C1.2",
      inserts: "C1.1 C1.2",
      attachments: "A1,A3 A3,A4 B2,B3",
      markings: "{pages} C1.2",
      precedence: four_levels,
    )

    expect run_command("case first")
      == CommandResult { stdout: "11 pages, 10 documents, 7 families, 1 gap, 8 held for review\n" }
    write_file(
      "first/signoffs.csv",
      """
        document,stamp,reason,by,note
        A3,A3,ranges_overlap,Ann,
        B1,B2,range_misfit,Ann,
        C1,C1.2,split_by_insert,Bo,
        C1.2,C1.2,split_by_insert,Bo,
        """,
    )

    add_rows(:rescans, "C1.1,again.tif,200,400")
    add_rows(:markings, "C1.1,Access,Conf")
    expect run_command("case out --reviewed first") == CommandResult {
      stdout: "11 pages, 10 documents, 7 families, 1 gap, 1 held for review, 4 signed off, 0 lapsed\n",
    }

    expect review_rows() == ["B4,B2,range_misfit"]

    inside = run_command("case out/next --reviewed out")
    expect inside.exit_code == 3 and inside.stderr.contains("earlier")
    expect read_file("out/next/documents.dat") is none
  })
}

test "an older export's sign-offs lapse on both sides of either kind of doubtful break"
    with scenarios {
  with_case(() => {
    write_case(
      "A1 A2 B1 B2 C1 C3",
      breaks: "A1 A2 B1 B1.1 C1",
      inserts: "A1.1 B1.1",
      markings: "A1 A1.1 A2 B1 B1.1 B2 C1 C2 C3",
      precedence: four_levels,
    )

    write_file("older/remembered.json", older_pairs)
    write_file(
      "older/signoffs.csv",
      """
        document,stamp,reason,by,note
        A1,A1.1,insert_at_break,Ann,
        A2,A1.1,insert_at_break,Ann,
        B1,B1.1,split_by_insert,Ann,
        B1.1,B1.1,split_by_insert,Ann,
        C1,C2,gap,Ann,
        C1,C2,unknown_page,Ann,
        """,
    )

    expect run_command("case out --reviewed older") == CommandResult {
      stdout: "8 pages, 5 documents, 5 families, 1 gap, 4 held for review, 2 signed off, 4 lapsed\n",
    }

    expect sheet_rows().filter(row => row.ends_with(",Ann,,"))
      == ["C1,C2,gap,Ann,,", "C1,C2,unknown_page,Ann,,"]
  })
}

test "an older export's sign-offs still count, apart from those at a doubtful break"
    with scenarios {
  with_case(() => {
    write_case(
      "A1,old.tif,2550,3300 A2,old.tif,2550,3300 A4,old.tif,2550,3300",
      breaks: "A1 A2",
      inserts: "A1.1,new.tif,5100,6600",
    )
    write_file("first/remembered.json", older_memory)
    write_file(
      "first/signoffs.csv",
      "document,stamp,reason,by\nA2,A1.1,insert_at_break,Ann\nA2,A3,gap,Bo\n",
    )
    expect run_command("case out --reviewed first").exit_code == 0
    expect sheet_rows()
      == ["A1,A1.1,insert_at_break,,,", "A2,A1.1,insert_at_break,,,Ann", "A2,A3,gap,Bo,,"]
  })
}

test "a hold that can't be signed is refused, and nothing is written" with scenarios {
  hold = each("C1,C2,unknown_page", "A6,A7,unsettled_family")
  with_first_round(() => {
    write_file("first/signoffs.csv", "document,stamp,reason,by\nC1,C2,gap,Ann\n{hold},Ann\n")
    expect run_command("case out --reviewed first") == CommandResult {
      exit_code: 1,
      stderr: "families: signoffs.csv: the earlier export didn't offer \"{hold}\" to sign, on line 3\n",
    }

    expect read_file("out/documents.dat") is none
  })
}

test "an earlier export that can't be read exits with 2" with scenarios {
  with_first_round(() => {
    expect run_command("case out --reviewed nowhere").exit_code == 2
    for name in ["signoffs.csv", "remembered.json"] {
      write_file("first/{name}", [u8(0xff)])
      garbled = run_command("case out --reviewed first")
      remove_file("first/{name}")
      lost = run_command("case out --reviewed first")
      expect [garbled, lost].all(run => run.exit_code == 2 and run.stderr.contains(name))
    }

    write_file("first/signoffs.csv", round_sheet)
    write_file("first/remembered.json", `{"families":[`)
    expect run_command("case out --reviewed first").exit_code == 2
    expect read_file("out/documents.dat") is none
  })
}

test "a damaged sheet or memory never crashes the program, or clears a document" (
  is_sheet: Bool,
  position: u16,
  new_byte: u8?,
) with scenarios {
  path: Str = if is_sheet { "first/signoffs.csv" } else { "first/remembered.json" }
  with_first_round(() => {
    write_file("first/signoffs.csv", "document,stamp,reason,by\nA4,A4,resized,Ann\nB1,B2,gap,Bo")
    is_text = damage(path, position, new_byte)
    exit_code = run_command("case out --reviewed first").exit_code
    is_unreadable = not is_text or (not is_sheet and new_byte is none)
    expect if is_unreadable {
      exit_code == 2
    } else {
      exit_code <= if is_sheet { 1 } else { 2 }
    }

    expect (read_file("out/documents.dat") is not none) == (exit_code == 0)
    if exit_code == 0 { expect documents_with("|N|cleared|") == "A9" }
  })
}

test "an export can't replace the earlier one, or go inside it" with scenarios {
  out = each("first", "first/next")
  with_first_round(() => {
    expect run_command("case {out} --reviewed first") == CommandResult {
      exit_code: 3,
      stderr: "families: can't create {out}: that would change the earlier export\n",
    }

    expect read_file("first/signoffs.csv") == round_sheet
    expect read_file("first/next/documents.dat") is none
  })
}

test "whatever fails in a later round, its export is whole or absent" with scenarios {
  with_first_round(() => check_all_or_nothing("case out --reviewed first"))
}
