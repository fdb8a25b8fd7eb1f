// Which documents are held, and which are cleared.
import csv
import server/scenarios { CommandResult, run_command, write_file }
import /src/main { with_case }
import ./machine { documents_with, exported, four_levels, review_rows, sign_all, write_case }

test "a break on an insert can't part a page from a confidential one unheld" with scenarios {
  with_case(() => {
    write_case(
      "A1 A2 A3",
      breaks: "A1 A1.1",
      inserts: "A1.1",
      markings: "A3,Access,Secret A1 A1.1 A2",
    )
    expect run_command("case out")
      == CommandResult { stdout: "4 pages, 2 documents, 2 families, 0 gaps, 2 held for review\n" }
    expect exported("documents.dat").lines()[1..]
      == ["A1|A1|A1|A1|||1|Y|uncleared|N||", "A1.1|A3|A1.1|A3|||3|Y|confidential|Y|Secret|"]
    expect exported("review.csv").lines()[1..] == [
      "A1,A1.1,split_by_insert,a document starts at this insert and takes the pages after it",
      "A1.1,A1.1,split_by_insert,a document starts at this insert and takes the pages after it",
    ]
  })
}

test "a lost page that's inserted again doesn't inherit its boxes unheld" with scenarios {
  with_case(() => {
    write_case("A1 A3 A4", breaks: "A1 A4", inserts: "A2,new.tif,200,400", blackouts: "A2 A4")
    expect run_command("case out")
      == CommandResult { stdout: "4 pages, 2 documents, 2 families, 0 gaps, 1 held for review\n" }
    expect exported("review.csv").lines()[1..]
      == ["A1,A2,boxes_on_insert,inserted with blackout boxes that may be for another image"]
  })
}

test "a gap in a family holds its neighbors, and one between families doesn't" with scenarios {
  with_case(() => {
    write_case("A1 A2 A5 A6 A9", breaks: "A1 A5 A6 A9", attachments: "A1,A6")
    expect run_command("case out")
      == CommandResult { stdout: "5 pages, 4 documents, 2 families, 2 gaps, 2 held for review\n" }
    expect exported("gaps.csv").lines()[1..] == ["A3,A4,2,", "A7,A8,2,"]
    expect exported("review.csv").lines()[1..] == [
      "A1,A3,gap,2 pages are missing from the family",
      "A5,A3,gap,2 pages are missing from the family",
    ]
  })
}

// A's pages were each checked for one thing, B's insert only for privacy, and E2 is privileged.
test "clearances in different fields don't add up, even once their holds are signed"
    with scenarios {
  with_case(() => {
    write_case("A1 A2 B1 B2 C1 C2 D1 D2 E1 E2", breaks: "A1 B1 C1 D1 E1", inserts: "B1.001")
    write_file(
      "case/precedence.csv",
      """
        field,marking,means
        Privilege,Privileged,other
        Privacy,No PII,cleared
        Privilege,Not Privileged,cleared
        """,
    )
    privacy = "A1 B1 B1.001 B2 C1 C2 D1 D2 E1".words().map(page => "{page},Privacy,No PII,see B2\n")
    privilege = "A2 B1 B2 C1 C2 E1".words().map(page => "{page},Privilege,Not Privileged,A1\n")
    write_file(
      "case/markings.csv",
      "stamp,field,marking,note\n{(privacy + privilege).join("")}E2,Privilege,Privileged,17\n",
    )

    expect run_command("case first")
      == CommandResult { stdout: "11 pages, 5 documents, 5 families, 0 gaps, 2 held for review\n" }

    sign_all("first")
    expect run_command("case out --reviewed first").stdout
      .ends_with(" 0 held for review, 3 signed off, 0 lapsed\n")
    expect csv.rows(exported("signoffs.csv"), ',')[1..].map(row => row[..4].join("|")) == [
      "A1|A1|partly_cleared|not marked cleared in Privilege, though other pages of the document are",
      "A1|A2|partly_cleared|not marked cleared in Privacy, though other pages of the document are",
      "B1|B1.001|partly_cleared|"
        + "not marked cleared in Privilege, though other pages of the document are",
    ]

    expect exported("documents.dat").lines()[1..] == [
      "A1|A2|A1|A2|||2|N|uncleared|N||",
      "B1|B2|B1|B2|||3|N|uncleared|N||",
      "C1|C2|C1|C2|||2|N|cleared|N|Not Privileged|No PII",
      "D1|D2|D1|D2|||2|N|cleared|N||No PII",
      "E1|E2|E1|E2|||2|N|uncleared|N|Privileged|",
    ]
  })
}

test "a page is held if a box runs off it, or if it has boxes and ever had another size"
    with scenarios {
  pages = "A1 A2 A3 A4 A5 A6"
  with_case(() => {
    write_case(
      pages,
      breaks: pages,
      rescans: "A3,A3-wide.tif,300,200 A3,A3-back.tif,100,200 A4,A4-new.tif,100,200 A5",
      blackouts: "A1,80,170,20,30, A2,81,170,20,30, A3,1,1,5,5,Name A4,1,1,5,5,Name A6,0,171,20,30,",
      precedence: four_levels,
    )

    expect run_command("case out")
      == CommandResult { stdout: "6 pages, 6 documents, 6 families, 0 gaps, 3 held for review\n" }
    expect review_rows() == ["A2,A2,box_off_page", "A3,A3,resized", "A6,A6,box_off_page"]
  })
}

test "a partly cleared document isn't held if it's overruled or confidential" with scenarios {
  with_case(() => {
    write_case(
      "MÜLLER1 MÜLLER2 MÜLLER3 MÜLLER4 MÜLLER5 MÜLLER6",
      breaks: "MÜLLER1 MÜLLER3 MÜLLER5",
      inserts: "mu\u{308}ller5.1,new.tif,100,200",
      markings: "MÜLLER1 MÜLLER3 MÜLLER5 MÜLLER6 MÜLLER2,Access,Privileged MÜLLER4,Access,Unsure "
        + "MÜLLER05.001,Access,Conf",
      precedence: four_levels,
    )

    expect run_command("case out")
      == CommandResult { stdout: "7 pages, 3 documents, 3 families, 0 gaps, 1 held for review\n" }
    expect review_rows() == ["MÜLLER3,MÜLLER4,partly_cleared"]
    expect documents_with("|N|uncleared|") == "MÜLLER1"
    expect documents_with("|N|confidential|") == "MÜLLER5"
  })
}
