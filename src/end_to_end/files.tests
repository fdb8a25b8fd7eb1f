// What each of the export's files has in it.
import csv
import server/scenarios { CommandResult, run_command, write_file }
import /src/main { with_case }
import ./machine { exported, text_of, write_case, write_list }

test "a case is exported as load files and a review list" with scenarios {
  with_case(() => {
    expect run_command("case out")
      == CommandResult { stdout: "4 pages, 2 documents, 1 family, 0 gaps, 1 held for review\n" }
    expect exported("documents.dat") == """
      BEGDOC|ENDDOC|BEGATTACH|ENDATTACH|PARENTID|ATTACHIDS|PGCOUNT|HELD|STATUS|FAMILYCONFIDENTIAL|Access|Issue
      A1|A2|A1|A3||A3|3|Y|confidential|Y|Secret|
      A3|A3|A1|A3|A1||1|N|cleared|Y|Open|

      """
    expect exported("images.opt") == """
      A1,,1.tif,Y,,,3
      A1.1,,new.tif,,,,
      A2,,again.tif,,,,
      A3,,3.tif,Y,,,1

      """
    expect exported("review.csv") == """
      document,stamp,reason,detail
      A1,A1,no_break,"the first page with its prefix, but not in breaks.csv"

      """
  })
}

test "the document file has Concordance's delimiters" with scenarios {
  with_case(() => {
    _ = run_command("case out")
    text = text_of("out/documents.dat")
    expect text.starts_with("\u{feff}þBEGDOCþ\u{14}þENDDOCþ\u{14}þ")
    expect text.contains("þ\r\nþA3þ\u{14}þA3þ\u{14}þ") and text.ends_with("þ\r\n")
  })
}

test "boxes are exported by document and page, and a resized page is held" with scenarios {
  with_case(() => {
    write_list(:breaks, "A1 A3")
    write_file(
      "case/blackouts.csv",
      "stamp,x,y,width,height,label\na03,0,0,5,6,\nA2,1,2,3,4,\"Name, address\"\n",
    )
    _ = run_command("case out")
    expect exported("blackouts.csv") == """
      document,page,stamp,x,y,width,height,label,held
      A1,3,A2,1,2,3,4,"Name, address",Y
      A3,1,A3,0,0,5,6,,N

      """
    expect exported("review.csv") == """
      document,stamp,reason,detail
      A1,A2,resized,"has blackout boxes, and was rescanned from 10x20 to 20x40"

      """
  })
}

test "gaps are listed, with the document that each falls inside" with scenarios {
  with_case(() => {
    write_list(:inserts, "A6 A8")
    write_list(:breaks, "A1 A8")
    expect run_command("case out").stdout.contains(" 2 gaps,")
    expect exported("gaps.csv") == "first,last,count,inside_document\nA4,A5,2,A1\nA7,A7,1,\n"
    expect exported("review.csv").contains("\nA1,A4,gap,2 pages are missing from the document\n")
  })
}

test "the sheet has a row for each hold that can be signed" with scenarios {
  with_case(() => {
    write_case(
      "A1 A2 A3",
      breaks: "A1 A1.5 A3",
      attachments: "A1,A2.5",
      markings: "a1.05,Issue,Hot A1.5,Issue,Hot A4,Access,Secret",
    )
    _ = run_command("case out")
    expect exported("review.csv").contains("\nA1,A2,unsettled_family,")
    expect exported("review.csv").contains("\nA3,A4,unknown_page,")

    details = `no such page, but breaks.csv gives it a break; `
      + `no such page, but markings.csv gives it Issue "Hot"`
    expect csv.rows(exported("signoffs.csv"), ',').map(row => row.join("|")) == [
      "document|stamp|reason|detail|by|note|lapsed",
      "A1|A1.5|unknown_page|{details}|||",
      "A2|A1.5|unknown_page|{details}|||",
      "A2|A2.5|range_misfit|the attachment range A1 to A2.5 doesn't end where a document does|||",
    ]
  })
}

test "the export remembers the families that have a hold to sign, as they stand" with scenarios {
  with_case(() => {
    write_case(
      "A1 A2,old.tif,2550,3300 B1",
      breaks: "A1 A2 B1",
      rescans: "A1,again.tif,20,40",
      attachments: "A1,A2",
      markings: "a03,Issue,Hot",
      blackouts: "A2,1,2,3,4,Name A3,5,6,7,8,",
    )
    _ = run_command("case out")
    expect exported("remembered.json")
      == `{"families":[{"documents":[`
        + `{"pages":[{"stamp":"A1","look":{"image":"again.tif","width":20,"height":40,"boxes":[]}}],`
        + `"offers":[],"is_confidential":false},`
        + `{"pages":[{"stamp":"A2","look":{"image":"old.tif","width":2550,"height":3300,`
        + `"boxes":[{"x":1,"y":2,"width":3,"height":4,"label":"Name"}]}}],`
        + `"offers":[{"stamp":"A3","reason":"unknown_page","missing":{"markings":[["Issue","Hot"]],`
        + `"boxes":[{"x":5,"y":6,"width":7,"height":8}],"is_confidential":false}}],`
        + `"is_confidential":false}]}]}`
  })
}
