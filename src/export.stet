// The files that the new platform loads, and the lists for the review team.
import csv
import json
import unicode
import ./documents { Document }
import ./families { is_partition }
import ./layout
import ./lists { Marking, Refusal }
import ./memory { memory_name }
import ./remembering { remember }
import ./remodeling { Remodeled }

pub data File { name: Str, text: Text }

pub fn files(remodeled: Remodeled, precedence: [Marking]) -> List<File> {
  proved require is_partition(remodeled.families, remodeled.documents.size)

  // The load files are exactly as layout.stet has them.
  claim if succeeds {
    result.size == 7
      and result[0].name == "documents.dat"
      and result[0].text == layout.concordance_file(
        remodeled.documents,
        remodeled.families,
        field_names(precedence),
        remodeled.documents.size,
      )
  }

  claim if succeeds {
    result[1].name == "images.opt" and result[1].text == layout.opticon_file(remodeled.documents)
  }

  // Putting these rows into CSV is only tested.
  claim if succeeds {
    result[2].name == "blackouts.csv"
      and result[2].text == csv_file(:blackouts, blackout_rows(remodeled.documents))
  }

  claim if succeeds {
    result[4].name == "review.csv"
      and result[4].text == csv_file(:review, review_rows(remodeled.documents))
  }

  claim if succeeds {
    result[5].name == "signoffs.csv"
      and result[5].text == csv_file(:signoffs, sheet_rows(remodeled.documents))
  }

  documents = remodeled.documents
  [
    File { name: "documents.dat", text: document_file(remodeled, field_names(precedence)) },
    File { name: "images.opt", text: image_file(documents) },
    File { name: "blackouts.csv", text: csv_file(:blackouts, blackout_rows(documents)) },
    File { name: "gaps.csv", text: gap_file(remodeled) },
    File { name: "review.csv", text: csv_file(:review, review_rows(documents)) },
    File { name: "signoffs.csv", text: csv_file(:signoffs, sheet_rows(documents)) },
    File { name: memory_name, text: json.encode(remember(remodeled)) },
  ]
}

pub fn summary(remodeled: Remodeled, is_reviewed: Bool) -> Text {
  documents = remodeled.documents
  var counts: List<Text> = [
    documents.sum(document => document.pages.size).with_noun("page", "pages"),
    documents.size.with_noun("document", "documents"),
    remodeled.families.size.with_noun("family", "families"),
    remodeled.gaps.size.with_noun("gap", "gaps"),
    "{documents.count(document => document.is_held()).with_commas()} held for review",
  ]

  if is_reviewed {
    signed = documents.sum(document => document.holds.count(hold => hold.standing is :signed(_)))
    lapsed = documents.sum(document => document.holds.count(hold => hold.standing is :lapsed(_)))
    counts.push("{signed.with_commas()} signed off, {lapsed.with_commas()} lapsed")
  }

  counts.join(", ")
}

table Column          | title: Str {
  first_page          | "BEGDOC"
  last_page           | "ENDDOC"
  family_first_page   | "BEGATTACH"
  family_last_page    | "ENDATTACH"
  parent              | "PARENTID"
  attachments         | "ATTACHIDS"
  page_count          | "PGCOUNT"
  held                | "HELD"
  status              | "STATUS"
  family_confidential | "FAMILYCONFIDENTIAL"
}

// Each field in the precedence gets a column, after the fixed ones. Importers ignore the case of a
// column's name, so two that only differ in that are refused.
fn field_names(precedence: [Marking]) -> List<Text> {
  claim if succeeds { result.all_distinct(name => name) }
  claim if succeeds {
    every marking in precedence { result.has(marking.field) }
  }

  claim if succeeds {
    every name in result {
      any marking in precedence { marking.field == name }
    }
  }

  var names = List<Text>()
  var taken = Set.of(Column.all.map(column => unicode.name_key(column.title)))
  for marking in precedence {
    if names.has(marking.field) { continue }
    if not taken.add(unicode.name_key(marking.field)) {
      fail Refusal { message: "precedence.csv: the load file already has a column {marking.field}" }
    }

    names.push(marking.field)
  }

  names
}

data Family { members: [Document], has_confidential: Bool }

// Returns a cell for the document at this position in its family.
fn cell(family: Family, position: Size, column: Column) -> Text {
  claim if family.has_confidential == any each in family.members { each.status == :confidential } {
    result == layout.fixed_cells(family.members, position)[Int(column)]
  }

  members = family.members
  document = members[position]
  is_parent = position == 0
  match column {
    :first_page => document.first_stamp().text
    :last_page => document.last_stamp().text
    :family_first_page => members[0].first_stamp().text
    :family_last_page => members[members.size - 1].last_stamp().text
    :parent => if is_parent { "" } else { members[0].first_stamp().text }
    :attachments if is_parent => members[1..].map(each => each.first_stamp().text).join(";")
    :attachments => ""
    :page_count => "{document.pages.size}"
    :held => yes_or_no(document.is_held())
    :status => document.status.name
    :family_confidential => yes_or_no(family.has_confidential)
  }
}

fn marking_cell(document: Document, field: Str) -> Text {
  document.markings.first_where(marking => marking.field == field)?.name else ""
}

fn yes_or_no(answer: Bool) -> Str {
  if answer { "Y" } else { "N" }
}

// A Concordance load file, with a row for each document. Without the byte-order mark, importers
// take it for Windows-1252 and misread its thorns.
fn document_file(remodeled: Remodeled, fields: [Text]) -> Text {
  proved require is_partition(remodeled.families, remodeled.documents.size)
  claim result == layout.concordance_file(
    remodeled.documents, remodeled.families, fields, remodeled.documents.size,
  )

  var text = "\u{feff}"
  text.add(header_row(fields))
  for done, span in remodeled.families {
    invariant text == layout.concordance_file(
      remodeled.documents,
      remodeled.families,
      fields,
      if done == 0 { 0 } else { remodeled.families[done - 1].end },
    )

    members = remodeled.documents[span.start..span.end]
    family = Family { members, has_confidential: members.any(each => each.status == :confidential) }
    for position in 0..members.size {
      invariant text == layout.concordance_file(
        remodeled.documents,
        remodeled.families,
        fields,
        span.start + position,
      )

      prove every earlier in remodeled.families[..done] { earlier.end <= span.start }
      prove remodeled.families.first_where(each => each.start <= span.start + position < each.end)
        == span
      text.add(document_row(family, position, fields))
    }
  }

  text
}

fn header_row(fields: [Text]) -> Text {
  claim result == layout.concordance_line(layout.titles() + fields.map(field => field.bytes))

  concordance_row(Column.all.map(column => copy column.title) + fields)
}

fn document_row(family: Family, position: Size, fields: [Text]) -> Text {
  proved require position < family.members.size
  proved require family.has_confidential
    == any each in family.members { each.status == :confidential }
  claim result == layout.concordance_line(
    layout.fixed_cells(family.members, position)
      + fields.map(field => layout.field_cell(family.members[position], field))
  )

  cells = Column.all.map(column => cell(family, position, column))
  concordance_row(cells + fields.map(field => marking_cell(family.members[position], field)))
}

fn concordance_row(cells: [Text]) -> Text {
  claim result == layout.concordance_line(cells.map(each => each.bytes))

  "þ{cells.join("þ\u{14}þ")}þ\r\n"
}

// An Opticon load file, with a row for each page. Its columns are the stamp, volume, image,
// document break, folder break, box break and page count.
fn image_file(documents: [Document]) -> Text {
  claim result == layout.opticon_file(documents)

  var text = ""
  for done, document in documents {
    invariant text == layout.opticon_file(documents[..done])

    for at, page in document.pages {
      invariant text
        == layout.opticon_file(documents[..done]) + layout.opticon_rows(document.pages, at)

      text.add("{page.stamp()},,{page.current_scan().image},")
      text.add(if at == 0 { "Y,,,{document.pages.size}\r\n" } else { ",,,\r\n" })
    }
  }

  text
}

// In a file for people, a cell that a spreadsheet could run as a formula is escaped.
table CsvFile | is_for_people: Bool | header: Str {
  blackouts   | false               | "document,page,stamp,x,y,width,height,label,held"
  gaps        | true                | "first,last,count,inside_document"
  review      | true                | "document,stamp,reason,detail"
  signoffs    | true                | "document,stamp,reason,detail,by,note,lapsed"
}

// Returns a writer that has written the header.
fn CsvFile.writer(self) -> csv.Writer {
  var writer = if @is_for_people {
    csv.Writer.for_people(',')
  } else {
    csv.Writer.for_programs(',')
  }

  writer.write_row(@header.split(',').map(title => copy title))
  writer
}

fn csv_file(file: CsvFile, rows: [List<Text>]) -> Text {
  var writer = file.writer()
  for row in rows { writer.write_row(row) }
  writer.take_text()
}

// No claim needs these rows as a list, and making one is slower.
fn gap_file(remodeled: Remodeled) -> Text {
  var writer = CsvFile.gaps.writer()
  for gap in remodeled.gaps {
    document = gap.inside.map(position => remodeled.documents[position].first_stamp().text) else ""
    writer.write_row([gap.first.text, gap.last.text, "{gap.count()}", document])
  }

  writer.take_text()
}

// Each row repeats whether its document is held, for a loader that reads this file alone.
fn blackout_rows(documents: [Document]) -> List<List<Text>> {
  claim layout.as_bytes(result) == documents.flat_map(document => {
    range_list(0, document.pages.size).flat_map(at => layout.box_rows(document, at))
  })

  var rows = List<List<Text>>()
  for done, document in documents {
    invariant layout.as_bytes(rows) == documents[..done].flat_map(each => {
      range_list(0, each.pages.size).flat_map(at => layout.box_rows(each, at))
    })

    spec before = layout.as_bytes(rows)
    for at, page in document.pages {
      invariant layout.as_bytes(rows)
        == before + range_list(0, at).flat_map(each => layout.box_rows(document, each))

      rows.append(page.blackouts.map(box => [
        document.first_stamp().text,
        "{at + 1}",
        page.stamp().text,
        "{box.x}",
        "{box.y}",
        "{box.width}",
        "{box.height}",
        box.label else "",
        yes_or_no(document.is_held()),
      ]))
    }
  }

  rows
}

fn review_rows(documents: [Document]) -> List<List<Text>> {
  claim layout.as_bytes(result) == documents.flat_map(document => {
    document.concerns.map(concern => layout.review_cells(document, concern))
  })

  documents.flat_map(document => document.concerns.map(concern => [
    document.first_stamp().text,
    concern.stamp.text,
    concern.reason.name,
    concern.message,
  ]))
}

fn sheet_rows(documents: [Document]) -> List<List<Text>> {
  claim layout.as_bytes(result) == documents.flat_map(document => {
    document.holds
      .filter(hold => hold.can_be_signed)
      .map(hold => layout.sheet_cells(document, hold))
  })

  documents.flat_map(document => document.holds.filter(hold => hold.can_be_signed).map(hold => [
    document.first_stamp().text,
    hold.stamp.text,
    hold.reason.name,
    hold.details.join("; "),
    if hold.standing is :signed(signature) { signature.by } else { "" },
    if hold.standing is :signed(signature) { signature.note } else { "" },
    if hold.standing is :lapsed(name) { name } else { "" },
  ]))
}
