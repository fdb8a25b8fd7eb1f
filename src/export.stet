// The files that the new platform loads, and the lists for the review team.
import csv
import ./documents { Document, Remodeled }

pub data File { name: Str, text: Text }

pub fn files(remodeled: Remodeled) -> List<File> {
  documents = remodeled.documents
  [
    File { name: "documents.dat", text: document_file(remodeled) },
    File { name: "images.opt", text: image_file(documents) },
    File { name: "gaps.csv", text: gap_list(remodeled) },
    File { name: "review.csv", text: review_list(documents) },
  ]
}

pub fn summary(remodeled: Remodeled) -> Text {
  documents = remodeled.documents
  counts = [
    documents.sum(document => document.pages.size).with_noun("page", "pages"),
    documents.size.with_noun("document", "documents"),
    remodeled.families.size.with_noun("family", "families"),
    remodeled.gaps.size.with_noun("gap", "gaps"),
    "{documents.count(document => document.is_held())} held for review",
  ]

  counts.join(", ")
}

table Column        | title: Str {
  first_page        | "BEGDOC"
  last_page         | "ENDDOC"
  family_first_page | "BEGATTACH"
  family_last_page  | "ENDATTACH"
  parent            | "PARENTID"
  attachments       | "ATTACHIDS"
  page_count        | "PGCOUNT"
  held              | "HELD"
}

// Returns a cell for the document at this position in its family.
fn cell(family: [Document], position: Size, column: Column) -> Text {
  document = family[position]
  is_parent = position == 0
  match column {
    :first_page => document.first_stamp().text
    :last_page => document.last_stamp().text
    :family_first_page => family[0].first_stamp().text
    :family_last_page => family[family.size - 1].last_stamp().text
    :parent => if is_parent { "" } else { family[0].first_stamp().text }
    :attachments if is_parent => family[1..].map(each => each.first_stamp().text).join(";")
    :attachments => ""
    :page_count => "{document.pages.size}"
    :held => yes_or_no(document.is_held())
  }
}

fn yes_or_no(answer: Bool) -> Str {
  if answer { "Y" } else { "N" }
}

// A Concordance load file, with a row for each document. Without the byte-order mark, importers
// take it for Windows-1252 and misread its thorns.
fn document_file(remodeled: Remodeled) -> Text {
  var text = "\u{feff}"
  text.add(concordance_row(Column.all.map(column => copy column.title)))
  for span in remodeled.families {
    family = remodeled.documents[span.start..span.end]
    for position in 0..family.size {
      text.add(concordance_row(Column.all.map(column => cell(family, position, column))))
    }
  }

  text
}

fn concordance_row(cells: [Text]) -> Text { "þ{cells.join("þ\u{14}þ")}þ\r\n" }

// An Opticon load file, with a row for each page. Its columns are the stamp, volume, image,
// document break, folder break, box break and page count.
fn image_file(documents: [Document]) -> Text {
  var text = ""
  for document in documents {
    for at, page in document.pages {
      text.add("{page.stamp()},,{page.current_scan().image},")
      text.add(if at == 0 { "Y,,,{document.pages.size}\r\n" } else { ",,,\r\n" })
    }
  }

  text
}

fn gap_list(remodeled: Remodeled) -> Text {
  var writer = csv.Writer.for_people(',')
  writer.write_row(["first", "last", "count", "inside_document"])
  for gap in remodeled.gaps {
    document = gap.inside.map(position => remodeled.documents[position].first_stamp().text) else ""
    writer.write_row([gap.first.text, gap.last.text, "{gap.count()}", document])
  }

  writer.take_text()
}

fn review_list(documents: [Document]) -> Text {
  var writer = csv.Writer.for_people(',')
  writer.write_row(["document", "stamp", "reason", "detail"])
  for document in documents {
    for concern in document.concerns {
      writer.write_row([
        document.first_stamp().text,
        concern.stamp.text,
        concern.reason.name,
        concern.message,
      ])
    }
  }

  writer.take_text()
}
