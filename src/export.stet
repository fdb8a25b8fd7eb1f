// The files that the new platform loads, and the lists for the review team.
import csv
import ./documents { Document, Remodeled }

pub data File { name: Str, text: Text }

pub fn files(remodeled: Remodeled) -> List<File> {
  documents = remodeled.documents
  [
    File { name: "documents.dat", text: document_file(documents) },
    File { name: "images.opt", text: image_file(documents) },
    File { name: "gaps.csv", text: gap_list(remodeled) },
    File { name: "review.csv", text: review_list(documents) },
  ]
}

pub fn summary(remodeled: Remodeled) -> Text {
  documents = remodeled.documents
  counts = [
    documents.sum(document => document.pages.size).with_noun("page", "pages"),
    documents.size.with_noun("document", "documents"),
    remodeled.gaps.size.with_noun("gap", "gaps"),
    "{documents.count(document => document.is_held())} held for review",
  ]

  counts.join(", ")
}

table Column | title: Str {
  first_page | "BEGDOC"
  last_page  | "ENDDOC"
  page_count | "PGCOUNT"
  held       | "HELD"
}

fn cell(document: Document, column: Column) -> Text {
  match column {
    :first_page => document.first_stamp().text
    :last_page => document.last_stamp().text
    :page_count => "{document.pages.size}"
    :held => yes_or_no(document.is_held())
  }
}

fn yes_or_no(answer: Bool) -> Str {
  if answer { "Y" } else { "N" }
}

// A Concordance load file, with a row for each document. Without the byte-order mark, importers
// take it for Windows-1252 and misread its thorns.
fn document_file(documents: [Document]) -> Text {
  var text = "\u{feff}"
  text.add(concordance_row(Column.all.map(column => copy column.title)))
  for document in documents {
    text.add(concordance_row(Column.all.map(column => cell(document, column))))
  }

  text
}

fn concordance_row(cells: [Text]) -> Text { "þ{cells.join("þ\u{14}þ")}þ\r\n" }

// An Opticon load file, with a row for each page. Its columns are the stamp, volume, image,
// document break, folder break, box break and page count.
fn image_file(documents: [Document]) -> Text {
  var text = ""
  for document in documents {
    for at, page in document.pages {
      text.add("{page.stamp()},,{page.current_scan().image},")
      text.add(if at == 0 { "Y,,,{document.pages.size}\r\n" } else { ",,,\r\n" })
    }
  }

  text
}

fn gap_list(remodeled: Remodeled) -> Text {
  var writer = csv.Writer.for_people(',')
  writer.write_row(["first", "last", "count", "inside_document"])
  for gap in remodeled.gaps {
    document = gap.inside.map(position => remodeled.documents[position].first_stamp().text) else ""
    writer.write_row([gap.first.text, gap.last.text, "{gap.count()}", document])
  }

  writer.take_text()
}

fn review_list(documents: [Document]) -> Text {
  var writer = csv.Writer.for_people(',')
  writer.write_row(["document", "stamp", "reason", "detail"])
  for document in documents {
    for concern in document.concerns {
      writer.write_row([
        document.first_stamp().text,
        concern.stamp.text,
        concern.reason.name,
        concern.message,
      ])
    }
  }

  writer.take_text()
}
