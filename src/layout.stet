// What the export's files have to say. Only claims use this, and it shares no code with
// export.stet.
import ./documents { Document }
import ./families { Span }
import ./holds { Hold }
import ./lists { Blackout }
import ./pages { Page }
import ./review { Concern }

// images.opt has a row for each page of each document, in order.
pub spec fn opticon_file(documents: [Document]) -> [u8] {
  documents.flat_map(document => opticon_rows(document.pages, document.pages.size))
}

// The rows for this many of a document's pages. The first starts the document and counts its pages.
pub spec fn opticon_rows(pages: [Page], count: Int) -> [u8] {
  range_list(0, count).flat_map(at => opticon_row(pages, at))
}

spec fn opticon_row(pages: [Page], at: Int) -> [u8] {
  page = pages.get(at) else return []
  scan = page.rescans.last() else page.first_scan
  ending = if at == 0 { "Y,,,".bytes + signed_decimal(pages.size) } else { ",,,".bytes }
  page.first_scan.stamp.text.bytes + ",," + scan.image.bytes + "," + ending + "\r\n"
}

// documents.dat has a header, and then a row for each of this many documents, in order.
pub spec fn concordance_file(
  documents: [Document],
  families: [Span],
  fields: [Text],
  count: Int,
) -> [u8] {
  "\u{feff}".bytes
    + concordance_line(titles() + fields.map(field => field.bytes))
    + range_list(0, count)
      .flat_map(at => concordance_line(document_cells(documents, families, fields, at)))
}

pub spec fn concordance_line(cells: [[u8]]) -> [u8] { "þ".bytes + cells.join("þ\u{14}þ") + "þ\r\n" }

pub spec fn titles() -> [[u8]] {
  [
    "BEGDOC", "ENDDOC", "BEGATTACH", "ENDATTACH", "PARENTID", "ATTACHIDS", "PGCOUNT", "HELD",
    "STATUS", "FAMILYCONFIDENTIAL",
  ]
}

pub spec fn document_cells(
  documents: [Document],
  families: [Span],
  fields: [Text],
  at: Int,
) -> [[u8]] {
  family = families.first_where(span => span.start <= at < span.end) else return []
  if family.end > documents.size { return [] }
  fixed_cells(documents[family.start..family.end], at - family.start)
    + fields.map(field => field_cell(documents[at], field))
}

// The cells below `titles`, for the document at this position in its family.
pub spec fn fixed_cells(family: [Document], position: Int) -> [[u8]] {
  document = family.get(position) else return []
  [
    first_name(document),
    last_name(document),
    first_name(family[0]),
    last_name(family[family.size - 1]),
    if position == 0 { "" } else { first_name(family[0]) },
    if position == 0 { family[1..].map(each => first_name(each)).join(";") } else { "" },
    signed_decimal(document.pages.size),
    flag(document.concerns.size > 0),
    match document.status {
      :confidential => "confidential"
      :cleared => "cleared"
      :uncleared => "uncleared"
    },
    flag(any each in family { each.status == :confidential }),
  ]
}

// A document has at most one marking in a field.
pub spec fn field_cell(document: Document, field: Text) -> [u8] {
  marking = document.markings.first_where(each => each.field == field) else return ""
  marking.name.bytes
}

pub spec fn first_name(document: Document) -> [u8] { document.pages[0].first_scan.stamp.text.bytes }

spec fn last_name(document: Document) -> [u8] {
  document.pages[document.pages.size - 1].first_scan.stamp.text.bytes
}

spec fn flag(is_set: Bool) -> [u8] {
  if is_set { "Y" } else { "N" }
}

// blackouts.csv has a row for each box on each page, unchanged.
pub spec fn box_rows(document: Document, at: Int) -> [[[u8]]] {
  page = document.pages.get(at) else return []
  page.blackouts.map(box => box_cells(document, at, page, box))
}

spec fn box_cells(document: Document, at: Int, page: Page, box: Blackout) -> [[u8]] {
  [
    first_name(document),
    signed_decimal(at + 1),
    page.first_scan.stamp.text.bytes,
    signed_decimal(box.x),
    signed_decimal(box.y),
    signed_decimal(box.width),
    signed_decimal(box.height),
    if box.label is some(label) { label.bytes } else { "" },
    flag(document.concerns.size > 0),
  ]
}

// review.csv has a row for each of a document's concerns.
pub spec fn review_cells(document: Document, concern: Concern) -> [[u8]] {
  [first_name(document), concern.stamp.text.bytes, concern.reason.name.bytes, concern.message.bytes]
}

// signoffs.csv has a row for each of a document's holds that can be signed.
pub spec fn sheet_cells(document: Document, hold: Hold) -> [[u8]] {
  [
    first_name(document),
    hold.stamp.text.bytes,
    hold.reason.name.bytes,
    hold.details.map(detail => detail.bytes).join("; "),
  ]
    + match hold.standing {
      :unsigned => ["".bytes, "", ""]
      :signed(signature) => [signature.by.bytes, signature.note.bytes, ""]
      :lapsed(name) => ["".bytes, "", name.bytes]
    }
}

pub spec fn as_bytes(rows: [List<Text>]) -> [[[u8]]] {
  rows.map(row => row.map(cell => cell.bytes))
}
