// Writes a case to the folder `case` of the simulated machine, and reads its export from `out`.
import csv
import server/scenarios { read_file, read_file_bytes, write_file }

// A row may be given as just a stamp, which then takes the place of each # in the usual row.
pub table ListFile | header: Str                    | usual_row: Str {
  pages            | "stamp,image,width,height"     | "#,#.tif,100,200"
  inserts          | "stamp,image,width,height"     | "#,#.tif,100,200"
  rescans          | "stamp,image,width,height"     | "#,#-new.tif,200,400"
  breaks           | "stamp"                        | "#"
  attachments      | "first,last"                   | "#,#"
  precedence       | "field,marking,means"          | "#"
  markings         | "stamp,field,marking"          | "#,Access,Open"
  blackouts        | "stamp,x,y,width,height,label" | "#,10,10,50,20,Name"
}

pub fn ListFile.path(self) -> Text { "case/{@name}.csv" }

fn ListFile.lines(self, rows: Str) -> Text {
  rows.words()
    .map(row => if row.has(',') { "{row}\n" } else { @usual_row.replace("#", row) + "\n" })
    .join("")
}

// A precedence that has a marking on each side of its clearance.
pub const four_levels =
  "Access,Privileged,other Access,Open,cleared Access,Conf,confidential Access,Unsure,other"

// Replaces all eight lists. Each takes its rows with spaces between them. Without `markings`, every
// page is cleared.
pub fn write_case(
  pages: Str,
  breaks: Str,
  inserts: Str = "",
  rescans: Str = "",
  attachments: Str = "",
  markings: Str? = none,
  blackouts: Str = "",
  precedence: Str = "Access,Secret,confidential Issue,Hot,other Access,Open,cleared",
) {
  every_page = "{pages} {inserts}".words().map(row => copy row.cut(',').0).join(" ")
  write_list(:pages, pages)
  write_list(:breaks, breaks)
  write_list(:inserts, inserts)
  write_list(:rescans, rescans)
  write_list(:attachments, attachments)
  write_list(:markings, markings else every_page)
  write_list(:blackouts, blackouts)
  write_list(:precedence, precedence)
}

// markings.csv gets a column last if a row has a fourth cell.
pub fn write_list(list: ListFile, rows: Str) {
  has_last = list == :markings and rows.words().any(row => row.count(",") == 3)
  write_file(list.path(), "{list.header}{if has_last { ",last" } else { "" }}\n{list.lines(rows)}")
}

pub fn add_rows(list: ListFile, rows: Str) {
  write_file(list.path(), text_of(list.path()) + list.lines(rows))
}

// Changes one byte of a file, or cuts the file off there. Returns whether it's still UTF-8.
pub fn damage(path: Str, position: u16, new_byte: u8?) -> Bool {
  var contents = read_file_bytes(path) else panic("there's no such file")
  at = Int(position) % contents.size
  if new_byte is some(byte) { contents[at] = byte } else { contents.truncate(at) }
  write_file(path, contents)
  contents.utf8() is not none
}

// Has Ann sign every hold on this export's sheet.
pub fn sign_all(folder: Str) {
  path = "{folder}/signoffs.csv"
  write_file(path, text_of(path).replace(",,,\r\n", ",Ann,,\r\n"))
}

pub const export_names: List<Text> = [
  "documents.dat", "images.opt", "blackouts.csv", "gaps.csv", "review.csv", "signoffs.csv",
  "remembered.json",
]

pub fn text_of(path: Str) -> Text { read_file(path) else panic("there's no such file") }

// Returns a file of the export, with | between a load file's cells and LF between its rows.
pub fn exported(name: Str) -> Text {
  text = text_of("out/{name}")
  text.trim_prefix("\u{feff}").replace("þ", "").replace("\u{14}", "|").replace("\r\n", "\n")
}

// Names the documents whose rows have these cells.
pub fn documents_with(cells: Str) -> Text {
  exported("documents.dat")
    .lines()
    .filter(row => row.contains(cells))
    .map(row => row.cut('|').0)
    .join(" ")
}

// Shows the export's review list without its details.
pub fn review_rows() -> List<Text> {
  csv.rows(exported("review.csv"), ',')[1..].map(row => row[..3].join(","))
}

// Shows the export's sheet without its details.
pub fn sheet_rows() -> List<Text> {
  csv.rows(exported("signoffs.csv"), ',')[1..].map(row => (row[..3] + row[4..]).join(","))
}
