// Compares the export of random small cases with a slow, plain model of README.md's rules. The
// model works on numbered slots, and shares no code with the program.
import csv
import sim
import ./export { files, summary }
import ./lists { Meaning }
import ./reading { read_case }
import ./remodeling { remodel }
import ./signoffs { Earlier, read_earlier }
import ./stamps { Prefixes }

// In stamped order, the slots are A0, A0.1, A1, A1.1 and so on to A5.1, and then B6 to B7.1.
type Slot = Int where 0 <= it < 16

fn prefix_of(slot: Int) -> Str {
  if slot < 12 { "A" } else { "B" }
}

// Returns three stamps for one slot, such as A1, a001 and A01.0.
fn spellings(slot: Int) -> List<Text> {
  (prefix, number, suffix) = (prefix_of(slot), slot / 2, slot % 2)
  [
    "{prefix}{number}{if suffix == 1 { ".1" } else { "" }}",
    "{prefix.lower_ascii()}00{number}{if suffix == 1 { ".001" } else { "" }}",
    "{prefix}0{number}.{suffix}",
  ]
}

// pages.csv and inserts.csv spell a stamp this way, and the other lists in any way.
fn name_of(slot: Int) -> Text { spellings(slot)[slot % 3] }

fn any_name_of(slot: Int) -> Text { sim.one_of(spellings(slot)) }

// A gap's stamp leaves off the .0.
fn slot_of(name: Text) -> Int {
  List
      .filled_by(16, slot => spellings(slot))
      .find_where(names => { names.has(name) or names.has("{name}.0") })
    else panic("no slot has that stamp")
}

// Strongest first, so Open is ranked over Secret.
table Tag    | field: Str | meaning: Meaning {
  privileged | "Access"   | :other
  open       | "Access"   | :cleared
  secret     | "Access"   | :confidential
  unsure     | "Access"   | :other
  released   | "Release"  | :cleared
}

// Every first scan is 100 by 200.
table Paper | width: Int | height: Int {
  same      | 100        | 200
  wider     | 101        | 200
  shorter   | 100        | 199
  turned    | 200        | 100
}

table Patch | x: Int | y: Int | width: Int | height: Int | label: Str {
  small     | 1      | 2      | 3          | 4           | ""
  to_corner | 90     | 180    | 10         | 20          | "Name, \"nickname\""
  too_wide  | 91     | 0      | 10         | 20          | "=Account"
  too_tall  | 0      | 181    | 10         | 20          | "Address"
}

type Step =
  | lose(Slot)
  | insert(Slot)
  | rescan(Slot, Paper)
  | start(Slot)
  | attach(Slot, Slot)
  | mark(Slot, Tag)
  | mark_run(Slot, Slot, Tag)
  | black_out(Slot, Patch)

// A document's first page, a slot and a reason.
type HoldName = (Int, Int, Text)

data World {
  pages: List<Int> = [0, 2, 4, 6, 8, 10, 12, 14],
  inserts: List<Int> = [],
  rescans: List<(Int, Paper)> = [],
  breaks: List<Int> = [],
  ranges: List<(Int, Int)> = [],
  marks: List<(Int, Tag)> = [],
  runs: List<(Int, Int, Tag)> = [],
  boxes: List<(Int, Patch)> = [],
  signed: Map<HoldName, Text> = Map(),  // who signed each hold that's lifted
  lapsed: Map<HoldName, Text> = Map(),
}

// Makes only cases that the program accepts. Each refusal has a test of its own.
fn World.apply(edit self, step: Step) {
  match step {
    :lose(slot) => if slot != 4 and slot != 12 {
      @pages.retain(page => page != slot)
      @inserts.retain(page => page != slot)
      @rescans.retain(rescan => rescan.0 != slot)
    }
    :insert(slot) => if not @pages.has(slot) {
      @pages = (@pages + [slot]).sorted()
      @inserts.push(slot)
    }
    :rescan(slot, paper) => if @pages.has(slot) { @rescans.push((slot, paper)) }
    :start(slot) => @breaks.push(slot)
    :attach(a, b) => if prefix_of(a) == prefix_of(b) { @ranges.push((min(a, b), max(a, b))) }
    :mark(slot, tag) => @marks.push((slot, tag))
    :mark_run(a, b, tag) => if prefix_of(a) == prefix_of(b) {
      @runs.push((min(a, b), max(a, b), tag))
    }
    :black_out(slot, patch) => @boxes.push((slot, patch))
  }
}

// Returns the text of one of the case's files.
fn World.list(self, name: Str) -> Text {
  scan_header = "stamp,image,width,height"
  (header, rows) = match name {
    "pages.csv" =>
      (scan_header, scan_rows(@pages.reversed().filter(slot => not @inserts.has(slot))))
    "inserts.csv" => (scan_header, scan_rows(@inserts))
    "rescans.csv" => (
      scan_header,
      @rescans.map(((slot, paper)) => {
        "{any_name_of(slot)},{slot}-{paper.name}.tif,{paper.width},{paper.height}"
      }),
    )
    "breaks.csv" => ("stamp", @breaks.map(slot => any_name_of(slot)))
    "attachments.csv" =>
      ("first,last", @ranges.map(((a, b)) => "{any_name_of(a)},{any_name_of(b)}"))
    "precedence.csv" =>
      ("field,marking,means", Tag.all.map(tag => { "{tag.field},{tag.name},{tag.meaning.name}" }))
    "markings.csv" if @runs.is_empty() => (
      "stamp,field,marking",
      @marks.map(((slot, tag)) => { "{any_name_of(slot)},{tag.field},{tag.name}" }),
    )
    "markings.csv" => (
      "stamp,field,marking,last",
      @runs.map(((a, b, tag)) => { "{any_name_of(a)},{tag.field},{tag.name},{any_name_of(b)}" })
        + @marks.map(((slot, tag)) => { "{any_name_of(slot)},{tag.field},{tag.name}," }),
    )
    "blackouts.csv" => (
      "stamp,x,y,width,height,label",
      @boxes.map(((slot, patch)) => {
        label = patch.label.replace("\"", "\"\"")
        "{any_name_of(slot)},{patch.x},{patch.y},{patch.width},{patch.height},\"{label}\""
      }),
    )
    else => panic("a case has no such list")
  }

  "{header}\n{rows.join("\n")}"
}

fn scan_rows(slots: [Int]) -> List<Text> { slots.map(slot => "{name_of(slot)},{slot}.tif,100,200") }

// Returns the page before or after a slot, if there's one with the same prefix.
fn World.previous(self, slot: Int) -> Int? {
  @pages.filter(page => page < slot and prefix_of(page) == prefix_of(slot)).max()
}

fn World.following(self, slot: Int) -> Int? {
  @pages.filter(page => page > slot and prefix_of(page) == prefix_of(slot)).min()
}

fn World.document_of(self, page: Int) -> List<Int> {
  @pages.filter(other => {
    prefix_of(other) == prefix_of(page)
      and not @breaks.any(slot => min(page, other) < slot <= max(page, other))
  })
}

// Returns the pages of the documents that a range reaches into.
fn World.reach_of(self, range: (Int, Int)) -> List<Int> {
  @pages.filter(page => {
    document = @document_of(page)
    document.any(each => each >= range.0) and document.any(each => each <= range.1)
  })
}

fn World.family_of(self, page: Int) -> List<Int> {
  var family = Set.of(@document_of(page))
  reaches = @ranges.map(range => @reach_of(range))
  for _ in reaches {
    for reach in reaches {
      if reach.any(each => family.has(each)) { family.extend(reach) }
    }
  }

  family.keys().sorted()
}

fn World.is_beside(self, slot: Int, pages: [Int]) -> Bool {
  pages.any(page => @previous(slot) == page or @following(slot) == page)
}

// Returns the reasons that the ranges give to hold this document itself, each with its slot.
fn World.range_concerns(self, document: [Int]) -> List<(Int, Str)> {
  first = document[0]
  last = document[document.size - 1]
  var concerns = List<(Int, Str)>(), range_count = 0
  for (from, to) in Set.of(@ranges).keys().sorted() {
    reach = @reach_of((from, to))
    if reach.is_empty() and @is_beside(from, document) { concerns.push((from, "range_misfit")) }
    if not reach.has(first) { continue }

    is_start = reach[0] == first
    ends_well = last == to or (last == to + 1 and last % 2 == 1)
    if is_start and from != first { concerns.push((from, "range_misfit")) }
    if reach.last() == last and not ends_well { concerns.push((to, "range_misfit")) }

    range_count += 1
    if range_count > 1 and is_start { concerns.push((from, "ranges_overlap")) }
    if range_count == 2 and not is_start { concerns.push((first, "ranges_overlap")) }
  }

  concerns
}

fn World.papers_of(self, page: Int) -> List<Paper> {
  @rescans.filter(rescan => rescan.0 == page).map(rescan => rescan.1)
}

fn World.patches_on(self, page: Int) -> List<Patch> {
  @boxes.filter(box => box.0 == page).map(box => box.1)
}

fn World.is_resized(self, page: Int) -> Bool {
  not @patches_on(page).is_empty() and @papers_of(page).any(paper => paper != :same)
}

fn World.has_box_off_page(self, page: Int) -> Bool {
  paper = @papers_of(page).last() else Paper.same
  @patches_on(page).any(patch => {
    patch.x + patch.width > paper.width or patch.y + patch.height > paper.height
  })
}

// True of an inserted page that's last before a break, in a document that has an original page.
fn World.is_loose_insert(self, page: Int) -> Bool {
  document = @document_of(page)
  @inserts.has(page)
    and document.last() == page
    and @following(page) is not none
    and document.any(other => not @inserts.has(other))
}

fn World.is_slotted_in(self, page: Int) -> Bool { @inserts.has(page) and page % 2 == 1 }

// If this page splits a document, returns the page that it parts the rest from.
fn World.page_before_split(self, page: Int) -> Int? {
  document = @document_of(page)
  if document[0] != page or not @is_slotted_in(page) { return none }
  if document.all(other => @is_slotted_in(other)) { return none }
  @pages.last_where(other => {
    other < page and prefix_of(other) == prefix_of(page) and not @is_slotted_in(other)
  })
}

// Returns the slots that the rows of markings.csv name, each with its row's tag.
fn World.named_marks(self) -> List<(Int, Tag)> {
  @marks + @runs.map(((a, _, tag)) => (a, tag)) + @runs.map(((_, b, tag)) => (b, tag))
}

fn World.has_tag(self, slot: Int, tag: Tag) -> Bool {
  if @named_marks().has((slot, tag)) { return true }
  if @inserts.has(slot) and tag.meaning == :cleared { return false }
  @runs.any(((a, b, other)) => other == tag and a < slot < b)
}

fn World.tags_on(self, pages: [Int]) -> List<Tag> {
  Tag.all.filter(tag => pages.any(page => @has_tag(page, tag)))
}

fn World.is_cleared(self, page: Int) -> Bool {
  @tags_on([page]).any(tag => tag.meaning == :cleared)
}

fn World.cleared_fields(self, pages: [Int]) -> List<Text> {
  ["Access", "Release"]
    .filter(field => @tags_on(pages).any(tag => tag.field == field and tag.meaning == :cleared))
    .map(field => copy field)
}

// Returns the fields that the page has no clearance in, though a page of its document has.
fn World.lacking_fields(self, page: Int) -> List<Text> {
  @cleared_fields(@document_of(page)).filter(field => not @cleared_fields([page]).has(field))
}

// True unless a confidential or a stronger marking rules out a clearance.
fn World.is_open_to_clear(self, document: [Int]) -> Bool {
  tags = @tags_on(document)
  not tags.has(:secret) and not (tags.has(:open) and tags.has(:privileged))
}

fn World.has_open_range_hold(self, document: [Int]) -> Bool {
  @range_concerns(document).any(((slot, reason)) => not @signed.has((document[0], slot, reason)))
}

// Returns every reason to hold a document, signed or not, each with the slot to look at, in order.
fn World.concerns(self, document: [Int]) -> List<(Int, Str)> {
  first = document[0]
  var concerns = @range_concerns(document)
  cause = @family_of(first).first_where(page => @has_open_range_hold(@document_of(page)))
  if not @has_open_range_hold(document) and cause is some(page) {
    concerns.push((page, "unsettled_family"))
  }

  if @previous(first) is none and not @breaks.has(first) { concerns.push((first, "no_break")) }
  if @previous(first) is some(page) and @is_loose_insert(page) {
    concerns.push((page, "insert_at_break"))
  }

  for page in @inserts {
    if @page_before_split(page) is some(before) and (page == first or document.has(before)) {
      concerns.push((page, "split_by_insert"))
    }
  }

  for slot in @breaks + @named_marks().map(mark => mark.0) + @boxes.map(box => box.0) {
    if not @pages.has(slot) and @is_beside(slot, document) { concerns.push((slot, "unknown_page")) }
  }

  family = @family_of(first)
  for at in 1..family.size {
    slot = @skipped_after(family[at - 1]).first() else continue
    if document.has(family[at - 1]) or document.has(family[at]) { concerns.push((slot, "gap")) }
  }

  for page in document {
    if @is_loose_insert(page) { concerns.push((page, "insert_at_break")) }
    if @is_cleared(page) and @tags_on([page]).has(:secret) {
      concerns.push((page, "disputed_page"))
    }

    if @is_open_to_clear(document) and not @lacking_fields(page).is_empty() {
      concerns.push((page, "partly_cleared"))
    }

    if @is_resized(page) { concerns.push((page, "resized")) }
    if @inserts.has(page) and not @patches_on(page).is_empty() {
      concerns.push((page, "boxes_on_insert"))
    }

    if @has_box_off_page(page) { concerns.push((page, "box_off_page")) }
  }

  concerns.sort()
  concerns.dedup()
  concerns
}

fn World.can_sign(self, slot: Int, reason: Str) -> Bool {
  reason != "unsettled_family" and not (reason == "unknown_page" and @has_tag(slot, :secret))
}

fn World.is_held(self, document: [Int]) -> Bool {
  @concerns(document).any(((slot, reason)) => not @signed.has((document[0], slot, reason)))
}

// Returns the first page of each document.
fn World.documents(self) -> List<Int> { @pages.filter(page => @document_of(page)[0] == page) }

fn World.holds(self) -> List<HoldName> {
  @documents().flat_map(page => {
    @concerns(@document_of(page)).map(((slot, reason)) => (page, slot, copy reason))
  })
}

// Returns the pages of the other document that has this hold, for the reasons that hold a pair.
fn World.other_side(self, hold: HoldName) -> List<Int> {
  (first, slot, reason) = hold
  if reason != "insert_at_break" and reason != "split_by_insert" { return [] }
  @holds()
    .filter(other => other.0 != first and other.1 == slot and other.2 == reason)
    .flat_map(other => @document_of(other.0))
}

// Describes all that has to stay the same for a sign-off of this hold to count.
fn World.view_of(self, hold: HoldName) -> Text {
  (first, slot, reason) = hold
  family = @family_of(first).map(page => @document_of(page))
  pages = @document_of(first)
    .map(page => "{@papers_of(page).last()?.name else "first"} {@boxes_on(page)}")
  missing = if reason == "unknown_page" { "{@tags_on([slot])} {@boxes_on(slot)}" } else { "" }
  others = @other_side(hold).map(page => "{page} {@papers_of(page).last()?.name else "first"}")
  "{family} {pages} {missing} {others}"
}

fn World.boxes_on(self, slot: Int) -> List<Patch> {
  Patch.all.filter(patch => @boxes.has((slot, patch)))
}

// Works out what has become of the signatures on an earlier world's sheet.
fn World.review(edit self, earlier: World, signatures: Map<HoldName, Text>) {
  (@signed, @lapsed) = (Map(), Map())
  for hold in @holds() {
    name = signatures.get(hold) else continue
    has_turned_secret = @tags_on(@other_side(hold)).has(:secret)
      and not earlier.tags_on(earlier.other_side(hold)).has(:secret)
    if @can_sign(hold.1, hold.2)
        and @view_of(hold) == earlier.view_of(hold)
        and not has_turned_secret {
      @signed[hold] = name
    } else {
      @lapsed[hold] = name
    }
  }
}

fn World.document_row(self, document: [Int]) -> Text {
  family = @family_of(document[0])
  starts = family.filter(page => @document_of(page)[0] == page).map(page => name_of(page))
  tags = @tags_on(document)
  is_secret = tags.has(:secret)
  is_held = @is_held(document)
  is_cleared = @is_open_to_clear(document)
    and document.all(page => @is_cleared(page) and @lacking_fields(page).is_empty())
    and not is_held
  shown = tags.filter(tag => is_cleared or tag.meaning != :cleared)

  is_parent = family[0] == document[0]
  cells: List<Text> = [
    name_of(document[0]),
    name_of(document[document.size - 1]),
    starts[0],
    name_of(family[family.size - 1]),
    if is_parent { "" } else { starts[0] },
    if is_parent { starts[1..].join(";") } else { "" },
    "{document.size}",
    if is_held { "Y" } else { "N" },
    if is_secret { "confidential" } else if is_cleared { "cleared" } else { "uncleared" },
    if @tags_on(family).has(:secret) { "Y" } else { "N" },
    shown.first_where(tag => tag.field == "Access")?.name else "",
    shown.first_where(tag => tag.field == "Release")?.name else "",
  ]

  "þ{cells.join("þ\u{14}þ")}þ"
}

fn World.image_row(self, page: Int) -> Text {
  document = @document_of(page)
  image = @papers_of(page).last().map(paper => "{page}-{paper.name}.tif") else "{page}.tif"
  "{name_of(page)},,{image},{if document[0] == page { "Y,,,{document.size}" } else { ",,," }}"
}

fn World.blackout_rows(self, page: Int) -> List<List<Text>> {
  document = @document_of(page)
  @patches_on(page).map(patch => [
    name_of(document[0]),
    "{document.count(other => other <= page)}",
    name_of(page),
    "{patch.x}",
    "{patch.y}",
    "{patch.width}",
    "{patch.height}",
    copy patch.label,
    if @is_held(document) { "Y" } else { "N" },
  ])
}

// Returns the whole numbers that are missing between a page and the next.
fn World.skipped_after(self, page: Int) -> List<Int> {
  next = @following(page) else return []
  List.filled_by(8, number => number * 2).filter(slot => page < slot < next)
}

fn World.gap_row(self, page: Int) -> List<Text>? {
  skipped = @skipped_after(page)
  document = @document_of(page)
  like_page = page % 3
  [
    spellings(try skipped.first())[like_page].trim_suffix(".0"),
    spellings(try skipped.last())[like_page].trim_suffix(".0"),
    "{skipped.size}",
    if document.last() == page { "" } else { name_of(document[0]) },
  ]
}

// With `is_tidy`, the case starts with breaks and clearances, so that one step can spoil them.
fn World.after(is_tidy: Bool, steps: [Step]) -> World {
  var world = World {}
  if is_tidy {
    world.breaks = [0, 4, 6, 10, 12]
    world.marks = world.pages.map(page => (page, Tag.open))
  }

  for step in steps { world.apply(step) }
  world
}

// Exports the world's case, compares that with the model, and returns the files by name.
fn expect_model(world: World, earlier: Earlier) -> Map<Text, Text> {
  case = read_case(name => world.list(name), _ => false)
  remodeled = remodel(case, earlier)
  texts = Map.of(files(remodeled, case.precedence), file => (copy file.name, file.text))
  rows = Map.of(texts.keys(), name => (name, texts[name].lines().map(line => copy line)))

  expect rows["documents.dat"][1..]
    == world.documents().map(page => world.document_row(world.document_of(page)))
  expect rows["images.opt"] == world.pages.map(page => world.image_row(page))
  expect csv.rows(texts["blackouts.csv"], ',')[1..]
    == world.pages.flat_map(page => world.blackout_rows(page))
  expect csv.rows(texts["gaps.csv"], ',')[1..]
    == world.pages.filter_map(page => world.gap_row(page))
  expect summary(remodeled, is_reviewed: true)
    .ends_with(" review, {world.signed.size} signed off, {world.lapsed.size} lapsed")

  // Several rows may give one reason, each with a detail of its own.
  review = csv.rows(texts["review.csv"], ',')[1..]
  var reasons = review.map(row => hold_in(row))
  reasons.dedup()
  expect Set.of(review).size == review.size
  expect reasons == world.holds().filter(hold => not world.signed.has(hold))

  // The sheet has one row for each hold that can be signed, with all of its details.
  sheet = csv.rows(texts["signoffs.csv"], ',')[1..]
  expect sheet.map(row => hold_in(row))
    == world.holds().filter(hold => world.can_sign(hold.1, hold.2))
  for row in sheet {
    name = world.signed.get(hold_in(row)) else ""
    expect row[4..] == [name, name.lower_ascii(), world.lapsed.get(hold_in(row)) else ""]
    open = review.filter(each => hold_in(each) == hold_in(row))
    if name.is_empty() {
      expect row[..4] == open[0][..3] + [Set.of(open.map(each => each[3])).keys().join("; ")]
    }
  }

  listed = review + sheet
  for row in listed {
    if row[2] == "partly_cleared" {
      fields = world.lacking_fields(slot_of(row[1])).join(" or ")
      expect row[3] == "not marked cleared in {fields}, though other pages of the document are"
    }

    // A page is spelled as its own list spells it.
    expect row[0] == name_of(slot_of(row[0]))
    if world.pages.has(slot_of(row[1])) { expect row[1] == name_of(slot_of(row[1])) }
  }

  // Each marking that found no page is named.
  for (slot, tag) in world.named_marks() {
    detail = "no such page, but markings.csv gives it {tag.field} \"{tag.name}\""
    expect listed.any(row => row[3].split_text("; ").has(detail) and slot_of(row[1]) == slot)
      != world.pages.has(slot)
  }

  texts
}

fn hold_in(row: [Text]) -> HoldName { (slot_of(row[0]), slot_of(row[1]), row[2]) }

// Most sign-offs should outlast a round, so few things change in one.
type Changes = List<Step> where it.size <= 2

fn expect_rounds(take start: World, rounds: [Changes], signers: [Str]) {
  var world = start
  var texts = expect_model(world, Earlier {})
  for round, changes in rounds {
    // Reviewers sign some more rows, respell the stamps and sort the sheet backward.
    var signatures = Map<HoldName, Text>(), sheet = "document,stamp,reason,by,note\n"
    for at, row in reverse csv.rows(texts["signoffs.csv"], ',')[1..] {
      hold = hold_in(row)
      signer = sim.one_of(signers).replace("Ann", "Ann {round}.{at}")
      name = if row[4].is_empty() { signer } else { row[4] }
      if not name.is_empty() { signatures[hold] = name }
      sheet.add(
        "{any_name_of(hold.0)},{any_name_of(hold.1)},{hold.2},{name},{name.lower_ascii()}\n"
      )
    }

    texts["signoffs.csv"] = sheet
    before = copy world
    for step in changes { world.apply(step) }
    world.marks.reverse()
    world.runs.reverse()
    world.boxes.reverse()
    world.review(before, signatures)
    texts = expect_model(world, read_earlier(name => texts[name], Prefixes([])))
  }
}

test "the export matches the model" (is_tidy: Bool, steps: List<Step>) {
  _ = expect_model(World.after(is_tidy, steps), Earlier {})
}

// Few random steps are runs, so this piles them up, over pages that are often inserted.
test "the export of a case with many runs matches the model" (
  inserts: List<Slot>,
  runs: List<(Slot, Slot, Tag)>,
  steps: Changes,
) {
  var world = World { breaks: [0, 4, 6, 10, 12] }
  for slot in inserts { world.apply(:insert(slot)) }
  for (a, b, tag) in runs { world.apply(:mark_run(a, b, tag)) }
  for step in steps { world.apply(step) }
  _ = expect_model(world, Earlier {})
}

test "later rounds match the model, whatever is signed and whatever changes" (
  is_tidy: Bool,
  steps: List<Step>,
  rounds: [Changes; 2],
) {
  expect_rounds(World.after(is_tidy, steps), rounds, signers: ["", "Ann", "Bo"])
}

// Few random cases have a doubtful break, so this starts with one or more, and signs every hold.
test "later rounds match the model in a case with inserts at its breaks" (
  inserts: [(Slot, Bool); 4],
  steps: Changes,
  rounds: [Changes; 2],
) {
  var world = World.after(is_tidy: true, [:insert(3)])
  for (slot, has_break) in inserts {
    world.apply(:insert(slot | 1))
    if has_break { world.apply(:start(slot | 1)) }
  }

  for step in steps { world.apply(step) }
  expect_rounds(world, rounds, signers: ["Ann"])
}
