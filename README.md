# families

`families` helps a legal review team move a case to a new review platform. The old platform kept single
scanned pages, but the new one keeps whole documents. This command puts the pages together, carries the
reviewers' work over to the documents, and lists the documents that a person should look at again.

It reads a **case**, which is a folder of CSV lists:
- Each page has a **stamp**, such as `ABC0012`, which names it and puts it in order. Some pages have been
  scanned again, and some were inserted later.
- A **break** says that a page starts a document.
- An attachment range says that several documents make a **family**, such as a letter and its enclosures.
- A **marking** is a reviewer's decision about a page, such as that it's confidential, or that it's
  **cleared** for release. Where markings disagree, a list called the **precedence** says which wins.
- A **blackout box** hides part of a page.

It writes an **export**, which is a new folder. That has the **load files**, which are the tables of
documents and images that the new platform imports. It also lists the **gaps**, which are the numbers that
the stamps skip, and the **holds**. A hold is a doubt about a document, such as a missing page. A held
document is still exported, but can't be cleared until the doubt is mended or a reviewer **signs it off**.

## Running it
Run these commands from the top of the project. They export a copy of the small case in
[example/](example). The first operand is the case, and the second is the folder to create. That mustn't
exist yet, so remove tmp/try before you go through this a second time.

```sh
stet build
mkdir tmp/try
cp -R example tmp/try/case
tmp/main tmp/try/case tmp/try/first
```
```text
9 pages, 5 documents, 3 families, 1 gap, 3 held for review
```

The load files are documents.dat and images.opt, in tmp/try/first. Beside them, review.csv says why each
document is held:

```sh
cat tmp/try/first/review.csv
```
```text
document,stamp,reason,detail
ABC0005,ABC0005,resized,"has blackout boxes, and was rescanned from 2550x3300 to 1700x2200"
ABC0009,ABC0010,unsettled_family,"in one family with this document, whose attachment range needs another look"
ABC0010,ABC0010,range_misfit,the attachment range ABC0009 to ABC0010 doesn't end where a document does
```

Reviewers sign off a hold by putting their name under `by` in the export's signoffs.csv, usually in a
spreadsheet. The first command here fills in that sheet for Ann and Bo. The second exports the case again
with their sign-offs, and leaves the first export as it is.

```sh
cat > tmp/try/first/signoffs.csv <<END
document,stamp,reason,by,note
ABC0005,ABC0005,resized,Ann,The box still covers it
ABC0010,ABC0010,range_misfit,Bo,
END
tmp/main tmp/try/case tmp/try/second --reviewed tmp/try/first
```
```text
9 pages, 5 documents, 3 families, 1 gap, 0 held for review, 2 signed off, 0 lapsed
```

ABC0005 is now cleared. ABC0009 isn't held either, since it was only held for Bo's doubt about its family.
The new sheet keeps the names and the note.

A sign-off **lapses** if the document changes. Here ABC0005 is scanned once more, and the next round starts
from the latest export:

```sh
echo ABC0005,again.tif,1700,2200 >> tmp/try/case/rescans.csv
tmp/main tmp/try/case tmp/try/third --reviewed tmp/try/second
```
```text
9 pages, 5 documents, 3 families, 1 gap, 1 held for review, 1 signed off, 1 lapsed
```

Ann hasn't seen the new image, so her hold is open again, and her name has moved to the column `lapsed`.
Someone can sign it afresh in tmp/try/third.

## What's proved, and what's only tested
Stet's compiler proves these rules for every case that the program accepts:
- Every original and inserted page is in exactly one document, in stamped order.
- Every document is in exactly one family, and documents that an attachment range ties are never parted.
- A document with a page that's marked confidential is never cleared, whatever the precedence says and
  whatever is signed.
- A page with blackout boxes always gets a hold if it was scanned again at another size, and a document
  is never cleared while it has an open hold.
- A hold is only lifted by a sign-off that names it, and only if the document's pages, images and boxes
  are as the earlier export remembers them.
- The load files list just those documents and pages.

The proofs are about the lists as the program read them. Reading the files and their stamps is only
tested. So are which cases are refused, the list of gaps, writing the CSV files, what an export remembers
for the next round, and that the export is saved whole or not at all. The reference has
[the full account](#the-proofs-and-tests-in-full).

## Limits
**A document can be cleared when you might not expect it,** with no warning:
- Any `by` with a letter or a digit signs a hold, even `not ok` or `Rejected by Ann`, unless it's just
  `no`, `n/a` or `rejected`. To turn a hold down, leave `by` empty.
- A sheet that's copied from another export is believed, though its signers saw other documents.
- Images are never opened, so one that's overwritten keeps its sign-offs. Give each rescan a new path.
  And if two pages share a path, one can be cleared while the other is confidential.
- A marking such as Privileged doesn't stop a clearance if it means `other` and is in a different field,
  or if its page is missing and the holds are signed. Fields whose names differ only by an invisible
  character are different fields.
- If the page that's marked confidential is missing, the documents around it are held, but their family
  isn't flagged as confidential.
- An insert with a mistyped prefix, such as ABC-0001.001 for ABC0001.001, is held as a document of
  its own, but the one that it belongs in isn't held.
- An insert just before a break holds neither side if its document is all inserts. If its document was
  already confidential, marking the insert so doesn't end the other side's sign-off.
- A lost page holds nothing if it's between two families and no row names it, as in the middle of a run.
  It's only in gaps.csv. A lost A1.002 between A1.001 and A1.003 isn't even there, if there's a page A1.
- A markings.csv that's cut short may still be read, as when a run's last stamp A12 becomes A1.
- If [prefixes.csv](#when-a-case-needs-prefixescsv) is forgotten or misnamed, a volume's gaps can be
  hidden, and a run can cross volumes. Listing `VOL` beside `VOL1.` lets a forgotten `VOL10.` through.

**Other surprises:**
- A row of empty cells, as a spreadsheet can leave, refuses the case.
- If stamps are bare numbers, a larger number in an ignored column refuses markings.csv, until you add an
  empty column `last`.
- If `--reviewed` is given twice, the second counts.
- Prefixes are ordered as text, so `VOL10.` comes between `VOL1.` and `VOL2.`.
- If a signed missing page turns confidential, the summary counts a lapse, but the signer's name is in no
  file of the new export.

**The whole case is kept in memory.** A million pages take about 7 seconds and 1.3 GB. If each is a
document with a hold, it's about 18 seconds and 3.7 GB. Each further marking that covers them all adds
about 0.2 GB, even if it's a single run, so 20 fields can take 6 GB.

# Reference

    tmp/main CASE OUT [--reviewed EARLIER]

The exit code is 0 if the export was written, even with held documents, 1 if the lists were refused,
2 if a list or an earlier export can't be read or the command line is wrong, and 3 if the export
couldn't be written.

## The case
The folder has these eight CSV files, in UTF-8, as [example/](example) does. Each needs its header,
even if it has no rows. Invisible characters and any kind of space around a column's name are ignored,
and so are other columns. No cell may have a line break in it, even in a header or an ignored column,
since two stray quotes could then hide the rows between them.

| File | Columns | A row is |
|-|-|-|
| pages.csv | stamp, image, width, height | an original page, with its size in pixels |
| inserts.csv | the same | a page that was added later |
| rescans.csv | the same | a new image for a page. The last row for a page is current |
| breaks.csv | stamp | the first page of a document |
| attachments.csv | first, last | the pages of a parent and its attachments |
| precedence.csv | field, marking, means | a marking, strongest first. It means `confidential`, `cleared` or `other` |
| markings.csv | stamp, field, marking, and perhaps last | a reviewer's marking on a page, or on a [run of pages](#marking-a-run-of-pages) |
| blackouts.csv | stamp, x, y, width, height, label | a box in pixels from the top left. The label may be empty |

A stamp is a prefix, a number and perhaps a suffix, as in `ABC0012` or `ABC0012.001`, and stamps are
ordered by those three. Letter case and leading zeros don't matter.

### Marking a run of pages
markings.csv may have a column `last`. A row that fills it in marks every page from `stamp` to `last`,
both included, in stamped order. With an empty cell or no such column, a row marks just one page.

    stamp,field,marking,last
    ABC0001,Access,Cleared,ABC0003
    ABC0004,Access,Confidential,

- `last` is read like any stamp, so a run that ends at ABC0003 doesn't reach ABC0003.001. The case is
  refused if `last` isn't a stamp, comes before `stamp` or has another prefix.
- A run may cross breaks and families, and overlap other rows. It moves no boundary, and each page
  that it reaches counts as marked.
- **A marking that means `cleared` skips inserted pages,** which may have come after the review, unless
  they're the row's own `stamp` or `last`. So an inserted ABC0001.001 would need a row of its own above.
  Any other marking reaches inserted pages too.
- If the page at either end is missing, that's an `unknown_page`. One that's missing in between isn't.
- With no column `last`, the case is refused if an ignored cell is a stamp that comes after its row's
  `stamp`, with the same prefix, since it may be a run's end under another name. Adding an empty `last`
  column keeps such cells ignored.

### When a case needs prefixes.csv
A case needs this ninth list if any prefix ends in a digit and a dot, as in `VOL1.000123` or
`ABC.001.002.0034`. It has one column, and a row for every such prefix, with its dot:

    prefix
    VOL1.
    VOL2.
    ABC.001.002.

In every list, a stamp that's a listed prefix, then a number and perhaps a suffix, is read that way.
Letter case doesn't matter, and if two prefixes fit, the longer wins. Other prefixes needn't be
listed, and a repeat is harmless. The case is refused if a listed prefix is empty or ends in a digit,
or if no page has it.

It's also refused if a page fits no listed prefix, but would fit one that ends in a digit and a dot if
that prefix's numbers were different. So `VOL1.` catches a forgotten `VOL2.` or `VOL10.`, and
`ABC.001.002.` catches `ABC.002.001.0004`.

Without the list, or if its file is misnamed, `VOL1.000123` is read as page `VOL1` with the suffix
123, and there's no warning. Then:
- A page `VOL1.000000` hides that volume's gaps, so a document that has lost pages can be cleared.
- A second volume gives a false gap at `VOL2`, and only starts a document if it has a break.
- An insert such as `VOL1.000123.001` is refused.

## The export
| File | Has |
|-|-|
| documents.dat | a Concordance load file, with each document's pages, family, `HELD`, `STATUS`, `FAMILYCONFIDENTIAL` and a column for each field in the precedence |
| images.opt | an Opticon load file, with each page's current image |
| blackouts.csv | the boxes, unchanged, by document and page |
| gaps.csv | the numbers that the stamps skip |
| review.csv | each held document, with every reason that's still open |
| signoffs.csv | each hold that can be signed, open or not, for reviewers to [sign](#signing-off-holds) |
| remembered.json | how the families with those holds stood, for the next round. Don't edit it |

- **Documents** start at each break and at each new prefix. A break on a missing page moves to the
  next page.
- **Families** follow the attachment ranges, and their first document is the parent. Where a range
  and the breaks disagree, the family takes in whole documents. Ranges that share a document merge.
- **Each field** takes the strongest marking on any of the document's pages. A marking that means
  `cleared` only counts if the document is cleared.
- **`STATUS`** is `confidential` if any page is, whatever the precedence says. It's `cleared` if
  every page is marked cleared, no stronger marking in the same field overrules that, and the
  document isn't held. If any page has a clearance in a field, every page needs one in that field.
  Otherwise it's `uncleared`. A confidential document sets `FAMILYCONFIDENTIAL`
  for its whole family, but doesn't change the others' status.

A held document is still exported. These are the reasons to hold one, where a page is "slotted in" if
it was inserted and has a suffix:

| Reason | Means |
|-|-|
| no_break | It's the first with its prefix, and has no break. |
| unknown_page | A break, a marking or a box names a missing page in it or beside it. |
| insert_at_break | An inserted page just before a break could belong on either side. If that page's document is all inserts, neither side is held. |
| split_by_insert | It starts at a slotted-in page and has a page that isn't slotted in, or it has the nearest such page before that, with the same prefix. If there's no such earlier page, neither is held. |
| gap | Its numbering skips pages, or a gap lies between it and a neighbor in its family. A skipped suffix, such as ABC0012.002, only counts if there's no page ABC0012. |
| range_misfit | An attachment range starts or ends somewhere other than its edge, or has no pages. |
| ranges_overlap | It's in two different attachment ranges. |
| unsettled_family | Another document in its family has an open hold for one of the two reasons above, and it doesn't. |
| disputed_page | One page is marked both confidential and cleared. |
| partly_cleared | A page has no clearance in a field where another page has one, and the document isn't confidential or overruled. The detail names the fields. |
| resized | A page with blackout boxes has scans of different sizes. |
| boxes_on_insert | An inserted page has blackout boxes, which may have been drawn on a lost page of another size. |
| box_off_page | A blackout box runs off its page. |

## Signing off holds
A hold is a document, a stamp and a reason. A reviewer edits an export's signoffs.csv where it is, and puts
their name under `by` for each hold that they accept, perhaps with a `note`. `--reviewed` then names that
export, which is never changed. Signed holds leave review.csv, and so does any `unsettled_family` that
only they caused. The new sheet keeps the names and notes, and has the name under `lapsed` if a sign-off
no longer counts.

The sheet is read like any list, and needs only `document`, `stamp`, `reason` and `by`. Rows may be
sorted or deleted. A row with an empty `by` is skipped, and if a hold is signed twice, the first counts.
A signed row that the earlier export never offered is refused. Two kinds of hold can't be signed:
`unsettled_family`, and `unknown_page` where the missing page is marked confidential.

A `by` counts as empty if it has no letter or digit, in any script, or is just `no`, `n/a` or `rejected`,
in any letter case. Any other text signs the hold.

A sign-off counts if its hold can still be signed, and these are as they were in the earlier export:
- the pages of the document's family, and how they're divided into documents
- the current image, size and boxes, with their labels, of each of the document's own pages
- for `unknown_page`, the missing page's markings and boxes
- for `insert_at_break` and `split_by_insert`, which each hold a pair of documents, the other one's pages,
  current images and sizes. It also mustn't have become confidential, but its boxes and other markings
  don't matter

Nothing else matters. Otherwise the sign-off lapses, or is dropped if its hold has gone. A document
with no open hold isn't held, and its status follows the usual rules, so a sign-off is no clearance.
It changes no marking, box, boundary or gap.

An older export's remembered.json doesn't say which documents were confidential. Its sign-offs for
`insert_at_break` and `split_by_insert` always lapse, and the rest count as usual.

## The proofs and tests in full
The proofs start once each row's cells have been read as stamps, names and numbers. They end at the
text or the rows that are handed over to be saved. **So every rule below is about the lists as the
program read them, and that reading is only tested.** The rules cover the cases that aren't refused,
and don't say which cases those are.

**The lists** (src/rows.stet and src/reading.stet)
- No row that the CSV reader finds in the eight lists is skipped.
- A list with a line break in a cell is never accepted, so no row is hidden inside another's cell.
- Each row of markings.csv becomes a marking, with the meaning and the rank that precedence.csv gives it.

**Documents and families** (src/remodeling.stet)
- Every original and inserted page is in exactly one document, in stamped order.
- A document starts at each break and each new prefix, and nowhere else.
- Every document is in exactly one family. Two neighbors share a family exactly when an attachment
  range runs across the break between them.
- Each page has exactly the rescans and boxes that the lists give it. No rescan is left without a page.

**Markings and status** (src/documents.stet, src/remodeling.stet and src/runs.stet)
- Each page has exactly the markings whose rows reach it. A run marks no page outside it, and a
  clearance never reaches an inserted page that its row doesn't name.
- A document is confidential exactly when one of its pages is marked so.
- Whatever is signed, a document is never cleared with a confidential marking anywhere from its first
  stamp to its last, even on a missing page.
- A document that isn't confidential is cleared exactly when every page is marked cleared, all in the
  same fields, no stronger marking in one of those fields overrules that, and it has no open hold.
- Whatever is signed, a document never shows a clearance in a field where one of its pages has none.
- Each field takes its strongest marking, but a clearance only counts in a cleared document.

**Holds and sign-offs** (src/remodeling.stet, src/causes.stet and src/lapses.stet)
- A document has at least one hold, open or signed, for each reason in [the table](#the-export) that
  applies to it, and none for any other reason.
- Each page with boxes that was inserted, or rescanned at another size, has a hold of its own. So does
  each missing page that a break, a marking, an end of a run or a box names. For the other holds, it's
  only tested that each has the right stamp, and that a document with two gaps, say, gets two holds.
- Every hold can be signed, apart from `unsettled_family`, and `unknown_page` where the missing page is
  marked confidential.
- A hold is only lifted if it can be signed, the earlier export offered it, and a sign-off names its
  document, stamp and reason. Its family, images, boxes and any missing page must also be
  [as that export remembers them](#signing-off-holds). Any other sign-off for it lapses.
- A hold for `insert_at_break` or `split_by_insert` is only lifted if the other document of its pair had
  that hold too, and has the pages, current images and sizes that the earlier export remembers. If that
  document is confidential, it must be remembered as confidential.
- Without `--reviewed`, no hold is lifted.

**The export** (src/export.stet, src/layout.stet and src/main.stet)
- documents.dat has one row for each document, in order, with that document's own pages, family,
  `HELD`, `STATUS` and markings under the right titles.
- images.opt has each page once, in order, with its current image, and marks where documents start.
- An open hold has a row for review.csv. A signed one doesn't, and has a row for signoffs.csv with its
  signer's name and note. Every box of every page has a row for blackouts.csv, unchanged.
- What's handed over to be saved is the export of the case and the sign-offs that were read. Nothing
  else writes a file.

**Checked on every run,** as the lists are read: that no stamp, path, field or marking has one of its
load file's delimiters, that sizes are positive, that ranges and runs go forward, and that whatever
signs a hold is a name, and not a `by` that counts as empty. Indexes and arithmetic that the compiler
can't prove safe are checked as they run.

**Only tested**
- Reading: fetching each file, finding its columns, and reading its cells, including `last`
  (src/cells.stet). So it's only tested that a run is never cut short because the header lacks `last`.
- What a stamp's spelling means, and so how stamps are ordered, and all that prefixes.csv does.
- Which cases are refused, and the exit codes.
- That the whole export of a case with no `last` column is as it would be with an empty one. What's
  proved is that each page then has just the markings of the rows that name it.
- That the checks above keep out every character that could shift a load file's rows or columns.
- gaps.csv, the summary line, and writing the rows of review.csv, signoffs.csv and blackouts.csv as CSV.
- The order and wording of the rows of review.csv and signoffs.csv, and that the sheet has each hold
  just once.
- That remembered.json says how the documents really stood, that it and the signed sheet are read back
  correctly, and that a sign-off does count when nothing that matters has changed.
- That each file is saved with its text, and that the export appears whole or not at all, despite
  kills, power cuts, disk faults or a second run. Also that it overwrites nothing, and isn't put inside
  the earlier export.

Random cases are also written as CSV, with stamps spelled three ways, and the rows of every file but
remembered.json are compared with a plain model's, apart from most of the details' wording. So are two
more rounds, with random sign-offs and changes. Other cases are exported with `VOL1.` listed, and
compared with the same case stamped `VOL1-`. test/large.sh runs a million pages through the built
program, with and without `--reviewed`, and with a run for each document, one for them all, or
200,000 that overlap. test/large_doubts.sh runs a million in which every break and clearance is in doubt.
test/readme.sh runs [the example](#running-it) as it's shown here.
