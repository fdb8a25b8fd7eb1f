# families

Remodels page-level legal review data as documents with attachments. It reads a case's lists of
stamped pages, breaks, attachment ranges and markings, and writes load files, the numbering gaps and
a list of the documents that need another look.

    stet build
    tmp/main example tmp/export

That prints `9 pages, 5 documents, 3 families, 1 gap, 3 held for review`. The first operand is the
case's folder, and the second is a folder to create, which mustn't exist yet.

The exit code is 0 if the export was written, even with held documents, 1 if the lists were refused,
2 if a list can't be read or the command line is wrong, and 3 if the export couldn't be written.
A million pages take about 7 seconds and 1.2 GB of memory.

## The case
The folder has these eight CSV files, in UTF-8, as [example/](example) does. Each needs its header,
even if it has no rows. Other columns are ignored.

| File | Columns | A row is |
|-|-|-|
| pages.csv | stamp, image, width, height | an original page, with its size in pixels |
| inserts.csv | the same | a page that was added later |
| rescans.csv | the same | a new image for a page. The last row for a page is current |
| breaks.csv | stamp | the first page of a document |
| attachments.csv | first, last | the pages of a parent and its attachments |
| precedence.csv | field, marking, means | a marking, strongest first. It means `confidential`, `cleared` or `other` |
| markings.csv | stamp, field, marking | a reviewer's marking on a page |
| blackouts.csv | stamp, x, y, width, height, label | a box in pixels from the top left. The label may be empty |

A stamp is a prefix, a number and perhaps a suffix, as in `ABC0012` or `ABC0012.001`, and stamps are
ordered by those three. Letter case and leading zeros don't matter. The images are never opened.

## The export
| File | Has |
|-|-|
| documents.dat | a Concordance load file, with each document's pages, family, `HELD`, `STATUS`, `FAMILYCONFIDENTIAL` and a column for each field in the precedence |
| images.opt | an Opticon load file, with each page's current image |
| blackouts.csv | the boxes, unchanged, by document and page |
| gaps.csv | the numbers that the stamps skip |
| review.csv | each held document, with every reason |

- **Documents** start at each break and at each new prefix. A break on a missing page moves to the
  next page.
- **Families** follow the attachment ranges, and their first document is the parent. Where a range
  and the breaks disagree, the family takes in whole documents. Ranges that share a document merge.
- **Each field** takes the strongest marking on any of the document's pages. A marking that means
  `cleared` only counts if the document is cleared.
- **`STATUS`** is `confidential` if any page is, whatever the precedence says. It's `cleared` if
  every page is marked cleared, no stronger marking in the same field overrules that, and the
  document isn't held. Otherwise it's `uncleared`.

A held document is still exported. These are the reasons to hold one:

| Reason | Means |
|-|-|
| no_break | It's the first with its prefix, and has no break. |
| unknown_page | A break, a marking or a box names a missing page in it or beside it. |
| insert_at_break | An inserted page just before a break could belong on either side. |
| gap | Its numbering skips pages. |
| range_misfit | An attachment range starts or ends somewhere other than its edge, or has no pages. |
| ranges_overlap | It's in two different attachment ranges. |
| unsettled_family | Another document in its family has one of the two reasons above. |
| disputed_page | One page is marked both confidential and cleared. |
| partly_cleared | Only some pages are marked cleared, and no other marking settles it. |
| resized | A page with blackout boxes has scans of different sizes. |
| box_off_page | A blackout box runs off its page. |

## What's proved, and what's only tested
These are proved of the documents that are worked out from any case that isn't refused:
- Every original and inserted page is in exactly one document, in stamped order.
- Each page has exactly the rescans, markings and boxes that the lists give its stamp.
- A document is confidential exactly when one of its pages is marked so. Unless its status is
  cleared, none of its fields has a marking that means cleared.
- A cleared document isn't held, and each of its pages is marked cleared.
- A document is held if one of its pages has boxes and was rescanned at another size.
- Every document is in exactly one family. Two neighbors share a family exactly when an attachment
  range runs across the break between them.

These are only tested:
- Reading the lists and their stamps, which cases are refused, and writing the documents into the
  export's files.
- Where documents break, which marking each field takes, when a document is cleared, the gaps and
  the other reasons for a hold. Examples cover each, and the load files of random cases are compared
  with a plain model's.
- That the export appears whole or not at all, despite kills, power cuts, disk faults or a second
  run, and that it overwrites nothing.
