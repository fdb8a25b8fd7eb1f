# Notes

## Open questions
None.

## Rules that must always hold
1. Every current page belongs to exactly one document, in stamped order.
2. A document is never exported as cleared if one of its pages is marked confidential, or isn't marked
   cleared, whatever the precedence says and whatever is signed. Nor does it ever show a clearance in a
   field where one of its pages has none.
3. A page that replaces another never inherits blackout boxes without being held for review, unless
   it's known to be the same size. A hold that's signed off has had its review.
4. A held document is never exported as cleared. Every hold is either in review.csv, with its reason, or
   in signoffs.csv, with its signer's name.
5. Every document is in exactly one family, and documents that an attachment range ties together
   are never parted.
6. No marking or blackout box is dropped without a word. It reaches its page, or is on the review
   list, or someone has signed off its hold, or the case is refused.
7. The export appears whole or not at all. It never overwrites anything, or changes the export that
   `--reviewed` names.
8. No row of a list is hidden inside another's cell.
9. A case with VOL1. listed gives the same export, apart from spelling, as if its stamps began VOL1-.
   If other stamps really do begin VOL1-, rule 1 still puts those first.
10. A hold is only lifted by a name, on a sign-off for that very hold, and only while the document is as
    its signer saw it. At a doubtful break, that includes the pages and images on the other side, which
    also mustn't have turned confidential.
11. A run marks no page outside it, and a clearance never reaches an inserted page that its row doesn't name.
12. A run is never cut short because the header lacks `last`. If a case with no such column is accepted,
    it's exported just as it would be with an empty one.

## Other rules
**The lists**
- A case is refused, at its first mistake, for a malformed row, two pages with one stamp, a rescan
  of no page, a range that goes backward or changes prefix, or a row whose prefix no page has.
- It's also refused for a marking that the precedence lacks or ranks twice, and for a field that's
  named like another field or one of the load file's own columns, in any letter case.
- Fields and markings have to be spelled exactly as in the precedence. Column names may be in any
  case, spaces around a cell are dropped, and blank lines are skipped. Two columns, even ignored ones,
  can't have names that differ only in case or in what's ignored around them.
- Around a column's name, control characters count as invisible. Where markings.csv has no `last`, an
  ignored cell counts as a stamp even with such characters, or any kind of space, around it.
- Load files can't escape their delimiters. So stamps, image paths, fields and markings can't hold a
  thorn or a control character, stamps and paths can't hold a comma, and stamps can't hold a semicolon.

**Stamps**
- A stamp can't hold a character that Unicode calls default ignorable, such as a zero-width space, or
  any space but the plain one. An accent may be typed as part of its letter or after it. Letter case
  follows Unicode's default rules, and not Turkish ones.
- A suffix is digits after a dot, and .0 is the same as none. A stamp such as ABC0012A is refused.
- A page such as ABC0012_001 or ABC0012.001.001 is refused if another page has the prefix ABC and four
  digits. Otherwise all that comes before its last number and suffix is a prefix like any other.
  Even with VOL1. listed, VOL1.000123 is refused beside a page VOL7. The refusal always mentions
  prefixes.csv, since the cause may be that the list is missing.
- A malformed prefixes.csv is refused with 1. An inserted page counts as having a listed prefix.
- Leading zeros count in a prefix, so with only VOL1. listed, VOL01.0005 is refused as a forgotten volume.

**Markings**
- Tags that can apply together each need a field of their own, since a document has one marking in a field.
- A clearance is overruled only by a marking that's stronger than every clearance that the document
  has in that field.
- Pages may have different clearances in one field. A `partly_cleared` detail names just the fields that
  its page lacks, sorted as text.
- A rescan keeps its page's markings. A page is inserted if it's in inserts.csv, with a suffix or without.
- A run whose end is missing still marks the pages that are there. If `last` is the same page as `stamp`,
  the row is read as if it had no `last`.
- If some other row names a missing page between a run's ends, that page has the run's marking. A
  confidential one stops the hold from being signed, and adding or removing the marking makes a sign-off
  lapse.

**Documents, families and gaps**
- An inserted page with no break joins the page before it. A range that ends at ABC0012 still fits a
  document that ends at ABC0012.001, but a range that ends at a suffix has to be exact.
- Families are flat, so a range inside another counts as an overlap. A repeated range doesn't.
- Gaps are only found between two pages of one prefix.

**The export**
- The export spells a page's stamp as pages.csv or inserts.csv does. A gap is spelled like the page
  before it. In review.csv, any other missing page is spelled as in the row that names it, and so is
  a range that the detail quotes.
- A marking or a box that names a missing page is in no load file.
- In gaps.csv, review.csv and signoffs.csv, a cell that a spreadsheet could run as a formula starts
  with a `'`. That mark is dropped when signoffs.csv is read back.
- In signoffs.csv, a hold's stamp is spelled as in its first row of review.csv, and a detail that's
  repeated is given once.
- An export that would be inside the one that `--reviewed` names is refused with 3.

**Sign-offs**
- A `by` is judged without its invisible or control characters, or any kind of space around it. If it
  counts as empty, the row's other cells aren't checked, its note isn't carried on, and it doesn't undo
  another row that signs the same hold.
- A reason has to be spelled exactly. A malformed sheet is refused with 1.
- An earlier export's stamps are read with the case's present prefixes, so adding prefixes.csv doesn't
  by itself end a sign-off.
- Repeating a row of markings.csv or blackouts.csv doesn't make a sign-off lapse. A missing page's
  markings are compared by field and name, and not by their place in the precedence.
- The other side of a doubtful break has become confidential if its status is now `confidential`, and
  wasn't in the earlier export. So a second confidential page doesn't count, and nor does a missing one.
- A hold has gone if its document now starts at another page. A name stays under `lapsed` for one round.
