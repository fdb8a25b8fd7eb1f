# Reviews

## 2027-01-09, at 84657f6

### What I tried
All of this was on the built program.
- Odd headers, odd cells under `last`, line endings, encodings, files cut short and the largest numbers.
- 4,000 random cases with runs, inserts and odd prefixes, whose documents, statuses and fields I compared
  with a model of my own. Each had every hold signed, its rows shuffled and repeated, and two more rounds.
- 1,000 random cases with no `last` column, through this program and the one before runs, with and
  without `--reviewed`. The exports were the same.
- Links, an export inside the earlier one, an export given as a case, and four runs at once.
- Nine shapes of case with about a million pages, four of them with a second round. None took over 12 s.

### Bugs
**1. An invisible character beside the header `last` drops every run, and confidential pages are cleared.**

pages.csv has A1 to A4, and breaks.csv has A1 and A3. precedence.csv has `Access,Conf,confidential` and
then `Access,Open,cleared`. The other lists have no rows. The header of markings.csv ends in a no-break
space (U+00A0), as text that's pasted from a web page or an email often does:

    printf 'stamp,field,marking,last\302\240\nA1,Access,Conf,A4\nA3,Access,Open,\nA4,Access,Open,\n' \
      > case/markings.csv

- **Right answer:** A3 is `confidential` and held as `disputed_page`, as it is when the space is a plain
  one, or else the case is refused, as it is when the same character follows `stamp`. The file looks just
  as README.md asks, and NOTES.md says that spaces around a cell are dropped. SPEC.md says that a document
  with a page marked confidential is never exported as cleared.
- **What it did:** it exited with 0 and printed `4 pages, 2 documents, 2 families, 0 gaps, 0 held for
  review`. A3 has `STATUS` cleared, `HELD` N and `FAMILYCONFIDENTIAL` N, and review.csv has no rows.

The same happens with the no-break space before `last`, or a zero-width space (U+200B) after it.

### For the owner to decide
These follow README.md or NOTES.md, so they aren't bugs. I saw each one, and each could hurt a user.
1. **A run column with another name is ignored.** With the header `end` in bug 1's case, A3 is cleared
   in the same way, with no warning.
2. **A cleared run hides a page that's lost between two families.** With pages A1, A2, A4 and A5, breaks
   at A1 and A4, and one cleared run from A1 to A5, both documents are cleared, and A3 is only in
   gaps.csv. With a row for each of the five pages, both are held as `unknown_page`.
3. **A sign-off for `insert_at_break` outlasts changes to the insert.** A2.001 is inserted before the
   break at A3, and Ann signs both sides' holds. Then A2.001 gets a new image and is marked confidential.
   Her sign-off for A3 still counts, and A3 is cleared, though she never saw the page that may belong to it.
4. **An insert just before a break isn't held if its document is all inserts.** With breaks at A1, A2.001
   and A3, and inserts A2.001 and A2.002, nothing is held. A3 is cleared, even with A2.002 confidential.
   Only the claims gave this exception, so I've added it to README.md.
5. **A privileged document can be cleared.** That happens if Privileged means `other` and is in a different
   field from the clearance. It also happens if the privileged page is missing and its holds are signed.
6. **A lost page with a suffix can go unnoticed.** A document of the original pages A1, A1.001 and A1.003
   is cleared, with no gap.
7. **A forgotten prefixes.csv gives no warning.** VOL1.000000, VOL1.000001 and VOL1.000005 are cleared
   with no gap. And a cleared run from VOL1.000001 to VOL2.000002 clears both volumes, where with the
   list it's refused.
8. **A markings.csv that's cut short can still be read.** If its last row `A1,Access,Conf,A12` loses the
   final `2` and the line ending, it marks only A1. The document A11 to A12, which another row marks
   cleared, is then cleared.
9. **A sheet that's copied from another export is believed.** It lifted a `resized` hold for a rescan that
   its signer never saw, and the document was cleared.
10. **Memory grows with each field.** A million pages took 5.9 GB with a run for each document in each of
    20 fields, and 6.6 GB with just 30 runs over them all.

## 2027-01-09, at 5348204
This looked where the review above didn't. The code hasn't changed since, so its bug is still open.

### What I tried
All of this was on the built program. I had no spreadsheet or review platform to open the files in.
- 3,000 random cases, each with three more rounds, and with changes to its pages, breaks, ranges, markings,
  boxes or rescans between them. I compared images.opt, gaps.csv, blackouts.csv, and which sign-offs count
  or lapse, with a model of my own. They all agreed.
- 5,000 cases with punctuation, formula signs and accents in their prefixes, paths and labels, and sizes
  up to the largest. Every sign-off lasted through two more rounds.
- A prefixes.csv that's only partly filled in, stamps that resemble others, repeated and blank headers,
  short and long rows, and odd text under `by`.
- Odd output paths, a limit on file size, a full or closed standard output, and 30 kills around the time
  of saving. The export was always whole or absent, and a second try worked.
- Fifteen lopsided cases of about 300,000 pages or rows, each with a second round. They included one huge
  document, nested ranges, a prefix for each document, and 300 fields. No run took over 6 s.

### Bugs
In both, precedence.csv has `Access,Open,cleared`, and the lists that aren't mentioned have no rows.

**1. A tenth volume that's left out of prefixes.csv isn't refused, and is cleared with pages missing.**

    prefixes.csv   VOL1.
    pages.csv      VOL1.000001, VOL10.000000, VOL10.000001 and VOL10.000005
    breaks.csv     VOL1.000001 and VOL10.000000
    markings.csv   VOL10.000000,Access,Open,VOL10.000005

- **Right answer:** the case is refused, as it is with `VOL2` in place of `VOL10`. README.md says that a
  case is refused if one volume is listed and another is left out, and only warns of silent mistakes when
  there's no list at all. Its example is `VOL2.`, and NOTES.md's rule for stamps that extend another goes
  by how many digits they have. But no owner would want the second volume caught and the tenth let through.
- **What it did:** it exited with 0 and printed `4 pages, 2 documents, 2 families, 0 gaps, 0 held for
  review`. VOL10.000000 has `STATUS` cleared and `HELD` N, and gaps.csv has no rows. With `VOL10.` listed,
  that document is held for its three missing pages.

The same happens with `VOL1.` to `VOL9.` all listed, as when a tenth volume arrives later. And with `VOL9.`
listed, two unlisted volumes VOL10 and VOL11 that had one break became one document, held for a false gap.

**2. A `by` that has only a control character signs the hold, and a resized page is cleared.**

    pages.csv      A1,A1.tif,100,100
    rescans.csv    A1,n.tif,200,200
    blackouts.csv  A1,1,1,5,5,
    breaks.csv     A1
    markings.csv   A1,Access,Open,

Export that to `first`, where A1 is held as `resized`. Then leave the hold unsigned, in a sheet that ends
with Ctrl-Z, the end-of-file mark that some older Windows tools add:

    printf 'document,stamp,reason,by\r\nA1,A1,resized,\032' > first/signoffs.csv
    tmp/main case second --reviewed first

- **Right answer:** A1 is still held, as it is with a zero-width space there, or else the sheet is refused.
  NOTES.md says that a `by` with only spaces or invisible characters is empty. SPEC.md says that a page of
  another size never inherits boxes without being held for review.
- **What it did:** it exited with 0 and printed `… 0 held for review, 1 signed off, 0 lapsed`. A1 has
  `STATUS` cleared and `HELD` N. The new sheet has the Ctrl-Z as the signer's name, and review.csv has no rows.

The same happens with NUL, backspace, DEL or U+0081 under `by` in the full sheet. This should be rare.

### For the owner to decide
These follow README.md or NOTES.md, so they aren't bugs. I saw each one, and each could hurt a user.
1. **A refusal under `by` is taken for a signature.** `no`, `REJECTED` and `-` each lifted bug 2's hold,
   and A1 was cleared. The sheet has no way to say that a hold was looked at and turned down.
2. **Clearances in different fields add up.** If A1 is only marked `Privacy,No PII` and A2 only
   `Privilege,Not Privileged`, and both mean `cleared`, their document is cleared and has both markings.
   Nobody checked A1 for privilege, or A2 for privacy.
3. **An insert with a mistyped prefix leaves its document cleared.** Among ABC0001 and ABC0002, a
   confidential insert ABC-0001.001 becomes a document of its own, held as `no_break`. ABC0001 is cleared
   and isn't held. So is A0001 beside an insert A1_001, though A0001_001 is refused.
4. **A sign-off for `split_by_insert` outlasts the other half turning confidential.** A break at the insert
   A1.1 parts A1 from A1.1 and A2, and both holds are signed. Then A1 is marked confidential. The second
   half is still cleared, with `FAMILYCONFIDENTIAL` N. This is like item 3 of the review above.
5. **A missing confidential page doesn't flag its family.** A1 to A5 is one family, with breaks at A1 and
   A3, and A4 is missing and marked confidential. A3 is held, but the parent is cleared, and both have
   `FAMILYCONFIDENTIAL` N.
6. **One image can be both confidential and cleared.** If two pages have the same path, one can be exported
   as confidential and the other as cleared, with nothing held.
7. **Two fields can look the same.** With a zero-width space after `Access` in the rows for Privileged, in
   both the precedence and the markings, documents.dat has two columns that read `Access`. A page that's
   marked both privileged and cleared is then cleared.
8. **Volumes are ordered as text.** With all three listed, the order is `VOL1.`, `VOL10.`, `VOL2.`.
9. **A lapsed name can vanish.** If a signed `unknown_page` turns confidential, the summary says `1 lapsed`,
   but the hold leaves the sheet, so no file of the new export says whose sign-off it was.
