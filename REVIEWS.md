# Reviews

## 2027-01-09, at 84657f6

### What I tried
All of this was on the built program.
- Odd headers, odd cells under `last`, line endings, encodings, files cut short and the largest numbers.
- 4,000 random cases with runs, inserts and odd prefixes, whose documents, statuses and fields I compared
  with a model of my own. Each had every hold signed, its rows shuffled and repeated, and two more rounds.
- 1,000 random cases with no `last` column, through this program and the one before runs, with and
  without `--reviewed`. The exports were the same.
- Links, an export inside the earlier one, an export given as a case, and four runs at once.
- Nine shapes of case with about a million pages, four of them with a second round. None took over 12 s.

### Bugs
**1. An invisible character beside the header `last` drops every run, and confidential pages are cleared.**

pages.csv has A1 to A4, and breaks.csv has A1 and A3. precedence.csv has `Access,Conf,confidential` and
then `Access,Open,cleared`. The other lists have no rows. The header of markings.csv ends in a no-break
space (U+00A0), as text that's pasted from a web page or an email often does:

    printf 'stamp,field,marking,last\302\240\nA1,Access,Conf,A4\nA3,Access,Open,\nA4,Access,Open,\n' \
      > case/markings.csv

- **Right answer:** A3 is `confidential` and held as `disputed_page`, as it is when the space is a plain
  one, or else the case is refused, as it is when the same character follows `stamp`. The file looks just
  as README.md asks, and NOTES.md says that spaces around a cell are dropped. SPEC.md says that a document
  with a page marked confidential is never exported as cleared.
- **What it did:** it exited with 0 and printed `4 pages, 2 documents, 2 families, 0 gaps, 0 held for
  review`. A3 has `STATUS` cleared, `HELD` N and `FAMILYCONFIDENTIAL` N, and review.csv has no rows.

The same happens with the no-break space before `last`, or a zero-width space (U+200B) after it.

### For the owner to decide
These follow README.md or NOTES.md, so they aren't bugs. I saw each one, and each could hurt a user.
1. **A run column with another name is ignored.** With the header `end` in bug 1's case, A3 is cleared
   in the same way, with no warning.
2. **A cleared run hides a page that's lost between two families.** With pages A1, A2, A4 and A5, breaks
   at A1 and A4, and one cleared run from A1 to A5, both documents are cleared, and A3 is only in
   gaps.csv. With a row for each of the five pages, both are held as `unknown_page`.
3. **A sign-off for `insert_at_break` outlasts changes to the insert.** A2.001 is inserted before the
   break at A3, and Ann signs both sides' holds. Then A2.001 gets a new image and is marked confidential.
   Her sign-off for A3 still counts, and A3 is cleared, though she never saw the page that may belong to it.
4. **An insert just before a break isn't held if its document is all inserts.** With breaks at A1, A2.001
   and A3, and inserts A2.001 and A2.002, nothing is held. A3 is cleared, even with A2.002 confidential.
   Only the claims gave this exception, so I've added it to README.md.
5. **A privileged document can be cleared.** That happens if Privileged means `other` and is in a different
   field from the clearance. It also happens if the privileged page is missing and its holds are signed.
6. **A lost page with a suffix can go unnoticed.** A document of the original pages A1, A1.001 and A1.003
   is cleared, with no gap.
7. **A forgotten prefixes.csv gives no warning.** VOL1.000000, VOL1.000001 and VOL1.000005 are cleared
   with no gap. And a cleared run from VOL1.000001 to VOL2.000002 clears both volumes, where with the
   list it's refused.
8. **A markings.csv that's cut short can still be read.** If its last row `A1,Access,Conf,A12` loses the
   final `2` and the line ending, it marks only A1. The document A11 to A12, which another row marks
   cleared, is then cleared.
9. **A sheet that's copied from another export is believed.** It lifted a `resized` hold for a rescan that
   its signer never saw, and the document was cleared.
10. **Memory grows with each field.** A million pages took 5.9 GB with a run for each document in each of
    20 fields, and 6.6 GB with just 30 runs over them all.
