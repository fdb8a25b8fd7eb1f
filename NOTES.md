# Notes

## Open questions
SPEC.md is a brief, so these were decided without the owner.

- **Which wins when an attachment range starts or ends inside a document?** The breaks do. The
  family takes in the whole document, and is held for review. Cutting the document instead could
  part a confidential page from the pages that belong with it.
- **Is a document cleared if only some of its pages are marked cleared?** No, it's held. A team that
  marked only first pages would find every longer document held.
- **Does a confidential attachment make its letter confidential?** No. Markings are lifted to the
  document, and the load file has a column that flags the whole family.
- **Which formats do the old and the new platform use?** The input is CSV. The load files are a
  Concordance DAT and an Opticon OPT, which most review platforms import.

## Rules that must always hold
1. Every current page belongs to exactly one document, in stamped order.
2. A document with any page marked confidential is never exported as cleared, whatever the
   precedence says.
3. A replacement page of a different size never inherits blackout boxes without being held for
   review.
4. A held document is never exported as cleared, and the review list says why it's held.
5. Every document is in exactly one family, and documents that an attachment range ties together
   are never parted.
6. No marking or blackout box is dropped without a word. It reaches its page, or is on the review
   list, or the case is refused.
7. The export appears whole or not at all, and never overwrites anything.
