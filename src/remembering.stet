// Builds what an export remembers, from the documents that it has.
import ./documents { Document }
import ./looks { Look }
import ./memory { Memory, Offer, SeenDocument, SeenFamily, SeenPage }
import ./missing { MissingPages }
import ./remodeling { Remodeled }

pub fn remember(remodeled: Remodeled) -> Memory {
  var families = List<SeenFamily>()
  for span in remodeled.families {
    members = remodeled.documents[span.start..span.end]
    if members.any(document => document.holds.any(hold => hold.can_be_signed)) {
      families.push(SeenFamily { documents: members.map(each => seen(each, remodeled.missing)) })
    }
  }

  Memory { families }
}

fn seen(document: Document, missing: MissingPages) -> SeenDocument {
  SeenDocument {
    pages: document.pages.map(page => SeenPage {
      stamp: page.stamp().spelling(),
      look: Look(page),
    }),
    offers: document.holds.filter(hold => hold.can_be_signed).map(hold => Offer {
      stamp: hold.stamp.spelling(),
      reason: hold.reason,
      missing: if hold.reason == :unknown_page { missing.get(hold.stamp.place) } else { none },
    }),
    is_confidential: document.status == :confidential,
  }
}
