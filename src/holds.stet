// A hold is a document, a stamp and a reason. It's what a reviewer signs off. review.stet says how
// it relates to a Concern, a Finding and an Offer.
import unicode
import ./missing { MissingPages }
import ./review { Concern, Reason }
import ./stamps { Place, Stamp }
import ./unseen { without_invisible }

// All of a document's concerns that have one stamp and one reason.
pub data Hold {
  stamp: Stamp,
  reason: Reason,
  details: List<Text>,
  can_be_signed: Bool,
  standing: Standing,
}

pub spec fn is_signed(hold: Hold) -> Bool { hold.standing is :signed(_) }

pub spec fn is_hold_of(hold: Hold, concern: Concern) -> Bool {
  hold.stamp.place == concern.stamp.place and hold.reason == concern.reason
}

pub spec fn has_hold(holds: [Hold], reason: Reason) -> Bool {
  any hold in holds { hold.reason == reason }
}

pub spec fn key_of(document: Place, hold: Hold) -> HoldKey {
  HoldKey { document, stamp: hold.stamp.place, reason: hold.reason }
}

// Names a hold, however its stamps are spelled. `document` is the place of its first page.
pub data HoldKey { document: Place, stamp: Place, reason: Reason }

pub fn HoldKey.new(document: Place, concern: Concern) -> HoldKey {
  HoldKey { document, stamp: concern.stamp.place, reason: concern.reason }
}

// A hold is only lifted by a name.
pub type Name = Text where is_name(it)

// Invisible characters go first, since a few of them are letters.
fn is_name(text: Str) -> Bool {
  seen = without_invisible(text)
  seen.char_list().any(character => unicode.is_letter(character) or unicode.is_digit(character))
    and unicode.trim(seen).lower_ascii() is not "no" | "n/a" | "rejected"
}

pub data Signature { by: Name, note: Text }

// A hold whose sign-off has lapsed is open again.
pub type Standing = unsigned | signed(Signature) | lapsed(by: Text)

// All that decides how a hold stands.
pub data Signoffs {
  signatures: read Map<HoldKey, Signature>,
  unchanged: Set<HoldKey>,  // the earlier export's holds whose documents are as they were
  missing: read MissingPages,
}

fn Signoffs.can_sign(self, key: HoldKey) -> Bool {
  match key.reason {
    :unsettled_family => false
    :unknown_page => @missing.get(key.stamp) is some(page) and not page.is_confidential
    else => true
  }
}

pub fn Signoffs.lifts(self, key: HoldKey) -> Bool {
  @signatures.has(key) and @unchanged.has(key) and @can_sign(key)
}

fn Signoffs.standing(self, key: HoldKey) -> Standing {
  signature = @signatures.get(key) else return :unsigned
  if @lifts(key) { :signed(signature) } else { :lapsed(signature.by) }
}

pub spec fn stands_by(hold: Hold, document: Place, signoffs: Signoffs) -> Bool {
  hold.can_be_signed == signoffs.can_sign(key_of(document, hold))
    and hold.standing == signoffs.standing(key_of(document, hold))
}

// Takes a document's concerns as review.in_order leaves them, with those of one hold side by side.
pub fn gather(document: Place, concerns: [Concern], signoffs: Signoffs) -> List<Hold> {
  claim every concern in concerns {
    any hold in result { is_hold_of(hold, concern) }
  }

  claim every hold in result {
    stands_by(hold, document, signoffs) and any concern in concerns { is_hold_of(hold, concern) }
  }

  var holds = List<Hold>()
  for concern in concerns {
    key = HoldKey(document, concern)
    if edit holds.last() is some(hold)
        and hold.stamp.place == key.stamp
        and hold.reason == key.reason {
      if hold.details.last() != concern.message { hold.details.push(concern.message) }
      continue
    }

    holds.push(Hold {
      stamp: concern.stamp,
      reason: concern.reason,
      details: [concern.message],
      can_be_signed: signoffs.can_sign(key),
      standing: signoffs.standing(key),
    })
  }

  holds
}
