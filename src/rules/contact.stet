// Contacts, and the flags that the rules put on them.
pub module

import logs/qso { Qso }

// A contact is known by what the rules read, and not by its place in a file. So it's still the same
// contact after its log has been reordered or respelled, or another field has been edited.
pub data Contact {
  position: Text,
  at: Moment,  // corrected for the position's clock
  qso: Qso,
  occurrence: Int = 1,  // tells apart QSOs that are exactly alike in one log, counting from 1
}

pub type Rule = band_change | duplicate

// `contact` breaks the rule because of the earlier contact `cause`. For a band change, that's the
// one with which the position arrived on the band it left. For a duplicate, it's the one repeated.
pub data Flag { rule: Rule, contact: Contact, cause: Contact }

// What the Cabrillo entry does with a contact.
pub data Ruling { contact: Contact, verdict: Verdict }

pub type Verdict =
  | kept
  | struck(Moment)  // the corrected time from which its position could change band
  | outside         // of the contest's hours

pub fn Ruling.is_kept(self) -> Bool { @verdict is :kept }

pub fn Ruling.is_struck(self) -> Bool { @verdict is :struck(_) }

pub fn Ruling.is_outside(self) -> Bool { @verdict is :outside }
