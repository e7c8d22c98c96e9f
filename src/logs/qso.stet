// A QSO is what a logging program recorded of one contact. It becomes a Contact once it has its
// position and its corrected time.
pub module

import unicode
import ./band { Band }

// The callsign and the mode are kept in one spelling, so that == compares them as the rules do.
pub type Qso {
  pub readonly logged_at: Moment,  // by the position's own clock
  pub readonly call: Text,
  pub readonly band: Band,
  pub readonly mode: Text,
}

pub Qso is Equal

pub fn Qso.new(logged_at: Moment, call: Str, band: Band, mode: Str) -> Qso {
  Qso { logged_at, call: canonical(call), band, mode: canonical_mode(mode) }
}

fn canonical(text: Str) -> Text { unicode.upper(unicode.trim(text)) }

// Some programs log the sideband as the mode, where others log SSB.
fn canonical_mode(text: Str) -> Text {
  mode = canonical(text)
  if mode == "USB" or mode == "LSB" { "SSB" } else { mode }
}

expect canonical(" \tk1abc/p\u{a0}") == "K1ABC/P"
expect canonical("k1 abc") == "K1 ABC"
expect canonical_mode(each("usb", "LSB", " Ssb")) == "SSB"
