// The ten-minute rule, for one position's contacts in the order they were made.
import ./contact { Contact, Flag }

internal const minimum_stay = 10m

// The first contact counts, since the position arrives on a band with it.
spec fn changes_band(contacts: [Contact], i: Int) -> Bool {
  0 <= i < contacts.size and (i == 0 or contacts[i].qso.band != contacts[i - 1].qso.band)
}

// The index of the last band change before contact i.
internal spec fn last_change(contacts: [Contact], i: Int) -> Int {
  claim result >= 0 and (i <= 0 or result < i)
  claim if 0 < i <= contacts.size { changes_band(contacts, result) }
  claim every j in result + 1..i { not changes_band(contacts, j) }

  if i <= 1 { return 0 }
  if changes_band(contacts, i - 1) { i - 1 } else { last_change(contacts, i - 1) }
}

internal spec fn changes_too_soon(contacts: [Contact], i: Int) -> Bool {
  i > 0
    and changes_band(contacts, i)
    and contacts[i].at - contacts[last_change(contacts, i)].at < 10m
}

spec fn flag_for(contacts: [Contact], i: Int) -> Flag {
  require 0 <= i < contacts.size

  Flag { rule: :band_change, contact: contacts[i], cause: contacts[last_change(contacts, i)] }
}

// Whether the rule calls for this flag, with this cause.
internal spec fn is_due(contacts: [Contact], flag: Flag) -> Bool {
  opaque

  any i in 0..contacts.size {
    changes_too_soon(contacts, i) and flag == flag_for(contacts, i)
  }
}

internal fn find(contacts: [Contact]) -> List<Flag> {
  claim every flag: Flag { result.has(flag) == is_due(contacts, flag) }

  claim every flag in result {
    flag.rule == :band_change and any i in 0..contacts.size {
      flag.contact == contacts[i] and any j in 0..i { flag.cause == contacts[j] }
    }
  }

  // Nobody is blamed for staying on a band, or for leaving it after ten minutes.
  claim every flag in result {
    flag.contact.qso.band != flag.cause.qso.band and flag.contact.at - flag.cause.at < 10m
  }

  if contacts.is_empty() { return [] }

  var flags = List<Flag>(), arrived = 0
  for i in 1..contacts.size {
    invariant arrived == last_change(contacts, i)

    if contacts[i].qso.band == contacts[i - 1].qso.band { continue }
    if contacts[i].at - contacts[arrived].at < minimum_stay {
      flags.push(Flag { rule: :band_change, contact: contacts[i], cause: contacts[arrived] })
    }

    arrived = i
  }

  flags
}
