// The duplicate rule, for all of the station's contacts in the order they were made.
import ../logs/band { Band }
import ./contact { Contact, Flag }

internal spec fn repeats(contact: Contact, earlier: Contact) -> Bool {
  contact.position != earlier.position
    and contact.qso.call == earlier.qso.call
    and contact.qso.band == earlier.qso.band
    and contact.qso.mode == earlier.qso.mode
}

// What duplicates have in common.
data Slot { call: Text, band: Band, mode: Text }

fn slot_of(contact: Contact) -> Slot {
  Slot { call: contact.qso.call, band: contact.qso.band, mode: contact.qso.mode }
}

// Returns for each contact the index of the first one that it repeats, if there is one.
fn originals(contacts: [Contact]) -> List<Size?> {
  claim result.size == contacts.size
  claim every i in 0..contacts.size { is_original(contacts, i, result[i]) }

  // Two contacts are enough to remember for a slot: its first, and its first at another position.
  var firsts = Map<Slot, Size>(), rivals = Map<Slot, Size>(), found = List<Size?>()
  for i, contact in contacts {
    invariant found.size == i
    invariant every j in 0..i { is_original(contacts, j, found[j]) }
    invariant every slot, j in firsts { j < i and slot_of(contacts[j]) == slot }
    invariant every j in 0..i {
      firsts.get(slot_of(contacts[j])) is some(first) and first <= j
    }

    invariant every slot, j in rivals {
      j < i and firsts.get(slot) is some(first) and repeats(contacts[j], contacts[first])
    }

    invariant every j in 0..i {
      if firsts.get(slot_of(contacts[j])) is some(first) and repeats(contacts[j], contacts[first]) {
        rivals.get(slot_of(contacts[j])) is some(rival) and rival <= j
      }
    }

    slot = slot_of(contact)
    first = firsts.get(slot) else {
      firsts[slot] = i
      found.push(none)
      continue
    }

    if contacts[first].position == contact.position {
      found.push(rivals.get(slot))
    } else {
      found.push(first)
      if not rivals.has(slot) { rivals[slot] = i }
    }
  }

  found
}

spec fn is_original(contacts: [Contact], i: Int, original: Size?) -> Bool {
  require 0 <= i < contacts.size

  match original {
    some(j) => j < i
      and repeats(contacts[i], contacts[j])
      and every k in 0..j { not repeats(contacts[i], contacts[k]) }
    none => every k in 0..i { not repeats(contacts[i], contacts[k]) }
  }
}

// Whether the rule calls for this flag: its cause is the first contact that the flagged one
// repeats.
internal spec fn is_due(contacts: [Contact], flag: Flag) -> Bool {
  opaque

  flag.rule == :duplicate and any i in 0..contacts.size {
    flag.contact == contacts[i] and any j in 0..i {
      flag.cause == contacts[j]
        and repeats(contacts[i], contacts[j])
        and every k in 0..j { not repeats(contacts[i], contacts[k]) }
    }
  }
}

internal fn find(contacts: [Contact]) -> List<Flag> {
  claim every flag: Flag { result.has(flag) == is_due(contacts, flag) }
  claim every i in 0..contacts.size {
    if any j in 0..i { repeats(contacts[i], contacts[j]) } {
      any flag in result { flag.contact == contacts[i] }
    }
  }

  claim every flag in result {
    flag.rule == :duplicate and repeats(flag.contact, flag.cause) and any i in 0..contacts.size {
      flag.contact == contacts[i] and any j in 0..i { flag.cause == contacts[j] }
    }
  }

  var flags = List<Flag>()
  for i, original in originals(contacts) {
    if original is some(j) {
      flags.push(Flag { rule: :duplicate, contact: contacts[i], cause: contacts[j] })
    }
  }

  flags
}
