// Applies both rules to the whole station.
pub module

import ../logs/entry { Entry }
import ./band_changes
import ./contact { Contact, Flag }
import ./duplicates

// Turns a position's entries into contacts. `fast_by` is negative for a clock that runs slow.
pub fn contacts_of(position: Str, fast_by: Duration, entries: [Entry]) -> List<Contact> {
  // Each entry becomes a contact, in the log's order and at its corrected time.
  claim result.size == entries.size
  claim every i in 0..entries.size {
    is_contact_for(result[i], position, fast_by)
      and result[i].entry == entries[i]
      and result[i].occurrence == entries[..i].count_of(entries[i]) + 1
  }

  // Which contacts there are depends only on how many times the log has each entry. So a contact
  // is still the same one after others are added, deleted or moved.
  claim every contact: Contact {
    result.has(contact)
      == (is_contact_for(contact, position, fast_by)
        and 1 <= contact.occurrence <= entries.count_of(contact.entry))
  }

  var contacts = List<Contact>(), seen = Map<Entry, Int>()
  for done, entry in entries {
    invariant contacts.size == done
    invariant every other: Entry { (seen.get(other) else 0) == entries[..done].count_of(other) }
    invariant every i in 0..done {
      is_contact_for(contacts[i], position, fast_by)
        and contacts[i].entry == entries[i]
        and contacts[i].occurrence == entries[..i].count_of(entries[i]) + 1
    }

    invariant every contact: Contact {
      contacts.has(contact)
        == (is_contact_for(contact, position, fast_by)
          and 1 <= contact.occurrence <= entries[..done].count_of(contact.entry))
    }

    seen.increment(entry)
    contacts.push(Contact {
      position,
      at: entry.logged_at - fast_by,
      entry,
      occurrence: seen[entry],
    })
  }

  contacts
}

spec fn is_contact_for(contact: Contact, position: Str, fast_by: Duration) -> Bool {
  contact.position == position and contact.at == contact.entry.logged_at - fast_by
}

// Returns every flag, in the order of the flagged contacts' times.
pub fn check(contacts: [Contact]) -> List<Flag> uses nothing {
  // No flag outlives a contact that it depends on.
  claim every flag in result { contacts.has(flag.contact) and contacts.has(flag.cause) }

  // Two positions never work the same station on one band and mode without a flag on one of them.
  claim every a in contacts {
    every b in contacts {
      if duplicates.repeats(a, b) {
        any flag in result {
          flag.rule == :duplicate and (flag.contact == a or flag.contact == b)
        }
      }
    }
  }

  // The sort is stable, so a position's contacts with the same time stay in its log's order.
  timeline = contacts.sorted_by(contact => (contact.at, contact.position[..]))

  var flags = duplicates.find(timeline)
  for _, own in timeline.group_by(contact => copy contact.position) {
    flags.append(band_changes.find(own))
  }

  flags.sort_by(flag => flag.contact.at)
  flags
}
