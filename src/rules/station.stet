// Applies both rules to the whole station.
pub module

import ../logs/entry { Entry }
import ./band_changes
import ./contact { Contact, Flag }
import ./duplicates

// Turns a position's entries into contacts. `fast_by` is negative for a clock that runs slow.
pub fn contacts_of(position: Str, fast_by: Duration, entries: [Entry]) -> List<Contact> {
  var contacts = List<Contact>(), seen = Map<Entry, Int>()
  for entry in entries {
    seen.increment(entry)
    contacts.push(Contact {
      position,
      at: entry.logged_at - fast_by,
      entry,
      occurrence: seen[entry],
    })
  }

  contacts
}

// Returns every flag, in the order of the flagged contacts' times.
pub fn check(contacts: [Contact]) -> List<Flag> uses nothing {
  // No flag outlives a contact that it depends on.
  claim every flag in result { contacts.has(flag.contact) and contacts.has(flag.cause) }

  // Two positions never work the same station on one band and mode without a flag on one of them.
  claim every a in contacts {
    every b in contacts {
      if duplicates.repeats(a, b) {
        any flag in result {
          flag.rule == :duplicate and (flag.contact == a or flag.contact == b)
        }
      }
    }
  }

  // The sort is stable, so a position's contacts with the same time stay in its log's order.
  timeline = contacts.sorted_by(contact => (contact.at, contact.position[..]))

  var flags = duplicates.find(timeline)
  for _, own in timeline.group_by(contact => copy contact.position) {
    flags.append(band_changes.find(own))
  }

  flags.sort_by(flag => flag.contact.at)
  flags
}
