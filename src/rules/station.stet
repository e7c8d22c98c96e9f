// Applies both rules to the whole station.
pub module

import logs/qso { Qso }
import ./band_changes
import ./contact { Contact, Flag, Ruling }
import ./duplicates
import ./hours { Hours }
import ./strikes

// Turns a position's QSOs into contacts. `fast_by` is negative for a clock that runs slow.
pub fn contacts_of(position: Str, fast_by: Duration, qsos: [Qso]) -> List<Contact> {
  // Each QSO becomes a contact, in the log's order and at its corrected time.
  claim result.size == qsos.size
  claim every i in 0..qsos.size {
    is_contact_for(result[i], position, fast_by)
      and result[i].qso == qsos[i]
      and result[i].occurrence == qsos[..i].count_of(qsos[i]) + 1
  }

  // Which contacts there are depends only on how many times the log has each QSO. So a contact
  // is still the same one after others are added, deleted or moved.
  claim every contact: Contact {
    result.has(contact)
      == (is_contact_for(contact, position, fast_by)
        and 1 <= contact.occurrence <= qsos.count_of(contact.qso))
  }

  var contacts = List<Contact>(), seen = Map<Qso, Int>()
  for done, qso in qsos {
    invariant contacts.size == done
    invariant every other: Qso { (seen.get(other) else 0) == qsos[..done].count_of(other) }
    invariant every i in 0..done {
      is_contact_for(contacts[i], position, fast_by)
        and contacts[i].qso == qsos[i]
        and contacts[i].occurrence == qsos[..i].count_of(qsos[i]) + 1
    }

    invariant every contact: Contact {
      contacts.has(contact)
        == (is_contact_for(contact, position, fast_by)
          and 1 <= contact.occurrence <= qsos[..done].count_of(contact.qso))
    }

    seen.increment(qso)
    contacts.push(Contact { position, at: qso.logged_at - fast_by, qso, occurrence: seen[qso] })
  }

  contacts
}

spec fn is_contact_for(contact: Contact, position: Str, fast_by: Duration) -> Bool {
  contact.position == position and contact.at == contact.qso.logged_at - fast_by
}

// The order in which the rules take contacts.
spec fn precedes(a: Contact, b: Contact) -> Bool {
  a.at < b.at or (a.at == b.at and a.position < b.position)
}

// A position's contacts with the same time stay in its log's order.
fn timeline_of(contacts: [Contact]) -> List<Contact> {
  claim is_permutation(result, contacts)
  claim every j in 0..result.size {
    every i in 0..j { not precedes(result[j], result[i]) }
  }

  claim keeps_ties(result, contacts, (a, b) => precedes(a, b))

  contacts.sorted_by(contact => (contact.at, contact.position[..]))
}

// Each position is held to the ten minutes by its own contacts alone.
spec fn is_early_change(timeline: [Contact], flag: Flag) -> Bool {
  band_changes.is_due(timeline.filter(own => own.position == flag.contact.position), flag)
}

spec fn is_own_change(timeline: [Contact], flag: Flag) -> Bool {
  flag.rule == :band_change
    and timeline.has(flag.contact)
    and timeline.has(flag.cause)
    and flag.cause.position == flag.contact.position
    and flag.cause.at <= flag.contact.at
}

fn early_changes(timeline: [Contact]) -> List<Flag> {
  proved require every j in 0..timeline.size {
    every i in 0..j { timeline[i].at <= timeline[j].at }
  }

  claim every flag: Flag { result.has(flag) == is_early_change(timeline, flag) }
  claim every flag in result { is_own_change(timeline, flag) }

  by_position = timeline.group_by(contact => copy contact.position)
  var flags = List<Flag>()
  for position, own in by_position {
    invariant every flag: Flag {
      flags.has(flag) == (is_early_change(timeline, flag) and not _rest.has(flag.contact.position))
    }

    invariant every flag in flags { is_own_change(timeline, flag) }

    prove identical(own, timeline.filter(contact => contact.position == position))

    // So this group alone decides which flags its position gets.
    prove every flag: Flag {
      if flag.contact.position == position {
        is_early_change(timeline, flag) == band_changes.is_due(own, flag)
      }
    }

    flags.append(band_changes.find(own))
  }

  flags
}

// Returns every flag, in the order of the flagged contacts' times.
pub fn check(contacts: [Contact]) -> List<Flag> uses nothing {
  // The flags are exactly those that the two rules call for, each with its cause.
  claim every flag: Flag {
    result.has(flag)
      == (duplicates.is_due(timeline_of(contacts), flag)
        or is_early_change(timeline_of(contacts), flag))
  }

  // Nobody is blamed for a later contact, or for another position's time on a band.
  claim every flag in result {
    flag.cause.at <= flag.contact.at
      and (flag.rule == :band_change) == (flag.cause.position == flag.contact.position)
  }

  // No flag outlives a contact that it depends on.
  claim every flag in result { contacts.has(flag.contact) and contacts.has(flag.cause) }

  // Two positions never work the same station on one band and mode without a flag on one of them.
  claim every a in contacts {
    every b in contacts {
      if duplicates.repeats(a, b) {
        any flag in result {
          flag.rule == :duplicate and (flag.contact == a or flag.contact == b)
        }
      }
    }
  }

  claim every i in 1..result.size { result[i - 1].contact.at <= result[i].contact.at }

  timeline = timeline_of(contacts)
  var flags = duplicates.find(timeline)
  flags.append(early_changes(timeline))
  flags.sort_by(flag => flag.contact.at)
  flags
}

// Returns a ruling on each contact, in the order that the rules take them.
pub fn rulings(contacts: [Contact], hours: Hours) -> List<Ruling> uses nothing {
  claim result.map(ruling => ruling.contact) == timeline_of(contacts)
  claim is_permutation(result.map(ruling => ruling.contact), contacts)
  claim every ruling in result { ruling.is_outside() == hours.excludes(ruling.contact.at) }
  claim every i in 0..result.size { strikes.follows_rule(result, i) }
  claim every position: Text { strikes.has_no_early_change(strikes.kept(result, position)) }
  claim every i in 0..result.size {
    if result[i].is_struck() { strikes.is_early_if_put_back(result, i) }
  }

  strikes.decide(timeline_of(contacts), hours)
}
