// Which contacts to strike from the Cabrillo entry, so that no early band change is left.
import ./band_changes { changes_too_soon, last_change, minimum_stay }
import ./contact { Contact, Ruling, Verdict }
import ./hours { Hours }

// A position's contacts, with those that are struck or outside the contest deleted.
internal spec fn kept(rulings: [Ruling], position: Str) -> [Contact] {
  last = rulings.last() else return []
  earlier = kept(rulings[..rulings.size - 1], position)
  if last.contact.position == position and last.is_kept() {
    earlier + [last.contact]
  } else {
    earlier
  }
}

// Whether a contact is struck just if it would be an early band change after `before`, and then has
// the time from which it wouldn't be.
spec fn is_ruled_after(before: [Contact], ruling: Ruling) -> Bool {
  ruling.is_struck() == changes_too_soon(before + [ruling.contact], before.size)
    and if ruling.verdict is :struck(time) {
      before.size > 0 and time == before[last_change(before, before.size)].at + 10m
    } else {
      true
    }
}

internal spec fn follows_rule(rulings: [Ruling], i: Int) -> Bool {
  0 <= i < rulings.size
    and (rulings[i].is_outside()
      or is_ruled_after(kept(rulings[..i], rulings[i].contact.position), rulings[i]))
}

internal spec fn has_no_early_change(contacts: [Contact]) -> Bool {
  every i in 0..contacts.size { not changes_too_soon(contacts, i) }
}

internal spec fn is_early_if_put_back(rulings: [Ruling], i: Int) -> Bool {
  require 0 <= i < rulings.size

  contact = rulings[i].contact
  before = kept(rulings[..i], contact.position)
  changes_too_soon(before + [contact] + kept(rulings[i + 1..], contact.position), before.size)
}

// Later contacts make no difference to whether one is early.
proof fn ignores_later(contacts: [Contact], later: [Contact], i: Int) {
  require 0 <= i <= contacts.size
  claim last_change(contacts + later, i) == last_change(contacts, i)
  claim if i < contacts.size {
    changes_too_soon(contacts + later, i) == changes_too_soon(contacts, i)
  }

  if i > 0 { ignores_later(contacts, later, i - 1) }
}

spec fn is_arrival(arrival: Contact?, contacts: [Contact]) -> Bool {
  some(contact) = arrival else return contacts.size == 0
  contacts.size > 0
    and contact == contacts[last_change(contacts, contacts.size)]
    and contact.qso.band == contacts[contacts.size - 1].qso.band
}

proof fn leaves_none_early(rulings: [Ruling], position: Str) {
  require every i in 0..rulings.size { follows_rule(rulings, i) }
  claim has_no_early_change(kept(rulings, position))

  last = rulings.last() else return
  earlier = rulings[..rulings.size - 1]
  prove every i in 0..earlier.size { follows_rule(earlier, i) } by {
    prove follows_rule(rulings, i)
    prove earlier[..i] == rulings[..i]
  }

  leaves_none_early(earlier, position)
  before = kept(earlier, position)
  prove follows_rule(rulings, earlier.size)
  prove every i in 0..before.size { not changes_too_soon(before + [last.contact], i) } by {
    ignores_later(before, [last.contact], i)
  }
}

// Takes all of the station's contacts, in the order they were made.
internal fn decide(timeline: [Contact], hours: Hours) -> List<Ruling> {
  claim result.map(ruling => ruling.contact) == timeline
  claim every ruling in result { ruling.is_outside() == hours.excludes(ruling.contact.at) }
  claim every i in 0..result.size { follows_rule(result, i) }

  // The station can't be penalized for what's kept, and gives up no contact for nothing.
  claim every position: Text { has_no_early_change(kept(result, position)) } by {
    leaves_none_early(result, position)
  }

  claim every i in 0..result.size {
    if result[i].is_struck() { is_early_if_put_back(result, i) }
  } by {
    prove follows_rule(result, i)
    ignores_later(
      kept(result[..i], result[i].contact.position) + [result[i].contact],
      kept(result[i + 1..], result[i].contact.position),
      kept(result[..i], result[i].contact.position).size,
    )
  }

  // The kept contact with which each position arrived on its band.
  var arrivals = Map<Text, Contact>(), rulings = List<Ruling>()
  for done, contact in timeline {
    invariant rulings.map(ruling => ruling.contact) == timeline[..done]
    invariant every ruling in rulings { ruling.is_outside() == hours.excludes(ruling.contact.at) }
    invariant every i in 0..rulings.size { follows_rule(rulings, i) }
    invariant every position: Text { is_arrival(arrivals.get(position), kept(rulings, position)) }

    spec earlier = rulings
    spec before = kept(rulings, contact.position)
    proof ignores_later(before, [contact], before.size)

    var verdict = Verdict.kept
    match arrivals.get(contact.position) {
      // The entry doesn't claim it, so it can't start a position's ten minutes.
      _ if hours.excludes(contact.at) => verdict = :outside
      some(arrival) if arrival.qso.band == contact.qso.band => {}
      some(arrival) if contact.at - arrival.at < minimum_stay => {
        verdict = :struck(arrival.at + minimum_stay)
      }
      else => arrivals[contact.position] = contact
    }

    rulings.push(Ruling { contact, verdict })
    prove every i in 0..done { follows_rule(rulings, i) } by {
      prove follows_rule(earlier, i)
      prove rulings[..i] == earlier[..i]
    }
  }

  rulings
}
