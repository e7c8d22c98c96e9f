// Which contacts to strike from the Cabrillo entry, so that no early band change is left.
import ./band_changes { minimum_stay }
import ./contact { Contact, Ruling }

// Takes all of the station's contacts, in the order they were made.
internal fn decide(timeline: [Contact]) -> List<Ruling> {
  // The kept contact with which each position arrived on its band.
  var arrivals = Map<Text, Contact>(), rulings = List<Ruling>()
  for contact in timeline {
    var held_until: Moment? = none
    match arrivals.get(contact.position) {
      some(arrival) if arrival.entry.band == contact.entry.band => {}
      some(arrival) if contact.at - arrival.at < minimum_stay => {
        held_until = arrival.at + minimum_stay
      }
      else => arrivals[contact.position] = contact
    }

    rulings.push(Ruling { contact, held_until })
  }

  rulings
}
