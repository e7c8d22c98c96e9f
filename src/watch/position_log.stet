// What's known of one position's log, and when to believe a new reading of it.
//
// A log that's read halfway through a save looks as if contacts were deleted. Believing that would
// withdraw their flags, only to bring them back a moment later. So a reading that has lost contacts
// is held in doubt until the same ones have been absent for a while.
pub module

import ../logs/adif
import ../logs/extras { Extras }
import ../rules/contact { Contact }
import ../rules/station

// A position goes by the name of its log. `fast_by` is negative for a clock that runs slow.
pub data Position { name: Text, fast_by: Duration = 0s }

// What was found under the log's name.
pub type Reading = parsed(adif.Parsed) | missing | unreadable(reason: Text)

// How long contacts have to be absent from a file that's whole and closed.
const short_patience = 2s

// The same for one that's open, cut short, empty or missing. That can't be forever, since some
// programs never close their log.
pub const long_patience = 10s

data Doubt { lost: Set<Contact>, since: MonotonicTime }

pub type PositionLog {
  pub readonly position: Position,
  pub readonly contacts: List<Contact> = [],
  pub readonly extras: List<Extras> = [],  // one for each contact
  // What couldn't be checked, and why.
  pub readonly warnings: List<Text> = [],
  // Each loss that has been seen, and none of whose contacts has been seen since. There may be
  // several, so that half of the next save doesn't restart the wait for a real deletion.
  doubts: List<Doubt> = [],
  last_found: Set<Contact> = Set(),  // the contacts that the last reading had, if it's in doubt
  // When a reading last lacked a contact that the one before it had, whether or not it was
  // believed.
  pub readonly lost_at: MonotonicTime? = none,
}
  claim every a in @doubts {
    every b in @doubts {
      if a.lost == b.lost { a.since == b.since }
    }
  }

pub fn PositionLog.new(position: Position) -> PositionLog { PositionLog { position } }

pub fn PositionLog.is_in_doubt(self) -> Bool { not @doubts.is_empty() }

pub type OfferOutcome = unchanged | believed | read_again_at(MonotonicTime)

// Takes on a reading, unless it's in doubt. `is_closed` says that its writer is known to be done.
pub fn PositionLog.offer(
  edit self,
  reading: Reading,
  is_closed: Bool,
  now: MonotonicTime,
) -> OfferOutcome uses nothing {
  // No contact is dropped by the first reading that lacks it, or before its time is up.
  claim every contact in old @contacts {
    @contacts.has(contact) or any doubt in old @doubts {
      doubt.lost.has(contact)
        and doubt.lost == (old self).lost_in(reading)
        and now - doubt.since >= time_to_wait(reading, is_closed)
    }
  }

  // A doubt is never dated earlier than the reading that raised it, and ends if a contact is back.
  claim every doubt in @doubts {
    @lost_in(reading).has_all(doubt.lost)
      and ((old @doubts).has(doubt) or (doubt.since == now and doubt.lost == @lost_in(reading)))
  }

  // Nothing else ends it, until a reading is believed.
  claim if @is_in_doubt() {
    every doubt in old @doubts {
      if @lost_in(reading).has_all(doubt.lost) { @doubts.has(doubt) }
    }
  }

  // Once a reading is out of doubt, the log is what was read. So every edit takes effect.
  claim if not @is_in_doubt() {
    is_read_from(@contacts, reading, old self)
      and @warnings == warnings_for(@position.name, reading)
  }

  // Until then nothing changes, and the caller is asked to come back when the time is up.
  claim if @is_in_doubt() {
    @contacts == old @contacts
      and @warnings == old @warnings
      and result is :read_again_at(time)
      and any doubt in @doubts {
        doubt.lost == @lost_in(reading) and time == doubt.since + time_to_wait(reading, is_closed)
      }
  }

  claim (result is :read_again_at(_)) == @is_in_doubt()
  claim (result == :believed) == (@contacts != old @contacts or @warnings != old @warnings)
  claim @position == old @position

  // Only the loss of a contact is doubted, and only until the same loss has lasted long enough.
  claim if @is_in_doubt() {
    not @lost_in(reading).is_empty() and every doubt in @doubts {
      if doubt.lost == @lost_in(reading) { now - doubt.since < time_to_wait(reading, is_closed) }
    }
  }

  // Each reading that loses a contact is dated, and no other is.
  claim @last_read() == Set.of((old self).contacts_in(reading))
  claim @lost_at == if @last_read().has_all((old self).last_read()) { old @lost_at } else { now }

  contacts = @contacts_in(reading)
  found = Set.of(contacts)
  lost = Set.of(@contacts).difference(found)
  is_new_loss = if @is_in_doubt() { not found.has_all(@last_found) } else { not lost.is_empty() }
  if is_new_loss { @lost_at = now }

  if not lost.is_empty() {
    @last_found = found
    @doubts.retain(doubt => lost.has_all(doubt.lost))
    since = @doubts.first_where(doubt => doubt.lost == lost)?.since else now
    @doubts.push_unique(Doubt { lost, since })
    patience = if is_closed and is_whole(reading) { short_patience } else { long_patience }
    if now - since < patience { return :read_again_at(since + patience) }
  }

  @doubts = []
  @last_found = Set()
  match reading {
    :parsed(parsed) => @extras = parsed.extras
    :missing => @extras = []
    :unreadable(_) => {}
  }

  warnings = warnings_for(@position.name, reading)
  if contacts == @contacts and warnings == @warnings { return :unchanged }

  @contacts = contacts
  @warnings = warnings
  :believed
}

spec fn PositionLog.lost_in(self, reading: Reading) -> Set<Contact> {
  Set.of(@contacts).difference(Set.of(@contacts_in(reading)))
}

spec fn PositionLog.last_read(self) -> Set<Contact> {
  if @is_in_doubt() { @last_found } else { Set.of(@contacts) }
}

spec fn time_to_wait(reading: Reading, is_closed: Bool) -> Duration {
  :parsed(parsed) = reading else return 10s
  if is_closed and parsed.is_adif and not parsed.is_cut_short() { 2s } else { 10s }
}

spec fn is_read_from(contacts: [Contact], reading: Reading, before: PositionLog) -> Bool {
  match reading {
    :parsed(parsed) => contacts.size == parsed.qsos.size and every i in 0..contacts.size {
      contacts[i].qso == parsed.qsos[i]
        and contacts[i].position == before.position.name
        and contacts[i].at == parsed.qsos[i].logged_at - before.position.fast_by
        and contacts[i].occurrence == parsed.qsos[..i].count_of(parsed.qsos[i]) + 1
    }
    :missing => contacts.size == 0
    :unreadable(_) => contacts == before.contacts
  }
}

fn PositionLog.contacts_in(self, reading: Reading) -> List<Contact> {
  claim is_read_from(result, reading, self)

  match reading {
    :parsed(parsed) => station.contacts_of(@position.name, @position.fast_by, parsed.qsos)
    :missing => []
    :unreadable(_) => @contacts  // A failed read doesn't show that any contact was deleted.
  }
}

internal fn is_whole(reading: Reading) -> Bool {
  reading is :parsed(parsed) and parsed.is_adif and not parsed.is_cut_short()
}

fn warnings_for(name: Str, reading: Reading) -> List<Text> {
  // There's a warning for each record that couldn't be read, or else for a log that couldn't.
  claim result.size == match reading {
    :parsed(parsed) => max(parsed.bad_records.size, if parsed.is_adif { 0 } else { 1 })
    :missing | :unreadable(_) => 1
  }

  match reading {
    :parsed(parsed) if not parsed.is_adif and parsed.bad_records.is_empty() => [
      "{name} is empty, or isn't ADIF",
    ]
    :parsed(parsed) => parsed.bad_records.map(bad => {
      "{name}: record {bad.number} {bad.fault.describe()}, so it isn't checked"
    })
    :missing => ["{name} is missing"]
    :unreadable(reason) => ["{name} can't be read ({reason})"]
  }
}
