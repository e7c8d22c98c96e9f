// What's known of one position's log.
pub module

import ../logs/adif
import ../rules/contact { Contact }
import ../rules/station

// A position goes by the name of its log. `fast_by` is negative for a clock that runs slow.
pub data Position { name: Text, fast_by: Duration = 0s }

// What was found under the log's name.
pub type Reading = parsed(adif.Parsed) | missing | unreadable(reason: Text)

pub type PositionLog {
  pub readonly position: Position,
  pub readonly contacts: List<Contact> = [],
  // What couldn't be checked, and why.
  pub readonly warnings: List<Text> = [],
}

pub fn PositionLog.new(position: Position) -> PositionLog { PositionLog { position } }

pub fn PositionLog.accept(edit self, reading: Reading) uses nothing {
  name = @position.name
  match reading {
    :parsed(parsed) => {
      @contacts = station.contacts_of(name, @position.fast_by, parsed.entries)
      @warnings = parsed.bad_records.map(bad => {
        "{name}: record {bad.number} {bad.fault.describe()}, so it isn't checked"
      })

      if not parsed.is_adif { @warnings.push("{name} is empty, or isn't ADIF") }
    }
    :missing => {
      @contacts = []
      @warnings = ["{name} is missing"]
    }
    // A failed read doesn't show that any contact was deleted.
    :unreadable(reason) => @warnings = ["{name} can't be read ({reason})"]
  }
}
