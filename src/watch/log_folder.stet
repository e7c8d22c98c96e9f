// The shared folder. Only the logs that the captain named are ever read from it, so a temporary
// copy can't be taken for one, whatever it's called.
pub module

import io
import ../logs/adif
import ../rules/contact { Flag }
import ../rules/station
import ./position_log { Position, PositionLog, Reading }

pub type LogFolder { path: Path, pub readonly logs: List<PositionLog> }

// Reads every log. Only the folder itself has to be there.
pub fn LogFolder.open(path: Path, positions: [Position]) -> LogFolder {
  _ = io.list_names(path)

  var logs = positions.map(position => PositionLog.new(position))
  for edit log in logs {
    _ = log.offer(read_log("{path}/{log.position.name}"), is_closed: false, now: Clock.monotonic())
  }

  LogFolder { path, logs }
}

pub fn LogFolder.flags(self) -> List<Flag> { station.check(@logs.flat_map(log => log.contacts)) }

pub fn LogFolder.warnings(self) -> List<Text> { @logs.flat_map(log => log.warnings) }

fn read_log(file: Path) -> Reading {
  {
    stat = io.stat(file) else return :missing

    // Reading a named pipe could wait forever.
    if stat.kind is :file { :parsed(adif.parse(io.read(file))) } else { :unreadable("not a file") }
  } catch e {
    if e.reason is :missing { :missing } else { :unreadable("{e.reason}") }
  }
}
