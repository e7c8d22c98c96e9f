import system { Disks, FakeDisk }
import ../logs/adif
import ../logs/samples { adif_log }
import ./position_log { Position }

with Fs, Disk, Disks, FileInfo, FileControl = FakeDisk.new()

type Watched {
  writer: Writer = Writer.new(),
  log: PositionLog = PositionLog.new(Position { name: "run.adi" }),
}

// Saves the log with `contacts`, and reads it at `now`.
fn Watched.read(edit self, contacts: [Str], is_closed: Bool, now: MonotonicTime) {
  io.save("run.adi", adif_log(contacts))
  reading = Reading.parsed(adif.parse(io.read("run.adi")))
  @writer.note_change(is_closed)
  @writer.note_reading(reading, io.stat("run.adi"), now)
  _ = @log.offer(reading, is_closed, now)
}

fn Watched.is_saving(self, now: MonotonicTime) -> Bool { @writer.is_saving(@log, now) }

const one_contact = ["1200 K1A 20m"]
const two_contacts = ["1200 K1A 20m", "1201 K2B 20m"]

test "the first reading isn't a change" {
  var watched = Watched {}, now = Clock.monotonic()
  watched.read(one_contact, is_closed: false, now: now)
  expect not watched.is_saving(now)
}

test "a log that grows is being saved for 10 s, or until it's whole and closed" {
  var watched = Watched {}, now = Clock.monotonic()
  watched.read(one_contact, is_closed: false, now: now)
  watched.read(two_contacts, is_closed: false, now: now)
  expect watched.is_saving(now + 9999ms) and not watched.is_saving(now + 10s)

  watched.read(two_contacts, is_closed: true, now: now + 1s)
  expect not watched.is_saving(now + 1s)
}

test "a log that lost a contact is being saved for 10 s from then, or from a later change" {
  (is_closed, over_after) = each((true, 10s), (false, 11s))
  var watched = Watched {}, now = Clock.monotonic()
  watched.read(two_contacts, is_closed: true, now: now)
  watched.read(one_contact, is_closed: true, now: now)
  expect watched.is_saving(now + 1m)  // It's in doubt until it's read again.

  watched.read(two_contacts, is_closed, now + 1s)
  expect watched.is_saving(now + over_after - 1ms) and not watched.is_saving(now + over_after)
}
