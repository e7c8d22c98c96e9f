import file_details
import system { Disks, FakeDisk }
import unix { FakeWatch }
import ../logs/samples { adif_log, adif_records }

with Fs, Disk, Disks, FileInfo, FileControl = FakeDisk.new(), Watch = FakeWatch.new()

fn open_folder() -> LogFolder {
  io.make_folders("logs")
  for name in ["run.adi", "mult.adi"] { io.save("logs/{name}", adif_log(["1200 K1ABC 20m"])) }
  LogFolder.open("logs", [Position { name: "run.adi" }, Position { name: "mult.adi" }])
}

fn LogFolder.run_for(edit self, time: Duration) {
  until = Clock.monotonic() + time
  while Clock.monotonic() < until {
    tasks.limit_waits(until - Clock.monotonic(), () => @wait())
    _ = @refresh()
  }
}

fn LogFolder.sizes(self) -> List<Int> { @files.map(file => file.log.contacts.size) }

const two_contacts = adif_log(["1200 K1ABC 20m", "1201 G4XY 20m"])

test "only the log that changed is read again" {
  var folder = open_folder()
  io.save("logs/mult.adi", two_contacts)
  io.save("logs/run.adi.bak", two_contacts)

  reads_before = Fs.read.calls.size
  folder.run_for(1m)
  expect folder.sizes() == [1, 2] and Fs.read.calls.size == reads_before + 1
}

test "a change that the system doesn't report is found by a sweep" {
  var folder = open_folder()
  Fs.files["logs/run.adi"] = two_contacts.bytes
  folder.run_for(3s)
  expect folder.sizes() == [2, 1]
}

fn write_in_place(path: Path, contents: Str) {
  file = io.open_to_write(path)
  file.resize(0)
  file.add(contents)
}

const corrected = adif_log(["1200 K1ABD 20m"])

test "a sweep finds an edit that keeps the log's length" {
  Fs.max_watches = 0
  var folder = open_folder()
  folder.run_for(1m)
  expect folder.flags().size == 1

  write_in_place("logs/run.adi", corrected)
  folder.run_for(12_500ms)
  expect folder.flags().is_empty()
}

test "a sweep finds a replacement that keeps the log's length and time" {
  Fs.max_watches = 0
  var folder = open_folder()
  stat = io.stat("logs/run.adi") else panic("the log is there")
  io.save("logs/run.new", corrected)
  file_details.set_times("logs/run.new", stat.modified, stat.modified)
  io.rename("logs/run.new", "logs/run.adi")
  folder.run_for(12_500ms)
  expect folder.flags().is_empty()
}

test "stopping finds an edit that no sweep could" {
  Fs.max_watches = 0
  var folder = open_folder()
  stat = io.stat("logs/run.adi") else panic("the log is there")
  write_in_place("logs/run.adi", corrected)
  file_details.set_times("logs/run.adi", stat.modified, stat.modified)
  folder.stop()
  expect folder.flags().is_empty() and folder.warnings().is_empty()
}

test "a sweep that catches half of a save doesn't hold up the rest" {
  Fs.max_watches = 0
  var folder = open_folder()
  write_in_place("logs/run.adi", two_contacts[..30])
  folder.run_for(2500ms)
  expect folder.files[0].log.is_in_doubt()

  write_in_place("logs/run.adi", two_contacts)
  folder.run_for(2300ms)
  expect folder.sizes() == [2, 1]
}

test "a sweep doesn't make a closed log wait as if it were open" {
  var folder = open_folder()
  folder.run_for(1s + 100ms * each(0..20))
  io.save("logs/run.adi", corrected)
  folder.run_for(2300ms)
  expect folder.flags().is_empty()
}

test "half of a save gets ten seconds if its writer isn't known to be done" {
  Fs.max_watches = each(0, 10)
  var folder = open_folder()
  file = io.open_to_write("logs/run.adi")
  file.resize(adif_log([]).size)
  file_details.chmod("logs/run.adi", 0o600)
  folder.run_for(10s)
  expect folder.sizes() == [1, 1]

  folder.run_for(2500ms)
  expect folder.sizes() == [0, 1] and file.size() > 0
}

test "a log that never rests is still read" {
  var folder = open_folder()
  for i in 0..10 {
    io.append_lines("logs/run.adi", adif_records(["1201 K{i} 20m"]))
    folder.run_for(100ms)
  }

  expect folder.sizes()[0] >= 8
}

test "a watch that fails is replaced" {
  var folder = open_folder()
  Watch.read.answer_next(:failed(:denied))
  folder.wait()
  expect folder.watch is none

  folder.run_for(3s)
  io.save("logs/run.adi", two_contacts)
  folder.run_for(300ms)
  expect folder.sizes() == [2, 1]
}

test "a log may be a link, but not to a file outside the folder" {
  var folder = open_folder()
  io.rename("logs/run.adi", "logs/real")
  file_details.make_symlink("real", "logs/run.adi")
  folder.run_for(3s)
  io.save("logs/real", two_contacts)
  folder.run_for(3s)
  expect folder.sizes() == [2, 1] and folder.warnings().is_empty()

  io.save("outside", adif_log([]))
  io.remove("logs/run.adi")
  file_details.make_symlink("../outside", "logs/run.adi")
  folder.run_for(1m)
  expect folder.sizes() == [2, 1]
  expect folder.warnings() == ["run.adi can't be read (access is denied)"]
}

test "the logs are followed even if the system has no watches left" {
  Fs.max_watches = 0
  var folder = open_folder()
  io.save("logs/run.adi", two_contacts)
  folder.run_for(3s)
  expect folder.watch is none and folder.sizes() == [2, 1]
}

test "a folder that's replaced is watched again" {
  var folder = open_folder()
  io.rename("logs", "old")
  folder.run_for(11s)
  expect folder.warnings() == ["run.adi is missing", "mult.adi is missing"]

  io.make_folders("logs")
  folder.run_for(3s)
  io.save("logs/run.adi", two_contacts)
  folder.run_for(300ms)
  expect folder.watch is not none and folder.sizes() == [2, 0]
}

test "a log that can't be read is tried until it can" {
  var folder = open_folder()
  io.save("logs/run.adi", two_contacts)
  Fs.denied = ["logs/run.adi"]
  folder.run_for(1m)
  expect folder.sizes() == [1, 1] and folder.warnings().size == 1

  Fs.denied = []
  folder.run_for(3s)
  expect folder.sizes() == [2, 1] and folder.warnings().is_empty()
}

test "a log that goes while it can't be read loses its contacts" {
  Fs.max_watches = 0
  var folder = open_folder()
  Fs.denied = ["logs/run.adi"]
  folder.run_for(3s)
  expect folder.warnings() == ["run.adi can't be read (access is denied)"]

  Fs.denied = []
  io.remove("logs/run.adi")
  folder.run_for(12_500ms)
  expect folder.sizes() == [0, 1] and folder.warnings() == ["run.adi is missing"]
}

test "stopping gets the whole of a save, wherever that has paused" {
  set_time_limit(120s)
  Fs.max_watches = each(0, 10)
  three_contacts = two_contacts + adif_records(["1202 W1AW 20m"])
  one_size = adif_log(["1200 K1ABC 20m"]).size
  cut_at = each(0, 30, one_size, one_size + 30, two_contacts.size)
  stop_after = each(0s, 100ms, 3s)

  // The last save was seen to end, which says nothing about this one.
  var folder = open_folder()
  io.save("logs/run.adi", adif_log(["1200 K1ABC 20m"]))
  folder.run_for(1m)

  file = io.open_to_write("logs/run.adi")
  file.resize(0)
  file.add(three_contacts[..cut_at])
  folder.run_for(stop_after)
  _ = tasks.all(
    () => folder.stop(),
    () => {
      _ = tasks.sleep(6s)
      file.add(three_contacts[cut_at..]) catch _ { panic("the save failed") }
    },
  )
  expect folder.sizes() == [3, 1] and file.size() > 0

  // The file is still open, and had no ten seconds of rest to show that the save was over.
  expect folder.warnings()
    == ["run.adi was still changing, so its newest contacts may not be checked"]
}

// What a second program may do to a log, without changing its contents.
type Meddling = open_and_close | touch | chmod | move_away_and_back

fn meddle(how: Meddling, path: Path) {
  match how {
    :open_and_close => _ = io.open_to_write(path)
    :touch => {
      stat = io.open_to_write(path).stat()
      file_details.set_times(path, stat.modified, stat.modified)
    }
    :chmod => file_details.chmod(path, 0o600)
    :move_away_and_back => {
      io.rename(path, "logs/away")
      io.rename("logs/away", path)
    }
  }
}

// A time after a save paused, in tenths of a second.
type Tenths = Int where 0 <= it <= 99
type Meddlings = List<(Meddling, Tenths)> where it.size <= 3

// A save that has written `kept` of the log's three contacts when it pauses. The last of those may
// have been corrected a while before.
data PausedSave { kept: Kept, pause: Tenths, stop_at: Tenths, corrected_before: Tenths? }
type Kept = Int where 0 <= it <= 2

test "stopping gets all of a save that pauses under 10 s, whatever else is done to the log" (
  save: PausedSave,
  meddlings: Meddlings,
) {
  set_time_limit(120s)
  folder = stop_during(save, meddlings)

  // An edit to an open log takes 10 s to be believed, which can outlast the 15 s for stopping.
  is_late_edit = save.corrected_before is not none and save.pause - save.stop_at >= 48
  if is_late_edit and folder.calls() != saved_calls {
    expect_earlier_version(folder)
  } else {
    expect folder.calls() == saved_calls
  }
}

test "stopping gets a save that goes on at the last moment, or soon follows a correction" {
  save = each(
    PausedSave { kept: 2, pause: 99, stop_at: 0, corrected_before: none },
    PausedSave { kept: 2, pause: 50, stop_at: 5, corrected_before: 90 },
  )
  expect stop_during(save, [(:open_and_close, 0)]).calls() == saved_calls
}

test "stopping warns of a correction in an open log that comes too late to be believed" {
  save = PausedSave { kept: 0, pause: 58, stop_at: 0, corrected_before: 0 }
  expect_earlier_version(stop_during(save, []))
}

const saved_calls = "K1ABC G4XY W1AW"

fn LogFolder.calls(self) -> Text {
  @files[0].log.contacts.map(contact => contact.qso.call).join(" ")
}

fn expect_earlier_version(folder: LogFolder) {
  expect folder.calls() == "K1ABC G4XY W2AW"
  expect folder.warnings() == ["run.adi was still changing, so an earlier version is checked"]
}

fn stop_during(save: PausedSave, meddlings: [(Meddling, Tenths)]) -> LogFolder {
  contacts = ["1200 K1ABC 20m", "1201 G4XY 20m", "1202 W1AW 20m"]
  log = adif_log(contacts)
  var folder = open_folder()
  io.save("logs/run.adi", if save.corrected_before is none { log } else { log.replace("W1", "W2") })
  folder.run_for(1m)

  file = io.open_to_write("logs/run.adi")
  if save.corrected_before is some(tenths) {
    file.write_at(0, log)
    folder.run_for(100ms * tenths)
  }

  cut_at = adif_log(contacts[..save.kept]).size
  file.resize(cut_at)
  paused_at = Clock.monotonic()
  _ = tasks.all(
    () => {
      folder.run_for(100ms * save.stop_at)
      folder.stop()
    },
    () => {
      _ = tasks.sleep(100ms * save.pause)
      file.add(log[cut_at..]) catch _ { panic("the save failed") }
    },
    () => {
      for (how, at) in meddlings.sorted_by(meddling => meddling.1) {
        _ = tasks.sleep(max(paused_at + 100ms * at - Clock.monotonic(), 0s))
        meddle(how, "logs/run.adi") catch _ { panic("the second program failed") }
      }
    },
  )
  folder
}

test "stopping waits until 10 s after a deletion, and no longer" {
  var folder = open_folder()
  io.save("logs/run.adi", adif_log([]))
  deleted_at = Clock.monotonic()
  stop_after = each(0s, 1s, 3s, 9s, 11s)
  folder.run_for(stop_after)

  folder.stop()
  due = deleted_at + max(10s, stop_after)
  expect due <= Clock.monotonic() < due + 500ms
  expect folder.sizes() == [0, 1] and folder.warnings().is_empty()
}

test "stopping doesn't wait for logs that are closed, or have been left alone" {
  var folder = open_folder()
  file = io.open_to_write("logs/run.adi")
  file.add(adif_records(["1201 G4XY 20m"]))
  folder.run_for(11s)
  io.save("logs/mult.adi", two_contacts)

  began = Clock.monotonic()
  folder.stop()
  expect Clock.monotonic() - began < 500ms and folder.sizes() == [2, 2] and file.size() > 0
}

test "stopping gives up on a log that never settles, and says so" {
  var folder = open_folder()
  many = List.filled_by(30, i => "1200 K{i} 20m")
  io.save("logs/run.adi", adif_log(many.map(contact => contact[..])))
  folder.run_for(3s)

  io.save("logs/run.adi", "<EOH>")
  tasks.cancel_when(
    () => folder.stop(),
    () => {
      for kept in 1..30 {
        _ = tasks.sleep(1s)
        io.save("logs/run.adi", adif_log(many[..kept].map(contact => contact[..]))) catch _ {
          return
        }
      }
    },
  )
  expect folder.warnings() == ["run.adi was still changing, so an earlier version is checked"]
}

test "editing only an exchange is read, and changes no flag" {
  io.make_folders("logs")
  log = adif_log(["1200 K1ABC 20m", "1201 G4XY 40m"]).replace("<EOR>", "<STX:1>1<EOR>")
  io.save("logs/run.adi", log)
  var folder = LogFolder.open("logs", [Position { name: "run.adi" }], ["STX"])
  flags = folder.flags()
  expect flags.size == 1 and folder.files[0].log.extras[1].get("STX") == "1"

  io.save("logs/run.adi", log.replace("<STX:1>1", "<STX:1>2"))
  folder.run_for(1s)
  expect folder.flags() == flags and folder.files[0].log.extras[1].get("STX") == "2"
}
