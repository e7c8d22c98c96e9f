import system { Disks, FakeDisk }
import unix { FakeWatch }
import ../logs/samples { adif_log }

with Fs, Disk, Disks, FileInfo, FileControl = FakeDisk.new(), Watch = FakeWatch.new()

fn open_folder() -> LogFolder {
  io.make_folders("logs")
  for name in ["run.adi", "mult.adi"] { io.save("logs/{name}", adif_log(["1200 K1ABC 20m"])) }
  LogFolder.open("logs", [Position { name: "run.adi" }, Position { name: "mult.adi" }])
}

fn LogFolder.run_for(edit self, time: Duration) {
  until = Clock.monotonic() + time
  while Clock.monotonic() < until {
    tasks.limit_waits(until - Clock.monotonic(), () => @wait())
    _ = @refresh()
  }
}

fn LogFolder.sizes(self) -> List<Int> { @files.map(file => file.log.contacts.size) }

const two_contacts = adif_log(["1200 K1ABC 20m", "1201 G4XY 20m"])

test "only the log that changed is read again" {
  var folder = open_folder()
  io.save("logs/mult.adi", two_contacts)
  io.save("logs/run.adi.bak", two_contacts)

  reads_before = Fs.read.calls.size
  folder.run_for(1m)
  expect folder.sizes() == [1, 2] and Fs.read.calls.size == reads_before + 1
}

test "a change that the system doesn't report is found by a sweep" {
  var folder = open_folder()
  Fs.files["logs/run.adi"] = two_contacts.bytes
  folder.run_for(3s)
  expect folder.sizes() == [2, 1]
}

test "the logs are followed even if the system has no watches left" {
  Fs.max_watches = 0
  var folder = open_folder()
  io.save("logs/run.adi", two_contacts)
  folder.run_for(3s)
  expect folder.watch is none and folder.sizes() == [2, 1]
}

test "a folder that's replaced is watched again" {
  var folder = open_folder()
  io.rename("logs", "old")
  folder.run_for(11s)
  expect folder.warnings() == ["run.adi is missing", "mult.adi is missing"]

  io.make_folders("logs")
  folder.run_for(3s)
  io.save("logs/run.adi", two_contacts)
  folder.run_for(300ms)
  expect folder.watch is not none and folder.sizes() == [2, 0]
}

test "a log that can't be read is tried until it can" {
  var folder = open_folder()
  io.save("logs/run.adi", two_contacts)
  Fs.denied = ["logs/run.adi"]
  folder.run_for(1m)
  expect folder.sizes() == [1, 1] and folder.warnings().size == 1

  Fs.denied = []
  folder.run_for(3s)
  expect folder.sizes() == [2, 1] and folder.warnings().is_empty()
}

test "stopping gives up on a log that never settles, and says so" {
  var folder = open_folder()
  many = List.filled_by(30, i => "1200 K{i} 20m")
  io.save("logs/run.adi", adif_log(many.map(contact => contact[..])))
  folder.run_for(3s)

  io.save("logs/run.adi", "<EOH>")
  tasks.cancel_when(
    () => folder.stop(),
    () => {
      for kept in 1..30 {
        _ = tasks.sleep(1s)
        io.save("logs/run.adi", adif_log(many[..kept].map(contact => contact[..]))) catch _ {
          return
        }
      }
    },
  )
  expect folder.warnings() == ["run.adi was still changing, so an earlier version is checked"]
}
