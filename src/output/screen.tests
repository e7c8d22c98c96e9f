import io
import system { Disks, FakeDisk }
import tasks
import unix { FakeTerminal, FakeWatch }

type Room = Int where 0 <= it <= 100

// Takes `room` more bytes, and then keeps the writer waiting until it gives up. It then has the
// next of `later_rooms`, and after those it keeps up.
type SlowReader {
  room: Int = 0,
  later_rooms: List<Room> = [],
  got: List<u8> = [],
  has_torn_a_write: Bool = false,  // The runtime would then exit with 101.
}

SlowReader is Stdout {
  fn write(edit self, _data: [u8]) { panic("a buffered write can't be given up") }
  fn flush(edit self) -> Stdout.flush { :done }

  fn write_unbuffered(edit self, data: [u8], _more_ms: Int) -> Stdout.write_unbuffered {
    taken = data.first_items(@room)
    @got.extend(taken)
    @room -= taken.size
    if taken.size == data.size { return :done }

    _ = tasks.sleep(1h)
    @room = @later_rooms.pop() else 1_000_000
    if taken.is_empty() { return :timed_out }
    @has_torn_a_write = true
    :torn(taken.size)
  }
}

with Stdout = SlowReader {}, Terminal = FakeTerminal.new()
with Fs, Disk, Disks, FileInfo, FileControl = FakeDisk.new(), Watch = FakeWatch.new()

// Shows `count` warnings in turn, and then goes on showing the last.
fn show_warnings(count: Int) {
  io.make_folders("logs")
  folder = LogFolder.open("logs", [])
  var screen = Screen.new()
  for i in 0..count * 2 {
    warning = "é{min(i, count - 1)}"
    if i < count { screen.warn(warning) }
    loop {
      began = Clock.monotonic()
      screen.show(folder, Board.new(), [warning])
      expect Clock.monotonic() - began <= 200ms
      if not screen.is_catching_up { break }
    }
  }
}

test "a slow pipe never holds up the watch, and gets each line once" (rooms: List<Room>) {
  Terminal.attached = false
  Stdout.later_rooms = rooms
  show_warnings(rooms.size + 1)
  expect Stdout.got.utf8() == List.filled_by(rooms.size + 1, i => "Warning: é{i}\n").join("")
}

test "a slow terminal never holds up the watch, and gets whole drawings" (rooms: List<Room>) {
  Stdout.later_rooms = rooms
  show_warnings(rooms.size + 1)
  text = Stdout.got.utf8() else panic("a character was torn")
  drawings = text.split_text(go_home).list()[1..]
  expect drawings.all(drawing => drawing.ends_with(erase_rest_of_screen))
  expect drawings.last()?.contains("Warning: é{rooms.size}") == true
}

test "no write to a terminal is given up halfway, wherever it stalls" (rooms: List<Room>) {
  Stdout.later_rooms = rooms
  show_warnings(rooms.size + 1)
  expect not Stdout.has_torn_a_write
}
