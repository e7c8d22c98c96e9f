// Whether a log is still being saved, which is what stopping waits for.
import io
import ./position_log { PositionLog, Reading, is_whole, long_patience }

// What has been seen of the program that writes a log.
internal type Writer {
  pub readonly is_closed: Bool = false,     // whether it's known to be done
  pub readonly last_stat: io.Stat? = none,  // from just before the last read, if that succeeded
  has_been_read: Bool = false,
  // When the file was last found changed, unless a reading has shown that save to be over.
  changed_at: MonotonicTime? = none,
}

internal fn Writer.new() -> Writer { Writer {} }

internal fn Writer.note_change(edit self, is_closed: Bool) { @is_closed = is_closed }

internal fn Writer.note_reading(edit self, reading: Reading, stat: io.Stat?, now: MonotonicTime) {
  if reading is not :parsed(_) or (@is_closed and is_whole(reading)) {
    @changed_at = none
  } else if @has_been_read and stat != @last_stat {
    @changed_at = now
  }

  @last_stat = stat
  @has_been_read = true
}

// A log is being saved while its last reading is in doubt, and until `may_resume_until`.
internal fn Writer.is_saving(self, log: PositionLog, now: MonotonicTime) -> Bool {
  log.is_in_doubt() or (@may_resume_until(log) is some(time) and now < time)
}

// A save may have only paused for 10 s after the file changed, even if no contact was lost. After
// one was, that's so even if the log seems closed, since Linux doesn't say which program closed it.
internal fn Writer.may_resume_until(self, log: PositionLog) -> MonotonicTime? {
  latest = match (@changed_at, log.lost_at) {
    (some(changed_at), some(lost_at)) => max(changed_at, lost_at)
    (changed_at, lost_at) => try (changed_at else lost_at)
  }

  latest + long_patience
}
