// Following the logs as they're saved, and recording each flag in the journal.
import file_details
import io
import tasks
import server/scenarios { becomes_true, consistently, set_disk_fault, start_command, wait }
import ../contest { Told }
import ../logs/samples { adif_log, adif_records }
import ./helpers {
  append, as_logger, at_station, flag_history, has_both_flags, has_totals, journal_lines, mult_log,
  rewrite_slowly, run_log, save, screen_of, while_watching,
}

test "a new contact is flagged within half a second" with scenarios {
  while_watching(_ => {
    append("mult.adi", "1206 G4XY 40m")
    expect becomes_true(500ms, () => has_totals("2 early band changes, 2 duplicates"))
  })
}

test "deleting a contact withdraws the flags that depended on it" with scenarios {
  while_watching(_ => {
    save("run.adi", ["1205 G4XY 40m"])
    expect becomes_true(3s, () => has_totals("0 early band changes, 0 duplicates"))
  })
}

test "no flag goes away during a slow rewrite" with scenarios {
  cut_at = each(0, 30, adif_log(["1200 K1ABC 20m"]).size)
  while_watching(_ => {
    (_, has_kept_flags) = tasks.all(
      () => rewrite_slowly("run.adi", run_log, cut_at, 9s),
      () => consistently(30s, has_both_flags),
    )
    expect has_kept_flags
  })
}

test "a deletion takes effect in a log that's saved over and over" with scenarios {
  while_watching(_ => {
    corrected = adif_log(["1200 K1ABC 20m"])
    for _ in 0..3 {
      rewrite_slowly("run.adi", corrected, 30, 500ms)
      wait(1s)
    }

    expect flag_history() == "1 raised, 2 raised, 2 withdrawn"
  })
}

test "temporary copies are never read, until one is renamed to a log" with scenarios {
  while_watching(_ => {
    for name in ["run.adi.tmp", "run.adi~", ".run.adi", "run (1).adi", "RUN.adi", "XJ4K2.adi"] {
      save(name, ["1200 K1ABC 20m", "1201 G4XY 40m", "1202 W1AW 20m"])
    }

    expect consistently(30s, has_both_flags)
    as_logger(() => io.rename("logs/XJ4K2.adi", "logs/run.adi"))
    expect becomes_true(3s, () => has_totals("2 early band changes, 1 duplicate"))
  })
}

test "the journal has each flag and warning, with the position and the contacts" with scenarios {
  while_watching(watcher => {
    save("mult.adi", ["1201 K1ABC 21m"])
    wait(10s)
    append("mult.adi", "1202 W1AW 20m")
    watcher.signal(:int)
    expect watcher.wait_for_exit(1s) == 0

    duplicate =
      "rule=duplicate position=mult.adi at=2027-01-09 12:01:00 call=K1ABC band=20m mode=CW"
        + " cause_position=run.adi cause_at=2027-01-09 12:00:00 cause_call=K1ABC cause_band=20m"
        + " cause_mode=CW"
    band_change =
      "rule=band_change position=run.adi at=2027-01-09 12:05:00 call=G4XY band=40m mode=CW"
        + " cause_position=run.adi cause_at=2027-01-09 12:00:00 cause_call=K1ABC cause_band=20m"
        + " cause_mode=CW"
    expect journal_lines().map(line => line.replace("\"", "")) == [
      "info: watching position=run.adi fast_by=0s",
      "info: watching position=mult.adi fast_by=0s",
      "warn: flag 1 raised {duplicate}",
      "warn: flag 2 raised {band_change}",
      "warn: not checked why=mult.adi: record 1 has an invalid BAND, so it isn't checked",
      "info: flag 1 withdrawn {duplicate}",
      "info: stopped flags=1",
    ]
  })
}

test "correcting the mode of a flag's cause doesn't look like one flag raised twice"
    with scenarios {
  while_watching(_ => {
    as_logger(() => io.save("logs/run.adi", run_log.replace("20m <MODE:2>CW", "20m <MODE:2>FM")))
    wait(3s)
    expect flag_history() == "1 raised, 2 raised, 1 withdrawn, 2 withdrawn, 3 raised"
    expect Told.by(journal_lines()).numbers.size == 3
  })
}

test "rewriting a log with the same contacts raises nothing" with scenarios {
  while_watching(_ => {
    save("run.adi", ["120500 g4xy 40M", "1200 K1ABC 20m"])
    wait(1m)
    rewrite_slowly("run.adi", run_log.replace("<EOR>", "<RST_SENT:3>579<EOR>"), 30, 5s)
    wait(1m)
    as_logger(() => io.rename("logs/run.adi", "logs/run.bak"))
    wait(5s)
    save("run.adi", ["1200 K1ABC 20m", "1205 G4XY 40m"])
    wait(1m)
    expect flag_history() == "1 raised, 2 raised"
  })
}

test "a save that stalls for a minute restores its flags, and doesn't raise them" with scenarios {
  while_watching(_ => {
    rewrite_slowly("run.adi", run_log, 0, 1m)
    wait(1s)
    expect flag_history() == "1 raised, 2 raised, 1 withdrawn, 2 withdrawn, 1 restored, 2 restored"
  })
}

test "positions that save at the same time have each flag raised once" with scenarios {
  while_watching(_ => {
    more = adif_records(["1230 W1AW 15m"])
    _ = tasks.all(
      () => rewrite_slowly("run.adi", run_log + more, 30, each(0s, 200ms, 3s)),
      () => rewrite_slowly("mult.adi", mult_log + more, 0, each(0s, 200ms, 3s)),
    )
    wait(1m)
    expect flag_history() == "1 raised, 2 raised, 3 raised"
  })
}

test "a warning is printed and logged each time that it comes back" with scenarios {
  while_watching(watcher => {
    for band in ["21m", "20m", "21m"] {
      save("mult.adi", ["1201 K1ABC {band}"])
      wait(3s)
    }

    warning = "mult.adi: record 1 has an invalid BAND, so it isn't checked"
    expect watcher.stdout().count("Warning: {warning}\n") == 2
    expect journal_lines().count(line => line.contains(warning)) == 2
  })
}

test "a full disk doesn't stop the watch, and the outputs catch up" with scenarios {
  while_watching(watcher => {
    append("mult.adi", "1230 G4XY 40m")
    set_disk_fault(:full)
    wait(1m)
    expect watcher.exit_code() is none and flag_history() == "1 raised, 2 raised"
    expect watcher.stdout().count("Warning: can't write") == 1

    set_disk_fault(:ok)
    wait(3s)
    expect flag_history() == "1 raised, 2 raised, 3 raised"
    expect has_totals("1 early band change, 2 duplicates")
  })
}

test "a journal that can't be written is on the screen, and the report keeps up" with scenarios {
  at_station(() => {
    watcher = start_command("logs run.adi mult.adi", has_terminal: true)
    wait(1s)
    as_logger(() => file_details.chmod("bandwatch.log", 0o400))
    append("mult.adi", "1230 G4XY 40m")
    wait(1s)
    expect screen_of(watcher).contains("Warning: can't write \"bandwatch.log\"")
    expect has_totals("1 early band change, 2 duplicates")

    as_logger(() => file_details.chmod("bandwatch.log", 0o600))
    wait(3s)
    expect not screen_of(watcher).contains("Warning")
    expect flag_history() == "1 raised, 2 raised, 3 raised"
  })
}
