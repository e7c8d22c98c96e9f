// Stopping the watcher, and its final report.
import io
import tasks
import unix
import server/scenarios { read_file, set_disk_fault, start_command, wait, write_file }
import ../logs/samples { adif_log, adif_records }
import ./helpers {
  as_logger, at_station, flag_history, has_totals, report_body, rewrite_slowly, run_log,
  while_watching,
}

test "stopping waits for a save that's under way, and writes the final report" with scenarios {
  signal: unix.SignalKind = each(:int, :term, :hup)
  while_watching(watcher => {
    _ = tasks.all(
      () => rewrite_slowly("run.adi", run_log + adif_records(["1206 W1AW 20m"]), 30, 5s),
      () => {
        _ = tasks.sleep(10ms)
        watcher.signal(signal)
      },
    )

    // The log lost contacts five seconds ago.
    expect watcher.wait_for_exit(4500ms) is none
    expect watcher.wait_for_exit(1s) == 0 and has_totals("2 early band changes, 1 duplicate")
    expect read_file("bandwatch-report.txt")?.starts_with("Final report") == true
  })
}

test "stopping waits for a save that has written only the old contacts so far" with scenarios {
  while_watching(watcher => {
    longer = run_log + adif_records(["1206 W1AW 20m"])
    _ = tasks.all(
      () => rewrite_slowly("run.adi", longer, run_log.size, 2s),
      () => {
        _ = tasks.sleep(500ms)
        watcher.signal(:int)
      },
    )
    expect watcher.wait_for_exit(1s) == 0 and has_totals("2 early band changes, 1 duplicate")
  })
}

test "stopping waits for a save, even if another program has closed the log" with scenarios {
  log = adif_log(["1200 K1A 20m", "1205 K2B 40m"])
  at_station(() => {
    write_file("logs/run.adi", log)
    watcher = start_command("logs run.adi")
    wait(1s)
    _ = tasks.all(
      () => rewrite_slowly("run.adi", log, adif_log(["1200 K1A 20m"]).size, 4s),
      () => {
        _ = tasks.sleep(100ms)
        as_logger(() => { _ = io.open_to_write("logs/run.adi") })
        _ = tasks.sleep(900ms)
        watcher.signal(:int)
      },
    )
    expect watcher.wait_for_exit(7s) == 0 and has_totals("1 early band change, 0 duplicates")
    expect report_body().contains("run.adi   correct         2      1\n")
    expect flag_history() == "1 raised" and not report_body().contains("Warning")
  })
}

test "a final report that can't be written is a failure" with scenarios {
  while_watching(watcher => {
    set_disk_fault(:full)
    watcher.signal(:int)
    expect watcher.wait_for_exit(1s) == 1 and watcher.stderr().contains("bandwatch")
    set_disk_fault(:ok)
  })
}
