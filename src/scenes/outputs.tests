// Which paths an output may have. Those that take a link are in links.tests.
import file_details
import io
import sim
import server/scenarios { CommandResult, read_file, run_command, start_command, wait, write_file }
import ./helpers { as_logger, at_station, expect_refusal, mult_log, run_log, to_entry }

test "the outputs may be in the folder, beside the logs" with scenarios {
  at_station(() => {
    watcher = start_command("logs run.adi mult.adi --log logs/flags --report logs/report")
    wait(1m)
    watcher.signal(:int)
    expect watcher.wait_for_exit(1s) == 0 and read_file("logs/flags")?.count(" raised ") == 2
    expect read_file("logs/run.adi") == run_log and read_file("logs/mult.adi") == mult_log
  })
}

table Slip        | arguments: Str                                      | option: Str {
  report_for_log  | ". mult.adi --report run.adi --once"                | "--report"
  journal_for_log | ". --log run.adi mult.adi"                          | "--log"
  new_file        | "logs run.adi mult.adi --report logs/Third.ADIF --once" | "--report"
  backup          | "logs run.adi mult.adi --log backup/run.Adi --once" | "--log"
}

test "a log that's given as an output, in place of a LOG, is left alone" with scenarios {
  slip = each(Slip.all)
  at_station(() => {
    for name in ["run.adi", "backup/run.Adi"] { write_file(name, run_log) }
    write_file("mult.adi", mult_log)
    expect_refusal(slip.arguments, "{slip.option} can't be an .adi or .adif file")
  })
}

type Existing = nothing | file | link_to_nothing

test "no output may be named like a log" (existing: Existing, capitals: [Bool; 4]) with scenarios {
  set_time_limit(120s)
  var name = "{sim.one_of(["spare", "", "a.txt", "é=1", ".adi"])}."
  for i, letter in sim.one_of(["adi", "adif"]).bytes {
    name.push(if capitals[i] { letter.upper_ascii() } else { letter })
  }

  // There's no nowhere, and notes isn't a folder.
  folder = sim.one_of(["", "logs/", "logs/../", "backup/", "nowhere/", "notes/"])
  (option, once) = (sim.one_of(["--report", "--log"]), sim.one_of(["--once", ""]))
  at_station(() => {
    for file in ["notes", "backup/notes"] { write_file(file, "") }
    places: List<Path> = ["./{name}", "logs/{name}", "backup/{name}"]
    for place in places {
      as_logger(() => match existing {
        :nothing => {}
        :file => io.save(place, mult_log)
        :link_to_nothing => file_details.make_symlink("later", place)
      })
    }

    expect_refusal(
      "logs run.adi mult.adi {once} {option} {folder}{name}",
      "{option} can't be an .adi or .adif file",
    )
  })
}

test "an output that's one of the LOGs is refused as that, whatever its ending" with scenarios {
  (option, name) = (each("--report", "--log"), each("mult.adi", "new.ADIF", "spare.txt"))
  at_station(() => {
    expect_refusal(
      "logs run.adi {name} {option} logs/{name} --once",
      "{option} can't be one of the LOGs",
    )
  })
}

test "only the end of an output's own name makes it like a log" with scenarios {
  report = each("run.adi.txt", "run.adifx", "radi", "old.adi/report")
  at_station(() => {
    write_file("old.adi/notes", "")
    expect run_command("logs run.adi mult.adi --report {report} --once") == CommandResult {}
    expect read_file(report)?.contains("\n1 early band change, 1 duplicate\n") == true
  })
}

test "FILE is refused if it's named like a log, or without --once" with scenarios {
  at_station(() => {
    write_file("logs/spare.ADI", mult_log)
    expect_refusal(
      "logs run.adi {to_entry} {each("logs/spare.ADI", "new.adif", "logs/run.adi/a.adi")}",
      "--cabrillo can't be an .adi or .adif file",
    )
    expect_refusal("logs run.adi --cabrillo entry.log --call W1AW", "--cabrillo needs --once")
  })
}

test "an output that can't be written is found at the start" with scenarios {
  at_station(() => {
    failure = run_command("logs run.adi {each("--log", "--report")} nowhere/file")
    expect failure.exit_code == 1 and failure.stderr.contains("nowhere/file")
  })
}

test "of two mistakes in the paths, the same one is always reported" with scenarios {
  set_time_limit(120s)
  logs = "logs run.adi a.txt b.txt link.adi --once"
  entry = "--call W1AW --cabrillo"
  to_missing = "--report and --log can't be links to a missing file"
  new_files = "--report and --log can't be new files in FOLDER while a LOG links to a missing file"
  cases: List<(Text, Text)> = [
    // The entry's come first.
    ("--report logs/run.adi {entry} out --log out", "--cabrillo and --log have to differ"),
    ("--report out {entry} out --log out", "--cabrillo and --report have to differ"),
    ("--report dangling {entry} dangling", "--cabrillo can't be a link to a missing file"),
    ("--report logs/a.txt {entry} logs/a.txt", "--cabrillo and --report have to differ"),
    ("--report new.adi {entry} logs/b.txt", "--cabrillo can't be one of the LOGs"),

    // The report and the journal go through each check together.
    ("--report new.adi --log logs/run.adi", "--report can't be an .adi or .adif file"),
    ("--report dangling --log new.adi", "--log can't be an .adi or .adif file"),
    ("--report logs/a.txt --log dangling", to_missing),
    ("--report dangling --log dangling", to_missing),
    ("--report out --log logs/../out", "--report and --log have to differ"),
    ("--report logs/a.txt --log logs/a.txt", "--report and --log have to differ"),

    // The LOGs are taken in turn.
    ("--report logs/b.txt --log logs/a.txt", "--log can't be one of the LOGs"),
    ("--report logs/new --log logs/b.txt", "--log can't be one of the LOGs"),
    ("--log logs/new", new_files),
    ("c.txt --report logs/c.txt", new_files),

    // Two LOGs that are one file come last.
    ("twin.adi --report logs/new", new_files),
  ]
  at_station(() => {
    as_logger(() => {
      file_details.make_symlink("nothing", "dangling")
      file_details.make_symlink("later", "logs/link.adi")
      file_details.make_hard_link("logs/run.adi", "logs/twin.adi")
    })

    for (more, message) in cases { expect_refusal("{logs} {more}", message) }
  })
}
