// Links among the LOGs and the outputs.
import file_details
import io
import system
import server/scenarios { CommandResult, read_file, run_command, start_command, wait, write_file }
import ../logs/samples { contest_record }
import ../watch/log_folder
import ./helpers {
  all_files, append, as_logger, at_station, expect_entry, expect_refusal, flag_history, has_totals,
  mult_log, report_body, run_log, to_entry, while_watching,
}

// Two LOGs that are one file.

test "two LOGs that are one file are refused" with scenarios {
  is_hard = each(false, true)
  at_station(() => {
    as_logger(() => {
      io.remove("logs/mult.adi")
      if is_hard {
        file_details.make_hard_link("logs/run.adi", "logs/mult.adi")
      } else {
        file_details.make_symlink("run.adi", "logs/mult.adi")
      }
    })

    expect_refusal(
      "logs run.adi mult.adi {each("", "--once", "{to_entry} entry.log")}",
      "the LOGs run.adi and mult.adi are the same file",
    )
  })
}

// What's under a LOG's name. A link is to an earlier LOG or to one of two other files.
type Target = Int where 0 <= it <= 4
type Naming = own_file | soft_link(Target) | hard_link(Target)
type Namings = List<Naming> where 2 <= it.size <= 4

test "an entry has each file's contacts once, however the LOGs are linked" (namings: Namings)
    with scenarios {
  set_time_limit(120s)
  at_station(() => {
    // Each name, and the name of the file that it leads to.
    var files = Map<Text, Text>.of_pairs([("a.dat", "a.dat"), ("b.dat", "b.dat")])
    for name, _ in files { write_file("logs/{name}", contest_record("1200 K1A 20m")) }
    for i, naming in namings {
      name = "{i}.adi"
      (:soft_link(target) | :hard_link(target)) = naming else {
        write_file("logs/{name}", contest_record("1200 K1A 20m"))
        files[name] = name
        continue
      }

      other = files.keys()[target % files.size]
      as_logger(() => if naming is :soft_link(_) {
        file_details.make_symlink(system.any_path(other), "logs/{name}")
      } else {
        file_details.make_hard_link("logs/{files[other]}", "logs/{name}")
      })

      files[name] = files[other]
    }

    logs = files.keys()[2..]
    before = all_files()
    outcome = run_command("logs {logs.join(" ")} {to_entry} -")
    if Set.of(logs.map(log => files[log])).size == logs.size {
      expect outcome.exit_code == 0 and outcome.stdout.count("QSO: ") == logs.size
    } else {
      expect outcome.exit_code == 2 and outcome.stdout == "" and all_files() == before
      [one, another] = logs.filter(log => outcome.stderr.contains(log)) else panic("not two names")
      expect files[one] == files[another]
    }
  })
}

test "separate logs may have equal contents" with scenarios {
  at_station(() => {
    for name in ["run.adi", "mult.adi"] {
      write_file("logs/{name}", contest_record("1205 K1A 20m"))
    }

    expect_entry(
      "run.adi mult.adi --fast run.adi=1m --fast mult.adi=2m"
        + " --header 'CONTEST: CQ-WW-CW' --header 'CATEGORY-OPERATOR: MULTI-OP'",
      [
        "CONTEST: CQ-WW-CW",
        "CATEGORY-OPERATOR: MULTI-OP",
        "QSO: 14000 CW 2027-01-09 1203 W1AW 599 5 K1A 599 4 1",
        "QSO: 14000 CW 2027-01-09 1204 W1AW 599 5 K1A 599 4 0",
      ],
    )
    expect has_totals("0 early band changes, 1 duplicate\n")
      and not report_body().contains("Warning")
  })
}

// A LOG whose link leaves the folder.

test "a LOG whose link leaves the folder is named, and nothing is written" with scenarios {
  at_station(() => {
    as_logger(() => {
      io.rename("logs/run.adi", "real.dat")
      file_details.make_symlink("../real.dat", "logs/run.adi")
    })

    before = all_files()
    expect run_command("logs run.adi mult.adi {each("", "--once", "{to_entry} entry.log")}")
      == CommandResult { exit_code: 1, stderr: "bandwatch: run.adi: its link leaves the folder\n" }
    expect all_files() == before
  })
}

table Step   | name: Str {
  up         | ".."
  here       | "."
  folder     | "logs"
  subfolder  | "sub"
  file       | "run.adi"
  missing    | "gone"
  link_down  | "down"
  link_out   | "out"
  link_above | "above"
  itself     | "link.adi"
}

type Steps = List<Step> where 1 <= it.size <= 4

test "a link is said to leave the folder just when it can't be followed for that" (steps: Steps)
    with scenarios {
  set_time_limit(120s)
  at_station(() => {
    for file in ["logs/sub/sub/run.adi", "logs/sub/run.adi", "run.adi"] {
      write_file(file, run_log)
    }

    var is_denied = false
    as_logger(() => {
      file_details.make_symlink("sub/sub", "logs/down")
      file_details.make_symlink("../run.adi", "logs/out")
      file_details.make_symlink("..", "logs/sub/above")
      target = steps.map(step => step.name).join("/")
      file_details.make_symlink(system.any_path(target), "logs/link.adi")
      _ = io.stat(log_folder.log_path("logs", "link.adi")) catch e {
        is_denied = e.reason is :denied
      }
    })

    outcome = run_command("logs mult.adi link.adi --once")
    refusal = CommandResult {
      exit_code: 1,
      stderr: "bandwatch: link.adi: its link leaves the folder\n",
    }

    expect (outcome == refusal) == is_denied
  })
}

// An output that's joined to a log at startup.

test "an output can't reach a log through a link" with scenarios {
  at_station(() => {
    as_logger(() => file_details.make_symlink(each("run.adi", "new.adi"), "logs/link"))
    expect run_command("logs run.adi new.adi {each("--log", "--report")} logs/link").exit_code == 2
    expect read_file("logs/run.adi") == run_log and read_file("logs/new.adi") is none
  })
}

test "an output can't be another name for a log" with scenarios {
  set_time_limit(120s)
  at_station(() => {
    as_logger(() => file_details.make_hard_link("logs/{each("run.adi", "mult.adi")}", "twin"))
    refusal =
      run_command("logs run.adi mult.adi {each("--log", "--report", "--once --report")} twin")
    expect refusal.exit_code == 2 and refusal.stderr.contains("can't be one of the LOGs")
    expect read_file("logs/run.adi") == run_log and read_file("logs/mult.adi") == mult_log
  })
}

test "an output can't be where a log's link leads, even before that's there" with scenarios {
  set_time_limit(120s)
  at_station(() => {
    target: Path = each("run.adi", "later")
    as_logger(() => file_details.make_symlink(target, "logs/link.adi"))
    expect run_command(
      "logs link.adi {each("--log", "--report")} logs/{target.display()}"
    ).exit_code == 2
    expect read_file("logs/run.adi") == run_log and read_file("logs/later") is none
  })
}

test "a log's link needn't lead anywhere yet, if no output could become its file" with scenarios {
  at_station(() => {
    as_logger(() => file_details.make_symlink("later", "logs/link.adi"))
    write_file("logs/report", "")
    expect run_command("--once logs link.adi{each("", " --report logs/report")}").exit_code == 0
  })
}

test "FILE is refused wherever a report would be, and as another output" with scenarios {
  set_time_limit(120s)
  at_station(() => {
    write_file("logs/spare.txt", mult_log)
    write_file("report", "old")
    as_logger(() => {
      file_details.make_symlink("logs/run.adi", "link")
      file_details.make_hard_link("logs/run.adi", "twin")
      file_details.make_symlink("logs/new.txt", "dangling")
      file_details.make_symlink("later", "logs/link.adi")
      file_details.make_hard_link("report", "report-twin")
    })

    logs = "logs run.adi spare.txt new.txt link.adi {to_entry}"
    for file in ["logs/run.adi", "logs/../logs/spare.txt", "logs/new.txt", "link", "twin"] {
      expect_refusal(
        "{logs.replace(" link.adi", "")} {file}",
        "--cabrillo can't be one of the LOGs",
      )
    }

    expect_refusal("{logs} dangling", "--cabrillo can't be a link to a missing file")
    expect_refusal(
      "{logs} logs/later",
      "--cabrillo can't be a new file in FOLDER while a LOG links to a missing file",
    )
    for file in ["bandwatch-report.txt", "./out --report out", "report-twin --report report"] {
      expect_refusal("{logs} {file}", "--cabrillo and --report have to differ")
    }

    for file in ["bandwatch.log", "logs/../out --log out"] {
      expect_refusal("{logs} {file}", "--cabrillo and --log have to differ")
    }

    expect_refusal("{logs} entry.log --report link", "--report can't be one of the LOGs")
  })
}

// A link that's made during the contest.

// Reads a log as its program would. Unlike `read_file`, this follows a link.
fn read_log(name: Str) -> Text? {
  var contents: Text? = none
  as_logger(() => {
    contents = io.read_text("logs/{name}") catch io.Error { reason: :missing, .. } { return }
  })

  contents
}

test "a report that's made a link to a log during the contest isn't written" with scenarios {
  while_watching(watcher => {
    as_logger(() => {
      io.remove("bandwatch-report.txt")
      file_details.make_symlink("logs/run.adi", "bandwatch-report.txt")
    })

    append("mult.adi", "1230 G4XY 40m")
    wait(3s)
    expect read_file("logs/run.adi") == run_log
    expect watcher.stdout().contains("Warning: can't write \"bandwatch-report.txt\"")
    expect flag_history() == "1 raised, 2 raised, 3 raised"

    as_logger(() => io.remove("bandwatch-report.txt"))
    wait(3s)
    expect has_totals("1 early band change, 2 duplicates")
  })
}

test "an output that a log links to isn't created" with scenarios {
  option = each("--report", "--log")
  at_station(() => {
    as_logger(() => io.remove("logs/mult.adi"))
    watcher = start_command("logs run.adi mult.adi {option} logs/report.txt")
    wait(1s)
    as_logger(() => {
      io.remove("logs/report.txt")
      file_details.make_symlink("report.txt", "logs/mult.adi")
    })

    append("run.adi", "1206 W1AW 20m")
    wait(3s)
    expect read_log("mult.adi") is none and read_file("logs/report.txt") is none
    expect watcher.stdout()
      .contains("can't write \"logs/report.txt\": it may lead to one of the LOGs")
  })
}

test "a log's link to the report is noticed even if it goes through the folder above"
    with scenarios {
  while_watching(_ => {
    as_logger(() => {
      io.rename("logs/mult.adi", "bandwatch-report.txt")
      file_details.make_symlink("../bandwatch-report.txt", "logs/mult.adi")
    })

    append("run.adi", "1206 W1AW 20m")
    wait(3s)
    expect read_file("bandwatch-report.txt") == mult_log
  })
}

// The ways in which two names can come to mean one file.
type Join = link_to_log | link_to_future_log | hard_link | link_from_log | link_to_future_output

fn join(how: Join, output: Str) {
  path: Path = "logs/{output}"
  as_logger(() => {
    if how is not :link_from_log { io.remove(path) }
    match how {
      :link_to_log => file_details.make_symlink("run.adi", path)
      :link_to_future_log => file_details.make_symlink("spare.adi", path)
      :hard_link => file_details.make_hard_link("logs/run.adi", path)
      :link_from_log | :link_to_future_output => {
        target: Path = if output == "flags" { "flags" } else { "report" }
        file_details.make_symlink(target, "logs/spare.adi")
      }
    }
  })
}

test "no log changes, however an output is joined to one during the contest" with scenarios {
  set_time_limit(120s)
  (how, output) = (each(Join.all), each("flags", "report"))
  at_station(() => {
    watcher = start_command("logs run.adi mult.adi spare.adi --log logs/flags --report logs/report")
    wait(1s)
    join(how, output)
    spare_log = read_log("spare.adi")

    append("mult.adi", "1230 G4XY 40m")
    wait(3s)
    watcher.signal(:int)
    exit_code = watcher.wait_for_exit(20s)
    expect read_log("run.adi") == run_log and read_log("spare.adi") == spare_log
    expect exit_code == 1 and watcher.stderr().contains("logs/{output}")
  })
}

// How a link in logs/ may be spelled, and the folder that it then leads to.
table Route  | link: Path  | folder: Path {
  direct     | "."         | "logs"
  out_and_in | "../logs"   | "logs"
  above      | ".."        | "."
  beside     | "../backup" | "backup"
}

test "an output that a log links to is left alone, however the link is spelled" with scenarios {
  set_time_limit(120s)
  (route, option, has_contacts) = (each(Route.all), each("--log", "--report"), each(false, true))
  output: Path = "{route.folder}/out"
  at_station(() => {
    write_file("backup/notes", "")
    watcher = start_command("logs run.adi spare.adi {option} {output.display()}")
    wait(1s)
    as_logger(() => {
      io.remove(output)
      file_details.make_symlink("{route.link}/out", "logs/spare.adi")
      if has_contacts { io.save(output, mult_log) }
    })

    append("run.adi", "1206 W1AW 20m")
    wait(3s)
    watcher.signal(:int)
    expect watcher.wait_for_exit(20s) == 1 and watcher.stderr().contains("may lead to one of")
    expect read_file(output.display().trim_prefix("./"))
      == if has_contacts { mult_log } else { none }
  })
}

test "a log that can't be looked up doesn't hold up the outputs" with scenarios {
  target: Path = each("../outside", "mult.adi", "run.adi/below")
  while_watching(watcher => {
    write_file("outside", mult_log)
    as_logger(() => {
      io.remove("logs/mult.adi")
      file_details.make_symlink(target, "logs/mult.adi")
    })

    append("run.adi", "1206 W1AW 20m")
    wait(15s)
    expect has_totals("2 early band changes") and report_body().contains("Warning: mult.adi")
    watcher.signal(:int)
    expect watcher.wait_for_exit(1s) == 0
  })
}
