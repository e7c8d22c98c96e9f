// The whole program, compared with the plain model over random contests.
import io
import tasks
import server/scenarios { CommandResult, read_file, run_command, start_command, wait, write_file }
import ../contest { Change, Contest, Told, options_for }
import ../rules/model { Logged, Period, Seat }
import ./helpers {
  as_logger, flag_history, journal_lines, on_machine, report_body, rewrite_slowly, to_entry,
}

// The journal and the report.

// How a log is saved, and how long the outputs may then take to follow.
table Way        | delay: Duration {
  by_rename      | 2500ms
  in_place       | 2500ms
  slowly         | 2500ms
  after_a_backup | 2500ms
  unreported     | 12500ms
}

fn save_by(way: Way, name: Str, contents: Str) {
  before = read_file("logs/{name}") else panic("the log is there")
  match way {
    :by_rename => as_logger(() => io.save("logs/{name}", contents))
    :in_place => rewrite_slowly(name, contents, 0, 0s)
    :slowly => rewrite_slowly(name, contents, min(before.size, contents.size) / 2, 5s)
    :after_a_backup => as_logger(() => {
      io.rename("logs/{name}", "logs/copy of {name}")
      _ = tasks.sleep(3s)
      io.save("logs/{name}", contents)
    })
    :unreported => write_file("logs/{name}", contents)
  }
}

fn during(contest: Contest, scene: fn()) {
  on_machine(() => {
    for seat in Seat.all { write_file("logs/{seat.log_name}", contest.adif(seat)) }
    watcher =
      start_command("logs run.adi mult.adi spare.adi --fast mult.adi=5m --slow spare.adi=5m")
    wait(1s)
    scene()

    // Stopping reads every log afresh, and mustn't find anything that the watch had missed.
    (history, interim) = (flag_history(), report_body())
    wait(10s)  // A log that lost contacts any later would hold it up.
    watcher.signal(:int)
    expect watcher.wait_for_exit(1s) == 0
    expect flag_history() == history and report_body() == interim
  })
}

fn expect_outputs_for(contest: Contest) {
  Told.by(journal_lines()).expect_listed(contest.problems(), report_body())
  expect not report_body().contains("Warning")
}

fn flag_line_count() -> Int { journal_lines().count(line => line.contains(": flag ")) }

type Opening = List<Logged> where 4 <= it.size <= 12
type Saves = List<(Change, Way)> where 1 <= it.size <= 10

test "the outputs follow any series of saves" (opening: Opening, saves: Saves) with scenarios {
  set_time_limit(120s)
  during(Contest.new(opening), () => {
    var contest = Contest.new(opening)
    expect_outputs_for(contest)
    for (change, way) in saves {
      (before, lines_before) = (contest.problems(), flag_line_count())
      contest.apply(change)
      save_by(way, change.seat().log_name, contest.adif(change.seat()))
      wait(way.delay)
      expect_outputs_for(contest)

      // No other flag came or went meanwhile.
      after = contest.problems()
      expect flag_line_count() - lines_before
        == before.difference(after).size + after.difference(before).size
    }
  })
}

// Flags may come and go while some saves have settled and others haven't, but none is raised twice.
test "the outputs follow saves that overlap" (opening: Opening, saves: Saves) with scenarios {
  set_time_limit(120s)
  during(Contest.new(opening), () => {
    var contest = Contest.new(opening), versions = List<(Seat, Way, Text)>()
    for (change, way) in saves {
      contest.apply(change)
      versions.push((change.seat(), way, contest.adif(change.seat())))
    }

    _ = tasks.map(Seat.all, seat => {
      for (saver, way, contents) in versions {
        if saver == seat { save_by(way, seat.log_name, contents) }
        _ = tasks.sleep(700ms)
      }
    })

    wait(Way.unreported.delay)
    expect_outputs_for(contest)
  })
}

// The entry.

fn expect_rows(table: Str, rows: [Text]) {
  expect table.lines().last_items(rows.size).map(row => row.words().list().join(" ")) == rows
  expect table.lines().size == if rows.is_empty() { 0 } else { rows.size + 1 }
}

fn expect_entry_of_model(all: [Logged], period: Period) {
  contest = Contest.new(all)
  (lines, struck, outside) = contest.entry(period)
  on_machine(() => {
    for seat in Seat.all {
      write_file("logs/{seat.log_name}", contest.numbered_adif(seat))
    }

    check = "logs run.adi mult.adi spare.adi --fast mult.adi=5m --slow spare.adi=5m"
    expect run_command("{check} --once") == CommandResult {}
    flags = report_body()

    hours = options_for(period)
    expect run_command("{check} {to_entry} entry.log --sent STX --received TIME_ON,BAND{hours}")
      == CommandResult {}
    expect read_file("entry.log")
      == "START-OF-LOG: 3.0\nCALLSIGN: W1AW\n{lines.join("\n")}\nEND-OF-LOG:\n"
    expect Seat.all.all(seat => read_file("logs/{seat.log_name}") == contest.numbered_adif(seat))

    report = report_body()
    tables = report.strip_prefix("{flags}\nStruck from the entry: {struck.size}\n")
      else panic("the flags have changed, or the count is wrong")
    (struck_table, outside_table) = tables.cut_text("\nOutside the contest: {outside.size}\n")
    expect_rows(struck_table, struck)
    expect (outside_table is none) == hours.is_empty()
    if outside_table is some(table) { expect_rows(table, outside) }
  })
}

type Weekend = List<Logged> where 4 <= it.size <= 30

test "the entry and the struck rows are a plain model's" (all: Weekend) with scenarios {
  set_time_limit(120s)
  expect_entry_of_model(all, Period {})
}

test "with any hours, the entry and the report are a plain model's" (all: Weekend, drawn: Period)
    with scenarios {
  set_time_limit(120s)

  // An end before the start is refused, so such a pair is given the other way round.
  is_backward = drawn is Period { start: some(start), end: some(end) } and end < start
  expect_entry_of_model(
    all,
    if is_backward { Period { start: drawn.end, end: drawn.start } } else { drawn },
  )
}
