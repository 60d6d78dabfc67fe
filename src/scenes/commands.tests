// Whole sessions, from `open` to `export`, over a good link.
import server/scenarios { CommandResult, write_file }
import ./helpers {
  by_minute, expect_failure, finished, hourly, printed, printed_csv, rewrite_and_wait, run,
  with_server, with_session,
}
import ./samples { example_log, four_rows, log_of }

with scenarios

test "README.md's example prints what it shows" {
  with_server(example_log, hourly, () => {
    expect run("open") == printed("3 stretches, 3 not exact, widest bounds 3121 apart")
    expect run("refine") == finished("351 stretches, all exact")
    expect run("export --through 02:00") == printed_csv(
      "time,0,100,500 / 00:00,-1894,-1750,-1753 / 01:00,-1838,-1769,-1751 / 02:00,-1778,-1773,-1750"
    )
  })
}

test "a session is opened, and refined by depth, by threshold and then in full" {
  with_server(four_rows, by_minute, () => {
    expect run("open") == printed("2 stretches, 2 not exact, widest bounds 19 apart")
    expect run("refine --depth 250") == finished("4 stretches, 1 not exact, widest bounds 19 apart")
    expect run("refine --threshold 0")
      == finished("5 stretches, 2 not exact, widest bounds 4 apart")
    expect run("refine") == finished("7 stretches, all exact")
  })
}

test "refine says how many stretches its focus still wants, in plain digits" {
  with_server(log_of(1_000, 2), by_minute, () => {
    expect run("open --allowance 1452").exit_code == 0
    for (focus, count) in [("", "1000"), ("--depth 50", "1"), ("--threshold 999", "0")] {
      expect run("refine --replies 0 {focus}").stdout.lines()[1..] == ["still wanted: {count}"]
    }
  })
}

test "a period ends where it was asked to, and not at the newest reading" {
  with_server(four_rows, by_minute, () => {
    for command in ["open --through 1970-01-01T00:01:00Z", "refine"] {
      expect run(command).exit_code == 0
    }

    expect run("export").stdout.lines() == four_rows.lines()[..3]
  })
}

test "a picture can be shown at any point, but not exported until it's exact" {
  with_session(four_rows, by_minute, () => {
    expect run("refine --depth 250").exit_code == 0

    expect run("show") == printed("""
      depth,from,through,low,high,coverage
      0,1970-01-01T00:00:00Z,1970-01-01T00:03:00Z,-14,5,all
      250,1970-01-01T00:00:00Z,1970-01-01T00:01:00Z,7,7,all
      250,1970-01-01T00:02:00Z,1970-01-01T00:02:00Z,,,none
      250,1970-01-01T00:03:00Z,1970-01-01T00:03:00Z,7,7,all
      """)
    expect_failure("export", "aren't all known yet")
  })
}

test "full refinement gives the log back" {
  log = log_of(3, 200)
  with_session(log, by_minute, () => {
    expect run("refine").exit_code == 0
    expect run("export") == CommandResult { stdout: log }
  })
}

test "an outline that needs several replies is put together" {
  with_server(log_of(40, 3), by_minute, () => {
    expect run("open --allowance 48").stdout.starts_with("40 stretches")
    expect run("refine").exit_code == 0
    expect run("export") == CommandResult { stdout: log_of(40, 3) }
  })
}

test "each refusal is explained" {
  with_server(four_rows, by_minute, () => {
    expect_failure("open --through 1970-01-01T00:04:00Z", "1970-01-01T00:03:00Z")
    expect_failure("open --from 1971-01-01T00:00:00Z", "nothing in that period")
    expect run("open --from 1969-01-01T00:00:00Z").exit_code == 2
    expect run("open --allowance 47").exit_code == 2

    expect run("open").exit_code == 0
    expect_failure("open", "exists")
    expect_failure("refine --depth 1", "no depth 1")
    rewrite_and_wait(log_of(2, 4))
    expect_failure("refine", "record has changed")
    write_file("s", "x")
    expect_failure("refine", "isn't a session")
  })
}
