// A log that grows, is edited or goes missing while the server runs.
import server/scenarios { checkpoint, read_file_bytes, wait }
import ../band { Bounds }
import ../outline { Entry }
import ./helpers {
  append_and_wait, append_unsynced, ask, by_minute, expect_failure, finished, first_refinement,
  hourly, printed_csv, restart_with, rewrite_and_wait, run, with_server, with_session,
}
import ./samples { csv, four_rows, two_rows }

with scenarios

test "a row is served once its line is whole" {
  with_server(each("", "time,0,2", four_rows), by_minute, () => {
    rewrite_and_wait("{four_rows}1970-01-01T00:04:00Z,1,2")
    expect ask("ann", :open(240, 240, 1)).kind is :unfinished_period

    rewrite_and_wait("{four_rows}1970-01-01T00:04:00Z,1,25\r\n")
    expect outline.decode(ask("ann", :open(240, 240, 1)).body).entries
      == [Entry { depth: 250, band: :complete(Bounds { low: 25, high: 25 }) }]
  })
}

test "a session outlasts a power cut that comes before the logger's last row is synced" {
  with_server(four_rows, by_minute, () => {
    append_and_wait("1970-01-01T00:04:00Z,-99,99\n")
    expect run("open").exit_code == 0

    scenarios.power_loss()
    scenarios.start([])
    expect run("refine").exit_code == 0
    expect run("export").stdout.ends_with("00:04:00Z,-99,99\n")
  })
}

test "a row is still served if the log can't be synced, and the server says so" {
  with_server(four_rows, by_minute, () => {
    since = checkpoint()
    append_unsynced("1970-01-01T00:04:00Z,-99,99\n")
    scenarios.set_disk_fault(:error)
    wait(2s)
    expect ask("ann", :open(0, 240, 0)).kind is :outline
    expect since.was_logged("can't sync the log")
  })
}

test "a session outlasts a log that can't be read, but not one whose readings were changed" {
  with_server(four_rows, by_minute, () => {
    question = first_refinement("ann")
    expected = ask("ann", question)
    scenarios.remove_file("log.csv")
    wait(2s)
    expect ask("ann", question) == expected

    rewrite_and_wait("not a header\n")
    expect ask("ann", question) == expected

    rewrite_and_wait(four_rows.replace("-14", "-4"))
    expect ask("ann", question).kind is :record_changed

    rewrite_and_wait(four_rows)
    expect ask("ann", question) == expected
  })
}

test "a session is refused while the log is empty or partly copied, and goes on once it's whole" {
  with_session(csv(two_rows), hourly, () => {
    opened = read_file_bytes("s")
    rewrite_and_wait("")
    expect_failure("refine", "hasn't logged anything yet")
    expect read_file_bytes("s") == opened

    rewrite_and_wait(csv("time,0,100 / 00:00,1,5"))
    expect_failure("refine", "record has changed")
    expect read_file_bytes("s") == opened

    rewrite_and_wait(csv(two_rows))
    expect run("refine") == finished("4 stretches, all exact")
    expect run("export") == printed_csv(two_rows)
  })
}

test "an edit that leaves the last line in place is seen at the next restart, and not before" {
  with_server(four_rows, by_minute, () => {
    question = first_refinement("ann")
    expected = ask("ann", question)
    rewrite_and_wait(four_rows.replace("-14", "-15"))
    expect ask("ann", question) == expected

    scenarios.kill()
    scenarios.start([])
    expect ask("ann", question).kind is :record_changed
  })
}

test "a session is refused if it reaches a reading that was misread, and otherwise goes on" {
  // An earlier build took the padded cell to be missing.
  with_server(csv("time,0 / 00:00,1 / 01:00,2 / 02:00, / 03:00,4"), hourly, () => {
    (through, exit_code) = each(("01:00", 0), ("02:00", 1), ("03:00", 1))
    expect run("open --through {through}").exit_code == 0

    restart_with(csv("time,0 / 00:00,1 / 01:00,2 / 02:00, 3 / 03:00,4"))
    expect run("refine").exit_code == exit_code
  })
}
