// Refining, showing and exporting with depths, windows, tolerances and thresholds.
import server/scenarios { CommandResult, read_file_bytes }
import ../wire
import ./helpers {
  by_minute, finished, first_refinement, hourly, printed, printed_csv, restart_with, run,
  start_over_link, to_caller, with_session,
}
import ./samples {
  Contact, Contacts, Row, cells, csv, expect_true_bounds, four_rows, hour, sixty_four_depths, storm,
}

with scenarios

// ## Refining

test "what one focus learned serves the others, even after a restart" {
  with_session(csv(storm), hourly, () => {
    expect run("refine --from 04:00 --through 05:00")
      == finished("7 stretches, 4 not exact, widest bounds 23 apart")

    restart_with(csv("{storm} / 08:00,1,1"))
    expect run("refine --tolerance 2")
      == finished("10 stretches, 2 not exact, widest bounds 3 apart")
    expect run("refine") == finished("14 stretches, all exact")
    expect run("export") == printed_csv(storm)
  })
}

test "one plain refine takes as many splits" {
  with_session(csv(storm), hourly, () => {
    expect run("refine") == finished("14 stretches, all exact")
  })
}

test "a 64th depth is refused without the buoy, and a plain refine still finishes" {
  with_session(sixty_four_depths(), hourly, () => {
    for depth in 0..63 { expect run("refine --depth {depth}").exit_code == 0 }
    before = read_file_bytes("s")

    caller = start_over_link("refine --depth 63")
    expect to_caller([]).is_empty()
    expect caller.wait_for_exit(1s) == 1 and caller.stderr().contains("too many focuses")
    expect read_file_bytes("s") == before

    expect run("refine") == finished("128 stretches, all exact")
    expect run("export") == CommandResult { stdout: sixty_four_depths() }
  })
}

test "a gap is wanted whatever the tolerance" {
  with_session(csv(storm), hourly, () => {
    summary = "2 stretches, 2 not exact, widest bounds 100 apart"
    for (tolerance, count) in [(2, 2), (49, 2), (50, 1), (2_147_483_647, 1)] {
      expect run("refine --tolerance {tolerance} --replies 0")
        == printed("{summary}\nstill wanted: {count}")
    }
  })
}

test "a tolerance of 0, or a window with the whole period, isn't sent" {
  with_session(four_rows, by_minute, () => {
    options = each(
      "--tolerance 0",
      "--from 1970-01-01T00:00:00Z --through 1970-01-01T00:03:00Z",
      "--through 9999-01-01T00:00:00Z",
    )
    _ = start_over_link("refine {options}")
    expect wire.decode_request(to_caller([]))?.payload == first_refinement("ann").encode()
  })
}

test "a bad window, depth or tolerance is refused without the buoy, and changes nothing" {
  with_session(csv(storm), hourly, () => {
    opened = read_file_bytes("s")
    scenarios.kill()
    refusals: List<(Str, Int, Str)> = [
      ("--from 04:10 --through 04:50", 1, "no slots"),
      ("--from 05:00 --through 04:00", 1, "no slots"),
      ("--from 08:00", 1, "no slots"),
      ("--through 2026-05-31T23:59:59Z", 1, "no slots"),
      ("--depth 50", 1, "no depth 50"),
      ("--from 1969-01-01T00:00:00Z --depth 50", 2, "a time has to be"),
      ("--through 2026-06-01T04:00:00.5Z", 2, "a time has to be"),
      ("--from noon", 2, "--from"),
      ("--tolerance -1", 2, "--tolerance"),
      ("--tolerance 2147483648", 2, "--tolerance"),
      ("--tolerance 1.5", 2, "--tolerance"),
    ]
    command = each("refine", "show", "export")
    for (options, code, message) in refusals {
      result = run("{command} {options}")
      expect result.exit_code == code and result.stderr.contains(message) and result.stdout == ""
    }

    expect read_file_bytes("s") == opened
  })
}

// ## Showing

// What `show` prints, given its lines after the header.
fn shown(lines: [Str]) -> CommandResult {
  printed_csv("depth,from,through,low,high,coverage / {lines.join(" / ")}")
}

test "show prints the whole of each stretch at its depth that has a slot in its window" {
  with_session(csv(storm), hourly, () => {
    expect run("refine --from 04:00 --through 05:00").exit_code == 0
    expect run("show --depth 0 --from 03:00 --through 04:00")
      == shown(["0,00:00,03:00,-10,-7,all", "0,04:00,04:00,40,40,all"])
    expect run("show --from 05:01") == shown(["0,06:00,07:00,-3,20,all", "100,06:00,07:00,6,7,all"])
  })
}

test "with a threshold, a tolerance wants only wide crossings, and no gaps" {
  with_session(csv(storm), hourly, () => {
    early: List<Str> = ["0,00:00,03:00,-10,-7,all", "0,04:00,05:00,40,90,all"]
    expect run("refine --depth 0 --threshold 0 --tolerance 12").exit_code == 0
    expect run("show --depth 0") == shown(early + ["0,06:00,07:00,-3,20,all"])

    expect run("refine --depth 0 --threshold 0 --tolerance 11").exit_code == 0
    expect run("show --depth 0")
      == shown(early + ["0,06:00,06:00,20,20,all", "0,07:00,07:00,-3,-3,all"])

    scenarios.kill()
    expect run("refine --depth 100 --threshold 6 --tolerance 1")
      == finished("5 stretches, 3 not exact, widest bounds 50 apart")
  })
}

// ## Exporting

fn expect_no_export(options: Str) {
  result = run("export {options}")
  expect result.exit_code == 1 and result.stdout == "" and result.stderr.contains("known yet")
}

test "a window is exported exactly, before the rest is known" {
  with_session(csv(storm), hourly, () => {
    expect run("refine --from 04:00 --through 05:00").exit_code == 0
    expect run("export --from 03:30 --through 05:30")
      == printed_csv("time,0,100 / 04:00,40,6 / 05:00,90,6")
    expect_no_export("--from 04:00 --through 06:00")
    expect_no_export("")
  })
}

test "a tolerance exports midpoints, rounded down, with no need of the buoy" {
  with_session(csv(storm), hourly, () => {
    expect run("refine --tolerance 2")
      == finished("9 stretches, 2 not exact, widest bounds 3 apart")
    refined = read_file_bytes("s")
    scenarios.kill()

    expect run("export --tolerance 2") == printed_csv(
      "time,0,100 / 00:00,-9,5 / 01:00,-9,5 / 02:00,-9, / 03:00,-9,5 / 04:00,40,6 / 05:00,90,6"
        + " / 06:00,20,6 / 07:00,-3,6"
    )
    expect_no_export("--tolerance 1")
    expect run("export --tolerance 1 --depth 100") == printed_csv(
      "time,100 / 00:00,5 / 01:00,5 / 02:00, / 03:00,5 / 04:00,6 / 05:00,6 / 06:00,6 / 07:00,6"
    )
    expect run("export --depth 0 --from 06:00 --through 23:00")
      == printed_csv("time,0 / 06:00,20 / 07:00,-3")
    expect read_file_bytes("s") == refined
  })
}

test "the largest tolerance covers all but the widest bounds" {
  log = "time,0,100 / 00:00,-2147483648,-2147483648 / 01:00,2147483646,2147483647"
  with_session(csv(log), hourly, () => {
    expect run("export --tolerance 2147483647 --depth 0")
      == printed_csv("time,0 / 00:00,-1 / 01:00,-1")
    expect_no_export("--tolerance 2147483647 --depth 100")
  })
}

fn Contact.slots(self, count: Int) -> List<Int> {
  List
    .filled_by(count, slot => slot)
    .filter(slot => (@from else 0) <= 2 * slot <= (@through else (2 * count)))
}

fn Contact.expect_close(self, exported: Str, rows: [Row]) {
  columns: List<Int> = if @column is some(column) { [column] } else { [0, 1] }
  lines = exported.lines()
  slots = @slots(rows.size)
  expect lines[0] == "time,{columns.map(column => ["-5", "20"][column]).join(",")}"
  expect lines.size == 1 + slots.size
  for row, slot in slots {
    fields = lines[1 + row].split(',').list()
    expect fields[0] == hour(slot) and fields.size == 1 + columns.size
    for at, column in columns {
      if rows[slot][column] is some(reading) {
        expect fields[1 + at].to_int() is some(number)
          and (number - reading).abs() <= (@tolerance else 0)
      } else {
        expect fields[1 + at] == ""
      }
    }
  }
}

type Rows = List<Row> where 1 <= it.size <= 32

test "after any focuses, export succeeds just if nothing is wanted, and is close to the log" (
  rows: Rows,
  contacts: Contacts,
) {
  written = List.filled_by(rows.size, slot => "{hour(slot)},{cells(rows[slot])}\n")
  with_session("time,-5,20\n{written.join("")}", hourly, () => {
    for contact in contacts {
      contact.before.happen()
      limit = if contact.is_cut_short { "--allowance 48 --replies 1" } else { "" }
      refined = run("refine {contact.options()} {limit}")
      exported = run("export {contact.options()}")
      expect refined.exit_code == Int(contact.slots(rows.size).is_empty())
      if refined.stdout.ends_with("\nstill wanted: 0\n") {
        expect exported.exit_code == 0
        contact.expect_close(exported.stdout, rows)
      } else {
        expect exported.exit_code == 1 and exported.stdout == ""
      }
    }

    expect_true_bounds(run("show").stdout, rows, 0)
  })
}
