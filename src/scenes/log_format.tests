// What the server makes of a log's headers, cells and dates.
import server/scenarios { CommandResult, write_file }
import ../band { Bounds, Reading }
import ../outline { Entry }
import ../record
import ../wire { Question }
import ./helpers {
  append_and_wait, ask, by_minute, expect_failure, exported, finish_session, hourly, in_full,
  printed, printed_csv, rewrite_and_wait, run, with_server, without_server,
}
import ./samples {
  Few, Row, cell_text, cells, csv, example_log, expect_true_bounds, four_rows, hour,
}

with scenarios

// The numbers of the log's lines that the server has said something about.
fn logged_lines() -> List<Int> {
  scenarios.Checkpoint {}.log_lines().filter_map(message => {
    (before, after) = message.cut_text(" of the log")
    if after is none { none } else { try before.words().last()?.to_int() }
  })
}

// ## Headers

test "the server doesn't start without a log, or with a bad header" {
  without_server(() => {
    expect run("serve {by_minute}").exit_code == 1
    write_file("log.csv", each("0,250\n", "datetime,0,100\n", "3,4time,0,100\n"))
    expect run("serve {by_minute}").stderr.contains("the first line has to be")
  })
}

test "a log with no rows has no record" {
  with_server(each("", "time,0\n"), by_minute, () => {
    expect ask("ann", :open(0, 0, 0)).kind is :no_record
  })
}

test "a later header that reorders the depths governs the rows after it" {
  (early, late) = (csv("time,0,100 / 00:00,-20000,-1800"), csv("time,100,0 / 01:00,-1801,-20001"))
  is_read_at_once = each(true, false)
  with_server(if is_read_at_once { early + late } else { early }, hourly, () => {
    if not is_read_at_once { append_and_wait(late) }
    expect exported() == csv("time,0,100 / 00:00,-20000,-1800 / 01:00,-20001,-1801")
    expect logged_lines() == []
  })
}

test "a later header may add a depth, which is left out, or lack one, which is missing" {
  log = "time,0,100 / 00:00,1,2 / time,0,50,100 / 01:00,3,4,5 / 02:00,6,7 / time,100 / 03:00,8"
  with_server(csv(log), hourly, () => {
    expect exported() == csv("time,0,100 / 00:00,1,2 / 01:00,3,5 / 02:00,, / 03:00,,8")
    expect logged_lines() == [3, 5]
  })
}

test "a row that's held back keeps the header that it was written under" {
  with_server(csv("time,0,100 / 00:00,1,2 / 2026-06-04T00:00:00Z,3,4 / time,100,0"), hourly, () => {
    expect exported() == csv("time,0,100 / 00:00,1,2")

    append_and_wait("2026-06-04T01:00:00Z,6,5\n")
    export = exported()
    expect export.lines().size == 1 + 74
    expect export.ends_with("2026-06-04T00:00:00Z,3,4\n2026-06-04T01:00:00Z,5,6\n")
  })
}

test "a damaged later header is just a bad row" {
  damaged = each("time,100,O", "time,100,100", "tim,100,0", "time,100,", "time")
  with_server(csv("time,0,100 / 00:00,1,2 / {damaged} / 01:00,3,4"), hourly, () => {
    expect exported() == csv("time,0,100 / 00:00,1,2 / 01:00,3,4")
    expect logged_lines() == [3]
  })
}

test "a header that follows a cut row on its line governs the rows after it" {
  log = csv("time,0,100 / 00:00,1,2 / 01:00,3,4time,100,0 / 02:00,6,5")
  at_start = each(log.size, log.size - csv("time,100,0 / 02:00,6,5").size)
  with_server(log[..at_start], hourly, () => {
    append_and_wait(log[at_start..])
    expect exported() == csv("time,0,100 / 00:00,1,2 / 01:00,, / 02:00,5,6")
    expect logged_lines() == [3]
  })
}

test "such a header's depths aren't readings, and a word that ends in `time` isn't a header" {
  log = "time,0,100 / 00:00,1,2 / 01:00,3time,100 / 02:00,8 / uptime,3600 / 03:00,9"
  with_server(csv(log), hourly, () => {
    expect exported() == csv("time,0,100 / 00:00,1,2 / 01:00,, / 02:00,,8 / 03:00,,9")
    expect logged_lines() == [3, 5]
  })
}

// ## Rows and cells

test "a bad line doesn't hide the lines after it" {
  with_server("{four_rows}1970-01-01T00:04\n1970-01-01T00:05:00Z,1,1\n", by_minute, () => {
    expect ask("ann", :open(0, 300, 0)).body.starts_with([0, 6])
  })
}

test "a row that was passed over or left out comes back as a gap" {
  log = "{four_rows}1970-01-01T00:05:00Z,x,1,1\n1970-01-01T00:06:00Z,1,2\n"
  with_server(log, by_minute, () => {
    for command in ["open --from 1970-01-01T00:03:30Z", "refine"] {
      expect run(command).exit_code == 0
    }

    expect run("export") == printed("""
      time,0,250
      1970-01-01T00:04:00Z,,
      1970-01-01T00:05:00Z,,
      1970-01-01T00:06:00Z,1,2
      """)
  })
}

test "a cell that isn't a reading is missing, and the rest of its row is served" {
  log = "time,0,100 / 00:00,NAN,-1750 / 01:00,7,2147483648 / 02:00,1.5,-1752 / 03:00,9 / 04:00,1,2"
  with_server(csv(log), hourly, () => {
    expect exported()
      == csv("time,0,100 / 00:00,,-1750 / 01:00,7, / 02:00,,-1752 / 03:00,, / 04:00,1,2")
    expect logged_lines() == [2, 3, 4, 5]
  })
}

const bom = "\u{feff}"

test "spaces around a cell, and a byte order mark that begins a line, hide nothing" {
  log = "{bom}time, 0, 100 / 00:00,    1,-1750 / 01:00 ,3 ,      / {bom}time, 100, 0 / 02:00,6,5"
  with_server(csv(log) + bom + csv("03:00,1 2, -7"), hourly, () => {
    expect exported() == csv("time,0,100 / 00:00,1,-1750 / 01:00,3, / 02:00,5,6 / 03:00,-7,")
    expect logged_lines() == [6]
  })
}

// ## Dates

test "a time may have any offset from UTC, in a log or an option" {
  log = "time,0 / 2026-06-01T02:00:00+02:00,1 / 2026-05-31T20:00:00-05:00,2 / 02:00,3"
  with_server(csv(log), hourly, () => {
    expect exported() == csv("time,0 / 00:00,1 / 01:00,2 / 02:00,3")
    expect logged_lines() == []
    expect run("export --from 2026-06-01T03:00:00+02:00")
      == printed_csv("time,0 / 01:00,2 / 02:00,3")
  })
}

test "a leap second takes the next second's slot" {
  log = "time,0 / 2016-12-31T23:59:59Z,2 / 2016-12-31T23:59:60Z,3 / 2017-01-01T00:00:00Z,4"
  with_server(csv(log), "--interval 1", () => {
    expect exported() == csv("time,0 / 2016-12-31T23:59:59Z,2 / 2017-01-01T00:00:00Z,3")
    expect logged_lines() == [4]
  })
}

test "a row that's wrongly dated next year doesn't hide the rows after it" {
  later = "1970-01-01T00:05:00Z,1,2\n1970-01-01T00:06:00Z,3,4\n"
  with_server("{four_rows}1971-01-01T00:04:00Z,9,9\n{later}", by_minute, () => {
    period = "--from 1970-01-01T00:05:00Z --through 1970-01-01T00:06:00Z"
    for command in ["open {period}", "refine"] { expect run(command).exit_code == 0 }

    expect run("export") == CommandResult { stdout: "time,0,250\n{later}" }
  })
}

test "a row after more than 48 empty slots is served once a later row follows it" {
  with_server("{four_rows}1970-01-01T00:52:00Z,1,1\n1970-01-01T01:42:00Z,2,2\n", by_minute, () => {
    expect ask("ann", :open(52 * 60, 52 * 60, 0)).kind is :outline
    leap = Question.open(102 * 60, 102 * 60, 1)
    for line in ["", "torn\n", "1970-01-01T00:00:00Z,3,3\n", "1970-01-01T01:42:00Z,4,4\n"] {
      append_and_wait(line)
      expect ask("ann", leap).kind is :unfinished_period
    }

    append_and_wait("1970-01-01T01:43:00Z,5,5\n")
    expect outline.decode(ask("ann", leap).body).entries
      == [Entry { depth: 250, band: :complete(Bounds { low: 2, high: 2 }) }]
  })
}

test "without --start, the first row is trusted" {
  misdated = csv("time,0 / 2000-01-01T00:00:07Z,9 / 2000-01-01T01:00:07Z,9")
  with_server(misdated + csv("01:00,1 / 02:00,2"), hourly, () => { expect exported() == misdated })
}

test "with --start, first rows that are dated long ago hide nothing" {
  log = csv("time,0 / 2000-01-01T00:00:07Z,9 / 2000-01-01T01:00:07Z,9 / 01:00,1 / 02:00,2")
  with_server(log, "{hourly} --start 00:00", () => {
    expect exported() == csv("time,0 / 00:00, / 01:00,1 / 02:00,2")
    expect logged_lines() == [2, 3]
  })
}

test "with --start, a first row that's dated next year is held back, and then left out" {
  with_server(csv("time,0 / 2027-06-01T00:00:00Z,9"), "{hourly} --start 00:00", () => {
    expect_failure("open", "the buoy hasn't logged anything yet")

    append_and_wait(csv("01:00,1 / 02:00,2"))
    expect exported() == csv("time,0 / 00:00, / 01:00,1 / 02:00,2")
    expect logged_lines() == [2]
  })
}

test "with --start, a first row is served at once unless it passes over more than 48 slots" {
  delay = each(0, 1, 48, 49)
  with_server("time,0\n{hour(delay)},1\n", "{hourly} --start 00:00", () => {
    expect ask("ann", :open(0, record.last_time, 0)).kind
      == if delay <= 48 { :unfinished_period } else { :no_record }
  })
}

test "a --start that no row could have is a bad option" {
  without_server(() => {
    write_file("log.csv", four_rows)
    start = each(
      "noon",
      "2026-06-01",
      "2026-06-01T00:00:00",
      "2026-06-01T00:00:00.5Z",
      "1969-12-31T23:59:59Z",
      "9999-12-31T23:59:59-01:00",
    )
    expect run("serve {by_minute} --start {start}").exit_code == 2
  })
}

test "a session goes on after a restart with --start at the first row's time" {
  with_server(example_log, hourly, () => {
    for command in ["open", "refine --allowance 64 --replies 2"] {
      expect run(command).stdout.contains("not exact")
    }

    scenarios.start(in_full("serve {hourly} --start 00:00").words().map(word => "{word}"))
    expect finish_session() == example_log
  })
}

// ## Generated logs

type Line = good(Row) | skipped | torn(Row) | off_interval(Row) | dated_earlier(Row)
type Lines = List<Line> where it.size <= 40

fn Line.written(self, slot: Int) -> Text {
  match self {
    :good(row) => "{hour(slot)},{cells(row)}\n"
    :skipped => ""
    :torn(row) => "{hour(slot)},{row[0] else 0}\n"
    :off_interval(row) => "{hour(slot, 1)},{cells(row)}\n"
    :dated_earlier(row) => "{hour(0)},{cells(row)}\n"
  }
}

test "whatever the logger wrote, show's bounds are true, and export has the period's good rows" (
  first: Row,
  middle: Lines,
  last: Row,
  left_off_start: Few,
  left_off_end: Few,
) {
  lines = [Line.good(first)] + middle + [Line.good(last)]
  log = "time,-5,20\n" + List.filled_by(lines.size, slot => lines[slot].written(slot)).join("")
  from = min(left_off_start, lines.size - 1)
  through = max(lines.size - 1 - left_off_end, from)
  rows = lines[..through + 1].map(line => if line is :good(row) { row } else { [none, none] })

  with_server(log, hourly, () => {
    steps = [
      "open --from {hour(from)} --through {hour(through)}",
      "refine --allowance 48 --replies 1",
      "refine",
    ]
    for command in steps {
      expect run(command).exit_code == 0
      expect_true_bounds(run("show").stdout, rows, from)
    }

    var expected = "time,-5,20\n"
    for slot in from..=through { expected.add("{hour(slot)},{cells(rows[slot])}\n") }
    expect run("export") == CommandResult { stdout: expected }
  })
}

// A logger with four sensors, each named for its depth. Its header lists those that are wired up.
type Sensor = Int where 0 <= it <= 3
type Wiring = List<Sensor> where 1 <= it.size <= 6
type Sample = [Output; 4]
type Acts = List<Act> where it.size <= 12

type Act =
  | measure(Sample)
  | rewire(Wiring)
  | long_outage
  | power_cut(Sample, Size, Wiring)
  | restyle(Style)

// How the logger lays out each line. Its cells take these blanks in turn, before and after.
type Style { has_bom: Bool = false, blanks: [Few; 5] = [0; 5] }

fn Style.line(self, cells: [Text]) -> Text {
  padded = List.filled_by(cells.size, at => "{@blank(2 * at)}{cells[at]}{@blank(2 * at + 1)}")
  "{if @has_bom { bom } else { "" }}{padded.join(",")}\n"
}

fn Style.blank(self, at: Size) -> Text { ["", " ", "\t", "  \t "][@blanks[at % @blanks.size]] }

type Output = value(Reading) | silent | dead(Junk)

table Junk     | text: Str {
  not_a_number | "NAN"
  fraction     | "1.5"
  too_high     | "2147483648"
  too_low      | "-2147483649"
  too_long     | "99999999999999999999"
  just_a_sign  | "-"
  with_a_unit  | "7°C"
  two_numbers  | "1 2"
  loose_sign   | "- 1"
}

// `truth` has what each wired sensor measured in each slot.
type Logger { wired: List<Sensor> = [], truth: List<[Reading?; 4]> = [], style: Style = Style {} }

// Returns what it adds to the log.
fn Logger.act(edit self, act: Act) -> Text {
  match act {
    :measure(sample) => {
      var line: List<Text> = [hour(@truth.size)], measured: [Reading?; 4] = [none; 4]
      for sensor in @wired {
        line.push(match sample[sensor] {
          :value(reading) => "{reading}"
          :silent => ""
          :dead(junk) => "{junk.text}"
        })

        if sample[sensor] is :value(reading) { measured[sensor] = reading }
      }

      @truth.push(measured)
      @style.line(line)
    }
    :rewire(wiring) => {
      @wired = Set.of(wiring).keys()
      @style.line(["time"] + @wired.map(sensor => "{sensor}"))
    }
    :restyle(style) => {
      @style = style
      ""
    }
    :long_outage => {
      @truth.grow_by(49, [none; 4])
      ""
    }
    :power_cut(sample, lost, wiring) => {
      // The row loses its newline and perhaps more, and the logger begins again with its header.
      row = @act(:measure(sample))
      @truth[@truth.size - 1] = [none; 4]
      "{row.first_bytes(row.size - 1 - lost % row.size)}{@act(:rewire(wiring))}"
    }
  }
}

fn Logger.true_export(self, sensors: [Sensor]) -> Text {
  var export = "time,{sensors.map(sensor => "{sensor}").join(",")}\n"
  for slot, measured in @truth {
    export.add("{hour(slot)},{sensors.map(sensor => cell_text(measured[sensor])).join(",")}\n")
  }

  export
}

test "each depth has just what its own sensor measured, as the log grows and after a restart" (
  first_wiring: Wiring,
  style: Style,
  sample: Sample,
  acts: Acts,
) {
  var logger = Logger { style }
  header = logger.act(:rewire(first_wiring))
  sensors = logger.wired

  // The last two rows leave none held back.
  row = Act.measure(sample)
  with_server(header, hourly, () => {
    for act in [row] + acts + [row, row] { append_and_wait(logger.act(act)) }
    expect exported() == logger.true_export(sensors)

    scenarios.start([])
    expect exported() == logger.true_export(sensors)
  })
}

// A row that a logger writes before its clock is right.
type Misdated = early(Hours) | off_interval(Hours) | far_ahead | over_the_quota
type Hours = Int where 1 <= it <= 100_000
type FalseStarts = List<Misdated> where it.size <= 5
type Delay = Int where 0 <= it <= 100

test "with --start, no misdated first rows hide a good one, however the log is read" (
  false_starts: FalseStarts,
  delay: Delay,
  sample: Sample,
  acts: Acts,
) {
  var logger = Logger { truth: List.filled(delay, [none; 4]) }
  header = logger.act(:rewire([0, 1]))
  row = Act.measure(sample)
  with_server(header, "{hourly} --start 00:00", () => {
    for at, misdated in false_starts {
      date = match misdated {
        :early(hours) => hour(-hours)
        :off_interval(hours) => hour(hours, 7)
        :far_ahead => hour(10_000 - at)  // Two in rising order would be trusted.
        :over_the_quota => hour(record.max_readings / 2)
      }

      append_and_wait("{date},9,9\n")
      expect ask("ann", :open(0, record.last_time, 0)).kind is :no_record
    }

    var good_lines = ""
    for act in acts + [row, row] { good_lines.add(logger.act(act)) }
    append_and_wait(good_lines)
    expect exported() == logger.true_export([0, 1])

    scenarios.start([])
    expect exported() == logger.true_export([0, 1])

    rewrite_and_wait("{header}rewritten\n{good_lines}")
    expect exported() == logger.true_export([0, 1])
  })
}
