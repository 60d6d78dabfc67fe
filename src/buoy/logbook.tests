import ../model

fn header_of(line: Str) -> Header? { parse_header(cells_of(line)) }

fn row_of(line: Str, depth_count: Size) -> Row {
  depths = List.filled_by(depth_count, depth => Depth(depth))
  parse_row(cells_of(line), Layout(depths, depths))
}

test "a header is `time` and then different depths" {
  expect header_of("time,-50,0,250") == Header { named: [-50, 0, 250], is_whole_line: true }
  expect header_of(each("", "time", "time,", "when,1", "time,1,1", "time,1.5")) is none
}

test "anything but a lower-case letter may come before a header, except in the first line" {
  line = "{each("2026-06-01T", "noon,3", "noon,", ",", "NAN", "time,0,1", "up ")}time,5"
  expect header_of(line) == Header { named: [5], is_whole_line: false }
  expect header_of("{each("a", "z", "up", "noon,nan", "time")}time,5") is none

  var book = Logbook(Schedule { interval: 1 })
  expect book.add_line(line) fails BadHeader {}
}

test "a row has a time, and a reading or an empty cell for each depth" {
  expect row_of("1970-01-01T00:01:00Z,-3,", 2) == Row { time: 60, readings: [-3, none] }
  expect row_of("1970-01-01T00:01:00Z,-2147483648,2147483647", 2).readings
    == [Reading.min_value(), Reading.max_value()]
  expect row_of("1970-01-01T00:01:00Z,-3", 2) fails :wrong_cell_count
  expect row_of(
    each("noon,1", "1969-12-31T00:00:00Z,1", "1970-01-01T00:00:00.5Z,1"),
    1,
  ) fails :bad_time
  expect row_of("1970-01-01T00:01:00Z,{each("1.5", "2147483648")}", 1)
    == Row { time: 60, readings: [none], has_bad_cell: true }
}

test "a cell with just spaces and tabs is empty, and not bad" {
  expect row_of(" 1970-01-01T00:01:00Z\t, \t ,\t-3 , \r", 3)
    == Row { time: 60, readings: [none, -3, none] }
}

// What comes between one good row and the next, in a log that has a slot each second.
type Between = nothing | outage(Slots) | clock_reset | dated_far_ahead(Slots)
type Slots = Int where 1 <= it <= 200
type History = List<Between> where it.size <= 20

fn Logbook.write(edit self, at: Time, reading: Int) {
  @add_line("{record.time_text(at)},{reading}".bytes)
}

test "whatever outages and lone misdated rows a log has, the record has just its good rows" (
  history: History,
) {
  var book = Logbook(Schedule { interval: 1 }), expected: List<Reading?> = [0]
  book.add_line("time,0")
  book.write(0, 0)
  for between in history + [:nothing] {
    match between {
      :nothing => {}
      :outage(slots) => expected.extend(List<Reading?>.filled(slots, none))
      :clock_reset => book.write(0, -1)
      :dated_far_ahead(slots) => book.write(expected.size + 48 + slots, -1)
    }

    book.write(expected.size, expected.size)
    expected.push(Reading(expected.size))
  }

  known = book.snapshot() else panic("there are rows")
  expect known.value.size() == expected.size
  period = known.value.pin(0, expected.size - 1)
  for slot, reading in expected {
    expect period.band(0, slot, slot + 1) == model.band_of([reading])
  }
}
