fn header_of(line: Str) -> List<Depth>? { parse_header(line.bytes.split(',').list()) }

fn row_of(line: Str, depth_count: Size) -> Row {
  parse_row(line.bytes.split(',').list(), depth_count)
}

test "a header is `time` and then different depths" {
  expect header_of("time,-50,0,250") == [-50, 0, 250]
  expect header_of(each("", "time", "time,", "when,1", "time,1,1", "time,1.5")) is none
}

test "a row has a time, and a reading or an empty cell for each depth" {
  expect row_of("1970-01-01T00:01:00Z,-3,", 2) == Row { time: 60, readings: [-3, none] }
  expect row_of("1970-01-01T00:01:00Z,-2147483648,2147483647", 2).readings
    == [Reading.min_value(), Reading.max_value()]
  expect row_of("1970-01-01T00:01:00Z,-3", 2) fails :wrong_cell_count
  expect row_of(
    each("noon,1", "1969-12-31T00:00:00Z,1", "1970-01-01T00:00:00.5Z,1"),
    1,
  ) fails :bad_time
  expect row_of("1970-01-01T00:01:00Z,{each("1.5", "2147483648")}", 1) fails :bad_reading
}
