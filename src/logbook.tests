test "a header is `time` and then different depths" {
  expect parse_header("time,-50,0,250") == [-50, 0, 250]
  expect parse_header(each("", "time", "time,", "when,1", "time,1,1", "time,1.5")) is none
}

test "a row has a time, and a reading or an empty cell for each depth" {
  expect parse_row("1970-01-01T00:01:00Z,-3,", 2) == Row { time: 60, readings: [-3, none] }
  expect parse_row("1970-01-01T00:01:00Z,-3", 2) fails :wrong_cell_count
  expect parse_row(
    each("noon,1", "1969-12-31T00:00:00Z,1", "1970-01-01T00:00:00.5Z,1"),
    1,
  ) fails :bad_time
  expect parse_row("1970-01-01T00:01:00Z,{each("1.5", "2147483648")}", 1) fails :bad_reading
}
