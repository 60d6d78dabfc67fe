// Slots at 1000, 1010 and so on, up to 1040.
fn five_slots() -> Record {
  var record = Record([5], 10, 1000, [1])
  for i in 1..5 {
    record.add(1000 + 10 * i, [none]) catch _ { panic("the rows are in order") }
  }

  record
}

test "a period has the slots between its ends, including those on them" {
  record = five_slots()
  expect record.pin(1010, 1030).pin is Pin { start: 1010, length: 3, .. }
  expect record.pin(1001, 1039).pin is Pin { start: 1010, length: 3, .. }
  expect record.pin(0, 1049).pin is Pin { start: 1000, length: 5, .. }
}

test "a period with no slots, or with one that's still to come, can't be pinned" {
  record = five_slots()
  expect record.pin(0, 999) fails :empty
  expect record.pin(1011, 1019) fails :empty
  expect record.pin(1030, 1010) fails :empty
  expect record.pin(1000, 1050) fails :unfinished(1040)
}

test "a row has to be on the interval, after the last one and within the quota" {
  var record = five_slots()
  expect record.add(1055, [1]) fails :off_interval
  expect record.add(each(990, 1000, 1040), [1]) fails :out_of_order
  expect record.add(1000 + 10 * max_readings, [1]) fails :record_full
  expect record.size() == 5

  record.add(1070, [1])
  expect record.size() == 8
}

fn two_rows(
  depths: List<Depth>,
  interval: Interval,
  first: [Reading?],
  second: [Reading?],
) -> Record {
  var record = Record(depths, interval, 0, first)
  record.add(interval, second) catch _ { panic("the rows are in order") }
  record
}

test "a pin isn't found once a depth, the interval or any reading up to its end has changed" {
  pin = two_rows([0, 5], 10, [0, 1], [none, 2]).pin(10, 10).pin
  expect two_rows([0, 5], 10, [0, 1], [none, 2]).find(pin) is not none

  expect two_rows([0, 6], 10, [0, 1], [none, 2]).find(pin) is none
  expect two_rows([0, 5], 10, each([0, -1], [none, 1], [1, 0]), [none, 2]).find(pin) is none
  expect two_rows([0, 5], 10, [0, 1], each([0, 2], [2, none], [none, 3])).find(pin) is none

  first_slot = two_rows([0, 5], 10, [0, 1], [none, 2]).pin(0, 0).pin
  expect two_rows([0, 5], 20, [0, 1], [none, 2]).find(first_slot) is none
}
