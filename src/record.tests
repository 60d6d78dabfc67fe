// Slots at 1000, 1010 and so on, up to 1040.
fn five_slots() -> Record {
  var record = Record([5], 10, 1000, [1])
  for i in 1..5 {
    record.add(1000 + 10 * i, [none]) catch _ { panic("the rows are in order") }
  }

  record
}

test "a period has the slots between its ends, including those on them" {
  record = five_slots()
  expect record.pin(1010, 1030).pin is Pin { start: 1010, length: 3, .. }
  expect record.pin(1001, 1039).pin is Pin { start: 1010, length: 3, .. }
  expect record.pin(0, 1049).pin is Pin { start: 1000, length: 5, .. }
}

test "a period with no slots, or with one that's still to come, can't be pinned" {
  record = five_slots()
  expect record.pin(0, 999) fails :empty
  expect record.pin(1011, 1019) fails :empty
  expect record.pin(1030, 1010) fails :empty
  expect record.pin(1000, 1050) fails :unfinished(1040)
}

test "a row has to be on the interval, after the last one and within the quota" {
  var record = five_slots()
  expect record.add(1055, [1]) fails :off_interval
  expect record.add(each(990, 1000, 1040), [1]) fails :out_of_order
  expect record.add(1000 + 10 * max_readings, [1]) fails :record_full
  expect record.size() == 5

  record.add(1070, [1])
  expect record.size() == 8
}
