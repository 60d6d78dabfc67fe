import ./record { Record, last_time }

test "the smallest allowance has room for a depth, even with the longest numbers" {
  depths = List<Depth>.filled_by(record.max_depths, i => Depth(Int(Depth.min_value()) + i))
  row = List<Reading?>.filled(depths.size, Reading.min_value())
  extreme = Record(depths, 0x7fff_ffff, last_time, row)

  // The longest period's length takes three bytes more than this one's.
  room = wire.min_allowance - wire.reply_overhead
  body = encode(extreme.pin(last_time, last_time), 0, room)
  expect body.size + 3 <= room
  expect decode(body).entries == [Entry { depth: depths[0], band: Band.of(row[0]) }]
}

test "an entry reads back" (entry: Entry) {
  bytes = encode_entry(entry)
  var input = cursor.new(bytes)
  expect read_entry(edit input) == entry and input.is_at_end()
}
