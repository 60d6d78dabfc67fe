import ./promises { split_reads_back }

fn between(low: Reading, high: Reading) -> Bounds { Bounds { low, high } }

fn read_all(bytes: [u8], whole: Band) -> Halves {
  var input = cursor.new(bytes)
  read(edit input, whole)
}

test "the format, worked by hand" {
  expect encode(Halves { left: :complete(between(-14, -10)), right: :complete(between(3, 5)) })
    == [33, 29]
  expect encode(Halves { left: :complete(between(7, 9)), right: :partial(between(7, 7)) })
    == [7, 0, 4]
  expect encode(Halves { left: :missing, right: :complete(between(7, 9)) }) == [2]
}

test "the extreme readings read back" {
  lowest = Band.of(Reading.min_value())
  highest = Band.of(Reading.max_value())
  expect split_reads_back(Halves { left: lowest, right: highest }, [])
  expect split_reads_back(Halves { left: join(highest, :missing), right: lowest }, [0xff])
}

test "bounds that cross, and coverage that can't be, are refused" {
  expect read_all([8, 7], :complete(between(0, 7))) fails Malformed {}
  expect read_all([each(0, 9, 255)], :partial(between(0, 7))) fails Malformed {}
  expect read_all([0], :complete(between(0, 7))) fails cursor.Error { .. }
}
