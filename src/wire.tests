test "a question reads back" (question: Question) {
  if question is :refine(_, _, marks) and marks.size > max_marks {
    expect decode_question(question.encode()) fails Malformed {}
  } else {
    expect decode_question(question.encode()) == question
  }
}

test "the longest request fits in a datagram, and one more mark is refused" {
  focus = Focus { depth: record.max_depths - 1, threshold: i32.min_value() }
  span = Span { depth: record.max_depths - 1, start: 1 << 23, length: 1 << 23 }
  marks = List.filled(max_marks, Mark { focus, last: Rank { spread: 0xffff_ffff, span } })
  pin = Pin { start: record.last_time, length: record.max_readings, fingerprint: 0 }
  request = Request { allowance: 100, payload: Question.refine(pin, focus, marks).encode() }
  expect request.encode().size <= max_datagram_size
  expect decode_question(request.payload) == :refine(pin, focus, marks)
  expect decode_question(
    Question.refine(pin, focus, marks + [marks[0]]).encode()
  ) fails Malformed {}
}

test "so does the longest with any mix of windows and tolerances" {
  short = Focus { depth: record.max_depths - 1, threshold: i32.min_value() }
  long = Focus { ..short, window: Window { first: 1 << 23, last: 1 << 23 }, tolerance: 0x7fff_ffff }
  long_count = each(1..=31)
  focuses = List.filled(long_count, long) + List.filled(63 - 2 * long_count, short) + [Focus {}]
  span = Span { depth: record.max_depths - 1, start: 1 << 23, length: 1 << 23 }
  marks = focuses.map(focus => Mark { focus, last: Rank { spread: 0xffff_ffff, span } })
  pin = Pin { start: record.last_time, length: record.max_readings, fingerprint: 0 }
  request = Request { allowance: 100, payload: Question.refine(pin, long, marks).encode() }
  expect request.encode().size <= max_datagram_size
  expect decode_question(request.payload) == :refine(pin, long, marks)
}

test "a window or a tolerance is refused if it's out of range, and so is an unknown code" {
  head = numbers([2, 0, 1, 0, 0, 0, 0])
  window = Window { first: 5, last: (1 << 24) - 1 }
  expect decode_question(head + numbers([6_144 + 2_001, 3, 5, window.last, 0x7fff_ffff]))
      is :refine(_, focus, [])
    and focus == Focus { depth: 999, threshold: -2, window, tolerance: 0x7fff_ffff }

  bad_focus: List<Size> =
    each([2_048, 5, 4], [2_048, 0, 1 << 24], [2_048 + 2_002, 0, 0], [4_096, 1 << 31], [8_192, 1])
  expect decode_question(head + numbers(bad_focus)) fails Malformed {}
}

test "a reply is ignored if it's damaged, or is for another request" {
  request = Request { allowance: 100, payload: [1, 2, 3] }
  reply = Reply { kind: :splits, body: [4, 5] }
  var datagram = reply.encode(request)
  expect decode_reply(datagram, request) == reply
  expect decode_reply(datagram, Request { ..request, allowance: 101 }) is none
  expect decode_reply(datagram, Request { ..request, payload: [1, 2, 4] }) is none

  datagram[each(0..7)] ^= 1
  expect decode_reply(datagram, request) is none
}

test "a question is refused if a number is out of range, or it's cut short or has more after it" {
  head = Question.refine(Pin { start: 0, length: 1, fingerprint: 0 }, Focus {}, []).encode()

  // A mark's numbers are its focus, spread, length, depth and start.
  expect decode_question(head + numbers([0, 0xffff_ffff, 2, 999, (1 << 24) - 2])) succeeds
  bad_mark: List<Size> = each(
    [2 * 1_001, 0, 2, 0, 0],
    [1, 1 << 32, 0, 2, 0, 0],
    [0, 1 << 32, 2, 0, 0],
    [0, 0, 0, 0, 0],
    [0, 0, 2, 1_000, 0],
    [0, 0, 2, 0, 1 << 24],
    [0, 0, 2, 0, (1 << 24) - 1],
  )
  expect decode_question(head + numbers(bad_mark)) fails Malformed {}
  expect decode_question(head + numbers([0, 0, 2, 0])) fails cursor.Error { .. }
  expect decode_question(numbers([1, record.last_time + 1, 0, 0])) fails Malformed {}
  expect decode_question(numbers([1, 0, 0, 0, 0])) fails Malformed {}
  expect decode_question(numbers([2, 0, 0, 0, 0, 0, 0, 0])) fails Malformed {}
}

fn numbers(values: [Size]) -> List<u8> {
  var out = List<u8>()
  for value in values { put_number(edit out, value) }
  out
}
