test "a question reads back" (question: Question) {
  if question is :refine(_, _, marks) and marks.size > max_marks {
    expect decode_question(question.encode()) fails Malformed {}
  } else {
    expect decode_question(question.encode()) == question
  }
}

test "the longest request fits in a datagram, and one more mark is refused" {
  focus = Focus { depth: record.max_depths - 1, threshold: i32.min_value() }
  span = Span { depth: record.max_depths - 1, start: 1 << 23, length: 1 << 23 }
  marks = List.filled(max_marks, Mark { focus, last: Rank { spread: 0xffff_ffff, span } })
  pin = Pin { start: record.last_time, length: record.max_readings, fingerprint: 0 }
  request = Request { allowance: 100, question: Question.refine(pin, focus, marks).encode() }
  expect request.encode().size <= max_datagram_size
  expect decode_question(request.question) == :refine(pin, focus, marks)
  expect decode_question(
    Question.refine(pin, focus, marks + [marks[0]]).encode()
  ) fails Malformed {}
}

test "a reply is ignored if it's damaged, or is for another request" {
  request = Request { allowance: 100, question: [1, 2, 3] }
  reply = Reply { kind: :splits, body: [4, 5] }
  var datagram = reply.encode(request)
  expect decode_reply(datagram, request) == reply
  expect decode_reply(datagram, Request { ..request, allowance: 101 }) is none
  expect decode_reply(datagram, Request { ..request, question: [1, 2, 4] }) is none

  datagram[each(0..7)] ^= 1
  expect decode_reply(datagram, request) is none
}

test "a question is refused if a number is out of range, or it's cut short or has more after it" {
  head = Question.refine(Pin { start: 0, length: 1, fingerprint: 0 }, Focus {}, []).encode()

  // A mark's numbers are its focus, spread, length, depth and start.
  expect decode_question(head + numbers([0, 0xffff_ffff, 2, 999, (1 << 24) - 2])) succeeds
  bad_mark: List<Size> = each(
    [2 * 1_001, 0, 2, 0, 0],
    [1, 1 << 32, 0, 2, 0, 0],
    [0, 1 << 32, 2, 0, 0],
    [0, 0, 0, 0, 0],
    [0, 0, 2, 1_000, 0],
    [0, 0, 2, 0, 1 << 24],
    [0, 0, 2, 0, (1 << 24) - 1],
  )
  expect decode_question(head + numbers(bad_mark)) fails Malformed {}
  expect decode_question(head + numbers([0, 0, 2, 0])) fails cursor.Error { .. }
  expect decode_question(numbers([1, record.last_time + 1, 0, 0])) fails Malformed {}
  expect decode_question(numbers([1, 0, 0, 0, 0])) fails Malformed {}
  expect decode_question(numbers([2, 0, 0, 0, 0, 0, 0, 0])) fails Malformed {}
}

fn numbers(values: [Size]) -> List<u8> {
  var out = List<u8>()
  for value in values { put_number(edit out, value) }
  out
}
