test "a question reads back" (question: Question) {
  if question is :refine(_, _, marks) and marks.size > max_marks {
    expect decode_question(question.encode()) fails Malformed {}
  } else {
    expect decode_question(question.encode()) == question
  }
}

test "the longest request fits in a datagram, and one more mark is refused" {
  focus = Focus { depth: record.max_depths - 1, threshold: i32.min_value() }
  span = Span { depth: record.max_depths - 1, start: 1 << 23, length: 1 << 23 }
  marks = List.filled(max_marks, Mark { focus, last: Rank { spread: 0xffff_ffff, span } })
  pin = Pin { start: record.last_time, length: record.max_readings, fingerprint: 0 }
  request = Request { allowance: 100, question: Question.refine(pin, focus, marks).encode() }
  expect request.encode().size <= max_datagram_size
  expect decode_question(request.question) == :refine(pin, focus, marks)
  expect decode_question(
    Question.refine(pin, focus, marks + [marks[0]]).encode()
  ) fails Malformed {}
}

test "a reply is ignored if it's damaged, or is for another request" {
  request = Request { allowance: 100, question: [1, 2, 3] }
  reply = Reply { kind: :splits, body: [4, 5] }
  var datagram = reply.encode(request)
  expect decode_reply(datagram, request) == reply
  expect decode_reply(datagram, Request { ..request, allowance: 101 }) is none
  expect decode_reply(datagram, Request { ..request, question: [1, 2, 4] }) is none

  datagram[each(0..7)] ^= 1
  expect decode_reply(datagram, request) is none
}
