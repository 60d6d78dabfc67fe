// The datagrams, which PROTOCOL.md describes.
part proofs/wire

import crc
import cursor
import leb128
import ./band { Band }
import ./focus { Focus, Mark, Tolerance, Window }
import ./places { max_marks, places_for, places_taken }
import ./record { Length, Pin, Slot, Time }
import ./stretch { DepthIndex, Rank, Span, Spread }

// No reply begins with this, so two servers can't be made to answer each other.
const request_mark: u8 = 0xb1

// A request's mark, token and allowance.
const request_overhead = 7

// No question begins with this.
const padding_byte: u8 = 3

// This fits in one packet on nearly any link.
pub const max_datagram_size = 1_452

// A reply's kind and its check.
pub const reply_overhead = 5

// The smallest allowance that has room for something useful in every kind of reply.
pub const min_allowance = 48

pub type Question =
  | open(from: Time, through: Time, first_depth: Size)
  | refine(pin: Pin, focus: Focus, marks: List<Mark>)

pub table ReplyKind | code: u8 {
  outline           | 1
  splits            | 2
  token             | 3
  bad_request       | 4
  no_record         | 5
  empty_period      | 6
  unfinished_period | 7
  record_changed    | 8
}

pub data Malformed {}

pub Malformed is Shown {
  fn text(self) -> LogLine { "a datagram didn't follow the protocol" }
}

// ## Requests

// The token shows that the sender can receive at its address. It has no part in the answer.
// The payload is any padding, and then the question.
pub data Request { token: u32 = 0, allowance: u16, payload: List<u8> }

// The number of bytes in its datagram.
pub fn Request.size(self) -> Int { request_overhead + @payload.size }

pub fn Request.max_reply_size(self) -> Int { min(Int(@allowance), max_datagram_size) }

// A padded request is as large as any reply to it, so it's no use for flooding, and needs no token.
pub fn Request.is_padded(self) -> Bool {
  @payload.first() == padding_byte and @size() >= @max_reply_size()
}

// Even a request that's large enough gets one byte, which says that it needs no token.
pub fn Request.padded(self) -> Request {
  count = max(@max_reply_size() - @size(), 1)
  Request { ..self, payload: List.filled(count, padding_byte) + @payload }
}

pub fn Request.question(self) -> [u8] {
  @payload[(@payload.find_where(byte => byte != padding_byte) else @payload.size)..]
}

pub fn Request.encode(self) -> List<u8> {
  var out: List<u8> = [request_mark]
  out.put_be32(@token)
  out.put_be16(@allowance)
  out + @payload
}

// Returns none if the datagram isn't meant for this protocol.
pub fn decode_request(datagram: [u8]) -> Request? uses nothing {
  claim never panics
  claim if result is some(request) {
    datagram.be32(1) == request.token
      and datagram.be16(5) == request.allowance
      and datagram.size == request.size()
  }

  if datagram.first() != request_mark { return none }
  Request { token: try datagram.be32(1), allowance: try datagram.be16(5), payload: datagram[7..] }
}

pub proof fn request_reads_back(request: Request) {
  claim decode_request(request.encode()) == request
}

pub spec fn Question.bytes(self) -> [u8] {
  match self {
    :open(from, through, first_depth) =>
      [1] + number_bytes(from) + number_bytes(through) + number_bytes(first_depth)
    :refine(pin, focus, marks) =>
      [2] + pin_bytes(pin) + focus_bytes(focus) + marks.flat_map(mark_bytes)
  }
}

pub fn Question.encode(self) -> List<u8> {
  claim result == @bytes()

  var out = List<u8>()
  match self {
    :open(from, through, first_depth) => {
      out.push(1)
      put_number(edit out, from)
      put_number(edit out, through)
      put_number(edit out, first_depth)
    }
    :refine(pin, focus, marks) => {
      out.push(2)
      put_pin(edit out, pin)
      put_focus(edit out, focus)
      for at, mark in marks {
        invariant out
          == [2] + pin_bytes(pin) + focus_bytes(focus) + marks[..at].flat_map(mark_bytes)

        put_focus(edit out, mark.focus)
        put_rank(edit out, mark.last)
      }
    }
  }

  out
}

pub fn decode_question(bytes: [u8]) -> Question fails Malformed | cursor.Error {
  // The server reads the question that was asked.
  claim every from: Time, through: Time, first_depth: Size {
    if bytes == Question.open(from, through, first_depth).bytes() {
      succeeds and result == :open(from, through, first_depth)
    }
  }

  claim every pin: Pin, focus: Focus, marks: List<Mark> {
    if bytes == Question.refine(pin, focus, marks).bytes() and marks.size <= max_marks {
      succeeds and result == :refine(pin, focus, marks)
    }
  }

  var input = cursor.new(bytes)
  question: Question = match input.u8() {
    1 => :open(read_time(edit input), read_time(edit input), read_number(edit input))
    2 => :refine(read_pin(edit input), read_focus(edit input), read_marks(edit input))
    else => fail Malformed {}
  }

  if not input.is_at_end() { fail Malformed {} }
  question
}

// ## Replies

pub data Reply { kind: ReplyKind, body: List<u8> = [] }

// The check ties a reply to its request, so a late or damaged one can't be mistaken for it.
pub fn Reply.encode(self, request: Request) -> List<u8> {
  claim result.size == @body.size + reply_overhead

  var out: List<u8> = [@kind.code]
  out.extend(@body)
  out.put_be32(reply_check(request, out))
  out
}

fn reply_check(request: Request, reply: [u8]) -> u32 {
  crc.crc32(crc.crc32(crc.crc32(0, request.allowance.be_bytes()), request.payload), reply)
}

// Returns none unless the datagram is an intact reply to this request.
pub fn decode_reply(datagram: [u8], request: Request) -> Reply? {
  claim never panics

  if datagram.size < reply_overhead { return none }
  end = datagram.size - 4
  if datagram.be32(end) != reply_check(request, datagram[..end]) { return none }
  kind = try ReplyKind.all.first_where(kind => kind.code == datagram[0])
  Reply { kind, body: datagram[1..end] }
}

pub proof fn reply_reads_back(reply: Reply, request: Request) {
  claim decode_reply(reply.encode(request), request) == reply
}

pub proof fn token_changes_no_reply(reply: Reply, request: Request, repeat: Request) {
  require repeat.allowance == request.allowance and repeat.payload == request.payload

  claim reply.encode(repeat) == reply.encode(request)
}

// ## Fields

// Wide enough for a reading, or for one minus another.
type Difference = Int where -0xffff_ffff <= it <= 0xffff_ffff

pub spec fn signed_bytes(number: Difference) -> [u8] {
  claim 1 <= result.size <= 5

  leb128.encoding(Int(leb128.zigzag(number)))
}

pub spec fn number_bytes(number: Size) -> [u8] { leb128.encoding(number) }

pub fn put_number(edit out: List<u8>, number: Size) {
  claim out == old out + number_bytes(number)

  leb128.put(edit out, u64(number))
}

pub fn read_number(edit input: cursor.Cursor) -> Size {
  claim every number: Size {
    if (old input.rest).starts_with(number_bytes(number)) {
      succeeds and result == number and old input.rest == number_bytes(number) + input.rest
    }
  }

  input.varint_size()
}

pub fn read_time(edit input: cursor.Cursor) -> Time {
  Time.of(read_number(edit input)) else fail Malformed {}
}

pub spec fn pin_bytes(pin: Pin) -> [u8] {
  claim result.size <= 14

  number_bytes(pin.start) + number_bytes(pin.length) + big_endian_bytes(Int(pin.fingerprint), 4)
}

pub fn put_pin(edit out: List<u8>, pin: Pin) {
  claim out == old out + pin_bytes(pin)

  put_number(edit out, pin.start)
  put_number(edit out, pin.length)
  out.put_be32(pin.fingerprint)
}

pub fn read_pin(edit input: cursor.Cursor) -> Pin {
  claim every pin: Pin {
    if (old input.rest).starts_with(pin_bytes(pin)) {
      succeeds and result == pin and old input.rest == pin_bytes(pin) + input.rest
    }
  }

  start = read_time(edit input)
  length = Length.of(read_number(edit input)) else fail Malformed {}
  Pin { start, length, fingerprint: input.be32() }
}

// These are added to a focus's code. Each is over any depth's, so a server that doesn't know them
// refuses the request.
const window_flag = 2_048
const tolerance_flag = 4_096

spec fn focus_bytes(focus: Focus) -> [u8] {
  code = (if focus.depth is some(depth) { 2 * (depth + 1) } else { 0 })
    + Int(focus.threshold is not none)
    + 2_048 * Int(focus.window is not none)
    + 4_096 * Int(focus.tolerance > 0)
  threshold: [u8] = if focus.threshold is some(value) { signed_bytes(value) } else { [] }
  window: [u8] = if focus.window is some(slots) { window_bytes(slots) } else { [] }
  tolerance: [u8] = if focus.tolerance > 0 { number_bytes(focus.tolerance) } else { [] }
  number_bytes(code) + threshold + window + tolerance
}

pub fn put_focus(edit out: List<u8>, focus: Focus) {
  claim out == old out + focus_bytes(focus)

  var code = if focus.depth is some(depth) { 2 * (depth + 1) } else { 0 }
  if focus.threshold is not none { code += 1 }
  if focus.window is not none { code += window_flag }
  if focus.tolerance > 0 { code += tolerance_flag }
  put_number(edit out, code)
  if focus.threshold is some(threshold) { leb128.put_zigzag(edit out, threshold) }
  if focus.window is some(window) { put_window(edit out, window) }
  if focus.tolerance > 0 { put_number(edit out, focus.tolerance) }
}

pub fn read_focus(edit input: cursor.Cursor) -> Focus {
  claim every asked: Focus {
    if (old input.rest).starts_with(focus_bytes(asked)) {
      succeeds and result == asked and old input.rest == focus_bytes(asked) + input.rest
    }
  }

  code = read_number(edit input)
  if code >= 2 * tolerance_flag { fail Malformed {} }
  depth_code = code % window_flag / 2
  var focus = Focus {}
  if depth_code > 0 {
    focus.depth = DepthIndex.of(depth_code - 1) else fail Malformed {}
  }

  if code % 2 == 1 { focus.threshold = read_i32(edit input) }
  if code % tolerance_flag >= window_flag { focus.window = read_window(edit input) }
  if code >= tolerance_flag {
    focus.tolerance = Tolerance.of(read_number(edit input)) else fail Malformed {}
  }

  focus
}

spec fn window_bytes(window: Window) -> [u8] {
  number_bytes(window.first) + number_bytes(window.last)
}

fn put_window(edit out: List<u8>, window: Window) {
  claim out == old out + window_bytes(window)

  put_number(edit out, window.first)
  put_number(edit out, window.last)
}

fn read_window(edit input: cursor.Cursor) -> Window {
  claim every window: Window {
    if (old input.rest).starts_with(window_bytes(window)) {
      succeeds and result == window and old input.rest == window_bytes(window) + input.rest
    }
  }

  first = Slot.of(read_number(edit input)) else fail Malformed {}
  last = Slot.of(read_number(edit input)) else fail Malformed {}
  if first > last { fail Malformed {} }
  Window { first, last }
}

spec fn mark_bytes(mark: Mark) -> [u8] { focus_bytes(mark.focus) + rank_bytes(mark.last) }

fn read_marks(edit input: cursor.Cursor) -> List<Mark> {
  claim every sent: List<Mark> {
    if old input.rest == sent.flat_map(mark_bytes) and sent.size <= max_marks {
      succeeds and result == sent and input.rest.is_empty()
    }
  }

  var marks = List<Mark>()
  while not input.is_at_end() {
    invariant every sent: List<Mark> {
      if old input.rest == sent.flat_map(mark_bytes) {
        marks.is_prefix_of(sent) and input.rest == sent[marks.size..].flat_map(mark_bytes)
      }
    }

    if marks.size == max_marks { fail Malformed {} }
    marks.push(Mark { focus: read_focus(edit input), last: read_rank(edit input) })
  }

  marks
}

spec fn rank_bytes(rank: Rank) -> [u8] {
  span = rank.span
  number_bytes(rank.spread)
    + number_bytes(span.length)
    + number_bytes(span.depth)
    + number_bytes(span.start)
}

fn put_rank(edit out: List<u8>, rank: Rank) {
  claim out == old out + rank_bytes(rank)

  for number in [rank.spread, rank.span.length, rank.span.depth, rank.span.start] {
    put_number(edit out, number)
  }
}

fn read_rank(edit input: cursor.Cursor) -> Rank {
  claim every rank: Rank {
    if (old input.rest).starts_with(rank_bytes(rank)) {
      succeeds and result == rank and old input.rest == rank_bytes(rank) + input.rest
    }
  }

  spread = Spread.of(read_number(edit input)) else fail Malformed {}
  length = Length.of(read_number(edit input)) else fail Malformed {}
  depth = DepthIndex.of(read_number(edit input)) else fail Malformed {}
  start = Slot.of(read_number(edit input)) else fail Malformed {}
  if start + length > record.max_readings { fail Malformed {} }
  Rank { spread, span: Span { depth, start, length } }
}

pub fn read_i32(edit input: cursor.Cursor) -> i32 {
  claim every number: i32 {
    if (old input.rest).starts_with(signed_bytes(number)) {
      succeeds and result == number and old input.rest == signed_bytes(number) + input.rest
    }
  }

  i32.of(input.zigzag_varint()) else fail Malformed {}
}

pub fn coverage_code(band: Band) -> u8 {
  match band {
    :missing => 0
    :partial(_) => 1
    :complete(_) => 2
  }
}
