// Works out the reply to a request. Nothing here uses a port, so a reply depends only on the
// request and the record.
import ../focus { max_marks }
import ../outline
import ../record { Record, Time }
import ../truth
import ../wire { Question, Reply, Request }
import ./refine

// Returns the datagram to send back, if any. `token` is the one for the sender's address.
pub fn answer(record: read Record?, datagram: [u8], token: u32) -> List<u8>? uses nothing {
  // No datagram makes it panic, which the claims below would say nothing about. The only recursion
  // is a few calls for each level of a column.
  claim never panics except ["deep recursion"]

  // **The allowance.** No reply is over it.
  claim if result is some(reply) {
    datagram.be16(5) is some(allowance) and reply.size <= allowance
  }

  // **No flooding.** A forged sender's address gets no more bytes than the forger sent.
  claim if result is some(reply) and datagram.be32(1) != token { reply.size <= datagram.size }

  // Whatever the allowance, a reply fits in one packet.
  claim if result is some(reply) { reply.size <= wire.max_datagram_size }

  // A request that has the token or is padded, and has room for a reply, always gets one.
  claim if wire.decode_request(datagram) is some(request)
      and (request.token == token or request.is_padded()) {
    if request.allowance >= wire.reply_overhead { result is not none }
  }

  // The token has no part in that reply.
  claim if wire.decode_request(datagram) is some(request)
      and (request.token == token or request.is_padded()) {
    if result is some(reply) { reply == reply_to(record, request).encode(request) }
  }

  request = try wire.decode_request(datagram)
  if request.token != token and not request.is_padded() { return give_token(datagram, token) }
  if request.allowance < wire.reply_overhead { return none }
  reply_to(record, request).encode(request)
}

// Returns the datagram that tells a sender its token, if there's room for it.
pub fn give_token(datagram: [u8], token: u32) -> List<u8>? {
  request = try wire.decode_request(datagram)
  reply = Reply { kind: :token, body: token.be_bytes() }.encode(request)
  if reply.size <= min(datagram.size, request.allowance) { reply } else { none }
}

// Whether this is the reply that PROTOCOL.md gives, for a question that it doesn't refuse.
pub spec fn is_right(reply: Reply, record: Record, question: Question, room: Int) -> Bool {
  match question {
    :open(from, through, first_depth) => {
      if first_depth < record.depths.size and record.pin(from, through) returns period {
        reply.kind is :outline
          and reply.body == outline.true_page(period, first_depth, room).bytes()
      }
    }
    :refine(pin, focus, marks) => {
      has_depth = if focus.depth is some(depth) { depth < record.depths.size }
      if has_depth and marks.size <= max_marks and record.find(pin) returns some(period) {
        reply.kind is :splits and reply.body == truth.reply(period.readings(), marks, focus, room)
      }
    }
  }
}

pub fn reply_to(record: read Record?, request: Request) -> Reply {
  claim every question: Question {
    if record is some(known)
        and request.question() == question.bytes()
        and request.allowance >= wire.min_allowance {
      is_right(result, known, question, room_for(request))
    }
  }

  if request.allowance < wire.min_allowance { return Reply { kind: :bad_request } }
  question = wire.decode_question(request.question()) catch _ {
    return Reply { kind: :bad_request }
  }

  known = record else return Reply { kind: :no_record }
  room = room_for(request)
  match question {
    :open(from, through, first_depth) => open(known, from, through, first_depth, room)
    :refine(pin, focus, marks) => {
      period = known.find(pin) else return Reply { kind: :record_changed }
      if focus.depth is some(depth) and depth >= known.depths.size {
        return Reply { kind: :bad_request }
      }

      Reply { kind: :splits, body: refine.encode(period, focus, marks, room) }
    }
  }
}

// The most bytes that a reply's body may have.
fn room_for(request: Request) -> Int { request.max_reply_size() - wire.reply_overhead }

fn open(record: Record, from: Time, through: Time, first_depth: Size, room: Size) -> Reply {
  if first_depth >= record.depths.size { return Reply { kind: :bad_request } }
  period = record.pin(from, through) catch e {
    :unfinished(newest) = e else return Reply { kind: :empty_period }
    var body = List<u8>()
    wire.put_number(edit body, newest)
    return Reply { kind: :unfinished_period, body }
  }

  Reply { kind: :outline, body: outline.encode(period, first_depth, room) }
}

// **The same reply.** Once a request has been answered, a repeat gets the same bytes, whatever has
// been logged since and whichever token its sender now has. A refusal may change.
pub fn repeats_alike(earlier: Record, later: Record, request: Request, token: u32) -> Bool {
  proved require later.extends(earlier)

  claim result

  repeat = Request { ..request, token }
  first = reply_to(earlier, request)
  second = reply_to(later, repeat)
  if first.kind is not (:outline | :splits) { return true }
  question = wire.decode_question(request.question()) catch _ { return false }
  match question {
    :open(from, through, _) => {
      period = earlier.pin(from, through) catch _ { return false }
      proof record.period_lasts(period, later, from, through)
    }
    :refine(pin, _, _) => {
      period = earlier.find(pin) else return false
      proof record.pin_lasts(period, later)
    }
  }

  prove first == second
  proof wire.token_changes_no_reply(first, request, repeat)
  sent = request.encode()
  sent_again = repeat.encode()
  proof wire.request_reads_back(request)
  proof wire.request_reads_back(repeat)
  answer(later, sent_again, token) == answer(earlier, sent, request.token)
}
