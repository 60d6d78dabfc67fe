// The promises that no one function can claim, since each spans several. The program doesn't call
// anything here, but README.md's list of what's proved relies on all of it. A lemma in any other
// file is only there for the proofs that call it.
import cursor
import ./band { Reading }
import ./buoy/admission { admit, give_token }
import ./buoy/answer { answer, is_right, reply_to }
import ./focus { Focus }
import ./outline { Page }
import ./places { are_few, has_room }
import ./record { Period, Record, Time }
import ./shore/link { Allowance }
import ./shore/picture { Refinement }
import ./split { Halves }
import ./stretch { Rank, Stretch }
import ./wire { Question, Reply, Request }

// ## Splitting

// **No hidden crossing.** Once a threshold doesn't want a stretch at its depth and in its window,
// it's only crossed there between readings that are within twice the tolerance of each other.
pub proof fn no_crossing_is_hidden(focus: Focus, stretch: Stretch, a: Reading, b: Reading) {
  require focus.is_at_depth_of(stretch.span), focus.overlaps(stretch.span)
  require not focus.wants(stretch), stretch.band.allows(a), stretch.band.allows(b)

  claim if focus.threshold is some(threshold) and a < threshold <= b {
    b - a <= 2 * focus.tolerance
  }
}

// **One order.** Any two ranks are in one order or the other, so both ends pick the same stretch.
pub proof fn order_is_total(a: Rank, b: Rank, c: Rank) {
  claim if a != b { a.is_before(b) != b.is_before(a) } else { not a.is_before(b) }
  claim if a.is_before(b) and b.is_before(c) { a.is_before(c) }
}

// **The same halves.** The caller reads exactly the bands that were written, and stops where the
// next split begins.
pub fn split_reads_back(halves: Halves, later: [u8]) -> Bool {
  claim succeeds and result

  bytes = split.encode(halves) + later
  var input = cursor.new(bytes)
  split.read(edit input, band.join(halves.left, halves.right)) == halves and input.rest == later
}

// ## Exchanges
// Each of these takes the steps of an exchange with no network between them, from the question's
// bytes to what the caller reads.

// **A true outline.** A caller reads each page as it truly is, and every page has a depth.
pub fn open(
  record: Record,
  from: Time,
  through: Time,
  first_depth: Size,
  allowance: Allowance,
  token: u32,
) -> Page? {
  require first_depth < record.depths.size

  claim if record.pin(from, through) returns period {
    result is some(page)
      and page.pin == period.pin
      and page.interval == record.interval
      and page.depth_count == record.depths.size
      and 1 <= page.entries.size <= record.depths.size - first_depth
      and every at, entry in page.entries {
        entry.depth == record.depths[first_depth + at]
          and entry.band == band.true_band(period.readings().columns[first_depth + at])
      }
  }

  reply = try ask(record, :open(from, through, first_depth), allowance, token)
  if reply.kind is not :outline { return none }
  outline.decode(reply.body) catch _ { none }
}

// **A true picture.** Whatever has been logged since the period was pinned, one is refined into
// another. That has more stretches unless the focus wanted none, and can be refined in its turn.
pub fn refine(
  period: Period,
  now: Record,
  refinement: Refinement,
  allowance: Allowance,
  token: u32,
) -> Refinement? {
  spec before = refinement.picture()
  spec focus = refinement.focus

  proved require now.extends(period.record)
  proved require before.pin == period.pin
    and before.is_of(period.readings())
    and are_few(before.marks)
  proved require if focus.depth is some(depth) { depth < before.depths.size }

  claim (result is not none) == has_room(before.marks, focus)
  claim if result is some(next) and next.picture() returns after {
    after.pin == period.pin and after.is_of(period.readings()) and are_few(after.marks)
  }

  claim if result is some(next) and next.picture() returns after and not before.is_settled(focus) {
    after.stretches.size > before.stretches.size
  }

  _picture = refinement.picture()  // A proof only knows about a call that has returned.
  proof record.pin_lasts(period, now)
  spec room = min(Int(allowance), wire.max_datagram_size) - wire.reply_overhead
  proof picture.refining_ends(before, period.readings(), focus, room)
  reply = try ask(now, try refinement.next_question(), allowance, token)
  if reply.kind is not :splits { return none }

  // What arrived is the reply that the caller's own proof supposes.
  prove refinement.expects(period.readings(), room, reply.body)
  refinement.refined(reply.body) catch _ { none }
}

// **One datagram.** Whatever focuses a session has had, its next request fits in one, padded or
// not.
pub fn next_request(
  refinement: Refinement,
  allowance: Allowance,
  token: u32,
  should_pad: Bool,
) -> List<u8>? {
  proved require are_few(refinement.marks)

  claim if result is some(sent) { sent.size <= 1_452 }

  question = try refinement.next_question()
  proof wire.question_is_short(question)
  request = Request { token, allowance, payload: question.encode() }
  if should_pad { request.padded().encode() } else { request.encode() }
}

// **At once.** Whichever token a padded request shows, its caller reads just what it would have
// with the right token and no padding. That goes for refusals too.
pub fn answers_at_once(
  record: read Record?,
  question: Question,
  allowance: Allowance,
  token: u32,
  shown: u32,
) -> Bool {
  claim result

  plain = Request { token, allowance, payload: question.encode() }
  padded = Request { ..plain, token: shown }.padded()
  reply = round_trip(record, padded, token)
  reply is not none and reply == round_trip(record, plain, token)
}

// **The same reply.** Once a request has been answered, a repeat gets the same bytes, whatever has
// been logged since and whichever token its sender now has. A refusal may change.
pub fn repeats_alike(earlier: Record, later: Record, request: Request, token: u32) -> Bool {
  proved require later.extends(earlier)

  claim result

  repeat = Request { ..request, token }
  first = reply_to(earlier, request)
  second = reply_to(later, repeat)
  if first.kind is not (:outline | :splits) { return true }
  question = wire.decode_question(request.question()) catch _ { return false }
  match question {
    :open(from, through, _) => {
      period = earlier.pin(from, through) catch _ { return false }
      proof record.period_lasts(period, later, from, through)
    }
    :refine(pin, _, _) => {
      period = earlier.find(pin) else return false
      proof record.pin_lasts(period, later)
    }
  }

  prove first == second
  proof wire.token_changes_no_reply(first, request, repeat)
  sent = request.encode()
  sent_again = repeat.encode()
  proof wire.request_reads_back(request)
  proof wire.request_reads_back(repeat)
  respond(later, sent_again, token) == respond(earlier, sent, request.token)
}

// ## The steps that those share

fn ask(record: Record, question: Question, allowance: Allowance, token: u32) -> Reply? {
  spec room = min(Int(allowance), wire.max_datagram_size) - wire.reply_overhead
  claim result is some(read_back) and is_right(read_back, record, question, room)

  round_trip(record, Request { token, allowance, payload: question.encode() }, token)
}

// `token` is the one for the sender's address.
fn round_trip(record: read Record?, request: Request, token: u32) -> Reply? {
  proved require request.token == token or request.is_padded()
  proved require request.allowance >= wire.min_allowance

  claim result == reply_to(record, request)

  sent = request.encode()
  proof wire.request_reads_back(request)
  reply = reply_to(record, request)
  proof wire.reply_reads_back(reply, request)
  wire.decode_reply(try respond(record, sent, token), request)
}

// The server's steps from one datagram to another, when there's a turn for the request.
pub fn respond(record: read Record?, datagram: [u8], token: u32) -> List<u8>? {
  request = try wire.decode_request(datagram)
  admitted = admit(request, token) else return give_token(request, token)
  answer(record, admitted)
}
