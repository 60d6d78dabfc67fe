// Works out the reply to a request. Nothing here uses a port, so a reply depends only on the
// request and the record.
import ../outline
import ../places { max_marks }
import ../record { Record, Time }
import ../truth
import ../wire { Question, Reply, Request }
import ./admission { Admitted }
import ./refine

// Returns the datagram to send back, or none if the allowance has no room for one.
pub fn answer(record: read Record?, admitted: Admitted) -> List<u8>? uses nothing {
  spec asked = admitted.request

  // No request makes it panic, which the claims below would say nothing about. The only recursion
  // is a few calls for each level of a column.
  claim never panics except ["deep recursion"]

  // **The allowance.** No reply is over it, and whatever it is, a reply fits in one packet.
  claim if result is some(reply) {
    reply.size <= asked.allowance and reply.size <= wire.max_datagram_size
  }

  // A request that has room for a reply always gets one, and the token has no part in it.
  claim if asked.allowance >= wire.reply_overhead { result is not none }
  claim if result is some(reply) { reply == reply_to(record, asked).encode(asked) }

  request = admitted.request
  if request.allowance < wire.reply_overhead { return none }
  reply_to(record, request).encode(request)
}

// Whether this is the reply that PROTOCOL.md gives, for a question that it doesn't refuse.
pub spec fn is_right(reply: Reply, record: Record, question: Question, room: Int) -> Bool {
  match question {
    :open(from, through, first_depth) => {
      if first_depth < record.depths.size and record.pin(from, through) returns period {
        reply.kind is :outline
          and reply.body == outline.true_page(period, first_depth, room).bytes()
      }
    }
    :refine(pin, focus, marks) => {
      has_depth = if focus.depth is some(depth) { depth < record.depths.size }
      if has_depth and marks.size <= max_marks and record.find(pin) returns some(period) {
        reply.kind is :splits and reply.body == truth.reply(period.readings(), marks, focus, room)
      }
    }
  }
}

pub fn reply_to(record: read Record?, request: Request) -> Reply {
  claim every question: Question {
    if record is some(known)
        and request.question() == question.bytes()
        and request.allowance >= wire.min_allowance {
      is_right(result, known, question, room_for(request))
    }
  }

  if request.allowance < wire.min_allowance { return Reply { kind: :bad_request } }
  question = wire.decode_question(request.question()) catch _ {
    return Reply { kind: :bad_request }
  }

  known = record else return Reply { kind: :no_record }
  room = room_for(request)
  match question {
    :open(from, through, first_depth) => open(known, from, through, first_depth, room)
    :refine(pin, focus, marks) => {
      period = known.find(pin) else return Reply { kind: :record_changed }
      if focus.depth is some(depth) and depth >= known.depths.size {
        return Reply { kind: :bad_request }
      }

      Reply { kind: :splits, body: refine.encode(period, focus, marks, room) }
    }
  }
}

// The most bytes that a reply's body may have.
fn room_for(request: Request) -> Int { request.max_reply_size() - wire.reply_overhead }

fn open(record: Record, from: Time, through: Time, first_depth: Size, room: Size) -> Reply {
  if first_depth >= record.depths.size { return Reply { kind: :bad_request } }
  period = record.pin(from, through) catch e {
    :unfinished(newest) = e else return Reply { kind: :empty_period }
    var body = List<u8>()
    wire.put_number(edit body, newest)
    return Reply { kind: :unfinished_period, body }
  }

  Reply { kind: :outline, body: outline.encode(period, first_depth, room) }
}
