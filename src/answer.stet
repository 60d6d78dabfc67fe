// Works out the reply to a request. Nothing here uses a port, so a reply depends only on the
// request and the record.
import ./record { Record, Time }
import ./wire { Reply, Request }

// Returns the datagram to send back, or none if even a refusal would be over the allowance.
pub fn answer(record: read Record?, request: Request) -> List<u8>? uses nothing {
  if request.allowance < wire.reply_overhead { return none }
  reply_to(record, request).encode(request)
}

fn reply_to(record: read Record?, request: Request) -> Reply {
  if request.allowance < wire.min_allowance { return Reply { kind: :bad_request } }
  question = wire.decode_question(request.question) catch _ { return Reply { kind: :bad_request } }
  known = record else return Reply { kind: :no_record }
  match question {
    :open(from, through) => open(known, from, through)
  }
}

fn open(record: Record, from: Time, through: Time) -> Reply {
  var body = List<u8>()
  pin = record.pin(from, through) catch e {
    :unfinished(newest) = e else return Reply { kind: :empty_period }
    wire.put_number(edit body, newest)
    return Reply { kind: :unfinished_period, body }
  }

  wire.put_pin(edit body, pin)
  Reply { kind: :outline, body }
}
