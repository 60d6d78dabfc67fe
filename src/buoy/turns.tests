with Turns = Holders()

fn sender_at(host: Int, has_token: Bool) -> Sender {
  Sender { address: addr.parse("10.0.0.{host}") else panic("that's an address"), has_token }
}

fn take_turn(sender: Sender) -> Turn? { Turns.take_turn(sender, request: 0) }

test "an address has four turns at once, whatever others have" {
  has_token = each(true, false)
  busy = sender_at(1, has_token)
  var held = List.filled_by(4, _ => take_turn(busy))
  expect held.all(turn => turn is not none)
  expect take_turn(busy) is none
  expect take_turn(sender_at(2, has_token)) is not none

  _ = held.pop()
  expect take_turn(busy) is not none
}

test "senders with no token share 64 turns, and take none from a caller who has one" {
  turns_each = each(1, 4)
  var forged = List.filled_by(64, i => take_turn(sender_at(i / turns_each, has_token: false)))
  expect forged.all(turn => turn is not none)
  expect take_turn(sender_at(99, has_token: false)) is none

  real = List.filled_by(4, _ => take_turn(sender_at(0, has_token: true)))
  expect real.all(turn => turn is not none)

  _ = forged.pop()
  expect take_turn(sender_at(99, has_token: false)) is not none
}
