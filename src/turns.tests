test "an address has four turns at once, whatever others have" with Turns = Holders() {
  busy = addr.parse("10.0.0.1") else panic("that's an address")
  other = addr.parse("10.0.0.2") else panic("that's an address")
  var held = List.filled_by(4, _ => Turns.take_turn(busy))
  expect held.all(turn => turn is not none)
  expect Turns.take_turn(busy) is none
  expect Turns.take_turn(other) is not none

  _ = held.pop()
  expect Turns.take_turn(busy) is not none
}
