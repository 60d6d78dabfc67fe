import ./logbook { Logbook, Schedule }

with Turns = Holders(), TokenlessWork = tokenless_work(), Live = Logbook(Schedule { interval: 1 })

fn sender_at(host: Int, has_token: Bool) -> Sender {
  Sender { address: addr.parse("10.0.0.{host}") else panic("that's an address"), has_token }
}

fn take_turn(sender: Sender) -> Turn? { Turns.take_turn(sender, request: 0) }

test "an address has four turns at once, whatever others have" {
  has_token = each(true, false)
  busy = sender_at(1, has_token)
  var held = List.filled_by(4, _ => take_turn(busy))
  expect held.all(turn => turn is not none)
  expect take_turn(busy) is none
  expect take_turn(sender_at(2, has_token)) is not none

  _ = held.pop()
  expect take_turn(busy) is not none
}

test "senders with no token share 64 turns, and take none from a caller who has one" {
  turns_each = each(1, 4)
  var forged = List.filled_by(64, i => take_turn(sender_at(i / turns_each, has_token: false)))
  expect forged.all(turn => turn is not none)
  expect take_turn(sender_at(99, has_token: false)) is none

  real = List.filled_by(4, _ => take_turn(sender_at(0, has_token: true)))
  expect real.all(turn => turn is not none)

  _ = forged.pop()
  expect take_turn(sender_at(99, has_token: false)) is not none
}

// ## Floods, on a buoy with one core

// Counts the requests that are being worked on, which share the core equally.
type Load { count: Int = 0 }

fn Load.add(edit self, change: Int) -> Int {
  @count += change
  @count
}

shared port Core = Load { add }

with Core = Load {}

// A time in tenths of a second. The costliest real request takes about six seconds.
type Tenths = Int where 0 <= it <= 60
type Host = Int where 0 <= it <= 20

// Work that takes this long if it has the core to itself.
fn work_for(cost: Tenths) -> List<u8>? {
  _ = Core.add(1)
  var left = cost
  while left > 0 and tasks.sleep(100ms * Core.add(0)) is :woke { left -= 1 }
  _ = Core.add(-1)
  if left == 0 { [1] } else { none }
}

// Requests that are alike in all three ways are repeats.
fn ask_from(host: Host, has_token: Bool, cost: Tenths) -> Outcome {
  hash = u64(1_000 * host + 2 * cost + Int(has_token))
  in_turn(sender_at(host, has_token), hash, _ => work_for(cost))
}

// How long `refine` takes to get ten replies.
fn time_ten_replies(at_once: Bool, cost: Tenths) -> Duration {
  began = Clock.monotonic()
  has_first = at_once and ask_from(0, has_token: false, cost) is :answered(_)
  for _ in Int(has_first)..10 { expect ask_from(0, has_token: true, cost) is :answered(_) }
  Clock.monotonic() - began
}

type Volley { host: Host, cost: Tenths, count: Copies }
type Copies = Int where 1 <= it <= 5
type Flood = List<Volley> where it.size <= 20

test "whatever is sent at one time with no token adds at most 3 s to the next ten replies" (
  flood: Flood,
  delay: Tenths,
  at_once: Bool,
  cost: Tenths,
) {
  forged = flood.flat_map(volley => List.filled(volley.count, volley))
  took = tasks.cancel_when(
    () => {
      _ = tasks.sleep(100ms * delay)
      time_ten_replies(at_once, cost)
    },
    () => {
      _ = tasks.map(forged, each => ask_from(each.host, has_token: false, each.cost))
      _ = tasks.sleep(forever)
    },
  )

  expect took <= 10 * (100ms * cost) + 3s
}

test "a lone caller with no token is answered, however long that takes and often it asks again" (
  cost: Tenths,
  timeout: Tenths,
) {
  tries = tasks.map_index(6, at => {
    _ = tasks.sleep(100ms * timeout * at)
    ask_from(0, has_token: false, cost)
  })

  expect tries[0] is :answered(_) and not tries.has(:needs_token)
}

test "a request with no token has a second, and is then given a token if anyone else is asking" {
  (cost, expected) = each((4, Outcome.answered([1])), (6, Outcome.needs_token))
  (without_token, with_token) =
    tasks.all(() => ask_from(1, has_token: false, cost), () => ask_from(2, has_token: true, 60))
  expect without_token == expected and with_token is :answered(_)
}

test "a flood that goes on takes no more than half of the core from a caller who has a token" (
  cost: Tenths,
) {
  took = tasks.cancel_when(
    () => time_ten_replies(at_once: false, 5),
    () => tasks.each_index(200, at => {
      if tasks.sleep(100ms * at) is :woke { _ = ask_from(1 + at % 20, has_token: false, cost) }
    }),
  )

  expect took <= 2 * 5s
}
