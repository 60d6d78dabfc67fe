// Who needs a token, and how long one lasts.
import server/scenarios { wait }
import ../focus { Focus }
import ../outline
import ../wire { Question, Reply, Request }
import ./helpers {
  ask, by_minute, exchange, first_real_request, first_refinement, run, send, start_over_link,
  to_caller, token_of, with_server, with_session,
}
import ./samples { four_rows, log_of }

with scenarios

test "a sender gets nothing but a token until it has shown its own" {
  with_server(four_rows, by_minute, () => {
    question = Question.open(0, 180, 0).encode()
    request = Request { token: token_of("ann"), allowance: 1_000, payload: question }
    expect exchange("forger", request)
      == Reply { kind: :token, body: token_of("forger").be_bytes() }
    expect exchange("ann", request).kind is :outline

    // A token's reply would be longer than this request, and over that one's allowance.
    expect send("forger", Request { ..request, payload: [1] }.encode()).is_empty()
    expect send("forger", Request { ..request, allowance: 8 }.encode()).is_empty()
  })
}

test "a token can't be worked out from the program, since each run has its own" {
  with_server(four_rows, by_minute, () => {
    before = token_of("ann")
    expect token_of("ann") == before
    scenarios.kill()
    scenarios.start([])
    expect token_of("ann") != before
  })
}

test "a padded request needs no token, and gets the same answer in no more bytes than it has" {
  with_server(log_of(20, 100), by_minute, () => {
    pin = outline.decode(ask("ann", :open(0, 99 * 60, 0)).body).pin
    question: Question = each(:open(0, 180, 0), :open(1, 59, 0), :refine(pin, Focus {}, []))
    allowance: u16 = each(48, 256, 1_451, 1_452, 1_453, 65_535)
    request = Request { allowance, payload: question.encode() }.padded()
    reply = send("stranger", request.encode())
    expect wire.decode_reply(reply, request) == ask("ann", question, allowance)
    expect reply.size <= request.encode().size == min(Int(allowance), 1_452)
    expect send("ann", Request { ..request, token: token_of("ann") }.encode()) == reply
  })
}

test "a request needs its token if it has too little padding, or is large but has none" {
  with_server(four_rows, by_minute, () => {
    :refine(pin, focus, _) = first_refinement("ann") else panic("that's a refinement")
    bare = Question.refine(pin, focus, []).encode()
    one_byte_short = List.filled(47 - 7 - bare.size, u8(3)) + bare

    // Each of these marks is ahead of every stretch.
    large = bare + List.filled(10, 0).flat_map(_ => [u8(0), 99, 1, 0, 0])
    request = Request { allowance: 48, payload: each(one_byte_short, large) }
    expect exchange("ann", request).kind is :token
    expect exchange("ann", Request { ..request, token: token_of("ann") }).kind is :splits
    expect exchange("ann", request.padded()).kind is :splits
    expect request.padded().encode().size == request.encode().size + 1
  })
}

// ## A token's life

test "a token works 59 minutes later, and at 121 minutes gets only another token" {
  with_server(four_rows, by_minute, () => {
    request = Request {
      token: token_of("ann"),
      allowance: 100,
      payload: Question.open(0, 180, 0).encode(),
    }

    expect exchange("ann", request).kind is :outline
    first = send("ann", request.encode())
    wait(59m)
    expect send("ann", request.encode()) == first

    wait(62m)
    expect send("ann", request.encode()).size == 9
    reply = exchange("ann", request)
    token = reply.body.be32(0) else panic("the token is cut short")
    expect reply.kind is :token and token != request.token
    expect send("ann", Request { ..request, token }.encode()) == first
  })
}

type Pause = Int where 0 <= it <= 70
type Setting = left_alone | put_back | put_forward
type Visit { minutes_later: Pause, clock: Setting }
type Visits = List<Visit> where it.size <= 8

test "every token lasts from one hour to two, however it's used and the clock is set" (
  visits: Visits,
) {
  question = Question.open(0, 180, 0).encode()
  with_server(four_rows, by_minute, () => {
    var given = List<(u32, Int)>(), now = 0
    for visit in visits {
      match visit.clock {
        :left_alone => {}
        :put_back => scenarios.move_clock(-3h)
        :put_forward => scenarios.move_clock(3h)
      }

      wait(1m * visit.minutes_later, jumps: 2)
      now += visit.minutes_later
      given.push((token_of("ann"), now))
      for (token, at) in given {
        request = Request { token, allowance: 1_000, payload: question }
        if now - at < 60 { expect exchange("ann", request).kind is :outline }
        if now - at >= 120 {
          expect send("ann", request.encode()).size <= request.encode().size
        }

        expect exchange("forger", request).kind is :token
      }
    }
  })
}

test "a caller whose token expires partway through a command gets another, and goes on" {
  with_session(four_rows, by_minute, () => {
    caller = start_over_link("refine", timeout: 3h)
    delayed = first_real_request()
    wait(121m)
    renewed = to_caller(send("relay", delayed))
    expect not renewed.is_empty() and renewed != delayed
    expect to_caller(send("relay", renewed)).is_empty() and caller.wait_for_exit(1s) == 0
    expect run("export").stdout == four_rows
  })
}
