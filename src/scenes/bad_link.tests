// Commands whose datagrams are lost, damaged or late, or only ever get tokens.
import server/scenarios { read_file_bytes, write_bytes, write_file }
import ../wire { Reply }
import ./helpers {
  by_minute, expect_failure, finished, first_real_request, run, send, start_over_link, to_caller,
  with_server, with_session,
}
import ./samples { four_rows, log_of }

with scenarios

test "a session goes on from where it was after the buoy has been out of reach" {
  with_session(log_of(2, 100), by_minute, () => {
    refine = "refine --allowance 48 --replies 2"
    expect run(refine).exit_code == 0
    saved = read_file_bytes("s") else panic("there's no session")
    unbroken = run(refine)
    write_file("s", saved)

    scenarios.kill()
    expect_failure(refine, "the buoy isn't answering")
    scenarios.start([])
    expect run(refine) == unbroken
  })
}

test "a caller gets past replies that are lost, damaged, repeated or late" {
  with_session(four_rows, by_minute, () => {
    caller = start_over_link("refine")

    // The test is the link. It loses the first request, and passes on the second.
    first = write_bytes("link", [], 1s).bytes()
    expect write_bytes("link", [], 3s).bytes() == first
    token_reply = send("relay", first)
    request = write_bytes("link", token_reply, 1s).bytes()
    reply = send("relay", request)

    var damaged = copy reply
    damaged[1] ^= 2
    for stray in [token_reply, damaged] {
      expect write_bytes("link", stray, 100ms).bytes().is_empty()
    }

    expect write_bytes("link", [], 3s).bytes() == request
    _ = write_bytes("link", reply, 100ms)
    expect caller.wait_for_exit(1s) == 0
    expect run("refine --replies 0") == finished("7 stretches, all exact")
  })
}

test "a caller keeps each reply as it comes, and tries the next request six times" {
  with_session(log_of(2, 100), by_minute, () => {
    opened = read_file_bytes("s") else panic("there's no session")
    expect run("refine --allowance 48 --replies 1").exit_code == 0
    after_one = read_file_bytes("s")
    write_file("s", opened)

    caller = start_over_link("refine --allowance 48")
    reply = send("relay", first_real_request())
    expect 40 < reply.size <= 48
    unanswered = to_caller(reply)
    expect read_file_bytes("s") == after_one

    for _ in 0..5 { expect to_caller([]) == unanswered }
    expect to_caller([]).is_empty() and caller.wait_for_exit(1s) == 1
    expect read_file_bytes("s") == after_one
  })
}

test "an outline is never put together from two records" {
  with_server(log_of(40, 3), by_minute, () => {
    caller = start_over_link("open --allowance 48 --through 1970-01-01T00:02:00Z")
    var request = to_caller(send("relay", first_real_request()))

    // The caller asks again while the server reads the new log, and gets no answer.
    write_file("log.csv", log_of(40, 3).replace("-200", "-2"))
    expect to_caller([]) == request
    while not request.is_empty() { request = to_caller(send("relay", request)) }
    expect caller.wait_for_exit(1s) == 1 and read_file_bytes("s") is none
  })
}

test "a caller stops at an intact reply that can't be right, and keeps its picture" {
  with_session(four_rows, by_minute, () => {
    opened = read_file_bytes("s")
    caller = start_over_link("refine")
    request = wire.decode_request(first_real_request()) else panic("that's a request")

    // It has no splits, a good split and half of another, or bounds that cross.
    body: List<u8> = each([], [33, 29, 0], [60, 59])
    expect to_caller(Reply { kind: :splits, body }.encode(request)).is_empty()
    expect caller.wait_for_exit(1s) == 1 and read_file_bytes("s") == opened
  })
}

test "a caller goes on if the buoy's first answer, on the sixth try, is a token" {
  with_session(four_rows, by_minute, () => {
    caller = start_over_link("refine")
    for _ in 0..5 { _ = to_caller([]) }
    request = first_real_request()
    expect not request.is_empty()
    expect to_caller(send("relay", request)).is_empty() and caller.wait_for_exit(1s) == 0
  })
}

// What a server that has restarted would reply.
fn new_token_for(datagram: [u8]) -> List<u8> {
  request = wire.decode_request(datagram) else panic("that's a request")
  Reply { kind: :token, body: u32(request.token + 1).be_bytes() }.encode(request)
}

type Losses = Int where 0 <= it <= 5
type LossesByToken = List<Losses> where 1 <= it.size <= 5

test "a caller never gives up before six tries in a row are unanswered, as its token changes" (
  before_tokens: LossesByToken,
  before_reply: Losses,
) {
  with_session(four_rows, by_minute, () => {
    caller = start_over_link("refine")
    var request = to_caller([])
    for at, losses in before_tokens {
      for _ in 0..losses { expect to_caller([]) == request }
      is_last = at == before_tokens.size - 1
      request = to_caller(if is_last { send("relay", request) } else { new_token_for(request) })
      expect not request.is_empty()
    }

    for _ in 0..before_reply { expect to_caller([]) == request }
    expect to_caller(send("relay", request)).is_empty() and caller.wait_for_exit(1s) == 0
  })
}

test "a caller gives up if every answer is a new token" {
  with_server(four_rows, by_minute, () => {
    caller = start_over_link("open")
    var request = to_caller([])
    for _ in 0..6 { request = to_caller(new_token_for(request)) }
    expect request.is_empty() and caller.wait_for_exit(1s) == 1
    expect caller.stderr().contains("keeps asking for a new token")
  })
}
