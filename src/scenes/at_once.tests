// Brief contacts, and `refine --at-once`.
import server/scenarios { CommandResult, read_file_bytes, write_file }
import ../wire { Reply, Request }
import ./helpers {
  finish_session, finished, hourly, printed, printed_csv, restart_with, run, send, start_over_link,
  to_caller, token_of, with_session,
}
import ./samples { Contacts, Few, csv, hour, storm }

with scenarios

// What a command printed, and the datagrams that the link carried for it.
type Traffic { result: CommandResult, requests: List<List<u8>>, replies: List<List<u8>> }

fn Traffic.size(self) -> Int { (@requests + @replies).sum(datagram => datagram.size) }

fn result_of(caller: scenarios.HostProcess) -> CommandResult {
  exit_code = caller.wait_for_exit(15s) else panic("the command is still running")
  CommandResult { exit_code, stdout: caller.stdout(), stderr: caller.stderr() }
}

// Runs a command over a link that vanishes after some exchanges. Each name has a port of its own.
fn contact_from(name: Str, command: Str, max_exchanges: Int? = none) -> Traffic {
  caller = start_over_link(command)
  var requests = List<List<u8>>(), replies = List<List<u8>>(), request = to_caller([])
  while not request.is_empty() and requests.size != max_exchanges {
    reply = send(name, request)
    requests.push(request)
    replies.push(reply)
    request = to_caller(reply)
  }

  result = result_of(caller)
  scenarios.close("link")
  Traffic { result, requests, replies }
}

fn brief_contact(name: Str, command: Str) -> CommandResult {
  contact_from(name, command, max_exchanges: 1).result
}

test "a brief contact teaches nothing, unless refine is given --at-once" {
  with_session(csv(storm), hourly, () => {
    opened = read_file_bytes("s")
    expect brief_contact("first", "refine").exit_code == 1 and read_file_bytes("s") == opened
    expect brief_contact("second", "refine --at-once") == finished("14 stretches, all exact")
    expect run("export") == printed_csv(storm)
  })
}

test "a brief contact serves any focus, even just after a restart" {
  with_session(csv(storm), hourly, () => {
    expect brief_contact("first", "refine --at-once --from 04:00 --through 05:00")
      == finished("7 stretches, 4 not exact, widest bounds 23 apart")

    restart_with(csv("{storm} / 08:00,1,1"))
    expect brief_contact("second", "refine --at-once --tolerance 2")
      == finished("10 stretches, 2 not exact, widest bounds 3 apart")
  })
}

fn squares() -> Text {
  "time,0\n" + List.filled_by(1_000, n => "{hour(n)},{n * n}\n").join("")
}

test "brief contacts add up, and a plain refine goes on from them" {
  with_session(squares(), hourly, () => {
    for count in [42, 84, 146] {
      result = brief_contact("port-{count}", "refine --at-once")
      expect result.exit_code == 1 and result.stdout == ""
      expect result.stderr.contains("the buoy isn't answering")
      expect run("show").stdout.lines().size == 1 + count
    }

    expect finish_session() == squares()
  })
}

test "the first reply fills its allowance, and counts toward --replies" {
  (allowance, summary) = each(
    (48, "8 stretches, 8 not exact, widest bounds 186501 apart\nstill wanted: 8"),
    (65_535, "321 stretches, 318 not exact, widest bounds 3333 apart\nstill wanted: 318"),
  )
  with_session(squares(), hourly, () => {
    expect brief_contact("first", "refine --at-once --replies 1 --allowance {allowance}")
      == printed(summary)
  })
}

// Runs a refine over a good link without --at-once, and then again from the same file with it.
fn expect_alike_at_once(options: Str) -> (Traffic, Traffic) {
  before = read_file_bytes("s") else panic("there's no session")
  plain = contact_from("plain", "refine {options}")
  after = read_file_bytes("s")
  write_file("s", before)

  at_once = contact_from("at-once", "refine {options} --at-once")
  expect at_once.result == plain.result and read_file_bytes("s") == after
  expect at_once.requests.size <= plain.requests.size and at_once.size() <= plain.size() + 1_500
  if at_once.replies.first() is some(reply) { expect reply[0] == wire.ReplyKind.splits.code }
  (plain, at_once)
}

test "a long contact pays for padding once, and takes no more exchanges" {
  with_session(squares(), hourly, () => {
    (plain, at_once) = expect_alike_at_once("")
    expect at_once.result == finished("1,000 stretches, all exact")
    expect (plain.requests.size, plain.size()) == (18, 4_682)
    expect (at_once.requests.size, at_once.size()) == (18, 4_926)
  })
}

test "so does one with the largest allowance" {
  with_session(squares(), hourly, () => { _ = expect_alike_at_once("--allowance 65535") })
}

test "after any focuses, --at-once changes nothing that refine prints or saves" (
  contacts: Contacts,
  threshold: Few?,
) {
  rows =
    List.filled_by(36, n => "{hour(n)},{n * n % 401 - 200},{if n % 5 == 0 { "" } else { "1" }}\n")
  crossing = if threshold is some(value) { "--threshold {value}" } else { "" }
  with_session("time,-5,20\n{rows.join("")}", hourly, () => {
    for contact in contacts {
      contact.before.happen()
      limit = if contact.is_cut_short { "--replies 2" } else { "" }
      _ = expect_alike_at_once("{contact.options()} {crossing} --allowance 48 {limit}")
    }
  })
}

test "a padded request is sent again as it was, up to six times in all" {
  with_session(squares(), hourly, () => {
    caller = start_over_link("refine --at-once --replies 1")
    request = to_caller([])
    for _ in 0..each(1, 5) {
      _lost = send("relay", request)
      expect to_caller([]) == request
    }

    expect to_caller(send("relay", request)).is_empty()
    expect result_of(caller)
      == printed("42 stretches, 42 not exact, widest bounds 30900 apart\nstill wanted: 42")
  })
}

test "if an old or busy server answers with a token, refine goes on as without --at-once" {
  with_session(csv(storm), hourly, () => {
    caller = start_over_link("refine --at-once")
    padded = wire.decode_request(to_caller([])) else panic("that's a request")
    token = token_of("relay")
    next = to_caller(Reply { kind: :token, body: token.be_bytes() }.encode(padded))
    expect next == Request { ..padded, token, payload: padded.question() }.encode()
    expect to_caller(send("relay", next)).is_empty()
    expect result_of(caller) == finished("14 stretches, all exact")
  })
}

test "--at-once sends nothing if there's nothing to ask, and only refine takes it" {
  with_session(csv(storm), hourly, () => {
    unasked = contact_from("first", "refine --at-once --replies 0")
    expect unasked.requests == []
    expect unasked.result
      == printed("2 stretches, 2 not exact, widest bounds 100 apart\nstill wanted: 2")

    expect run("refine").exit_code == 0
    settled = contact_from("second", "refine --at-once")
    expect settled.requests == [] and settled.result == finished("14 stretches, all exact")

    for command in ["open", "show", "export", "serve {hourly}"] {
      expect run("{command} --at-once").exit_code == 2
    }
  })
}

test "a brief contact is enough to learn that the record has changed" {
  with_session(csv(storm), hourly, () => {
    opened = read_file_bytes("s")
    restart_with(csv(storm.replace(",90,", ",91,")))
    result = brief_contact("first", "refine --at-once")
    expect result.exit_code == 1 and result.stderr.contains("the buoy's record has changed")
    expect read_file_bytes("s") == opened
  })
}
