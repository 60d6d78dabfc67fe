// These tests run the real main on a simulated network, disk and clock.
import codec
import server/scenarios { CommandResult, read_file_bytes, run_command, write_bytes, write_file }
import ./wire { Reply, Request }
import ./scenes/helpers {
  by_minute, expect_failure, finish_session, finished, first_real_request, first_refinement, hourly,
  in_full, printed, printed_csv, restart_with, rewrite_and_wait, run, send, start_over_link,
  to_caller, token_of, with_server, with_session, without_server,
}
import ./scenes/samples {
  Contact, Contacts, Few, Row, cells, csv, expect_true_bounds, four_rows, hour, log_of, storm,
}

with scenarios

test "a session is opened, and refined by depth, by threshold and then in full" {
  with_server(four_rows, by_minute, () => {
    expect run("open") == printed("2 stretches, 2 not exact, widest bounds 19 apart")
    expect run("refine --depth 250") == finished("4 stretches, 1 not exact, widest bounds 19 apart")
    expect run("refine --threshold 0")
      == finished("5 stretches, 2 not exact, widest bounds 4 apart")
    expect run("refine") == finished("7 stretches, all exact")
  })
}

test "refine says how many stretches its focus still wants, in plain digits" {
  with_server(log_of(1_000, 2), by_minute, () => {
    expect run("open --allowance 1452").exit_code == 0
    for (focus, count) in [("", "1000"), ("--depth 50", "1"), ("--threshold 999", "0")] {
      expect run("refine --replies 0 {focus}").stdout.lines()[1..] == ["still wanted: {count}"]
    }
  })
}

test "a period ends where it was asked to, and not at the newest reading" {
  with_server(four_rows, by_minute, () => {
    for command in ["open --through 1970-01-01T00:01:00Z", "refine"] {
      expect run(command).exit_code == 0
    }

    expect run("export").stdout.lines() == four_rows.lines()[..3]
  })
}

test "a picture can be shown at any point, but not exported until it's exact" {
  with_session(four_rows, by_minute, () => {
    expect run("refine --depth 250").exit_code == 0

    expect run("show") == printed("""
      depth,from,through,low,high,coverage
      0,1970-01-01T00:00:00Z,1970-01-01T00:03:00Z,-14,5,all
      250,1970-01-01T00:00:00Z,1970-01-01T00:01:00Z,7,7,all
      250,1970-01-01T00:02:00Z,1970-01-01T00:02:00Z,,,none
      250,1970-01-01T00:03:00Z,1970-01-01T00:03:00Z,7,7,all
      """)
    expect_failure("export", "aren't all known yet")
  })
}

test "full refinement gives the log back" {
  log = log_of(3, 200)
  with_session(log, by_minute, () => {
    expect run("refine").exit_code == 0
    expect run("export") == CommandResult { stdout: log }
  })
}

test "an outline that needs several replies is put together" {
  with_server(log_of(40, 3), by_minute, () => {
    expect run("open --allowance 48").stdout.starts_with("40 stretches")
    expect run("refine").exit_code == 0
    expect run("export") == CommandResult { stdout: log_of(40, 3) }
  })
}

test "a session goes on from where it was after the buoy has been out of reach" {
  with_session(log_of(2, 100), by_minute, () => {
    refine = "refine --allowance 48 --replies 2"
    expect run(refine).exit_code == 0
    saved = read_file_bytes("s") else panic("there's no session")
    unbroken = run(refine)
    write_file("s", saved)

    scenarios.kill()
    expect_failure(refine, "the buoy isn't answering")
    scenarios.start([])
    expect run(refine) == unbroken
  })
}

test "every command refuses a damaged session, and leaves it alone" {
  with_session(four_rows, by_minute, () => {
    expect run("refine").exit_code == 0
    var damaged = read_file_bytes("s") else panic("there's no session")
    reading = damaged.find_bytes([7, 7]) else panic("a stretch has those bounds")
    damaged[reading] = 6
    write_file("s", damaged)
    for command in ["show", "export", "refine"] { expect_failure(command, "it's damaged") }

    expect read_file_bytes("s") == damaged
  })
}

// What the first release saved for `four_rows`, after `refine --depth 250`.
const unchecked_session = "85a54bd569f3864ed85fe1183c83f461c5b5f7fe00041b555fe2244200faa402d32dc0"
  + "abc148b882d02520842d05839f60f461c5b5000004c148b882d02520840707839f60f461c5b5010002c0f3b4839f60"
  + "f461c5b5010201c148b882d02520840707839f60f461c5b5010301a1023350f8bb829f60c1ba01e0828449c0ab0083"
  + "9f60f461c5b5010202"

test "a session from before there were checksums goes on, with a warning until it's saved" {
  with_server(four_rows, by_minute, () => {
    write_session(unchecked_session)
    result = run("refine")
    expect result.exit_code == 0 and result.stderr.contains("saved without a checksum")
    expect run("export") == CommandResult { stdout: four_rows }
  })
}

// What the last release before journals saved for the same session, and what's saved now.
const checked_session = "62756f792073657373696f6e0a4c80d2e585a54bd569f3864ed85fe1183c83f461c5b5f7fe"
  + "00041b555fe2244200faa402d32dc0abc148b882d02520842d05839f60f461c5b5000004c148b882d0252084070783"
  + "9f60f461c5b5010002c0f3b4839f60f461c5b5010201c148b882d02520840707839f60f461c5b5010301a1023350f8"
  + "bb84af163a5e9f60c1bae00001e0828449c0ab00839f60f461c5b5010202"

const journal_session = "62756f792073657373696f6e20320a4d85a54bd569f3864ed85fe1183c83f461c5b5f7fe"
  + "00041b555fe2244200faa202d32dc0abc148b882d02520842d05839f60f461c5b5000004c1d7b382d0252084070783"
  + "9f60f461c5b5010004600000002719e0660504070000020000a8bbe533"

fn write_session(hex: Str) {
  write_file("s", codec.from_hex(hex) else panic("that's hex"))
}

test "a session that was saved with a checksum goes on from where it was, with no warning" {
  with_server(four_rows, by_minute, () => {
    write_session(each(checked_session, journal_session))
    expect run("refine --depth 250 --replies 0")
      == finished("4 stretches, 1 not exact, widest bounds 19 apart")
    expect run("refine --threshold 0").exit_code == 0
    expect run("refine") == finished("7 stretches, all exact")
    expect run("export") == CommandResult { stdout: four_rows }
  })
}

test "a crash or a failing disk never leaves half of a save" {
  without_server(() => {
    // The server has a machine of its own, which keeps its power.
    afloat = scenarios.host("buoy")
    afloat.write_file("log.csv", four_rows)
    _ = afloat.start_service(in_full("serve {by_minute}", buoy: "0.0.0.0:8090"))
    expect run_command(in_full("open", buoy: "buoy:8090")).exit_code == 0

    // A file from an earlier release is replaced, and any other is added to.
    if each(false, true) { write_session(checked_session) }
    refine = in_full("refine", buoy: "buoy:8090")
    scenarios.check_all_or_nothing(refine, reads: [in_full("show")])
  })
}

test "each refusal is explained" {
  with_server(four_rows, by_minute, () => {
    expect_failure("open --through 1970-01-01T00:04:00Z", "1970-01-01T00:03:00Z")
    expect_failure("open --from 1971-01-01T00:00:00Z", "nothing in that period")
    expect run("open --from 1969-01-01T00:00:00Z").exit_code == 2
    expect run("open --allowance 47").exit_code == 2

    expect run("open").exit_code == 0
    expect_failure("open", "exists")
    expect_failure("refine --depth 1", "no depth 1")
    rewrite_and_wait(log_of(2, 4))
    expect_failure("refine", "record has changed")
    write_file("s", "x")
    expect_failure("refine", "isn't a session")
  })
}

test "a caller gets past replies that are lost, damaged, repeated or late" {
  with_session(four_rows, by_minute, () => {
    caller = start_over_link("refine")

    // The test is the link. It loses the first request, and passes on the second.
    first = write_bytes("link", [], 1s).bytes()
    expect write_bytes("link", [], 3s).bytes() == first
    token_reply = send("relay", first)
    request = write_bytes("link", token_reply, 1s).bytes()
    reply = send("relay", request)

    var damaged = copy reply
    damaged[1] ^= 2
    for stray in [token_reply, damaged] {
      expect write_bytes("link", stray, 100ms).bytes().is_empty()
    }

    expect write_bytes("link", [], 3s).bytes() == request
    _ = write_bytes("link", reply, 100ms)
    expect caller.wait_for_exit(1s) == 0
    expect run("refine --replies 0") == finished("7 stretches, all exact")
  })
}

test "a caller keeps each reply as it comes, and tries the next request six times" {
  with_session(log_of(2, 100), by_minute, () => {
    opened = read_file_bytes("s") else panic("there's no session")
    expect run("refine --allowance 48 --replies 1").exit_code == 0
    after_one = read_file_bytes("s")
    write_file("s", opened)

    caller = start_over_link("refine --allowance 48")
    reply = send("relay", first_real_request())
    expect 40 < reply.size <= 48
    unanswered = to_caller(reply)
    expect read_file_bytes("s") == after_one

    for _ in 0..5 { expect to_caller([]) == unanswered }
    expect to_caller([]).is_empty() and caller.wait_for_exit(1s) == 1
    expect read_file_bytes("s") == after_one
  })
}

test "an outline is never put together from two records" {
  with_server(log_of(40, 3), by_minute, () => {
    caller = start_over_link("open --allowance 48 --through 1970-01-01T00:02:00Z")
    var request = to_caller(send("relay", first_real_request()))

    // The caller asks again while the server reads the new log, and gets no answer.
    write_file("log.csv", log_of(40, 3).replace("-200", "-2"))
    expect to_caller([]) == request
    while not request.is_empty() { request = to_caller(send("relay", request)) }
    expect caller.wait_for_exit(1s) == 1 and read_file_bytes("s") is none
  })
}

test "a caller stops at an intact reply that can't be right, and keeps its picture" {
  with_session(four_rows, by_minute, () => {
    opened = read_file_bytes("s")
    caller = start_over_link("refine")
    request = wire.decode_request(first_real_request()) else panic("that's a request")

    // It has no splits, a good split and half of another, or bounds that cross.
    body: List<u8> = each([], [33, 29, 0], [60, 59])
    expect to_caller(Reply { kind: :splits, body }.encode(request)).is_empty()
    expect caller.wait_for_exit(1s) == 1 and read_file_bytes("s") == opened
  })
}

test "a refine that was waiting for its reply doesn't undo one that finished meanwhile" {
  log = log_of(2, 100)
  with_session(log, by_minute, () => {
    slow = start_over_link("refine --allowance 48 --replies 1")
    reply = send("relay", first_real_request())
    expect run("refine").exit_code == 0

    expect to_caller(reply).is_empty()
    expect run("export") == CommandResult { stdout: log }
    expect slow.wait_for_exit(1s) == 1 and slow.stderr().contains("another command")
  })
}

test "commands on one session end as if they'd run in turn, wherever one is held up" {
  with_session(four_rows, by_minute, () => {
    scenarios.check_concurrent(
      in_full("refine --depth 0"),
      in_full("refine {each("--depth 250", "--threshold 0", "--replies 1")}"),
      reads: [in_full("show")],
      busy: ["another command"],
    )
  })
}

test "so do they on a file from an earlier release" {
  with_server(four_rows, by_minute, () => {
    write_session(checked_session)
    scenarios.check_concurrent(
      in_full("refine --threshold 0"),
      in_full("refine"),
      reads: [in_full("show")],
      busy: ["another command"],
    )
  })
}

test "a session can be shown while it's being saved, wherever either command is held up" {
  with_session(four_rows, by_minute, () => {
    commands = [in_full("refine"), in_full("show")]
    first = each(0, 1)
    scenarios.check_concurrent(commands[first], commands[1 - first], reads: [in_full("show")])
  })
}

test "a refine never saves over a file that isn't the one it read" {
  with_session(four_rows, by_minute, () => {
    slow = start_over_link("refine")
    reply = send("relay", first_real_request())

    scenarios.remove_file("s")
    match each("removed", "opened again", "overwritten") {
      "opened again" => { _ = run("open --through 1970-01-01T00:01:00Z") }
      "overwritten" => write_file("s", "my notes")
      else => {}
    }

    meanwhile = read_file_bytes("s")
    expect to_caller(reply).is_empty()
    expect read_file_bytes("s") == meanwhile and slow.wait_for_exit(1s) == 1
  })
}

test "a caller goes on if the buoy's first answer, on the sixth try, is a token" {
  with_session(four_rows, by_minute, () => {
    caller = start_over_link("refine")
    for _ in 0..5 { _ = to_caller([]) }
    request = first_real_request()
    expect not request.is_empty()
    expect to_caller(send("relay", request)).is_empty() and caller.wait_for_exit(1s) == 0
  })
}

// What a server that has restarted would reply.
fn new_token_for(datagram: [u8]) -> List<u8> {
  request = wire.decode_request(datagram) else panic("that's a request")
  Reply { kind: :token, body: u32(request.token + 1).be_bytes() }.encode(request)
}

type Losses = Int where 0 <= it <= 5
type LossesByToken = List<Losses> where 1 <= it.size <= 5

test "a caller never gives up before six tries in a row are unanswered, as its token changes" (
  before_tokens: LossesByToken,
  before_reply: Losses,
) {
  with_session(four_rows, by_minute, () => {
    caller = start_over_link("refine")
    var request = to_caller([])
    for at, losses in before_tokens {
      for _ in 0..losses { expect to_caller([]) == request }
      is_last = at == before_tokens.size - 1
      request = to_caller(if is_last { send("relay", request) } else { new_token_for(request) })
      expect not request.is_empty()
    }

    for _ in 0..before_reply { expect to_caller([]) == request }
    expect to_caller(send("relay", request)).is_empty() and caller.wait_for_exit(1s) == 0
  })
}

test "a caller gives up if every answer is a new token" {
  with_server(four_rows, by_minute, () => {
    caller = start_over_link("open")
    var request = to_caller([])
    for _ in 0..6 { request = to_caller(new_token_for(request)) }
    expect request.is_empty() and caller.wait_for_exit(1s) == 1
    expect caller.stderr().contains("keeps asking for a new token")
  })
}

test "what one focus learned serves the others, even after a restart" {
  with_session(csv(storm), hourly, () => {
    expect run("refine --from 04:00 --through 05:00")
      == finished("7 stretches, 4 not exact, widest bounds 23 apart")

    restart_with(csv("{storm} / 08:00,1,1"))
    expect run("refine --tolerance 2")
      == finished("10 stretches, 2 not exact, widest bounds 3 apart")
    expect run("refine") == finished("14 stretches, all exact")
    expect run("export") == printed_csv(storm)
  })
}

test "one plain refine takes as many splits" {
  with_session(csv(storm), hourly, () => {
    expect run("refine") == finished("14 stretches, all exact")
  })
}

test "a gap is wanted whatever the tolerance" {
  with_session(csv(storm), hourly, () => {
    summary = "2 stretches, 2 not exact, widest bounds 100 apart"
    for (tolerance, count) in [(2, 2), (49, 2), (50, 1), (2_147_483_647, 1)] {
      expect run("refine --tolerance {tolerance} --replies 0")
        == printed("{summary}\nstill wanted: {count}")
    }
  })
}

test "a tolerance of 0, or a window with the whole period, isn't sent" {
  with_session(four_rows, by_minute, () => {
    options = each(
      "--tolerance 0",
      "--from 1970-01-01T00:00:00Z --through 1970-01-01T00:03:00Z",
      "--through 9999-01-01T00:00:00Z",
    )
    _ = start_over_link("refine {options}")
    expect wire.decode_request(to_caller([]))?.question == first_refinement("ann").encode()
  })
}

test "a bad window, depth or tolerance is refused without the buoy, and changes nothing" {
  with_session(csv(storm), hourly, () => {
    opened = read_file_bytes("s")
    scenarios.kill()
    refusals: List<(Str, Int, Str)> = [
      ("--from 04:10 --through 04:50", 1, "no slots"),
      ("--from 05:00 --through 04:00", 1, "no slots"),
      ("--from 08:00", 1, "no slots"),
      ("--through 2026-05-31T23:59:59Z", 1, "no slots"),
      ("--depth 50", 1, "no depth 50"),
      ("--from 1969-01-01T00:00:00Z --depth 50", 2, "a time has to be"),
      ("--through 2026-06-01T04:00:00.5Z", 2, "a time has to be"),
      ("--from noon", 2, "--from"),
      ("--tolerance -1", 2, "--tolerance"),
      ("--tolerance 2147483648", 2, "--tolerance"),
      ("--tolerance 1.5", 2, "--tolerance"),
    ]
    command = each("refine", "show", "export")
    for (options, code, message) in refusals {
      result = run("{command} {options}")
      expect result.exit_code == code and result.stderr.contains(message) and result.stdout == ""
    }

    expect read_file_bytes("s") == opened
  })
}

// What `show` prints, given its lines after the header.
fn shown(lines: [Str]) -> CommandResult {
  printed_csv("depth,from,through,low,high,coverage / {lines.join(" / ")}")
}

test "show prints the whole of each stretch at its depth that has a slot in its window" {
  with_session(csv(storm), hourly, () => {
    expect run("refine --from 04:00 --through 05:00").exit_code == 0
    expect run("show --depth 0 --from 03:00 --through 04:00")
      == shown(["0,00:00,03:00,-10,-7,all", "0,04:00,04:00,40,40,all"])
    expect run("show --from 05:01") == shown(["0,06:00,07:00,-3,20,all", "100,06:00,07:00,6,7,all"])
  })
}

test "with a threshold, a tolerance wants only wide crossings, and no gaps" {
  with_session(csv(storm), hourly, () => {
    early: List<Str> = ["0,00:00,03:00,-10,-7,all", "0,04:00,05:00,40,90,all"]
    expect run("refine --depth 0 --threshold 0 --tolerance 12").exit_code == 0
    expect run("show --depth 0") == shown(early + ["0,06:00,07:00,-3,20,all"])

    expect run("refine --depth 0 --threshold 0 --tolerance 11").exit_code == 0
    expect run("show --depth 0")
      == shown(early + ["0,06:00,06:00,20,20,all", "0,07:00,07:00,-3,-3,all"])

    scenarios.kill()
    expect run("refine --depth 100 --threshold 6 --tolerance 1")
      == finished("5 stretches, 3 not exact, widest bounds 50 apart")
  })
}

fn expect_no_export(options: Str) {
  result = run("export {options}")
  expect result.exit_code == 1 and result.stdout == "" and result.stderr.contains("known yet")
}

test "a window is exported exactly, before the rest is known" {
  with_session(csv(storm), hourly, () => {
    expect run("refine --from 04:00 --through 05:00").exit_code == 0
    expect run("export --from 03:30 --through 05:30")
      == printed_csv("time,0,100 / 04:00,40,6 / 05:00,90,6")
    expect_no_export("--from 04:00 --through 06:00")
    expect_no_export("")
  })
}

test "a tolerance exports midpoints, rounded down, with no need of the buoy" {
  with_session(csv(storm), hourly, () => {
    expect run("refine --tolerance 2")
      == finished("9 stretches, 2 not exact, widest bounds 3 apart")
    refined = read_file_bytes("s")
    scenarios.kill()

    expect run("export --tolerance 2") == printed_csv(
      "time,0,100 / 00:00,-9,5 / 01:00,-9,5 / 02:00,-9, / 03:00,-9,5 / 04:00,40,6 / 05:00,90,6"
        + " / 06:00,20,6 / 07:00,-3,6"
    )
    expect_no_export("--tolerance 1")
    expect run("export --tolerance 1 --depth 100") == printed_csv(
      "time,100 / 00:00,5 / 01:00,5 / 02:00, / 03:00,5 / 04:00,6 / 05:00,6 / 06:00,6 / 07:00,6"
    )
    expect run("export --depth 0 --from 06:00 --through 23:00")
      == printed_csv("time,0 / 06:00,20 / 07:00,-3")
    expect read_file_bytes("s") == refined
  })
}

test "the largest tolerance covers all but the widest bounds" {
  log = "time,0,100 / 00:00,-2147483648,-2147483648 / 01:00,2147483646,2147483647"
  with_session(csv(log), hourly, () => {
    expect run("export --tolerance 2147483647 --depth 0")
      == printed_csv("time,0 / 00:00,-1 / 01:00,-1")
    expect_no_export("--tolerance 2147483647 --depth 100")
  })
}

fn Contact.slots(self, count: Int) -> List<Int> {
  List
    .filled_by(count, slot => slot)
    .filter(slot => (@from else 0) <= 2 * slot <= (@through else (2 * count)))
}

fn Contact.expect_close(self, exported: Str, rows: [Row]) {
  columns: List<Int> = if @column is some(column) { [column] } else { [0, 1] }
  lines = exported.lines()
  slots = @slots(rows.size)
  expect lines[0] == "time,{columns.map(column => ["-5", "20"][column]).join(",")}"
  expect lines.size == 1 + slots.size
  for row, slot in slots {
    fields = lines[1 + row].split(',').list()
    expect fields[0] == hour(slot) and fields.size == 1 + columns.size
    for at, column in columns {
      if rows[slot][column] is some(reading) {
        expect fields[1 + at].to_int() is some(number)
          and (number - reading).abs() <= (@tolerance else 0)
      } else {
        expect fields[1 + at] == ""
      }
    }
  }
}

type Rows = List<Row> where 1 <= it.size <= 32

test "after any focuses, export succeeds just if nothing is wanted, and is close to the log" (
  rows: Rows,
  contacts: Contacts,
) {
  written = List.filled_by(rows.size, slot => "{hour(slot)},{cells(rows[slot])}\n")
  with_session("time,-5,20\n{written.join("")}", hourly, () => {
    for contact in contacts {
      contact.before.happen()
      limit = if contact.is_cut_short { "--allowance 48 --replies 1" } else { "" }
      refined = run("refine {contact.options()} {limit}")
      exported = run("export {contact.options()}")
      expect refined.exit_code == Int(contact.slots(rows.size).is_empty())
      if refined.stdout.ends_with("\nstill wanted: 0\n") {
        expect exported.exit_code == 0
        contact.expect_close(exported.stdout, rows)
      } else {
        expect exported.exit_code == 1 and exported.stdout == ""
      }
    }

    expect_true_bounds(run("show").stdout, rows, 0)
  })
}

// What a command printed, and the datagrams that the link carried for it.
type Traffic { result: CommandResult, requests: List<List<u8>>, replies: List<List<u8>> }

fn Traffic.size(self) -> Int { (@requests + @replies).sum(datagram => datagram.size) }

fn result_of(caller: scenarios.HostProcess) -> CommandResult {
  exit_code = caller.wait_for_exit(15s) else panic("the command is still running")
  CommandResult { exit_code, stdout: caller.stdout(), stderr: caller.stderr() }
}

// Runs a command over a link that vanishes after some exchanges. Each name has a port of its own.
fn contact_from(name: Str, command: Str, max_exchanges: Int? = none) -> Traffic {
  caller = start_over_link(command)
  var requests = List<List<u8>>(), replies = List<List<u8>>(), request = to_caller([])
  while not request.is_empty() and requests.size != max_exchanges {
    reply = send(name, request)
    requests.push(request)
    replies.push(reply)
    request = to_caller(reply)
  }

  result = result_of(caller)
  scenarios.close("link")
  Traffic { result, requests, replies }
}

fn brief_contact(name: Str, command: Str) -> CommandResult {
  contact_from(name, command, max_exchanges: 1).result
}

test "a brief contact teaches nothing, unless refine is given --at-once" {
  with_session(csv(storm), hourly, () => {
    opened = read_file_bytes("s")
    expect brief_contact("first", "refine").exit_code == 1 and read_file_bytes("s") == opened
    expect brief_contact("second", "refine --at-once") == finished("14 stretches, all exact")
    expect run("export") == printed_csv(storm)
  })
}

test "a brief contact serves any focus, even just after a restart" {
  with_session(csv(storm), hourly, () => {
    expect brief_contact("first", "refine --at-once --from 04:00 --through 05:00")
      == finished("7 stretches, 4 not exact, widest bounds 23 apart")

    restart_with(csv("{storm} / 08:00,1,1"))
    expect brief_contact("second", "refine --at-once --tolerance 2")
      == finished("10 stretches, 2 not exact, widest bounds 3 apart")
  })
}

fn squares() -> Text {
  "time,0\n" + List.filled_by(1_000, n => "{hour(n)},{n * n}\n").join("")
}

test "brief contacts add up, and a plain refine goes on from them" {
  with_session(squares(), hourly, () => {
    for count in [42, 84, 146] {
      result = brief_contact("port-{count}", "refine --at-once")
      expect result.exit_code == 1 and result.stdout == ""
      expect result.stderr.contains("the buoy isn't answering")
      expect run("show").stdout.lines().size == 1 + count
    }

    expect finish_session() == squares()
  })
}

test "the first reply fills its allowance, and counts toward --replies" {
  (allowance, summary) = each(
    (48, "8 stretches, 8 not exact, widest bounds 186501 apart\nstill wanted: 8"),
    (65_535, "321 stretches, 318 not exact, widest bounds 3333 apart\nstill wanted: 318"),
  )
  with_session(squares(), hourly, () => {
    expect brief_contact("first", "refine --at-once --replies 1 --allowance {allowance}")
      == printed(summary)
  })
}

// Runs a refine over a good link without --at-once, and then again from the same file with it.
fn expect_alike_at_once(options: Str) -> (Traffic, Traffic) {
  before = read_file_bytes("s") else panic("there's no session")
  plain = contact_from("plain", "refine {options}")
  after = read_file_bytes("s")
  write_file("s", before)

  at_once = contact_from("at-once", "refine {options} --at-once")
  expect at_once.result == plain.result and read_file_bytes("s") == after
  expect at_once.requests.size <= plain.requests.size and at_once.size() <= plain.size() + 1_500
  if at_once.replies.first() is some(reply) { expect reply[0] == wire.ReplyKind.splits.code }
  (plain, at_once)
}

test "a long contact pays for padding once, and takes no more exchanges" {
  with_session(squares(), hourly, () => {
    (plain, at_once) = expect_alike_at_once("")
    expect at_once.result == finished("1,000 stretches, all exact")
    expect (plain.requests.size, plain.size()) == (18, 4_682)
    expect (at_once.requests.size, at_once.size()) == (18, 4_926)
  })
}

test "so does one with the largest allowance" {
  with_session(squares(), hourly, () => { _ = expect_alike_at_once("--allowance 65535") })
}

test "after any focuses, --at-once changes nothing that refine prints or saves" (
  contacts: Contacts,
  threshold: Few?,
) {
  rows =
    List.filled_by(36, n => "{hour(n)},{n * n % 401 - 200},{if n % 5 == 0 { "" } else { "1" }}\n")
  crossing = if threshold is some(value) { "--threshold {value}" } else { "" }
  with_session("time,-5,20\n{rows.join("")}", hourly, () => {
    for contact in contacts {
      contact.before.happen()
      limit = if contact.is_cut_short { "--replies 2" } else { "" }
      _ = expect_alike_at_once("{contact.options()} {crossing} --allowance 48 {limit}")
    }
  })
}

test "a padded request is sent again as it was, up to six times in all" {
  with_session(squares(), hourly, () => {
    caller = start_over_link("refine --at-once --replies 1")
    request = to_caller([])
    for _ in 0..each(1, 5) {
      _lost = send("relay", request)
      expect to_caller([]) == request
    }

    expect to_caller(send("relay", request)).is_empty()
    expect result_of(caller)
      == printed("42 stretches, 42 not exact, widest bounds 30900 apart\nstill wanted: 42")
  })
}

test "if an old or busy server answers with a token, refine goes on as without --at-once" {
  with_session(csv(storm), hourly, () => {
    caller = start_over_link("refine --at-once")
    padded = wire.decode_request(to_caller([])) else panic("that's a request")
    token = token_of("relay")
    next = to_caller(Reply { kind: :token, body: token.be_bytes() }.encode(padded))
    expect next == Request { ..padded, token, question: padded.unpadded_question() }.encode()
    expect to_caller(send("relay", next)).is_empty()
    expect result_of(caller) == finished("14 stretches, all exact")
  })
}

test "--at-once sends nothing if there's nothing to ask, and only refine takes it" {
  with_session(csv(storm), hourly, () => {
    unasked = contact_from("first", "refine --at-once --replies 0")
    expect unasked.requests == []
    expect unasked.result
      == printed("2 stretches, 2 not exact, widest bounds 100 apart\nstill wanted: 2")

    expect run("refine").exit_code == 0
    settled = contact_from("second", "refine --at-once")
    expect settled.requests == [] and settled.result == finished("14 stretches, all exact")

    for command in ["open", "show", "export", "serve {hourly}"] {
      expect run("{command} --at-once").exit_code == 2
    }
  })
}

test "a brief contact is enough to learn that the record has changed" {
  with_session(csv(storm), hourly, () => {
    opened = read_file_bytes("s")
    restart_with(csv(storm.replace(",90,", ",91,")))
    result = brief_contact("first", "refine --at-once")
    expect result.exit_code == 1 and result.stderr.contains("the buoy's record has changed")
    expect read_file_bytes("s") == opened
  })
}
