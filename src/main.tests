// These tests run the real main on a simulated network, disk and clock.
import tasks
import server/scenarios {
  wait, write_file, checkpoint, run_command, send_sigterm, udp_connect_to, write_bytes,
}
import ./band { Bounds }
import ./focus { Focus }
import ./outline { Entry }
import ./wire { Question, Reply, Request }

with scenarios

// Slots at 0, 60, 120 and 180 seconds.
const four_rows = """
  time,0,250
  1970-01-01T00:00:00Z,-10,7
  1970-01-01T00:01:00Z,-14,7
  1970-01-01T00:02:00Z,3,
  1970-01-01T00:03:00Z,5,7

  """

const serve = "serve --listen 127.0.0.1:8090 --log log.csv --interval 60"

fn with_server(log: Str, scenario: fn()) {
  scenarios.run(main, settings: serve.words().list(), files: [("log.csv", log)], scenario)
}

// Returns the datagram that comes back, which is empty if there's none.
fn send(client: Str, datagram: [u8]) -> List<u8> {
  udp_connect_to(client, 8090)
  write_bytes(client, datagram, 1s).bytes()
}

fn exchange(client: Str, request: Request) -> Reply {
  wire.decode_reply(send(client, request.encode()), request) else panic("there was no reply")
}

fn token_of(client: Str) -> u32 {
  reply = exchange(client, Request { allowance: 100, question: [0, 0] })
  expect reply.kind is :token
  reply.body.be32(0) else panic("the token is cut short")
}

fn ask(client: Str, question: Question, allowance: u16 = 100) -> Reply {
  exchange(client, Request { token: token_of(client), allowance, question: question.encode() })
}

test "opening a period pins its slots" {
  with_server(four_rows, () => {
    reply = ask("ann", :open(1, 180, 0))
    expect reply.kind is :outline and reply.body.starts_with([60, 3])
    expect ask("ann", :open(1, 59, 0)) == Reply { kind: :empty_period }
    expect ask("ann", :open(0, 240, 0)) == Reply { kind: :unfinished_period, body: [180, 1] }
  })
}

test "the outline has each depth's bounds" {
  with_server(four_rows, () => {
    page = outline.decode(ask("ann", :open(0, 180, 0)).body)
    expect page.interval == 60 and page.depth_count == 2
    expect page.entries == [
      Entry { depth: 0, band: :complete(Bounds { low: -14, high: 5 }) },
      Entry { depth: 250, band: :partial(Bounds { low: 7, high: 7 }) },
    ]

    expect outline.decode(ask("ann", :open(120, 120, 1)).body).entries
      == [Entry { depth: 250, band: :missing }]
    expect ask("ann", :open(0, 180, 2)).kind is :bad_request
  })
}

test "a bad line doesn't hide the lines after it" {
  with_server("{four_rows}1970-01-01T00:04\n1970-01-01T00:05:00Z,1,1\n", () => {
    expect ask("ann", :open(0, 300, 0)).body.starts_with([0, 6])
  })
}

fn first_refinement(client: Str) -> Question {
  :refine(outline.decode(ask(client, :open(0, 180, 0)).body).pin, Focus {}, [])
}

test "a row is served once its line is whole" {
  with_server(each("", "time,0,2", four_rows), () => {
    write_file("log.csv", "{four_rows}1970-01-01T00:04:00Z,1,2")
    wait(2s)
    expect ask("ann", :open(240, 240, 1)).kind is :unfinished_period

    write_file("log.csv", "{four_rows}1970-01-01T00:04:00Z,1,25\r\n")
    wait(2s)
    expect outline.decode(ask("ann", :open(240, 240, 1)).body).entries
      == [Entry { depth: 250, band: :complete(Bounds { low: 25, high: 25 }) }]
  })
}

test "a repeat gets the same reply after new rows, a power loss and a year, from anywhere" {
  with_server(four_rows, () => {
    questions: List<Question> = [:open(0, 180, 0), first_refinement("ann")]
    replies = questions.map(question => ask("ann", question))
    expect replies.map(reply => reply.kind) == [:outline, :splits]

    write_file("log.csv", "{four_rows}1970-01-01T00:04:00Z,-99,99\n")
    wait(2s)
    expect questions.map(question => ask("ann", question)) == replies

    scenarios.power_loss()
    scenarios.move_clock(24h * 365)
    scenarios.start([])
    expect questions.map(question => ask("bo", question)) == replies
  })
}

test "callers who ask at once, while rows arrive, all get the same reply" {
  with_server(four_rows, () => {
    question = first_refinement("ann")
    expected = ask("ann", question)
    write_file("log.csv", "{four_rows}1970-01-01T00:04:00Z,-99,99\n")
    replies = simulate(only: [], () => tasks.map_index(3, i => {
      List.filled_by(6, _ => {
        wait(250ms)  // The server reads the new row partway through.
        ask("caller-{i}", question)
      })
    }))

    expect replies == List.filled(3, List.filled(6, expected))
    expect ask("ann", :open(240, 240, 0)).kind is :outline
  })
}

test "a session outlasts a log that can't be read, but not one whose readings were changed" {
  with_server(four_rows, () => {
    question = first_refinement("ann")
    expected = ask("ann", question)
    scenarios.remove_file("log.csv")
    wait(2s)
    expect ask("ann", question) == expected

    write_file("log.csv", "not a header\n")
    wait(2s)
    expect ask("ann", question) == expected

    write_file("log.csv", four_rows.replace("-14", "-4"))
    wait(2s)
    expect ask("ann", question).kind is :record_changed

    write_file("log.csv", four_rows)
    wait(2s)
    expect ask("ann", question) == expected
  })
}

test "a log with no rows has no record" {
  with_server(each("", "time,0\n"), () => { expect ask("ann", :open(0, 0, 0)).kind is :no_record })
}

test "a bad request is refused if the allowance has room, and any other datagram is ignored" {
  with_server(four_rows, () => {
    expect ask("ann", :open(0, 0, 0), allowance: each(5, 47)).kind is :bad_request
    token = token_of("ann")
    expect exchange("ann", Request { token, allowance: 100, question: [9] }).kind is :bad_request
    expect send("ann", Request { token, allowance: 4, question: [9] }.encode()).is_empty()
    expect send("ann", "GET / HTTP/1.1").is_empty()
  })
}

test "a sender gets nothing but a token until it has shown its own" {
  with_server(four_rows, () => {
    question = Question.open(0, 180, 0).encode()
    request = Request { token: token_of("ann"), allowance: 1_000, question }
    expect exchange("forger", request)
      == Reply { kind: :token, body: token_of("forger").be_bytes() }
    expect exchange("ann", request).kind is :outline

    // A token's reply would be longer than this request, and over that one's allowance.
    expect send("forger", Request { ..request, question: [1] }.encode()).is_empty()
    expect send("forger", Request { ..request, allowance: 8 }.encode()).is_empty()
  })
}

test "the server doesn't start without a log, or with a bad header" {
  scenarios.run(main, autostart: false, () => {
    expect run_command(serve).exit_code == 1
    write_file("log.csv", "0,250\n")
    expect run_command(serve).stderr.contains("the first line has to be")
  })
}

test "SIGTERM stops the server" {
  with_server(four_rows, () => {
    since = checkpoint()
    send_sigterm()
    expect since.exit_codes() == [0]
  })
}
