// The server's replies to single datagrams, and to their repeats.
import tasks
import server/scenarios { checkpoint, send_sigterm, wait, write_file }
import ../band { Bounds }
import ../outline { Entry }
import ../record
import ../wire { Question, Reply, Request }
import ./helpers {
  append_unsynced, ask, by_minute, exchange, first_refinement, rewrite_and_wait, send, token_of,
  with_server,
}
import ./samples { Mishap, four_rows }

with scenarios

test "opening a period pins its slots" {
  with_server(four_rows, by_minute, () => {
    reply = ask("ann", :open(1, 180, 0))
    expect reply.kind is :outline and reply.body.starts_with([60, 3])
    expect ask("ann", :open(1, 59, 0)) == Reply { kind: :empty_period }
    expect ask("ann", :open(0, 240, 0)) == Reply { kind: :unfinished_period, body: [180, 1] }
  })
}

test "the outline has each depth's bounds" {
  with_server(four_rows, by_minute, () => {
    page = outline.decode(ask("ann", :open(0, 180, 0)).body)
    expect page.interval == 60 and page.depth_count == 2
    expect page.entries == [
      Entry { depth: 0, band: :complete(Bounds { low: -14, high: 5 }) },
      Entry { depth: 250, band: :partial(Bounds { low: 7, high: 7 }) },
    ]

    expect outline.decode(ask("ann", :open(120, 120, 1)).body).entries
      == [Entry { depth: 250, band: :missing }]
    expect ask("ann", :open(0, 180, 2)).kind is :bad_request
  })
}

test "a bad request is refused if the allowance has room, and any other datagram is ignored" {
  with_server(four_rows, by_minute, () => {
    expect ask("ann", :open(0, 0, 0), allowance: each(5, 47)).kind is :bad_request
    token = token_of("ann")
    expect exchange("ann", Request { token, allowance: 100, payload: [9] }).kind is :bad_request
    expect send("ann", Request { token, allowance: 4, payload: [9] }.encode()).is_empty()
    expect send("ann", "GET / HTTP/1.1").is_empty()
  })
}

test "a datagram that's over the limit is ignored" {
  with_server(four_rows, by_minute, () => {
    longest = Request { allowance: 100, payload: List.filled(1_452 - 7, u8(0)) }
    expect exchange("ann", longest).kind is :token
    expect send("ann", longest.encode() + [0]).is_empty()
  })
}

test "SIGTERM stops the server" {
  with_server(four_rows, by_minute, () => {
    since = checkpoint()
    send_sigterm()
    expect since.exit_codes() == [0]
  })
}

// ## Repeats

test "a repeat gets the same reply after new rows, a power loss and a year, from anywhere" {
  with_server(four_rows, by_minute, () => {
    questions: List<Question> = [:open(0, 180, 0), first_refinement("ann")]
    replies = questions.map(question => ask("ann", question))
    expect replies.map(reply => reply.kind) == [:outline, :splits]

    rewrite_and_wait("{four_rows}1970-01-01T00:04:00Z,-99,99\n")
    expect questions.map(question => ask("ann", question)) == replies

    scenarios.power_loss()
    scenarios.move_clock(24h * 365)
    scenarios.start([])
    expect questions.map(question => ask("bo", question)) == replies
  })
}

type Minute { before_row_is_read: Mishap, after_row_is_read: Mishap }
type Minutes = List<Minute> where it.size <= 6

test "whatever the server has answered, it answers alike after any restarts and power cuts" (
  minutes: Minutes,
) {
  with_server(four_rows, by_minute, () => {
    var questions = List<Question>(), replies = List<Reply>()
    for at, minute in minutes {
      now = (4 + at) * 60
      append_unsynced("{record.time_text(now)},{at},1\n")
      minute.before_row_is_read.happen()
      wait(2s)

      // Only a row that was never served may be lost.
      reply = ask("ann", :open(0, now, 0))
      expect reply.kind is :outline or minute.before_row_is_read is :power_cut
      if reply.kind is :outline {
        questions.push(:open(0, now, 0))
        replies.push(reply)
      }

      minute.after_row_is_read.happen()
      expect questions.map(question => ask("ann", question)) == replies
    }
  })
}

test "callers who ask at once, while rows arrive, all get the same reply" {
  with_server(four_rows, by_minute, () => {
    question = first_refinement("ann")
    expected = ask("ann", question)
    write_file("log.csv", "{four_rows}1970-01-01T00:04:00Z,-99,99\n")
    replies = simulate(only: [], () => tasks.map_index(3, i => {
      List.filled_by(6, _ => {
        wait(250ms)  // The server reads the new row partway through.
        ask("caller-{i}", question)
      })
    }))

    expect replies == List.filled(3, List.filled(6, expected))
    expect ask("ann", :open(240, 240, 0)).kind is :outline
  })
}
