// The tests in this folder are *scenes*, which run the real main on a simulated network, disk and
// clock. These are the steps that they share.
import io
import server/scenarios {
  CommandResult, read_file_bytes, run_command, udp_connect_to, wait, write_bytes, write_file,
}
import ../focus { Focus }
import ../main
import ../outline
import ../wire { Question, Reply, Request }
import ./samples { csv, spelled_out }

// ## Commands

// Adds the options that say where the buoy, its log and the session are.
pub fn in_full(command: Str, session: Str = "s", buoy: Str = "127.0.0.1:8090") -> Text {
  words = command.words().map(spelled_out)
  places = match words[0] {
    "serve" => "--listen {buoy} --log log.csv"
    "open" | "refine" => "--buoy {buoy} --session {session}"
    else => "--session {session}"
  }

  "{words.join(" ")} {places}"
}

pub fn run(command: Str, session: Str = "s") -> CommandResult {
  run_command(in_full(command, session))
}

pub fn printed(line: Str) -> CommandResult { CommandResult { stdout: "{line}\n" } }

pub fn printed_csv(lines: Str) -> CommandResult { CommandResult { stdout: csv(lines) } }

// What `refine` prints once its focus wants nothing more.
pub fn finished(summary: Str) -> CommandResult { printed("{summary}\nstill wanted: 0") }

pub fn expect_failure(command: Str, message: Str) {
  result = run(command)
  expect result.exit_code == 1 and result.stderr.contains(message)
}

pub fn finish_session() -> Text {
  expect run("refine").exit_code == 0
  run("export").stdout
}

// What a new session on the whole record exports.
pub fn exported() -> Text {
  if read_file_bytes("s") is not none { scenarios.remove_file("s") }
  expect run("open").exit_code == 0
  finish_session()
}

// ## The buoy

pub const by_minute = "--interval 60"
pub const hourly = "--interval 3600"

// Runs a scene that begins with this log being served. `options` are for `serve`.
pub fn with_server(log: Str, options: Str, scene: fn()) {
  serve = in_full("serve {options}")
  scenarios.run(main.main, settings: serve.words().list(), files: [("log.csv", log)], scene)
}

// The same, with a new session on the whole record.
pub fn with_session(log: Str, options: Str, scene: fn()) {
  with_server(log, options, () => {
    expect run("open").exit_code == 0
    scene()
  })
}

pub fn without_server(scene: fn()) { scenarios.run(main.main, autostart: false, scene) }

// Adds to the log as most loggers do, and leaves the system to put it on the disk some time.
pub fn append_unsynced(text: Str) {
  scenarios.main_host().run_function(() => {
    add_to_log(text) catch e { panic("can't add to the log: {e}") }
  })
}

fn add_to_log(text: Str) {
  file = io.open_to_write("log.csv")
  file.write_at(file.size(), text)
}

pub fn append_and_wait(text: Str) {
  append_unsynced(text)
  wait(2s)
}

pub fn rewrite_and_wait(log: Str) {
  write_file("log.csv", log)
  wait(2s)
}

pub fn restart_with(log: Str) {
  scenarios.kill()
  write_file("log.csv", log)
  scenarios.start([])
}

// ## Playing a caller

// Returns the datagram that comes back, which is empty if there's none.
pub fn send(client: Str, datagram: [u8]) -> List<u8> {
  udp_connect_to(client, 8090)
  write_bytes(client, datagram, 1s).bytes()
}

pub fn exchange(client: Str, request: Request) -> Reply {
  wire.decode_reply(send(client, request.encode()), request) else panic("there was no reply")
}

pub fn token_of(client: Str) -> u32 {
  reply = exchange(client, Request { allowance: 100, payload: [0, 0] })
  expect reply.kind is :token
  reply.body.be32(0) else panic("the token is cut short")
}

pub fn ask(client: Str, question: Question, allowance: u16 = 100) -> Reply {
  exchange(client, Request { token: token_of(client), allowance, payload: question.encode() })
}

pub fn first_refinement(client: Str) -> Question {
  :refine(outline.decode(ask(client, :open(0, 180, 0)).body).pin, Focus {}, [])
}

// ## Playing the link

// Starts a command whose datagrams come to the test, which plays the link.
pub fn start_over_link(command: Str, timeout: Duration = 2s) -> scenarios.HostProcess {
  scenarios.udp_listen_at("link", 9000)
  scenarios.start_command(in_full("{command} --timeout {timeout}", buoy: "127.0.0.1:9000"))
}

// Gives the caller a datagram, unless it's empty, and returns the next one that it sends.
pub fn to_caller(datagram: [u8]) -> List<u8> { write_bytes("link", datagram, 3s).bytes() }

// Passes on the exchange that gets the token, and returns the request that has it.
pub fn first_real_request() -> List<u8> { to_caller(send("relay", to_caller([]))) }
