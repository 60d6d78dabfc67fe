// Receives datagrams, and sends the reply to each.
import addr
import cores
import error
import net
import serving
import siphash
import tasks
import ../wire
import ./answer { answer, give_token }
import ./follow
import ./logbook { Live, Schedule }
import ./turns { Sender, TokenlessWork, Turns }

// Makes each address's token unguessable. A restart changes it, which costs a caller one round
// trip.
type Secret = [u8; 16]

data Datagram { sender: net.Peer, bytes: List<u8> }

// Serves the log until SIGTERM.
pub fn run(address: net.Address, log: Path, schedule: Schedule) {
  claim never uses Udp.reply except [handle]

  with Live = follow.load(log, schedule),
      Turns = turns.Holders(),
      TokenlessWork = turns.tokenless_work() {
    _serving = serving.begin()
    socket = net.listen_udp(address.host, address.port)
    Console.line("listening on {address}")
    was_told_to_stop = tasks.cancel_when(
      () => tasks.cancel_when(() => serve(socket), () => follow.run(log, schedule)),
      () => { _ = Signal.wait_for_term() },
    )
    if not was_told_to_stop { fail error.other("the socket failed") }
  }
}

// Gives each datagram a task of its own. Returns true if it was canceled, and false if the socket
// failed.
fn serve(socket: net.Socket) -> Bool {
  var secret: Secret = [0; 16]
  for i, byte in Random.bytes(secret.size) { secret[i] = byte }
  started = Clock.monotonic()

  tasks.workers<Datagram>(
    limits: tasks.request_limits,
    () => next_datagram(socket),
    datagram => handle(socket, secret, Clock.monotonic() - started, datagram),
  )
  tasks.is_canceled()
}

fn next_datagram(socket: net.Socket) -> tasks.Next<Datagram> {
  var bytes = List<u8>()
  match Udp.receive(socket, edit bytes, wire.max_datagram_size) {
    :ok(_, sender) => :ok(Datagram { sender, bytes })
    :refused | :timed_out => :not_yet
    :closed | :canceled | :malformed => :done
  }
}

// The token that a sender is given during this hour of the server's run.
fn token_for(secret: Secret, sender: addr.Endpoint, hour: Int) -> u32 {
  u32.wrap(siphash.siphash(secret, "{sender} {hour}"))
}

// Returns the token that was shown if it's still good, or else the one to give. A token lasts for
// the rest of its own hour, and all of the next.
fn right_token(secret: Secret, sender: addr.Endpoint, uptime: Duration, shown: u32?) -> u32 {
  // A token is good for at least an hour after it was given.
  claim every given: Duration {
    if 0s <= given <= uptime
        and uptime - given <= 1h
        and shown == token_for(secret, sender, given / 1h) {
      shown == result
    }
  }

  // A new token is always this hour's, so that it has that long to run.
  claim shown == result or result == token_for(secret, sender, uptime / 1h)

  hour = uptime / 1h
  previous = token_for(secret, sender, hour - 1)
  if shown == previous { previous } else { token_for(secret, sender, hour) }
}

fn handle(socket: net.Socket, secret: Secret, uptime: Duration, datagram: Datagram) {
  // A request gets at most one datagram, which goes to its sender and is within its allowance.
  claim Udp.reply.calls.size <= 1
  claim before Udp.reply(_, to, bytes) {
    to == datagram.sender and datagram.bytes.be16(5) is some(allowance) and bytes.size <= allowance
  }

  // A sender gets no more bytes than it sent, unless it has the token for its own address and port,
  // from an hour that began less than two hours ago.
  claim before Udp.reply(_, _, bytes) {
    bytes.size <= datagram.bytes.size or any token_for(key, sender, hour) returned token {
      key == secret
        and datagram.sender.endpoint() == sender
        and datagram.bytes.be32(1) == token
        and hour <= uptime / 1h
        and uptime - 1h * hour < 2h
    }
  }

  reply = reply_for(secret, uptime, datagram) else return
  _ = Udp.reply(socket, datagram.sender, reply)  // If it's lost, the caller asks again.
}

fn reply_for(secret: Secret, uptime: Duration, datagram: Datagram) -> List<u8>? {
  sender = datagram.sender.endpoint() else panic("a UDP sender has an address")
  request = try wire.decode_request(datagram.bytes)
  token = right_token(secret, sender, uptime, request.token)
  has_token = request.token == token

  // This is quick, so it takes no turn.
  if not has_token and not request.is_padded() { return give_token(datagram.bytes, token) }

  hash = siphash.siphash(secret, concat([datagram.bytes, " from {sender}"]))
  outcome = turns.in_turn(Sender { address: sender.address, has_token }, hash, record => {
    try cores.compute(() => answer(record?.value, datagram.bytes, token))
  })

  match outcome {
    :answered(reply) => reply
    :dropped => none
    :needs_token => give_token(datagram.bytes, token)
  }
}
