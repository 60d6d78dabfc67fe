// Receives datagrams, and sends the reply to each.
import cores
import error
import net
import serving
import siphash
import tasks
import ../wire
import ./admission { Secret, admit, give_token, right_token, token_for }
import ./answer { answer }
import ./follow
import ./logbook { Live, Schedule }
import ./turns { Sender, TokenlessWork, Turns }

data Datagram { sender: net.Peer, bytes: List<u8> }

// Serves the log until SIGTERM.
pub fn run(address: net.Address, log: Path, schedule: Schedule) {
  claim never uses Udp.reply except [handle]

  with Live = follow.load(log, schedule),
      Turns = turns.Holders(),
      TokenlessWork = turns.tokenless_work() {
    _serving = serving.begin()
    socket = net.listen_udp(address.host, address.port)
    Console.line("listening on {address}")
    was_told_to_stop = tasks.cancel_when(
      () => tasks.cancel_when(() => serve(socket), () => follow.run(log, schedule)),
      () => { _ = Signal.wait_for_term() },
    )
    if not was_told_to_stop { fail error.other("the socket failed") }
  }
}

// Gives each datagram a task of its own. Returns true if it was canceled, and false if the socket
// failed.
fn serve(socket: net.Socket) -> Bool {
  var secret: Secret = [0; 16]
  for i, byte in Random.bytes(secret.size) { secret[i] = byte }
  started = Clock.monotonic()

  tasks.workers<Datagram>(
    limits: tasks.request_limits,
    () => next_datagram(socket),
    datagram => handle(socket, secret, Clock.monotonic() - started, datagram),
  )
  tasks.is_canceled()
}

fn next_datagram(socket: net.Socket) -> tasks.Next<Datagram> {
  var bytes = List<u8>()
  match Udp.receive(socket, edit bytes, wire.max_datagram_size) {
    :ok(_, sender) => :ok(Datagram { sender, bytes })
    :refused | :timed_out => :not_yet
    :closed | :canceled | :malformed => :done
  }
}

fn handle(socket: net.Socket, secret: Secret, uptime: Duration, datagram: Datagram) {
  // A request gets at most one datagram, which goes to its sender and is within its allowance.
  claim Udp.reply.calls.size <= 1
  claim before Udp.reply(_, to, bytes) {
    to == datagram.sender and datagram.bytes.be16(5) is some(allowance) and bytes.size <= allowance
  }

  // Whatever the allowance, it fits in one packet.
  claim before Udp.reply(_, _, bytes) { bytes.size <= wire.max_datagram_size }

  // A sender gets no more bytes than it sent, unless it has the token for its own address and port,
  // from an hour that began less than two hours ago.
  claim before Udp.reply(_, _, bytes) {
    bytes.size <= datagram.bytes.size or any token_for(key, sender, hour) returned token {
      key == secret
        and datagram.sender.endpoint() == sender
        and datagram.bytes.be32(1) == token
        and hour <= uptime / 1h
        and uptime - 1h * hour < 2h
    }
  }

  reply = reply_for(secret, uptime, datagram) else return
  _ = Udp.reply(socket, datagram.sender, reply)  // If it's lost, the caller asks again.
}

// A request is answered if it's admitted, and then gets a turn.
fn reply_for(secret: Secret, uptime: Duration, datagram: Datagram) -> List<u8>? {
  // It's the request that came in the datagram that's answered.
  claim before answer(_, admitted) { wire.decode_request(datagram.bytes) == admitted.request }

  sender = datagram.sender.endpoint() else panic("a UDP sender has an address")
  request = try wire.decode_request(datagram.bytes)
  token = right_token(secret, sender, uptime, request.token)

  // Giving a token is quick, so it takes no turn.
  admitted = admit(request, token) else return give_token(request, token)

  outcome = turns.in_turn(
    Sender { address: sender.address, has_token: admitted.has_token },
    siphash.siphash(secret, concat([datagram.bytes, " from {sender}"])),
    record => try cores.compute(() => answer(record?.value, admitted)),
  )
  match outcome {
    :answered(reply) => reply
    :dropped => none
    :needs_token => give_token(request, token)
  }
}
