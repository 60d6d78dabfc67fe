// The caller's end of a link that may lose, repeat, delay or damage any datagram.
import error
import net
import settings
import tasks
import ../wire { Question, Reply, Request }

const max_attempts = 6

pub type Allowance = u16 where it >= wire.min_allowance

pub type Link {
  socket: net.Socket,
  allowance: Allowance,
  timeout: Duration,
  should_pad: Bool,
  token: u32 = 0,
}

// With `at_once`, the first question is padded, so that it's answered without a token.
pub fn connect(
  server: settings.Peer,
  allowance: Allowance,
  timeout: Duration,
  at_once: Bool = false,
) -> Link {
  :ok(socket) = Udp.connect(server.host, server.port)
    else fail error.other("the buoy's address can't be reached")
  Link { socket, allowance, timeout, should_pad: at_once }
}

// Gets the reply to a question, and first a token if the buoy wants one.
pub fn Link.ask(edit self, question: Question) -> Reply {
  for _ in 0..max_attempts {
    request = Request { token: @token, allowance: @allowance, payload: question.encode() }
    reply = @send(if @should_pad { request.padded() } else { request })

    // A token costs fewer bytes from here on, and an old server would refuse it with padding.
    @should_pad = false
    if reply.kind is not :token { return reply }
    @token = reply.body.be32(0) else fail wire.Malformed {}
  }

  fail error.other("the buoy keeps asking for a new token")
}

// Sends the request until its reply comes, or the link seems to have gone.
fn Link.send(self, request: Request) -> Reply {
  for _ in 0..max_attempts {
    _ = Udp.write(@socket, request.encode())  // One that isn't sent is as good as lost.
    if @wait_for_reply(request) is some(reply) { return reply }
  }

  fail error.other("the buoy isn't answering")
}

// Passes over late replies to other requests, and late copies of the token that's in use.
fn Link.wait_for_reply(self, request: Request) -> Reply? {
  tasks.limit_waits(@timeout, () => {
    loop {
      var bytes = List<u8>()
      match Udp.receive(@socket, edit bytes, wire.max_datagram_size) {
        :ok(_, _) => {}
        :refused => continue
        :timed_out | :closed | :canceled | :malformed => return none
      }

      reply = wire.decode_reply(bytes, request) else continue
      if reply.kind is not :token or reply.body.be32(0) != request.token { return reply }
    }
  })
}
