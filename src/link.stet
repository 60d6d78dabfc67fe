// The caller's end of a link that may lose, repeat, delay or damage any datagram.
import error
import net
import settings
import tasks
import ./wire { Question, Reply, Request }

const max_attempts = 6

pub type Allowance = u16 where it >= wire.min_allowance

pub type Link { socket: net.Socket, allowance: Allowance, timeout: Duration, token: u32 = 0 }

pub fn connect(server: settings.Peer, allowance: Allowance, timeout: Duration) -> Link {
  :ok(socket) = Udp.connect(server.host, server.port)
    else fail error.other("the buoy's address can't be reached")
  Link { socket, allowance, timeout }
}

// Sends the question until its reply comes, or the link seems to have gone.
pub fn Link.ask(edit self, question: Question) -> Reply {
  for _ in 0..max_attempts {
    request = Request { token: @token, allowance: @allowance, question: question.encode() }
    _ = Udp.write(@socket, request.encode())  // One that isn't sent is as good as lost.
    reply = @wait_for_reply(request) else continue
    if reply.kind is not :token { return reply }
    @token = reply.body.be32(0) else fail wire.Malformed {}
  }

  fail error.other("the buoy isn't answering")
}

// Passes over late replies to other requests, and late copies of the token that's in use.
fn Link.wait_for_reply(self, request: Request) -> Reply? {
  tasks.limit_waits(@timeout, () => {
    loop {
      var bytes = List<u8>()
      match Udp.receive(@socket, edit bytes, wire.max_datagram_size) {
        :ok(_, _) => {}
        :refused => continue
        :timed_out | :closed | :canceled | :malformed => return none
      }

      reply = wire.decode_reply(bytes, request) else continue
      if reply.kind is not :token or reply.body.be32(0) != request.token { return reply }
    }
  })
}
