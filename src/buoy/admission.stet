// Decides whose requests may be answered, so that nobody can aim large replies at someone else. An
// admitted request still has to get a turn, which is up to turns.stet.
import addr
import siphash
import ../wire { Reply, Request }

// A request that may be answered. Only `admit` can make one.
pub type Admitted { pub readonly request: read Request, pub readonly has_token: Bool }

// Returns none if the sender has to get its token first. `token` is the right one for that sender.
pub fn admit(request: Request, token: u32) -> Admitted? uses nothing {
  claim never panics
  claim (result is not none) == (request.token == token or request.is_padded())
  claim if result is some(admitted) { admitted.request == request }

  // **No flooding.** A forged sender's address can't earn more bytes than the forger sent.
  claim if result is not none and request.token != token {
    request.max_reply_size() <= request.size()
  }

  has_token = request.token == token
  if has_token or request.is_padded() { Admitted { request, has_token } } else { none }
}

// Returns the datagram that tells a sender its token, if there's room for it.
pub fn give_token(request: Request, token: u32) -> List<u8>? uses nothing {
  claim never panics
  claim if result is some(reply) { reply.size <= min(request.size(), request.max_reply_size()) }

  reply = Reply { kind: :token, body: token.be_bytes() }.encode(request)
  if reply.size <= min(request.size(), request.allowance) { reply } else { none }
}

// ## Tokens

// Makes each address's token unguessable. A restart changes it, which costs a caller one round
// trip.
pub type Secret = [u8; 16]

// The token that a sender is given during this hour of the server's run.
pub fn token_for(secret: Secret, sender: addr.Endpoint, hour: Int) -> u32 {
  u32.wrap(siphash.siphash(secret, "{sender} {hour}"))
}

// Returns the token that was shown if it's still good, or else the one to give. A token lasts for
// the rest of its own hour, and all of the next.
pub fn right_token(secret: Secret, sender: addr.Endpoint, uptime: Duration, shown: u32?) -> u32 {
  // A token is good for at least an hour after it was given.
  claim every given: Duration {
    if 0s <= given <= uptime
        and uptime - given <= 1h
        and shown == token_for(secret, sender, given / 1h) {
      shown == result
    }
  }

  // A new token is always this hour's, so that it has that long to run.
  claim shown == result or result == token_for(secret, sender, uptime / 1h)

  hour = uptime / 1h
  previous = token_for(secret, sender, hour - 1)
  if shown == previous { previous } else { token_for(secret, sender, hour) }
}
