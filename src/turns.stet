// Keeps costly requests from taking up the whole server: its time, if they're from one address or
// from forged ones, or its memory, as the record grows under them.
import addr { Addr }
import semaphore { Semaphore }

// Several callers may share an address, and each has one request open at a time.
const max_turns = 4

// A forger has any number of addresses, so all the senders with no token share this many turns.
const max_tokenless_turns = 64

// With no token, the address may be forged. Such a sender's turns are counted apart, or a forger
// could use up someone else's.
pub data Sender { address: Addr, has_token: Bool }

pub shared port Turns = Holders { take_turn, end_turn, begin_change }

// A request with no token waits here once it has its turn, so that forgers can't take every thread.
pub shared port TokenlessWork = Semaphore

// There's one more permit than an address has turns, so that it can't hold up the others.
pub fn tokenless_work() -> Semaphore { Semaphore(max_turns + 1) }

// Lets one request be worked on. It's given back when it's dropped, even if the request is stopped.
pub unique type Turn { sender: Sender, id: Int } cleanup Turns.end_turn(sender, id)

pub type Holders {
  ids: Map<Sender, List<Int>> = Map(),
  last_id: Int = 0,
  last_id_before_change: Int = 0,
}

pub fn Holders.new() -> Holders { Holders {} }

// Returns none if there's no turn left for this sender.
pub fn Holders.take_turn(edit self, sender: Sender) -> Turn? {
  if not sender.has_token and @tokenless_turns() == max_tokenless_turns { return none }
  edit held = @ids.get_or_insert(sender, [])
  if held.size == max_turns { return none }
  @last_id += 1
  held.push(@last_id)
  Turn { sender, id: @last_id }
}

fn Holders.tokenless_turns(self) -> Int {
  @ids.map((sender, held) => if sender.has_token { 0 } else { held.size }).sum()
}

// A cleanup may run twice, so this goes by the turn's id.
pub fn Holders.end_turn(edit self, sender: Sender, id: Int) {
  edit held = @ids.get(sender) else return
  held.retain(each => each != id)
  if held.is_empty() { _ = @ids.swap_remove(sender) }
}

// A request keeps the record as it was when its turn began, so a change makes a copy. Returns false
// if that would be a third, because there are turns from both before and after the last change.
pub fn Holders.begin_change(edit self) -> Bool {
  has_earlier = @ids.values().any(held => held.any(id => id <= @last_id_before_change))
  has_later = @ids.values().any(held => held.any(id => id > @last_id_before_change))
  if has_earlier and has_later { return false }
  @last_id_before_change = @last_id
  true
}
