// Keeps costly requests from taking up the whole server: its time, if they're from one address or
// from forged ones, or its memory, as the record grows under them.
import addr { Addr }
import semaphore { Semaphore }
import tasks
import ../record { Record }
import ./logbook { Live }

// Several callers may share an address, and each has one request open at a time.
const max_turns = 4

// A forger has any number of addresses, so all the senders with no token share this many turns.
const max_tokenless_turns = 64

// How long a request with no token may wait and be worked on, before it has to give way to others.
// This is all that a flood can hold anyone up for once it has stopped, however costly it was.
const tokenless_grace = 1s

const turn_taken = tasks.Notify.new()

// Only a repeat, with the same bytes from the same address and port, has the same hash.
pub type RequestHash = u64

// With no token, the address may be forged. Such a sender's turns are counted apart, or a forger
// could use up someone else's.
pub data Sender { address: Addr, has_token: Bool }

pub shared port Turns = Holders { take_turn, end_turn, has_others, begin_change }

// Requests with no token are worked on one at a time, so that forgers can't take every thread.
pub shared port TokenlessWork = Semaphore

pub fn tokenless_work() -> Semaphore { Semaphore(1) }

pub type Outcome = answered(List<u8>) | dropped | needs_token

// Works on a request if there's a turn for it, with the record as it is when that turn begins.
// `work` returns none if it has no reply, or was canceled.
pub fn in_turn(
  sender: Sender,
  request: RequestHash,
  work: fn(Frozen<Record>?) -> List<u8>?,
) -> Outcome {
  _turn = Turns.take_turn(sender, request) else {
    // Forgers may have taken this sender's turns. With its token, it gets turns that they can't.
    // But if only this request's earlier tries have turns, its answer is on the way.
    return if not sender.has_token and Turns.has_others(request) { :needs_token } else { :dropped }
  }

  record = Live.snapshot()
  if sender.has_token { return :answered(work(record) else return :dropped) }
  :answered(work_or_give_way(request, () => work(record)) else return :needs_token)
}

// Does the work for a request with no token, which has a turn. Returns none if it gave way. With
// nobody else to serve it never does, so a lone caller is answered however long that takes.
fn work_or_give_way(request: RequestHash, work: fn() -> List<u8>?) -> List<u8>? {
  tasks.cancel_when(
    () => semaphore.with_permit(TokenlessWork, work) catch _ { none },
    () => {
      _ = tasks.sleep(tokenless_grace)
      _ = turn_taken.wait_until(() => Turns.has_others(request))
    },
  )
}

// ## Who has a turn

// Lets one request be worked on. It's given back when it's dropped, even if the request is stopped.
pub unique type Turn { sender: Sender, id: Int } cleanup Turns.end_turn(sender, id)

data Held { id: Int, request: RequestHash }

pub type Holders {
  turns: Map<Sender, List<Held>> = Map(),
  last_id: Int = 0,
  last_id_before_change: Int = 0,
}

pub fn Holders.new() -> Holders { Holders {} }

// Returns none if there's no turn left for this sender.
pub fn Holders.take_turn(edit self, sender: Sender, request: RequestHash) -> Turn? {
  if not sender.has_token and @tokenless_turns() == max_tokenless_turns { return none }
  edit held = @turns.get_or_insert(sender, [])
  if held.size == max_turns { return none }
  @last_id += 1
  held.push(Held { id: @last_id, request })
  turn_taken.wake_all()
  Turn { sender, id: @last_id }
}

fn Holders.tokenless_turns(self) -> Int {
  @turns.map((sender, held) => if sender.has_token { 0 } else { held.size }).sum()
}

// A cleanup may run twice, so this goes by the turn's id.
pub fn Holders.end_turn(edit self, sender: Sender, id: Int) {
  edit held = @turns.get(sender) else return
  held.retain(turn => turn.id != id)
  if held.is_empty() { _ = @turns.swap_remove(sender) }
}

// Whether anything but this request and its repeats has a turn.
pub fn Holders.has_others(self, request: RequestHash) -> Bool {
  @turns.any((_, held) => held.any(turn => turn.request != request))
}

// A request keeps the record as it was when its turn began, so a change makes a copy. Returns false
// if that would be a third, because there are turns from both before and after the last change.
pub fn Holders.begin_change(edit self) -> Bool {
  has_earlier = @turns.values().any(held => held.any(turn => turn.id <= @last_id_before_change))
  has_later = @turns.values().any(held => held.any(turn => turn.id > @last_id_before_change))
  if has_earlier and has_later { return false }
  @last_id_before_change = @last_id
  true
}
