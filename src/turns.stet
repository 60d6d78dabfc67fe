// Keeps costly requests from taking up the whole server: its time, if they're from one address, or
// its memory, as the record grows under them.
import addr { Addr }

// Several callers may share an address, and each has one request open at a time.
const max_turns = 4

pub shared port Turns = Holders { take_turn, end_turn, begin_change }

// Lets one request be worked on. It's given back when it's dropped, even if the request is stopped.
pub unique type Turn { address: Addr, id: Int } cleanup Turns.end_turn(address, id)

pub type Holders {
  ids: Map<Addr, List<Int>> = Map(),
  last_id: Int = 0,
  last_id_before_change: Int = 0,
}

pub fn Holders.new() -> Holders { Holders {} }

// Returns none if the address has all of its turns.
pub fn Holders.take_turn(edit self, address: Addr) -> Turn? {
  edit held = @ids.get_or_insert(address, [])
  if held.size == max_turns { return none }
  @last_id += 1
  held.push(@last_id)
  Turn { address, id: @last_id }
}

// A cleanup may run twice, so this goes by the turn's id.
pub fn Holders.end_turn(edit self, address: Addr, id: Int) {
  edit held = @ids.get(address) else return
  held.retain(each => each != id)
  if held.is_empty() { _ = @ids.swap_remove(address) }
}

// A request keeps the record as it was when its turn began, so a change makes a copy. Returns false
// if that would be a third, because there are turns from both before and after the last change.
pub fn Holders.begin_change(edit self) -> Bool {
  has_earlier = @ids.values().any(held => held.any(id => id <= @last_id_before_change))
  has_later = @ids.values().any(held => held.any(id => id > @last_id_before_change))
  if has_earlier and has_later { return false }
  @last_id_before_change = @last_id
  true
}
