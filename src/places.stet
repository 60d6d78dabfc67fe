// The limit on a session's focuses. A request has a mark for each, and has to fit in one datagram,
// so they share a number of *places*.
import ./focus { Focus, Mark }
import ./stretch { Stretch }

// The most marks that a request may have.
pub const max_marks = 64

// One mark is kept for the focus on everything, so the exact readings are never out of reach.
const max_places = max_marks - 1

// ## Taking places

// A window or a tolerance makes a mark longer.
pub fn places_for(focus: Focus) -> Size {
  if focus == Focus {} { 0 } else if focus.window is none and focus.tolerance == 0 { 1 } else { 2 }
}

pub spec fn places_taken(marks: [Mark]) -> Int {
  claim result >= marks.count(mark => mark.focus != Focus {})

  marks.sum(mark => places_for(mark.focus))
}

// Whether the marks fit in a request, with room for the focus on everything.
pub spec fn are_few(marks: [Mark]) -> Bool {
  claim if result { marks.size <= max_marks }

  marks.count(mark => mark.focus == Focus {}) <= 1 and places_taken(marks) <= max_places
}

pub spec fn has_place(marks: [Mark], focus: Focus) -> Bool {
  any mark in marks { mark.focus == focus }
}

// Whether a session with these marks may ask about this focus.
pub fn has_room(marks: [Mark], focus: Focus) -> Bool {
  // There's room for 31 focuses of any kind, or 63 that have no window or tolerance.
  claim if focus == Focus {} or marks.size < 31 { result }
  claim if marks.size < 63 and is_short(focus) and marks.all(mark => is_short(mark.focus)) {
    result
  }

  claim if are_few(marks) and has_place(marks, focus) { result }

  taken = marks.filter(mark => mark.focus != focus).sum(mark => places_for(mark.focus))
  focus == Focus {} or taken + places_for(focus) <= max_places
}

spec fn is_short(focus: Focus) -> Bool { focus.window is none and focus.tolerance == 0 }

// ## Giving them back

// A mark holds its focus's place. So even if another focus has got further, it stays until its own
// has finished.
pub fn is_dropped(mark: Mark, newest: Mark, tallies: Tallies) -> Bool {
  newest.replaces(mark) and (mark.focus == newest.focus or tallies.is_finished(mark.focus))
}

// The newest mark takes over the places of any other that has its focus.
pub proof fn dropping_frees_places(marks: [Mark], newest: Mark, tallies: Tallies) {
  require every mark in marks {
    if mark.focus == newest.focus { newest.replaces(mark) }
  }

  spec kept = marks.filter(mark => not is_dropped(mark, newest, tallies))
  spec others = marks.filter(mark => mark.focus != newest.focus)
  claim places_taken(kept) <= places_taken(others) <= places_taken(marks)
  claim kept.count(mark => mark.focus == Focus {})
    <= if newest.focus == Focus {} { 0 } else { marks.count(mark => mark.focus == Focus {}) }

  if marks.size > 0 {
    dropping_frees_places(marks[..marks.size - 1], newest, tallies)
  }
}

// How many of a picture's stretches a focus wants.
data Tally { focus: Focus, wanted: Size }

// The count once a stretch has been split.
fn Tally.after(self, whole: Stretch, left: Stretch, right: Stretch) -> Int {
  @wanted - Int(@focus.wants(whole)) + Int(@focus.wants(left)) + Int(@focus.wants(right))
}

// These tell when an earlier focus has finished, without a pass over the picture at each reply.
pub type Tallies { items: List<Tally> }

// There's one for each mark that this focus may come to replace.
pub fn Tallies.new(focus: Focus, marks: [Mark], stretches: [Stretch]) -> Tallies {
  items = marks.filter(mark => focus.includes(mark.focus)).map(mark => {
    Tally { focus: mark.focus, wanted: stretches.count(stretch => mark.focus.wants(stretch)) }
  })

  Tallies { items }
}

pub spec fn Tallies.are_true_of(self, stretches: [Stretch]) -> Bool {
  every tally in @items {
    tally.wanted == stretches.count(each => tally.focus.wants(each))
  }
}

fn Tallies.is_finished(self, focus: Focus) -> Bool { @items.has(Tally { focus, wanted: 0 }) }

pub fn Tallies.count_split(edit self, whole: Stretch, left: Stretch, right: Stretch) {
  proved require every tally in @items { Size.of(tally.after(whole, left, right)) is not none }

  claim never panics
  claim @items.size == old @items.size and every at, tally in @items {
    earlier = (old @items)[at]
    tally.focus == earlier.focus and tally.wanted == earlier.after(whole, left, right)
  }

  for edit tally in @items { tally.wanted = tally.after(whole, left, right) }
}

pub proof fn tallies_follow(
  tallies: Tallies,
  before: [Stretch],
  after: [Stretch],
  others: [Stretch],
  whole: Stretch,
  left: Stretch,
  right: Stretch,
) {
  require tallies.are_true_of(before)
  require is_permutation(before, others + [whole]), is_permutation(after, others + [left, right])

  claim every tally in tallies.items {
    tally.after(whole, left, right) == after.count(each => tally.focus.wants(each))
  }
}
