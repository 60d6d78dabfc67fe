// What a caller knows about a period. It's all of a session's state.
import bytes { Bytes }
import cursor
import ./band { Band }
import ./focus { Focus, Mark, max_marks }
import ./outline { Entry }
import ./record { Depth, Interval, Pin, Time }
import ./split
import ./stretch { DepthIndex, Rank, Span, Stretch, is_worse }
import ./wire { Malformed, Question }

pub type Picture {
  pub readonly pin: Pin,
  pub readonly interval: Interval,
  pub readonly depths: List<Depth>,
  pub readonly stretches: List<Stretch>,  // They're in no order, and have each slot once.
  marks: List<Mark> = [],
}
  where depths.size <= record.max_depths
    and ends_in_time(pin, interval)
    and stretches.all(each => each.span.depth < depths.size and each.span.end() <= pin.length)

pub Picture is Bytes { is_saved = true }

fn ends_in_time(pin: Pin, interval: Interval) -> Bool {
  pin.start + (pin.length - 1) * interval <= record.last_time
}

// `entries` is the whole outline.
pub fn Picture.new(pin: Pin, interval: Interval, entries: [Entry]) -> Picture fails Malformed {
  if not ends_in_time(pin, interval) { fail Malformed {} }
  var stretches = List<Stretch>()
  for at, entry in entries {
    depth = DepthIndex.of(at) else fail Malformed {}
    stretches.push(checked_stretch(Span { depth, start: 0, length: pin.length }, entry.band))
  }

  Picture { pin, interval, depths: entries.map(entry => entry.depth), stretches }
}

pub fn Picture.time_of(self, slot: Size) -> Time { Time(@pin.start + slot * @interval) }

pub fn Picture.summary(self) -> Text {
  inexact = @stretches.filter(stretch => not stretch.band.is_exact())
  size = @stretches.size.with_noun("stretch", "stretches")
  widest = inexact.map(stretch => stretch.band.spread()).max() else return "{size}, all exact"
  "{size}, {inexact.size} not exact, widest bounds {widest} apart"
}

// Whether there's nothing more to learn with this focus.
pub fn Picture.is_settled(self, focus: Focus) -> Bool {
  not @stretches.any(stretch => focus.wants(stretch))
}

// Returns none if the focus would need a mark, and there's no room for another. One place is kept
// for the focus on everything, so the exact readings are never out of reach.
pub fn Picture.next_question(self, focus: Focus) -> Question? {
  others = @marks.count(mark => mark.focus != focus and mark.focus != Focus {})
  if focus != Focus {} and others >= max_marks - 1 { return none }
  :refine(@pin, focus, @marks)
}

// Returns the picture after the reply to `next_question`, whose body is `splits`.
pub fn Picture.refined(take self, focus: Focus, splits: [u8]) -> Picture
    fails Malformed | cursor.Error {
  var settled = @stretches.filter(stretch => not focus.wants(stretch))
  var queue = Heap.of(@stretches.filter(stretch => focus.wants(stretch)), is_worse)
  var input = cursor.new(splits), last_split: Rank? = none
  while not input.is_at_end() {
    worst = queue.pop(is_worse) else fail Malformed {}
    last_split = worst.rank()
    for half in read_halves(edit input, worst) {
      if focus.wants(half) { queue.push(half, is_worse) } else { settled.push(half) }
    }
  }

  newest = Mark { focus, last: last_split else return self }
  marks = @marks.filter(mark => not newest.replaces(mark)) + [newest]
  Picture { ..self, stretches: settled + queue.into_list(), marks }
}

fn read_halves(edit input: cursor.Cursor, whole: Stretch) -> [Stretch; 2] {
  bands = split.read(edit input, whole.band)
  (left, right) = whole.span.halves()
  [checked_stretch(left, bands.left), checked_stretch(right, bands.right)]
}

fn checked_stretch(span: Span, band: Band) -> Stretch fails Malformed {
  if span.length == 1 and not band.is_exact() { fail Malformed {} }
  Stretch { span, band }
}
