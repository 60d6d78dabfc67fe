// What a caller knows about a period. It's all of a session's state.
import cursor
import ./band { Band }
import ./outline { Entry }
import ./record { Depth, Interval, Pin }
import ./split
import ./stretch { DepthIndex, Rank, Span, Stretch, is_worse }
import ./wire { Malformed, Question }

pub type Picture {
  pub readonly pin: Pin,
  pub readonly interval: Interval,
  pub readonly depths: List<Depth>,
  pub readonly stretches: List<Stretch>,  // They're in no order, and have each slot once.
  last_split: Rank? = none,
}

// `entries` is the whole outline.
pub fn Picture.new(pin: Pin, interval: Interval, entries: [Entry]) -> Picture fails Malformed {
  var stretches = List<Stretch>()
  for at, entry in entries {
    depth = DepthIndex.of(at) else fail Malformed {}
    stretches.push(checked_stretch(Span { depth, start: 0, length: pin.length }, entry.band))
  }

  Picture { pin, interval, depths: entries.map(entry => entry.depth), stretches }
}

pub fn Picture.is_exact(self) -> Bool { @stretches.all(stretch => stretch.band.is_exact()) }

pub fn Picture.next_question(self) -> Question { :refine(@pin, @last_split) }

// Returns the picture after the reply to `next_question`, whose body is `splits`.
pub fn Picture.refined(self, splits: [u8]) -> Picture fails Malformed | cursor.Error {
  var settled = @stretches.filter(stretch => stretch.band.is_exact())
  var queue = Heap.of(@stretches.filter(stretch => not stretch.band.is_exact()), is_worse)
  var input = cursor.new(splits), last_split = @last_split
  while not input.is_at_end() {
    worst = queue.pop(is_worse) else fail Malformed {}
    last_split = worst.rank()
    for half in read_halves(edit input, worst) {
      if half.band.is_exact() { settled.push(half) } else { queue.push(half, is_worse) }
    }
  }

  Picture { ..self, stretches: settled + queue.into_list(), last_split }
}

fn read_halves(edit input: cursor.Cursor, whole: Stretch) -> [Stretch; 2] {
  bands = split.read(edit input, whole.band)
  (left, right) = whole.span.halves()
  [checked_stretch(left, bands.left), checked_stretch(right, bands.right)]
}

fn checked_stretch(span: Span, band: Band) -> Stretch fails Malformed {
  if span.length == 1 and not band.is_exact() { fail Malformed {} }
  Stretch { span, band }
}
