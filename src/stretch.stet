// Stretches, and the order in which they're split. The server and its callers share these rules, so
// a reply doesn't have to say which stretches it's about.
import ./band { Band }
import ./record { Length, Slot }

// A depth's position among the record's.
pub type DepthIndex = Int where 0 <= it < record.max_depths

pub type Spread = Int where 0 <= it <= 0xffff_ffff

// A run of a period's slots at one depth.
pub data Span { depth: DepthIndex, start: Slot, length: Length }
  where start + length <= record.max_readings

pub fn Span.end(self) -> Size { @start + @length }

pub spec fn Span.has(self, depth: Int, slot: Int) -> Bool {
  depth == @depth and @start <= slot < @start + @length
}

pub fn Span.halves(self) -> (Span, Span) {
  require @length > 1

  // Each slot is in exactly one half. Both are shorter, so splitting comes to an end.
  claim result.0.start == @start and result.0.end() == result.1.start and result.1.end() == @end()
  claim result.0.depth == @depth and result.1.depth == @depth
  claim result.0.length < @length and result.1.length < @length

  half = @length / 2
  (Span { ..self, length: half }, Span { ..self, start: @start + half, length: @length - half })
}

pub data Stretch { span: Span, band: Band } where span.length > 1 or band.is_exact()

// A stretch's place in the order of splitting.
pub data Rank { spread: Spread, span: Span }

pub fn Stretch.rank(self) -> Rank { Rank { spread: @band.spread(), span: @span } }

// The widest bounds go first, and then the longest, the first depth and the earliest.
pub fn Rank.is_before(self, other: Rank) -> Bool {
  if @spread != other.spread { return @spread > other.spread }
  if @span.length != other.span.length { return @span.length > other.span.length }
  if @span.depth != other.span.depth { return @span.depth < other.span.depth }
  @span.start < other.span.start
}

pub fn is_worse(a: Stretch, b: Stretch) -> Bool { a.rank().is_before(b.rank()) }

pub proof fn is_heap_order(stretches: [Stretch]) {
  claim is_strict_weak_order(stretches, is_worse)
  claim if is_heap(stretches, is_worse) {
    every other in stretches { not is_worse(other, stretches[0]) }
  }
}

// A half never goes before its whole. So stretches are split in the order of their ranks, and the
// last one's rank is enough to say which have been.
pub proof fn halves_come_later(whole: Stretch, left: Stretch, right: Stretch) {
  require whole.span.length > 1, (left.span, right.span) == whole.span.halves()
  require whole.band == band.join(left.band, right.band)

  claim is_worse(whole, left) and is_worse(whole, right)
}
