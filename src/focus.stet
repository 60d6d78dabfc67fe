// What a caller is concentrating on, and how far it has got with each thing that it has asked
// about.
import ./band { Reading }
import ./record { Pin, Slot }
import ./stretch { DepthIndex, Rank, Span, Stretch }

// How far a number may be from the reading that it stands for.
pub type Tolerance = Int where 0 <= it <= 0x7fff_ffff

// A period's slots from one through another.
pub data Window { first: Slot, last: Slot } where first <= last

pub fn Window.whole(pin: Pin) -> Window { Window { first: 0, last: pin.length - 1 } }

// With every field left out, the focus is on everything.
pub data Focus {
  depth: DepthIndex? = none,
  threshold: Reading? = none,
  window: Window? = none,
  tolerance: Tolerance = 0,
}

pub fn Focus.is_at_depth_of(self, span: Span) -> Bool { @depth is none or @depth == span.depth }

// Whether the span has a slot in this focus's window.
pub fn Focus.overlaps(self, span: Span) -> Bool {
  window = @window else return true
  span.start <= window.last and window.first < span.end()
}

// Whether there's more to learn about a stretch, for a caller with this focus. That's until its
// midpoint is within the tolerance of all its readings, and its gaps are known. A threshold ignores
// gaps, and any stretch whose readings are all below it, or all at or above it.
pub fn Focus.wants(self, stretch: Stretch) -> Bool {
  // The server asks this of every mark, so the tests that rule out the most come first.
  band = stretch.band
  if not @is_at_depth_of(stretch.span) { return false }
  if @threshold is some(threshold) and not band.crosses(threshold) { return false }
  if not @overlaps(stretch.span) { return false }
  band.spread() > 2 * @tolerance or (@threshold is none and band is :partial(_))
}

// Whether this focus wants all that the other does.
pub fn Focus.includes(self, other: Focus) -> Bool {
  claim every stretch: Stretch {
    if result and other.wants(stretch) { @wants(stretch) }
  }

  if @window is some(outer) {
    inner = other.window else return false
    if inner.first < outer.first or inner.last > outer.last { return false }
  }

  (@depth is none or @depth == other.depth)
    and (@threshold is none or @threshold == other.threshold)
    and @tolerance <= other.tolerance
}

// The last stretch that was split under a focus.
pub data Mark { focus: Focus, last: Rank }

// A focus splits the stretches that it wants in the order of their ranks.
pub fn Mark.has_split(self, stretch: Stretch) -> Bool {
  @focus.wants(stretch) and not @last.is_before(stretch.rank())
}

// Whether this mark has split all that the other has, so that the other needn't be sent.
pub fn Mark.replaces(self, other: Mark) -> Bool {
  claim every stretch: Stretch {
    if result and other.has_split(stretch) { @has_split(stretch) }
  }

  @focus.includes(other.focus) and not @last.is_before(other.last)
}
