// What a caller is concentrating on, and how far it has got with each thing that it has asked
// about.
import ./band { Reading }
import ./record { Slot }
import ./stretch { DepthIndex, Rank, Span, Stretch }

// The most marks that a request may have.
pub const max_marks = 64

// A session's focuses share this many places, so that their marks always fit in one request.
pub const max_places = max_marks - 1

// How far a number may be from the reading that it stands for.
pub type Tolerance = Int where 0 <= it <= 0x7fff_ffff

// A period's slots from one through another.
pub data Window { first: Slot, last: Slot } where first <= last

// With every field left out, the focus is on everything.
pub data Focus {
  depth: DepthIndex? = none,
  threshold: Reading? = none,
  window: Window? = none,
  tolerance: Tolerance = 0,
}

// A window or a tolerance makes a mark longer. There's always room for the focus on everything.
pub fn Focus.places(self) -> Size {
  if self == Focus {} { 0 } else if @window is none and @tolerance == 0 { 1 } else { 2 }
}

// Whether the span is at this focus's depth, and has a slot in its window.
pub fn Focus.reaches(self, span: Span) -> Bool {
  if @depth is some(depth) and depth != span.depth { return false }
  window = @window else return true
  span.start <= window.last and window.first < span.end()
}

// Whether there's more to learn about a stretch, for a caller with this focus. That's until its
// midpoint is within the tolerance of all its readings, and its gaps are known. A threshold ignores
// gaps, and any stretch whose readings are all below it, or all at or above it.
pub fn Focus.wants(self, stretch: Stretch) -> Bool {
  if not @reaches(stretch.span) { return false }
  is_too_wide = stretch.band.spread() > 2 * @tolerance
  threshold = @threshold else return is_too_wide or stretch.band is :partial(_)
  stretch.band.bounds() is some(bounds) and bounds.low < threshold <= bounds.high and is_too_wide
}

// Whether this focus wants all that the other does.
fn Focus.includes(self, other: Focus) -> Bool {
  claim every stretch: Stretch {
    if result and other.wants(stretch) { @wants(stretch) }
  }

  if @window is some(outer) {
    inner = other.window else return false
    if inner.first < outer.first or inner.last > outer.last { return false }
  }

  (@depth is none or @depth == other.depth)
    and (@threshold is none or @threshold == other.threshold)
    and @tolerance <= other.tolerance
}

// Once a threshold doesn't want a stretch, no crossing is hidden inside it.
pub proof fn no_crossing_is_hidden(stretch: Stretch, threshold: Reading, a: Reading, b: Reading) {
  require not Focus { threshold }.wants(stretch), stretch.band.allows(a), stretch.band.allows(b)

  claim (a < threshold) == (b < threshold)
}

// A focus that wants a half also wants the whole, so it can always get to that half.
pub proof fn whole_is_wanted(focus: Focus, whole: Stretch, half: Stretch, other: Stretch) {
  require whole.span.depth == half.span.depth
  require whole.band == band.join(half.band, other.band)
    or whole.band == band.join(other.band, half.band)

  claim if focus.wants(half) { focus.wants(whole) }
}

// The last stretch that was split under a focus.
pub data Mark { focus: Focus, last: Rank }

// A focus splits the stretches that it wants in the order of their ranks.
pub fn Mark.has_split(self, stretch: Stretch) -> Bool {
  @focus.wants(stretch) and not @last.is_before(stretch.rank())
}

// Whether this mark has split all that the other has, so that the other needn't be sent.
pub fn Mark.replaces(self, other: Mark) -> Bool {
  claim every stretch: Stretch {
    if result and other.has_split(stretch) { @has_split(stretch) }
  }

  @focus.includes(other.focus) and not @last.is_before(other.last)
}
