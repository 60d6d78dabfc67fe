// What a caller is concentrating on, and how far it has got with each thing that it has asked
// about.
import ./band { Reading }
import ./stretch { DepthIndex, Rank, Stretch }

// This many of the longest marks still fit in one request.
pub const max_marks = 64

// With neither field, the focus is on everything.
pub data Focus { depth: DepthIndex? = none, threshold: Reading? = none }

// Whether there's more to learn about a stretch, for a caller with this focus. With a threshold,
// that's until all of its readings are known to be below it, or all at or above it.
pub fn Focus.wants(self, stretch: Stretch) -> Bool {
  if @depth is some(depth) and depth != stretch.span.depth { return false }
  threshold = @threshold else return not stretch.band.is_exact()
  stretch.band.bounds() is some(bounds) and bounds.low < threshold <= bounds.high
}

// Whether this focus wants all that the other does.
fn Focus.includes(self, other: Focus) -> Bool {
  claim every stretch: Stretch {
    if result and other.wants(stretch) { @wants(stretch) }
  }

  (@depth is none or @depth == other.depth)
    and (@threshold is none or @threshold == other.threshold)
}

// Once a threshold doesn't want a stretch, no crossing is hidden inside it.
pub proof fn no_crossing_is_hidden(stretch: Stretch, threshold: Reading, a: Reading, b: Reading) {
  require not Focus { threshold }.wants(stretch), stretch.band.allows(a), stretch.band.allows(b)

  claim (a < threshold) == (b < threshold)
}

// A focus that wants a half also wants the whole, so it can always get to that half.
pub proof fn whole_is_wanted(focus: Focus, whole: Stretch, half: Stretch, other: Stretch) {
  require whole.span.depth == half.span.depth
  require whole.band == band.join(half.band, other.band)
    or whole.band == band.join(other.band, half.band)

  claim if focus.wants(half) { focus.wants(whole) }
}

// The last stretch that was split under a focus.
pub data Mark { focus: Focus, last: Rank }

// A focus splits the stretches that it wants in the order of their ranks.
pub fn Mark.has_split(self, stretch: Stretch) -> Bool {
  @focus.wants(stretch) and not @last.is_before(stretch.rank())
}

// Whether this mark has split all that the other has, so that the other needn't be sent.
pub fn Mark.replaces(self, other: Mark) -> Bool {
  claim every stretch: Stretch {
    if result and other.has_split(stretch) { @has_split(stretch) }
  }

  @focus.includes(other.focus) and not @last.is_before(other.last)
}
