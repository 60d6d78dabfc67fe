// PROTOCOL.md's rules for refining, as slow and plain definitions that are only for proofs. The
// server is proved to send `reply`, and a caller who reads that is proved to have `picture`.
part proofs/truth

import ./band { Band, true_band }
import ./focus { Focus, Mark }
import ./record { Readings }
import ./split { Halves }
import ./stretch { DepthIndex, Span, Stretch, is_worse }

pub spec fn is_inside(readings: Readings, span: Span) -> Bool {
  span.depth < readings.columns.size and span.start + span.length <= readings.length
}

pub spec fn true_stretch(readings: Readings, span: Span) -> Stretch {
  opaque

  claim result.span == span

  if not is_inside(readings, span) { return Stretch { span, band: :missing } }
  slots = readings.columns[span.depth][span.start..span.start + span.length]
  Stretch { span, band: true_band(slots) }
}

pub spec fn is_split(marks: [Mark], stretch: Stretch) -> Bool {
  any mark in marks { mark.has_split(stretch) }
}

// The whole period at one depth.
pub spec fn outline_span(readings: Readings, depth: DepthIndex) -> Span {
  Span { depth, start: 0, length: readings.length }
}

// The stretches that the marks have split a span into.
pub spec fn parts(readings: Readings, marks: [Mark], span: Span) -> [Stretch] {
  claim result.size <= span.length
  decreases span.length

  whole = true_stretch(readings, span)
  if not is_split(marks, whole) { return [whole] }
  (left, right) = span.halves()
  parts(readings, marks, left) + parts(readings, marks, right)
}

// The same for each of the first depths.
pub spec fn all_parts(readings: Readings, marks: [Mark], depth_count: Int) -> [Stretch] {
  claim result.size <= max(depth_count, 0) * readings.length
  decreases max(depth_count, 0)

  depth = DepthIndex.of(depth_count - 1) else return []
  all_parts(readings, marks, depth) + parts(readings, marks, outline_span(readings, depth))
}

// The stretches that a caller with these marks has.
pub spec fn picture(readings: Readings, marks: [Mark]) -> [Stretch] {
  all_parts(readings, marks, readings.columns.size)
}

pub spec fn worst_wanted(stretches: [Stretch], focus: Focus) -> Stretch? {
  opaque

  claim if result is none {
    every stretch in stretches { not focus.wants(stretch) }
  }

  claim if result is some(worst) { is_worst_wanted(worst, stretches, focus) }

  // **Worst first.** No wanted stretch has bounds that are further apart.
  claim if result is some(worst) {
    every other in stretches {
      if focus.wants(other) { other.band.spread() <= worst.band.spread() }
    }
  }

  last = stretches.last() else return none
  earlier = worst_wanted(stretches[..stretches.size - 1], focus)
  if not focus.wants(last) { return earlier }
  if earlier is some(worst) and is_worse(worst, last) { worst } else { last }
}

pub spec fn is_worst_wanted(worst: Stretch, stretches: [Stretch], focus: Focus) -> Bool {
  stretches.count_of(worst) > 0 and focus.wants(worst) and every other in stretches {
    if focus.wants(other) { not is_worse(other, worst) }
  }
}

pub spec fn true_halves(readings: Readings, span: Span) -> Halves {
  require span.length > 1

  (left, right) = span.halves()
  Halves { left: true_stretch(readings, left).band, right: true_stretch(readings, right).band }
}

// The body of the reply to `refine`. It splits the worst wanted stretch into its true halves, again
// and again, until there's none or its split doesn't fit.
pub spec fn reply(readings: Readings, marks: [Mark], focus: Focus, room: Int) -> [u8] {
  opaque

  decreases max(room, 0)

  worst = worst_wanted(picture(readings, marks), focus) else return []
  bytes = true_halves(readings, worst.span).bytes()
  if bytes.is_empty() or bytes.size > room { return [] }
  bytes + reply(readings, marks + [Mark { focus, last: worst.rank() }], focus, room - bytes.size)
}
