// Chooses the splits for a reply. The server keeps nothing between requests, so it first works out
// the caller's picture from the request's marks.
import ./focus { Focus, Mark }
import ./record { Period }
import ./split { Halves }
import ./stretch { DepthIndex, Span, Stretch, is_worse }
import ./truth

// Splits the worst stretch that the focus wants, until the next split wouldn't fit or there's none.
pub fn encode(period: Period, focus: Focus, marks: [Mark], room: Size) -> List<u8> {
  claim result.size <= room

  // Each split takes at least a byte, so no more than `room` stretches can be needed.
  var queue = Heap.of(worst_unsplit(period, focus, marks, room), is_worse), out = List<u8>()
  while queue.pop(is_worse) is some(worst) {
    (left, right) = halves_of(period, worst.span)
    bytes = split.encode(Halves { left: left.band, right: right.band })
    if out.size + bytes.size > room { break }
    out.extend(bytes)
    for half in [left, right] {
      if focus.wants(half) { queue.push(half, is_worse) }
    }
  }

  out
}

// Returns the worst stretches in the caller's picture that the focus wants, in no order.
fn worst_unsplit(period: Period, focus: Focus, marks: [Mark], limit: Size) -> List<Stretch> {
  var worst = Heap<Stretch>(), to_visit = List<Span>()
  for depth in 0..period.record.depths.size {
    to_visit.push(Span { depth: DepthIndex(depth), start: 0, length: period.pin.length })
  }

  while to_visit.pop() is some(span) {
    stretch = describe(period, span)
    if not focus.wants(stretch) { continue }
    if marks.any(mark => mark.has_split(stretch)) {
      (left, right) = span.halves()
      to_visit.extend([right, left])
    } else if worst.size < limit {
      worst.push(stretch, is_better)
    } else if worst.peek() is some(best) and is_worse(stretch, best) {
      worst.replace_first(stretch, is_better)
    }
  }

  worst.into_list()
}

fn is_better(a: Stretch, b: Stretch) -> Bool { is_worse(b, a) }

fn halves_of(period: Period, span: Span) -> (Stretch, Stretch) {
  claim (result.0.span, result.1.span) == span.halves()
  claim is_true_of(period, result.0) and is_true_of(period, result.1)

  (left, right) = span.halves()
  (describe(period, left), describe(period, right))
}

fn describe(period: Period, span: Span) -> Stretch {
  Stretch { span, band: period.band(span.depth, span.start, span.end()) }
}

spec fn is_true_of(period: Period, stretch: Stretch) -> Bool {
  span = stretch.span
  every slot in span.start..span.start + span.length {
    stretch.band.allows(period.reading(span.depth, slot))
  }
}
