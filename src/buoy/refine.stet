// The buoy's side of refining, which chooses the splits for a reply. The server keeps nothing
// between requests, so it first works out the caller's picture from the request's marks.
part proofs/refine

import ../focus { Focus, Mark }
import ../record { Period, Readings }
import ../split { Halves }
import ../stretch { DepthIndex, Span, Stretch, is_worse }
import ../truth

// Splits the worst stretch that the focus wants, until the next split wouldn't fit or there's none.
pub fn encode(period: Period, focus: Focus, marks: [Mark], room: Size) -> List<u8> {
  claim result.size <= room

  // **The right reply.** Its bytes are the true halves of the worst stretches that were asked
  // about.
  claim result == truth.reply(period.readings(), marks, focus, room)

  // Each split takes at least a byte, so no more than `room` stretches can be needed.
  unsplit = worst_unsplit(period, focus, marks, room)
  spec readings = period.readings()
  spec var marked = marks
  spec unordered = unsplit
  proof stretch.is_heap_order(unsplit)
  var queue = Heap.of(unsplit, is_worse), out = List<u8>()
  proof reordering_keeps_worst(
    unordered,
    queue.items(),
    truth.picture(readings, marks),
    focus,
    room,
  )
  loop {
    invariant out.size <= room and is_heap(queue.items(), is_worse)
    invariant has_worst(queue.items(), truth.picture(readings, marked), focus, room - out.size)
    invariant truth.reply(readings, marks, focus, room)
      == out + truth.reply(readings, marked, focus, room - out.size)

    spec before = queue.items()
    proof reply_follows_queue(readings, marked, focus, before, room - out.size)
    worst = queue.pop(is_worse) else return out
    (left, right) = halves_of(period, worst.span)
    bytes = split.encode(Halves { left: left.band, right: right.band })
    if out.size + bytes.size > room { return out }
    spec others = queue.items()
    push_if_wanted(edit queue, focus, left)
    push_if_wanted(edit queue, focus, right)
    proof split_keeps_worst(
      readings,
      marked,
      focus,
      before,
      others,
      queue.items(),
      room - out.size,
      bytes.size,
    )
    spec marked = marked + [Mark { focus, last: worst.rank() }]
    out.extend(bytes)
  }
}

fn push_if_wanted(edit queue: Heap<Stretch>, focus: Focus, half: Stretch) {
  proved require is_heap(queue.items(), is_worse)

  claim is_heap(queue.items(), is_worse)
  claim is_permutation(queue.items(), (old queue).items() + if_wanted(focus, half))

  if focus.wants(half) { queue.push(half, is_worse) }
}

// Returns the worst stretches in the caller's picture that the focus wants, in no order.
fn worst_unsplit(period: Period, focus: Focus, marks: [Mark], limit: Size) -> List<Stretch> {
  claim has_worst(result, truth.picture(period.readings(), marks), focus, limit)

  spec readings = period.readings()
  var worst = Heap<Stretch>(), to_visit = List<Span>()
  for depth in 0..period.record.depths.size {
    invariant every span in to_visit { truth.is_inside(readings, span) }
    invariant every each: Stretch {
      count_within(readings, marks, to_visit, each)
        == truth.all_parts(readings, marks, depth).count_of(each)
    }

    to_visit.push(Span { depth: DepthIndex(depth), start: 0, length: period.pin.length })
  }

  spec var seen: [Stretch] = []
  while to_visit.pop() is some(span) {
    invariant every unvisited in to_visit { truth.is_inside(readings, unvisited) }
    invariant is_heap(worst.items(), is_better)
      and worst.size <= limit
      and has_worst(worst.items(), seen, focus, limit)
    invariant every each: Stretch {
      if focus.wants(each) {
        seen.count_of(each) + count_within(readings, marks, to_visit, each)
          == truth.picture(readings, marks).count_of(each)
      }
    }

    found = describe(period, span)
    proof parts_of_one(readings, marks, focus, span)
    if not focus.wants(found) { continue }
    if marks.any(mark => mark.has_split(found)) {
      (left, right) = span.halves()
      to_visit.push(right)
      to_visit.push(left)
    } else {
      spec before = worst.items()
      keep_if_among_worst(edit worst, found, limit)
      proof offer_keeps_worst(before, worst.items(), seen, found, focus, limit)
      spec seen = seen + [found]
    }
  }

  worst.into_list()
}

fn keep_if_among_worst(edit worst: Heap<Stretch>, found: Stretch, limit: Size) {
  proved require is_heap(worst.items(), is_better) and worst.size <= limit

  claim is_heap(worst.items(), is_better) and worst.size <= limit
  claim is_offered((old worst).items(), worst.items(), found, limit)

  if worst.size < limit {
    worst.push(found, is_better)
  } else if worst.peek() is some(best) and is_worse(found, best) {
    worst.replace_first(found, is_better)
  }
}

fn is_better(a: Stretch, b: Stretch) -> Bool { is_worse(b, a) }

fn halves_of(period: Period, span: Span) -> (Stretch, Stretch) {
  proved require span.length > 1 and truth.is_inside(period.readings(), span)

  claim (result.0.span, result.1.span) == span.halves()
  claim truth.is_true(period.readings(), result.0) and truth.is_true(period.readings(), result.1)

  (left, right) = span.halves()
  (describe(period, left), describe(period, right))
}

fn describe(period: Period, span: Span) -> Stretch {
  proved require truth.is_inside(period.readings(), span)

  claim result == truth.true_stretch(period.readings(), span)

  Stretch { span, band: period.band(span.depth, span.start, span.end()) }
}
