// Why a queue that holds only the worst few stretches gives the same reply as the whole picture.
part of refine

// Whether `queue` has only wanted stretches of `all`, and any that it leaves out come after `limit`
// of its own.
spec fn has_worst(queue: [Stretch], all: [Stretch], focus: Focus, limit: Int) -> Bool {
  opaque

  every each: Stretch { is_placed(each, queue, all, focus, limit) }
}

spec fn is_placed(
  each: Stretch,
  queue: [Stretch],
  all: [Stretch],
  focus: Focus,
  limit: Int,
) -> Bool {
  wanted = if focus.wants(each) { all.count_of(each) } else { 0 }
  queue.count_of(each) == wanted
    or (queue.count_of(each) < wanted and count_up_to(queue, each) >= limit)
}

spec fn count_up_to(queue: [Stretch], last: Stretch) -> Int {
  queue.count(other => not is_worse(last, other))
}

spec fn if_wanted(focus: Focus, half: Stretch) -> [Stretch] {
  if focus.wants(half) { [half] } else { [] }
}

// ## Finding the worst

spec fn count_within(readings: Readings, marks: [Mark], spans: [Span], each: Stretch) -> Int {
  spans.sum(span => truth.parts(readings, marks, span).count_of(each))
}

// It's safe to pass over all of a stretch that isn't wanted.
proof fn parts_of_one(readings: Readings, marks: [Mark], focus: Focus, span: Span) {
  require truth.is_inside(readings, span)

  claim every each: Stretch {
    if focus.wants(each) and not focus.wants(truth.true_stretch(readings, span)) {
      truth.parts(readings, marks, span).count_of(each) == 0
    }
  } by {
    truth.parts_are_true(readings, marks, span, each, focus)
  }
}

// `found` was added if there was room. If not, the best was dropped, which may be `found` itself.
spec fn is_offered(before: [Stretch], after: [Stretch], found: Stretch, limit: Int) -> Bool {
  if before.size < limit { return is_permutation(after, before + [found]) }
  if before.size == 0 or not is_worse(found, before[0]) {
    return after == before and every other in before { not is_worse(found, other) }
  }

  is_permutation(after, before.with_item_at(0, found))
    and every other in before { not is_worse(before[0], other) }
}

proof fn offer_keeps_worst(
  before: [Stretch],
  after: [Stretch],
  seen: [Stretch],
  found: Stretch,
  focus: Focus,
  limit: Int,
) {
  require has_worst(before, seen, focus, limit),
    focus.wants(found),
    is_offered(before, after, found, limit)

  claim has_worst(after, seen + [found], focus, limit)
}

// ## Splitting them

proof fn reordering_keeps_worst(
  before: [Stretch],
  after: [Stretch],
  all: [Stretch],
  focus: Focus,
  limit: Int,
) {
  require has_worst(before, all, focus, limit), is_permutation(after, before)

  claim has_worst(after, all, focus, limit)
}

// While there's room, the queue's first stretch is the picture's worst.
proof fn reply_follows_queue(
  readings: Readings,
  marks: [Mark],
  focus: Focus,
  queue: [Stretch],
  room: Int,
) {
  spec all = truth.picture(readings, marks)

  require room >= 0, is_heap(queue, is_worse), has_worst(queue, all, focus, room)

  claim is_strict_weak_order(queue, is_worse)
  claim if queue.size == 0 or room == 0 { truth.reply(readings, marks, focus, room).size == 0 }
  claim if queue.size > 0 {
    truth.is_true(readings, queue[0])
      and focus.wants(queue[0])
      and truth.true_halves(readings, queue[0].span).bytes().size >= 1
  }

  claim if queue.size > 0 and room > 0 { truth.is_worst_wanted(queue[0], all, focus) }
  claim if queue.size > 0 {
    truth.reply(readings, marks, focus, room)
      == truth.reply_from(readings, marks, focus, queue[0], room)
  }

  stretch.is_heap_order(queue)
  if room > 0 {
    prove every other in all {
      if focus.wants(other) { queue.size > 0 and not is_worse(other, queue[0]) }
    } by {
      prove queue.count_of(other) > 0 or count_up_to(queue, other) > 0
    }
  }

  if queue.size > 0 {
    truth.picture_is_true(readings, marks, queue[0])
    truth.halves_join(readings, queue[0].span)
    if room > 0 {
      truth.reply_begins_with_worst(readings, marks, focus, queue[0], room)
    }
  }
}

proof fn split_keeps_worst(
  readings: Readings,
  marks: [Mark],
  focus: Focus,
  before: [Stretch],
  others: [Stretch],
  after: [Stretch],
  room: Int,
  used: Int,
) {
  spec all = truth.picture(readings, marks)

  require before.size > 0, used >= 1, has_worst(before, all, focus, room)

  spec worst = before[0]

  require truth.is_worst_wanted(worst, all, focus), is_permutation(others + [worst], before)

  spec left = truth.true_stretch(readings, worst.span.halves().0)
  spec right = truth.true_stretch(readings, worst.span.halves().1)

  require is_permutation(after, others + if_wanted(focus, left) + if_wanted(focus, right))

  spec later = truth.picture(readings, marks + [Mark { focus, last: worst.rank() }])
  claim has_worst(after, later, focus, room - used)

  truth.mark_splits_the_worst(readings, marks, focus, worst)
  prove every each: Stretch { is_placed(each, after, later, focus, room - used) } by {
    // The queue now has the others, and the halves that are wanted.
    prove after.count_of(each)
      == others.count_of(each)
        + if_wanted(focus, left).count_of(each)
        + if_wanted(focus, right).count_of(each)

    // Without these two, the search is close to its limit.
    counts_add(before, others, [worst], each)
    counts_add(after, others, if_wanted(focus, left) + if_wanted(focus, right), each)
  }
}

proof fn counts_add(all: [Stretch], a: [Stretch], b: [Stretch], each: Stretch) {
  require is_permutation(all, a + b)

  claim all.count_of(each) == a.count_of(each) + b.count_of(each)
  claim count_up_to(a, each) <= count_up_to(all, each) <= count_up_to(a, each) + b.size
}
