// Why a caller gives each split of a reply to the stretch that the server meant.
part of picture

// The queue has the wanted stretches, with the worst first.
spec fn is_sorted_out(settled: [Stretch], queue: [Stretch], focus: Focus) -> Bool {
  is_heap(queue, is_worse)
    and every each in queue { focus.wants(each) }
    and every each in settled { not focus.wants(each) }
}

// A picture partway through a reply, with a mark for every split so far, and the bytes that are
// left.
spec data Progress {
  stretches: List<Stretch>,
  marks: List<Mark>,
  last_split: Rank?,
  rest: List<u8>,
}

spec fn beginning(stretches: [Stretch], marks: [Mark], splits: [u8]) -> Progress {
  Progress { stretches, marks, last_split: none, rest: splits }
}

spec fn Progress.after(
  self,
  focus: Focus,
  whole: Stretch,
  stretches: [Stretch],
  rest: [u8],
) -> Progress {
  last = whole.rank()
  Progress { stretches, marks: @marks + [Mark { focus, last }], last_split: last, rest }
}

spec fn Progress.is_at(self, stretches: [Stretch], last_split: Rank?, rest: [u8]) -> Bool {
  @stretches == stretches and @last_split == last_split and @rest == rest
}

spec fn wants_none(focus: Focus, stretches: [Stretch]) -> Bool {
  stretches.count(each => focus.wants(each)) == 0
}

// This holds whatever the bytes are.
spec fn is_narrowing(start: Refinement, splits: [u8], now: Progress) -> Bool {
  covers_alike(now.stretches, start.stretches())
    and is_no_wider(now.stretches, start.stretches())
    and now.stretches.size >= start.stretches().size + Int(now.last_split is not none)
    and if now.last_split is none { now.rest == splits }
    and every focus: Focus {
      if wants_none(focus, start.stretches()) { wants_none(focus, now.stretches) }
    }
}

// If the bytes are the server's reply, the caller is where the server was when it wrote the rest.
spec fn is_on_course(start: Refinement, splits: [u8], now: Progress) -> Bool {
  every readings: Readings, room: Size {
    if start.expects(readings, room, splits) {
      follows(readings, start.marks, start.focus, now, room - splits.size)
    }
  }
}

// `unused` is the room that the whole reply left.
spec fn follows(
  readings: Readings,
  sent: [Mark],
  focus: Focus,
  now: Progress,
  unused: Int,
) -> Bool {
  opaque

  is_permutation(now.stretches, truth.picture(readings, now.marks))
    and now.rest == truth.reply(readings, now.marks, focus, unused + now.rest.size)
    and every mark in sent {
      if mark.focus == focus and now.last_split is some(last) { mark.last.is_before(last) }
    }
    and every each: Stretch {
      truth.is_split(now.marks, each)
        == (truth.is_split(sent, each)
          or (now.last_split is some(last) and Mark { focus, last }.has_split(each)))
    }
}

spec fn begins_with_split(readings: Readings, whole: Stretch, bytes: [u8]) -> Bool {
  truth.is_true(readings, whole)
    and whole.span.length > 1
    and bytes.starts_with(truth.true_halves(readings, whole.span).bytes())
}

spec fn has_read_split(
  readings: Readings,
  whole: Stretch,
  bytes: [u8],
  left: Stretch,
  right: Stretch,
  rest: [u8],
) -> Bool {
  whole.span.length > 1
    and left == truth.true_stretch(readings, whole.span.halves().0)
    and right == truth.true_stretch(readings, whole.span.halves().1)
    and bytes == truth.true_halves(readings, whole.span).bytes() + rest
}

proof fn begins_on_course(start: Refinement, splits: [u8], now: Progress) {
  require is_permutation(now.stretches, start.stretches())
  require now.marks == start.marks and now.last_split is none and now.rest == splits

  claim is_narrowing(start, splits, now) and is_on_course(start, splits, now)
}

spec fn is_next(readings: Readings, focus: Focus, now: Progress, worst: Stretch) -> Bool {
  truth.is_worst_wanted(worst, truth.picture(readings, now.marks), focus)
    and begins_with_split(readings, worst, now.rest)
}

proof fn next_split_is_of_worst(
  start: Refinement,
  splits: [u8],
  now: Progress,
  settled: [Stretch],
  queue: [Stretch],
) {
  require is_on_course(start, splits, now), now.rest.size > 0
  require now.stretches == settled + queue, is_sorted_out(settled, queue, start.focus)

  claim is_strict_weak_order(queue, is_worse)
  claim every readings: Readings, room: Size {
    if start.expects(readings, room, splits) {
      queue.size > 0 and is_next(readings, start.focus, now, queue[0])
    }
  } by {
    first_in_queue_is_next(
      readings,
      start.marks,
      start.focus,
      now,
      room - splits.size,
      settled,
      queue,
    )
  }
}

proof fn first_in_queue_is_next(
  readings: Readings,
  sent: [Mark],
  focus: Focus,
  now: Progress,
  unused: Int,
  settled: [Stretch],
  queue: [Stretch],
) {
  require follows(readings, sent, focus, now, unused), now.rest.size > 0
  require now.stretches == settled + queue, is_sorted_out(settled, queue, focus)

  claim queue.size > 0 and is_next(readings, focus, now, queue[0])

  all = truth.picture(readings, now.marks)

  prove all.count_of(queue[0]) >= queue.count_of(queue[0])
  truth.reply_begins_with_worst(readings, now.marks, focus, queue[0], unused + now.rest.size)
}

spec fn is_step(
  focus: Focus,
  now: Progress,
  next: Progress,
  others: [Stretch],
  worst: Stretch,
  left: Stretch,
  right: Stretch,
) -> Bool {
  is_permutation(now.stretches, others + [worst])
    and is_permutation(next.stretches, others + [left, right])
    and next.marks == now.marks + [Mark { focus, last: worst.rank() }]
    and next.last_split == worst.rank()
}

proof fn split_narrows(
  start: Refinement,
  splits: [u8],
  now: Progress,
  next: Progress,
  others: [Stretch],
  worst: Stretch,
  left: Stretch,
  right: Stretch,
) {
  require is_narrowing(start, splits, now),
    is_step(start.focus, now, next, others, worst, left, right)
  require divides(worst, left, right)

  claim is_narrowing(start, splits, next)

  cover.split_keeps_slots(now.stretches, next.stretches, others, worst, left, right)
  prove every earlier: Focus {
    if wants_none(earlier, now.stretches) { wants_none(earlier, next.stretches) }
  } by {
    // A finished focus didn't want the whole, so it wants neither half.
    half_stays_unwanted(earlier, worst, left)
    half_stays_unwanted(earlier, worst, right)
  }
}

proof fn half_stays_unwanted(focus: Focus, whole: Stretch, half: Stretch) {
  require whole.span.depth == half.span.depth
  require whole.span.start <= half.span.start, half.span.end() <= whole.span.end()
  require every reading: Reading? {
    if half.band.allows(reading) { whole.band.allows(reading) }
  }

  claim if focus.wants(half) { focus.wants(whole) }

  if half.band.bounds() is some(bounds) {
    prove whole.band.allows(bounds.low) and whole.band.allows(bounds.high)
  }
}

proof fn split_stays_on_course(
  start: Refinement,
  splits: [u8],
  now: Progress,
  next: Progress,
  others: [Stretch],
  worst: Stretch,
  left: Stretch,
  right: Stretch,
) {
  require is_on_course(start, splits, now),
    is_step(start.focus, now, next, others, worst, left, right)
  require every readings: Readings, room: Size {
    if start.expects(readings, room, splits) {
      is_next(readings, start.focus, now, worst)
        and has_read_split(readings, worst, now.rest, left, right, next.rest)
    }
  }

  claim is_on_course(start, splits, next)

  prove every readings: Readings, room: Size {
    if start.expects(readings, room, splits) {
      follows(readings, start.marks, start.focus, next, room - splits.size)
    }
  } by {
    prove follows(readings, start.marks, start.focus, now, room - splits.size)
    truth.mark_splits_the_worst(readings, now.marks, start.focus, worst)
    truth.picture_is_true(readings, now.marks, worst)
    truth.reply_begins_with_worst(
      readings,
      now.marks,
      start.focus,
      worst,
      room - splits.size + now.rest.size,
    )
    prove every each: Stretch {
      next.stretches.count_of(each) == truth.picture(readings, next.marks).count_of(each)
    } by {
      prove now.stretches.count_of(each) == truth.picture(readings, now.marks).count_of(each)
    }

    prove next.rest
      == truth.reply(readings, next.marks, start.focus, room - splits.size + next.rest.size)
    prove if now.last_split is some(last) { last.is_before(worst.rank()) }
    prove every each: Stretch {
      truth.is_split(next.marks, each)
        == (truth.is_split(now.marks, each)
          or Mark { focus: start.focus, last: worst.rank() }.has_split(each))
    }
  }
}

// The newest mark stands for all of the reply's, and for those that it replaces.
proof fn marks_say_the_same(
  start: Refinement,
  splits: [u8],
  now: Progress,
  newest: Mark,
  tallies: Tallies,
  kept: [Mark],
) {
  require is_on_course(start, splits, now),
    newest.focus == start.focus and now.last_split == newest.last
  require kept == start.marks.filter(mark => not is_dropped(mark, newest, tallies)) + [newest]

  claim every readings: Readings, room: Size {
    if start.expects(readings, room, splits) {
      is_permutation(now.stretches, truth.picture(readings, kept))
    }
  } by {
    truth.same_splits_give_same_picture(readings, now.marks, kept)
  }
}

// The newest mark replaces any other that has its focus.
proof fn marks_stay_few(
  start: Refinement,
  splits: [u8],
  now: Progress,
  newest: Mark,
  tallies: Tallies,
  kept: [Mark],
) {
  require is_on_course(start, splits, now),
    newest.focus == start.focus and now.last_split == newest.last
  require kept == start.marks.filter(mark => not is_dropped(mark, newest, tallies)) + [newest]

  claim every readings: Readings, room: Size {
    if start.expects(readings, room, splits)
        and are_few(start.marks)
        and has_room(start.marks, start.focus) {
      are_few(kept)
    }
  } by {
    prove follows(readings, start.marks, start.focus, now, room - splits.size)
    prove every mark in start.marks {
      if mark.focus == start.focus { newest.replaces(mark) }
    }

    places.dropping_frees_places(start.marks, newest, tallies)
  }
}
