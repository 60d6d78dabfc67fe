// The caller's side of refining: a picture that's taking in the replies for one focus. It's kept in
// order from one reply to the next, so the work for a reply grows with its splits, and not with the
// picture.
part of picture

pub type Refinement {
  pub readonly focus: Focus,
  pin: Pin,
  interval: Interval,
  depths: List<Depth>,
  settled: List<Stretch>,
  queue: Heap<Stretch>,
  pub readonly marks: List<Mark>,
  tallies: Tallies,
} where depths.size <= record.max_depths and ends_in_time(pin, interval)
  claim has_each_slot_once(@settled + @queue.items(), @depths.size, @pin.length)
  claim is_sorted_out(@settled, @queue.items(), @focus)
  claim @tallies.are_true_of(@settled + @queue.items())

pub fn Refinement.new(take picture: Picture, focus: Focus) -> Refinement {
  claim never panics
  claim result.focus == focus and result.picture().is_like(old picture)

  Picture { pin, interval, depths, stretches, marks } = take picture
  wanted = stretches.filter(stretch => focus.wants(stretch))
  queue = Heap.of(wanted, is_worse)
  settled = stretches.filter(stretch => not focus.wants(stretch))
  proof cover.order_is_ignored(stretches, settled + queue.items())
  tallies = Tallies(focus, marks, stretches)
  Refinement { focus, pin, interval, depths, settled, queue, marks, tallies }
}

// Whether two pictures differ only in the order of their stretches.
pub spec fn Picture.is_like(self, other: Picture) -> Bool {
  @pin == other.pin
    and @interval == other.interval
    and @depths == other.depths
    and @marks == other.marks
    and is_permutation(@stretches, other.stretches)
}

spec fn Refinement.stretches(self) -> [Stretch] { @settled + @queue.items() }

// This copies every stretch.
pub fn Refinement.picture(self) -> Picture {
  claim never panics

  stretches = @settled + @queue.unordered()
  Picture { pin: @pin, interval: @interval, depths: @depths, stretches, marks: @marks }
}

pub fn Refinement.is_settled(self) -> Bool {
  claim result == @picture().is_settled(@focus)

  @queue.is_empty()
}

// Returns none if the session has no room for this focus.
pub fn Refinement.next_question(self) -> Question? {
  claim (result is not none) == has_room(@marks, @focus)
  claim if result is some(question) { question == :refine(@pin, @focus, @marks) }

  // An earlier focus can always go on.
  claim if are_few(@marks) and @picture().can_resume(@focus) {
    @picture().is_settled(@focus) or result is not none
  }

  if not has_room(@marks, @focus) { return none }
  :refine(@pin, @focus, @marks)
}

// Whether the focus has a place in the session, or has finished and needs none.
pub spec fn Picture.can_resume(self, focus: Focus) -> Bool {
  wants_none(focus, @stretches) or has_place(@marks, focus)
}

// Whether `splits` is what the server sends to the next question, if these are the readings.
pub spec fn Refinement.expects(self, readings: Readings, room: Int, splits: [u8]) -> Bool {
  is_picture_of(readings, @pin, @depths, @stretches(), @marks)
    and splits == truth.reply(readings, @marks, @focus, room)
}

// Takes in the reply to `next_question`, whose body is `splits`.
pub fn Refinement.refined(take self, splits: [u8]) -> Refinement fails Malformed | cursor.Error {
  spec before = (old self).picture()

  claim never panics

  // **Never wider.** Whatever bytes arrive, it's a picture of the same period, which allows no
  // reading that was ruled out before.
  claim if succeeds {
    result.focus == old @focus
      and result.picture().pin == before.pin
      and result.picture().interval == before.interval
      and result.picture().depths == before.depths
  }

  claim if succeeds { is_no_wider(result.picture().stretches, before.stretches) }

  // The server's reply is always accepted, and leaves both ends with the same picture.
  claim every readings: Readings, room: Size {
    if (old self).expects(readings, room, splits) { succeeds and result.picture().is_of(readings) }
  }

  // It leaves room in a request for the marks.
  claim every readings: Readings, room: Size {
    if (old self).expects(readings, room, splits)
        and are_few(before.marks)
        and has_room(before.marks, old @focus) {
      succeeds and are_few(result.picture().marks)
    }
  }

  claim if succeeds and not splits.is_empty() {
    result.picture().stretches.size > before.stretches.size
  }

  // Once a focus has split something, no later one can crowd it out.
  claim if succeeds and not splits.is_empty() { result.picture().can_resume(old @focus) }
  claim every earlier: Focus {
    if succeeds and before.can_resume(earlier) { result.picture().can_resume(earlier) }
  }

  spec start = self
  var input = cursor.new(splits), last_split: Rank? = none
  spec var progress = beginning(@settled + @queue.items(), @marks, splits)
  proof begins_on_course(start, splits, progress)
  while not input.is_at_end() {
    invariant is_sorted_out(@settled, @queue.items(), @focus)
    invariant progress.is_at(@settled + @queue.items(), last_split, input.rest)
    invariant is_narrowing(start, splits, progress) and is_on_course(start, splits, progress)
    invariant @tallies.are_true_of(@settled + @queue.items())

    proof next_split_is_of_worst(start, splits, progress, @settled, @queue.items())
    worst = @queue.pop(is_worse) else fail Malformed {}
    last_split = worst.rank()
    (left, right) = read_halves(edit input, worst)
    spec others = @settled + @queue.items()
    place(edit @settled, edit @queue, @focus, left)
    place(edit @settled, edit @queue, @focus, right)
    spec next = progress.after(@focus, worst, @settled + @queue.items(), input.rest)
    proof tallies_follow(@tallies, progress.stretches, next.stretches, others, worst, left, right)
    @tallies.count_split(worst, left, right)
    proof split_narrows(start, splits, progress, next, others, worst, left, right)
    proof split_stays_on_course(start, splits, progress, next, others, worst, left, right)
    spec progress = next
  }

  if last_split is some(last) {
    newest = Mark { focus: @focus, last }
    @marks = @marks.filter(mark => not is_dropped(mark, newest, @tallies)) + [newest]
    proof marks_say_the_same(start, splits, progress, newest, @tallies, @marks)
    proof marks_stay_few(start, splits, progress, newest, @tallies, @marks)
  }

  self
}

fn place(edit settled: List<Stretch>, edit queue: Heap<Stretch>, focus: Focus, half: Stretch) {
  proved require is_sorted_out(settled, queue.items(), focus)

  claim is_sorted_out(settled, queue.items(), focus)
  claim is_permutation(settled + queue.items(), old settled + (old queue).items() + [half])

  if focus.wants(half) { queue.push(half, is_worse) } else { settled.push(half) }
}

fn read_halves(edit input: cursor.Cursor, whole: Stretch) -> (Stretch, Stretch) {
  claim if succeeds { divides(whole, result.0, result.1) }
  claim every readings: Readings {
    if begins_with_split(readings, whole, old input.rest) {
      succeeds and has_read_split(readings, whole, old input.rest, result.0, result.1, input.rest)
    }
  }

  prove every readings: Readings {
    if begins_with_split(readings, whole, input.rest) {
      whole.band == band.join(
        truth.true_halves(readings, whole.span).left,
        truth.true_halves(readings, whole.span).right,
      )
    }
  } by {
    truth.halves_join(readings, whole.span)
  }

  bands = split.read(edit input, whole.band)
  (left, right) = whole.span.halves()
  (checked_stretch(left, bands.left), checked_stretch(right, bands.right))
}
