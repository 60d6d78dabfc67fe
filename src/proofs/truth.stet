// Lemmas about the rules for refining.
part of truth

// A true stretch's halves are true too, and their bands join to make its own.
pub proof fn halves_join(readings: Readings, span: Span) {
  require span.length > 1, is_inside(readings, span)

  claim true_stretch(readings, span).band
    == band.join(true_halves(readings, span).left, true_halves(readings, span).right)

  (left, right) = span.halves()
  column = readings.columns[span.depth]
  band.true_bands_join(column[left.start..left.end()], column[right.start..right.end()])
}

spec fn is_within(inner: Span, outer: Span) -> Bool {
  inner.depth == outer.depth and outer.start <= inner.start and inner.end() <= outer.end()
}

// Each part is true, hasn't been split and is there once. A focus that wants it wants the whole.
pub proof fn parts_are_true(
  readings: Readings,
  marks: [Mark],
  span: Span,
  each: Stretch,
  focus: Focus,
) {
  require is_inside(readings, span)
  decreases span.length

  claim parts(readings, marks, span).count_of(each) <= 1
  claim if parts(readings, marks, span).count_of(each) > 0 {
    is_within(each.span, span)
      and each == true_stretch(readings, each.span)
      and not is_split(marks, each)
      and if focus.wants(each) { focus.wants(true_stretch(readings, span)) }
  }

  if is_split(marks, true_stretch(readings, span)) {
    (left, right) = span.halves()
    halves_join(readings, span)
    parts_are_true(readings, marks, left, each, focus)
    parts_are_true(readings, marks, right, each, focus)
  }
}

proof fn all_parts_are_true(readings: Readings, marks: [Mark], depth_count: Int, each: Stretch) {
  require 0 <= depth_count <= readings.columns.size
  decreases depth_count

  spec found = all_parts(readings, marks, depth_count)
  claim found.count_of(each) <= 1
  claim if found.count_of(each) > 0 {
    each.span.depth < depth_count and is_true(readings, each) and not is_split(marks, each)
  }

  if depth_count > 0 {
    all_parts_are_true(readings, marks, depth_count - 1, each)
    parts_are_true(
      readings,
      marks,
      outline_span(readings, DepthIndex(depth_count - 1)),
      each,
      Focus {},
    )
  }
}

pub spec fn is_true(readings: Readings, stretch: Stretch) -> Bool {
  is_inside(readings, stretch.span) and stretch == true_stretch(readings, stretch.span)
}

pub proof fn picture_is_true(readings: Readings, marks: [Mark], each: Stretch) {
  claim picture(readings, marks).count_of(each) <= 1
  claim if picture(readings, marks).count_of(each) > 0 {
    is_true(readings, each) and not is_split(marks, each)
  }

  all_parts_are_true(readings, marks, readings.columns.size, each)
}

// How many more of `each` a picture has once `whole` has been split.
pub spec fn gain(readings: Readings, whole: Stretch, each: Stretch) -> Int {
  if whole.span.length == 1 { return 0 }
  (left, right) = whole.span.halves()
  Int(each == true_stretch(readings, left))
    + Int(each == true_stretch(readings, right))
    - Int(each == whole)
}

spec fn is_next(readings: Readings, marks: [Mark], focus: Focus, worst: Stretch) -> Bool {
  is_true(readings, worst) and focus.wants(worst) and not is_split(marks, worst)
}

proof fn mark_splits_one_part(
  readings: Readings,
  marks: [Mark],
  focus: Focus,
  worst: Stretch,
  span: Span,
  each: Stretch,
) {
  require is_inside(readings, span), is_next(readings, marks, focus, worst)
  require every other in parts(readings, marks, span) {
    if focus.wants(other) { not is_worse(other, worst) }
  }

  decreases span.length

  spec before = parts(readings, marks, span)
  spec after = parts(readings, marks + [Mark { focus, last: worst.rank() }], span)
  claim after.count_of(each)
    == before.count_of(each)
      + if before.count_of(worst) > 0 { gain(readings, worst, each) } else { 0 }

  whole = true_stretch(readings, span)
  later = marks + [Mark { focus, last: worst.rank() }]
  if is_split(marks, whole) {
    (left, right) = span.halves()
    prove after == parts(readings, later, left) + parts(readings, later, right)
    parts_are_true(readings, marks, span, worst, focus)
    mark_splits_one_part(readings, marks, focus, worst, left, each)
    mark_splits_one_part(readings, marks, focus, worst, right, each)
  } else if whole == worst {
    (left, right) = span.halves()
    halves_join(readings, span)
    stretch.halves_come_later(whole, true_stretch(readings, left), true_stretch(readings, right))
    prove not is_split(later, true_stretch(readings, left))
    prove not is_split(later, true_stretch(readings, right))
    prove is_split(later, whole)
  } else {
    prove not is_split(later, whole)
  }
}

proof fn mark_splits_one_of_all(
  readings: Readings,
  marks: [Mark],
  focus: Focus,
  worst: Stretch,
  depth_count: Int,
  each: Stretch,
) {
  require 0 <= depth_count <= readings.columns.size, is_next(readings, marks, focus, worst)

  spec before = all_parts(readings, marks, depth_count)
  spec after = all_parts(readings, marks + [Mark { focus, last: worst.rank() }], depth_count)

  require every other in before {
    if focus.wants(other) { not is_worse(other, worst) }
  }

  decreases depth_count

  claim after.count_of(each)
    == before.count_of(each)
      + if before.count_of(worst) > 0 { gain(readings, worst, each) } else { 0 }

  if depth_count > 0 {
    all_parts_are_true(readings, marks, depth_count, worst)
    mark_splits_one_of_all(readings, marks, focus, worst, depth_count - 1, each)
    mark_splits_one_part(
      readings,
      marks,
      focus,
      worst,
      outline_span(readings, DepthIndex(depth_count - 1)),
      each,
    )
  }
}

// A mark at the worst wanted stretch splits that one, and no other. This is why marks are enough to
// tell the server what the picture is.
pub proof fn mark_splits_the_worst(
  readings: Readings,
  marks: [Mark],
  focus: Focus,
  worst: Stretch,
) {
  require is_worst_wanted(worst, picture(readings, marks), focus)

  claim every each: Stretch {
    picture(readings, marks + [Mark { focus, last: worst.rank() }]).count_of(each)
      == picture(readings, marks).count_of(each) + gain(readings, worst, each)
  } by {
    picture_is_true(readings, marks, worst)
    mark_splits_one_of_all(readings, marks, focus, worst, readings.columns.size, each)
  }
}

// What `reply` does once the worst wanted stretch is known.
pub spec fn reply_from(
  readings: Readings,
  marks: [Mark],
  focus: Focus,
  worst: Stretch,
  room: Int,
) -> [u8] {
  require worst.span.length > 1

  bytes = true_halves(readings, worst.span).bytes()
  if bytes.size > room { return [] }
  bytes + reply(readings, marks + [Mark { focus, last: worst.rank() }], focus, room - bytes.size)
}

pub proof fn reply_begins_with_worst(
  readings: Readings,
  marks: [Mark],
  focus: Focus,
  worst: Stretch,
  room: Int,
) {
  require is_worst_wanted(worst, picture(readings, marks), focus)

  claim is_true(readings, worst) and true_halves(readings, worst.span).bytes().size >= 1
  claim reply(readings, marks, focus, room) == reply_from(readings, marks, focus, worst, room)

  picture_is_true(readings, marks, worst)
  halves_join(readings, worst.span)
  if worst_wanted(picture(readings, marks), focus) is some(found) {
    prove found.rank() == worst.rank()
  }
}

// A picture depends only on what its marks have split.
pub proof fn same_splits_give_same_picture(readings: Readings, a: [Mark], b: [Mark]) {
  require every each: Stretch { is_split(a, each) == is_split(b, each) }

  claim picture(readings, a) == picture(readings, b)

  same_splits_give_all_parts(readings, a, b, readings.columns.size)
}

proof fn same_splits_give_all_parts(readings: Readings, a: [Mark], b: [Mark], depth_count: Int) {
  require every each: Stretch { is_split(a, each) == is_split(b, each) }
  decreases max(depth_count, 0)

  claim all_parts(readings, a, depth_count) == all_parts(readings, b, depth_count)

  if DepthIndex.of(depth_count - 1) is some(depth) {
    same_splits_give_all_parts(readings, a, b, depth)
    same_splits_give_same_parts(readings, a, b, outline_span(readings, depth))
  }
}

proof fn same_splits_give_same_parts(readings: Readings, a: [Mark], b: [Mark], span: Span) {
  require every each: Stretch { is_split(a, each) == is_split(b, each) }
  decreases span.length

  claim parts(readings, a, span) == parts(readings, b, span)

  if is_split(a, true_stretch(readings, span)) {
    same_splits_give_same_parts(readings, a, b, span.halves().0)
    same_splits_give_same_parts(readings, a, b, span.halves().1)
  }
}
