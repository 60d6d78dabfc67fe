// How a list of stretches covers a period's slots.
import ./band { Reading }
import ./record { Length }
import ./stretch { Stretch }

pub spec fn has_each_slot_once(stretches: [Stretch], depth_count: Int, length: Int) -> Bool {
  every depth: Int, slot: Int {
    times_covered(stretches, depth, slot) == Int(0 <= depth < depth_count and 0 <= slot < length)
  }
}

pub spec fn covers_alike(a: [Stretch], b: [Stretch]) -> Bool {
  every depth: Int, slot: Int {
    times_covered(a, depth, slot) == times_covered(b, depth, slot)
  }
}

pub spec fn times_covered(stretches: [Stretch], depth: Int, slot: Int) -> Int {
  stretches.count(stretch => stretch.span.has(depth, slot))
}

// Whether a slot is in one of the stretches, and that one's band allows the reading.
pub spec fn allows(stretches: [Stretch], depth: Int, slot: Int, reading: Reading?) -> Bool {
  stretches.count(stretch => stretch.span.has(depth, slot) and stretch.band.allows(reading)) > 0
}

pub spec fn is_no_wider(after: [Stretch], before: [Stretch]) -> Bool {
  every depth: Int, slot: Int, reading: Reading? {
    if allows(after, depth, slot, reading) { allows(before, depth, slot, reading) }
  }
}

// By depth, and then by time.
pub fn in_order(stretches: [Stretch]) -> List<Stretch> {
  stretches.sorted_by(stretch => (stretch.span.depth, stretch.span.start))
}

// Whether each stretch begins where the one before it ended, from the first slot to the last.
pub fn run_end_to_end(stretches: [Stretch], depth_count: Size, length: Length) -> Bool {
  claim if result { has_each_slot_once(stretches, depth_count, length) }

  var next_depth = 0, next_slot = 0
  for at, stretch in stretches {
    invariant every depth: Int, slot: Int {
      times_covered(stretches[..at], depth, slot) == Int(
        (0 <= depth < next_depth and 0 <= slot < length)
          or (depth == next_depth and 0 <= slot < next_slot)
      )
    }

    span = stretch.span
    if span.depth != next_depth or span.start != next_slot or span.end() > length { return false }
    next_slot = span.end()
    if next_slot == length { (next_depth, next_slot) = (next_depth + 1, 0) }
  }

  next_depth == depth_count and next_slot == 0
}

// Whether two stretches are the whole's halves, and allow nothing that it rules out.
pub spec fn divides(whole: Stretch, left: Stretch, right: Stretch) -> Bool {
  whole.span.length > 1
    and (left.span, right.span) == whole.span.halves()
    and every reading: Reading? {
      if left.band.allows(reading) or right.band.allows(reading) { whole.band.allows(reading) }
    }
}

pub proof fn order_is_ignored(before: [Stretch], after: [Stretch]) {
  require is_permutation(after, before)

  claim covers_alike(after, before) and is_no_wider(after, before)
}

// Putting its halves in a stretch's place changes no slot's count, and widens no bounds.
pub proof fn split_keeps_slots(
  before: [Stretch],
  after: [Stretch],
  others: [Stretch],
  whole: Stretch,
  left: Stretch,
  right: Stretch,
) {
  require is_permutation(before, others + [whole]), is_permutation(after, others + [left, right])
  require divides(whole, left, right)

  claim covers_alike(after, before) and is_no_wider(after, before)
}

pub proof fn stay_inside(stretches: [Stretch], depth_count: Int, length: Int) {
  require has_each_slot_once(stretches, depth_count, length)

  claim every each in stretches { each.span.depth < depth_count and each.span.end() <= length } by {
    prove times_covered(stretches, each.span.depth, each.span.end() - 1) > 0
  }
}

// Whether the stretches allow what the columns have in each slot that they cover.
pub spec fn allows_all(stretches: [Stretch], columns: [List<Reading?>]) -> Bool {
  every depth, column in columns {
    every slot, reading in column {
      if times_covered(stretches, depth, slot) > 0 { allows(stretches, depth, slot, reading) }
    }
  }
}

pub proof fn fill_keeps_allowed(
  done: [Stretch],
  next: Stretch,
  before: [List<Reading?>],
  after: [List<Reading?>],
) {
  require allows_all(done, before), next.band.is_exact(), after.size == before.size
  require every depth, column in after {
    column.size == before[depth].size and every slot, reading in column {
      reading
        == if next.span.has(depth, slot) { next.band.bounds()?.low } else { before[depth][slot] }
    }
  }

  claim allows_all(done + [next], after)
}
