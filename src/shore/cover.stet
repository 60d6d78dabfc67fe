// How a list of stretches covers a period's slots.
import ../band { Reading }
import ../record { Length, Slot }
import ../stretch { Stretch }

pub spec fn has_each_slot_once(stretches: [Stretch], depth_count: Int, length: Int) -> Bool {
  every depth: Int, slot: Int {
    times_covered(stretches, depth, slot) == Int(0 <= depth < depth_count and 0 <= slot < length)
  }
}

pub spec fn covers_alike(a: [Stretch], b: [Stretch]) -> Bool {
  every depth: Int, slot: Int {
    times_covered(a, depth, slot) == times_covered(b, depth, slot)
  }
}

pub spec fn times_covered(stretches: [Stretch], depth: Int, slot: Int) -> Int {
  stretches.count(stretch => stretch.span.has(depth, slot))
}

// Whether a slot is in one of the stretches, and that one's band allows the reading.
pub spec fn allows(stretches: [Stretch], depth: Int, slot: Int, reading: Reading?) -> Bool {
  stretches.count(stretch => stretch.span.has(depth, slot) and stretch.band.allows(reading)) > 0
}

pub spec fn is_no_wider(after: [Stretch], before: [Stretch]) -> Bool {
  every depth: Int, slot: Int, reading: Reading? {
    if allows(after, depth, slot, reading) { allows(before, depth, slot, reading) }
  }
}

// By depth, and then by time.
pub fn in_order(stretches: [Stretch]) -> List<Stretch> {
  stretches.sorted_by(stretch => (stretch.span.depth, stretch.span.start))
}

// Whether each stretch begins where the one before it ended, from the first slot to the last.
pub fn run_end_to_end(stretches: [Stretch], depth_count: Size, length: Length) -> Bool {
  claim if result { has_each_slot_once(stretches, depth_count, length) }

  var next_depth = 0, next_slot = 0
  for at, stretch in stretches {
    invariant every depth: Int, slot: Int {
      times_covered(stretches[..at], depth, slot) == Int(
        (0 <= depth < next_depth and 0 <= slot < length)
          or (depth == next_depth and 0 <= slot < next_slot)
      )
    }

    span = stretch.span
    if span.depth != next_depth or span.start != next_slot or span.end() > length { return false }
    next_slot = span.end()
    if next_slot == length { (next_depth, next_slot) = (next_depth + 1, 0) }
  }

  next_depth == depth_count and next_slot == 0
}

// Whether two stretches are the whole's halves, and allow nothing that it rules out.
pub spec fn divides(whole: Stretch, left: Stretch, right: Stretch) -> Bool {
  whole.span.length > 1
    and (left.span, right.span) == whole.span.halves()
    and every reading: Reading? {
      if left.band.allows(reading) or right.band.allows(reading) { whole.band.allows(reading) }
    }
}

pub proof fn order_is_ignored(before: [Stretch], after: [Stretch]) {
  require is_permutation(after, before)

  claim covers_alike(after, before) and is_no_wider(after, before)
}

// Putting its halves in a stretch's place changes no slot's count, and widens no bounds.
pub proof fn split_keeps_slots(
  before: [Stretch],
  after: [Stretch],
  others: [Stretch],
  whole: Stretch,
  left: Stretch,
  right: Stretch,
) {
  require is_permutation(before, others + [whole]), is_permutation(after, others + [left, right])
  require divides(whole, left, right)

  claim covers_alike(after, before) and is_no_wider(after, before)
}

// A run of slots at each of a run of depths.
pub data Area { first_depth: Size, depth_count: Size, start: Slot, length: Length }

// Whether there's a column for each of the area's depths, with a cell for each of its slots.
pub spec fn Area.fits(self, columns: [List<Reading?>]) -> Bool {
  columns.size == @depth_count and every column in columns { column.size == @length }
}

// Whether a slot is in one of the stretches, and the cell is that one's midpoint.
pub spec fn is_midpoint(stretches: [Stretch], depth: Int, slot: Int, cell: Reading?) -> Bool {
  stretches.count(stretch => stretch.span.has(depth, slot) and cell == stretch.band.midpoint()) > 0
}

// Whether each of the area's cells that the stretches cover has its stretch's midpoint.
pub spec fn has_midpoints(stretches: [Stretch], area: Area, columns: [List<Reading?>]) -> Bool {
  every at, column in columns {
    every row, cell in column {
      if times_covered(stretches, area.first_depth + at, area.start + row) > 0 {
        is_midpoint(stretches, area.first_depth + at, area.start + row, cell)
      }
    }
  }
}

// Returns a column for each of the area's depths, in which each slot has its stretch's midpoint.
pub fn midpoints(stretches: [Stretch], area: Area) -> List<List<Reading?>> {
  claim area.fits(result) and has_midpoints(stretches, area, result)

  var columns = List.filled(area.depth_count, List<Reading?>.filled(area.length, none))
  for done, each in stretches {
    invariant area.fits(columns) and has_midpoints(stretches[..done], area, columns)

    at = each.span.depth - area.first_depth
    start = max(each.span.start - area.start, 0)
    end = min(each.span.end() - area.start, area.length)
    if 0 <= at < area.depth_count and start < end {
      columns[at][start..end].fill(each.band.midpoint())
    }
  }

  columns
}
