// The readings at one depth, kept so that any stretch's band is quick to find.
import ./band { Band, Reading, join, true_band }

// Level 0 has the band of each slot, and each level above has the band of each pair below it.
pub type Column { levels: List<List<Band>> = [[]] }
  claim @levels.size >= 1
  claim every band in @levels[0] { band.is_exact() }
  claim every level in 1..@levels.size { is_paired(@levels[level - 1], @levels[level]) }
  claim @levels[@levels.size - 1].size <= 1

pub fn Column.new() -> Column {
  claim result.size() == 0

  Column {}
}

pub fn Column.size(self) -> Size { @levels[0].size }

// What was logged for a slot.
pub spec fn Column.reading(self, slot: Int) -> Reading? {
  if @levels[0].get(slot) is some(:complete(bounds)) { bounds.low } else { none }
}

pub spec fn Column.readings(self, start: Int, end: Int) -> [Reading?] {
  range_list(start, end).map(slot => @reading(slot))
}

pub fn Column.push(edit self, reading: Reading?) {
  // The reading is kept as it is, and earlier ones never change.
  claim @size() == old @size() + 1 and @reading(old @size()) == reading
  claim every slot in 0..old @size() { @reading(slot) == (old self).reading(slot) }

  var carried = Band.of(reading)
  for at in 0..@levels.size {
    invariant if at == 0 {
      carried == Band.of(reading) and @levels == old @levels
    } else {
      @levels[0] == (old @levels)[0] + [Band.of(reading)]
    }

    edit level = @levels[at]
    level.push(carried)
    if level.size % 2 == 1 { return }
    carried = join(level[level.size - 2], carried)
  }

  @levels.push([carried])
}

// The band of the slots from `start` up to `end`.
pub fn Column.band(self, start: Size, end: Size) -> Band {
  require start < end <= @size()

  // **True bounds.** Every reading lies within its stretch's band.
  claim every slot in start..end { result.allows(@reading(slot)) } by {
    joined_allows(@levels[0], start, end, slot, @reading(slot))
  }

  // The band is no wider than it has to be.
  claim result == joined(@levels[0], start, end)
  claim result == true_band(@readings(start, end)) by { joined_is_true(self, start, end) }

  @band_at(0, start, end)
}

// Takes an unpaired band from either end, and finds the rest on the level above.
// allow(deep-input): it makes at most three calls for each level.
fn Column.band_at(self, level: Size, start: Size, end: Size) -> Band {
  proved require level < @levels.size and start < end <= @levels[level].size

  claim terminates
  claim result == joined(@levels[level], start, end)
  decreases end - start

  bands = @levels[level]
  if end - start == 1 { return bands[start] }
  if start % 2 == 1 {
    proof joined_in_parts(bands, start, start + 1, end)
    return join(bands[start], @band_at(level, start + 1, end))
  }

  if end % 2 == 1 { return join(@band_at(level, start, end - 1), bands[end - 1]) }
  proof joined_by_pairs(bands, @levels[level + 1], start / 2, end / 2)
  @band_at(level + 1, start / 2, end / 2)
}

// ## For the proofs

spec fn is_paired(fine: [Band], coarse: [Band]) -> Bool {
  coarse.size == fine.size / 2
    and every i in 0..coarse.size { coarse[i] == join(fine[2 * i], fine[2 * i + 1]) }
}

// Joins the bands from `start` up to `end`, one at a time.
spec fn joined(bands: [Band], start: Int, end: Int) -> Band {
  decreases max(end - start, 0)

  last = bands.get(end - 1) else :missing
  if end - start <= 1 { last } else { join(joined(bands, start, end - 1), last) }
}

proof fn joined_allows(bands: [Band], start: Int, end: Int, slot: Int, reading: Reading?) {
  require 0 <= start <= slot < end <= bands.size, bands[slot].allows(reading)

  claim joined(bands, start, end).allows(reading)

  if slot < end - 1 { joined_allows(bands, start, end - 1, slot, reading) }
}

proof fn joined_is_true(column: Column, start: Int, end: Int) {
  require 0 <= start < end <= column.size()

  claim joined(column.levels[0], start, end) == true_band(column.readings(start, end))

  prove column.readings(start, end)[..end - start - 1] == column.readings(start, end - 1)

  if start < end - 1 { joined_is_true(column, start, end - 1) }
}

proof fn joined_in_parts(bands: [Band], start: Int, middle: Int, end: Int) {
  require 0 <= start < middle < end <= bands.size

  claim joined(bands, start, end) == join(joined(bands, start, middle), joined(bands, middle, end))

  if middle < end - 1 { joined_in_parts(bands, start, middle, end - 1) }
}

proof fn joined_by_pairs(fine: [Band], coarse: [Band], start: Int, end: Int) {
  require is_paired(fine, coarse), 0 <= start < end <= coarse.size

  claim joined(coarse, start, end) == joined(fine, 2 * start, 2 * end)

  if start < end - 1 {
    joined_by_pairs(fine, coarse, start, end - 1)
    joined_in_parts(fine, 2 * start, 2 * end - 2, 2 * end)
  }
}
