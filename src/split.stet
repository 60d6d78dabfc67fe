// How the bands of a stretch's two halves are sent to a caller who has the band of the whole.
//
// One half has the whole's low bound, so it's enough to say how far the other's is above that, and
// likewise for the high bound. That takes a few bytes, and it has no way to say a wider band.
import cursor
import leb128
import ./band { Band, Bounds, Reading, join }
import ./wire { Malformed }

pub data Halves { left: Band, right: Band }

// The most bytes that a split takes.
pub const max_size = 11

// A split, as PROTOCOL.md gives it.
pub spec fn Halves.bytes(self) -> [u8] {
  opaque

  claim result.size <= max_size
  claim if join(@left, @right) is not :missing { result.size >= 1 }

  coverages: [u8] = match (@left, @right) {
    (:missing, :missing) | (:complete(_), :complete(_)) => []
    else => [u8(3 * wire.coverage_code(@left) + wire.coverage_code(@right))]
  }

  a = @left.bounds() else return coverages
  b = @right.bounds() else return coverages
  coverages + wire.signed_bytes(a.low - b.low) + wire.signed_bytes(a.high - b.high)
}

pub fn encode(halves: Halves) -> List<u8> {
  claim result == halves.bytes()
  claim result.size <= max_size

  Halves { left, right } = halves
  var out = List<u8>()
  if join(left, right) is :partial(_) {
    out.push(3 * wire.coverage_code(left) + wire.coverage_code(right))
  }

  if left.bounds() is some(a) and right.bounds() is some(b) {
    leb128.put_zigzag(edit out, Int(a.low) - b.low)
    leb128.put_zigzag(edit out, Int(a.high) - b.high)
  }

  out
}

pub fn read(edit input: cursor.Cursor, whole: Band) -> Halves fails Malformed | cursor.Error {
  // **Never wider.** Whatever bytes arrive, neither half allows a reading that the whole ruled out.
  claim if succeeds {
    every reading: Reading? {
      if result.left.allows(reading) or result.right.allows(reading) { whole.allows(reading) }
    }
  }

  // If a split of the whole comes next, it's read as it was written.
  claim every halves: Halves {
    if whole == join(halves.left, halves.right) and (old input.rest).starts_with(halves.bytes()) {
      succeeds and result == halves and old input.rest == halves.bytes() + input.rest
    }
  }

  bounds = whole.bounds() else return Halves { left: :missing, right: :missing }
  coverages = if whole is :partial(_) { input.u8() } else { 8 }
  match (coverages / 3, coverages % 3) {
    (0, 1 | 2) => Halves { left: :missing, right: band_with(coverages % 3, bounds) }
    (1 | 2, 0) => Halves { left: band_with(coverages / 3, bounds), right: :missing }
    (1 | 2, 1 | 2) => {
      (left, right) = read_bounds(edit input, bounds)
      Halves { left: band_with(coverages / 3, left), right: band_with(coverages % 3, right) }
    }
    else => fail Malformed {}
  }
}

fn band_with(coverage: u8, bounds: Bounds) -> Band {
  if coverage == 1 { :partial(bounds) } else { :complete(bounds) }
}

fn read_bounds(edit input: cursor.Cursor, whole: Bounds) -> (Bounds, Bounds) {
  low_difference = i128(input.zigzag_varint())
  high_difference = i128(input.zigzag_varint())
  left = narrowed(whole, max(low_difference, 0), max(-high_difference, 0))
  right = narrowed(whole, max(-low_difference, 0), max(high_difference, 0))
  (left, right)
}

fn narrowed(whole: Bounds, raise: i128, lower: i128) -> Bounds {
  low = whole.low + raise
  high = whole.high - lower
  if low > high { fail Malformed {} }
  Bounds { low: Reading(low), high: Reading(high) }
}
