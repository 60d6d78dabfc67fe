// What's said about a stretch of slots at one depth, in place of its readings.
must not panic

pub type Reading = i32

// The lowest reading and the highest.
pub data Bounds { low: Reading, high: Reading } where low <= high

pub type Band =
  | missing           // No slot has a reading.
  | partial(Bounds)   // Some slots have one.
  | complete(Bounds)  // Every slot has one.

// Whether a slot that holds `reading` could be in a stretch that has this band.
pub spec fn Band.allows(self, reading: Reading?) -> Bool {
  match self {
    :missing => reading is none
    :partial(bounds) => if reading is some(value) { bounds.low <= value <= bounds.high }
    :complete(bounds) => reading is some(value) and bounds.low <= value <= bounds.high
  }
}

// The band of a single slot.
pub fn Band.of(reading: Reading?) -> Band {
  claim every other: Reading? { result.allows(other) == (other == reading) }
  claim result.is_exact()

  value = reading else return :missing
  :complete(Bounds { low: value, high: value })
}

pub fn Band.bounds(self) -> Bounds? {
  match self {
    :missing => none
    :partial(bounds) | :complete(bounds) => bounds
  }
}

// How far apart the bounds are.
pub fn Band.spread(self) -> Int {
  bounds = @bounds() else return 0
  Int(bounds.high) - bounds.low
}

// Whether there's a reading below the threshold, and another at or above it.
pub fn Band.crosses(self, threshold: Reading) -> Bool {
  @bounds() is some(bounds) and bounds.low < threshold <= bounds.high
}

// Whether the band says what's in each of its slots, so that there's nothing more to learn.
pub fn Band.is_exact(self) -> Bool {
  claim every a: Reading?, b: Reading? {
    if result and @allows(a) and @allows(b) { a == b }
  }

  self is not :partial(_) and @spread() == 0
}

// Halfway between the bounds, rounded toward minus infinity.
pub fn Band.midpoint(self) -> Reading? {
  bounds = try @bounds()
  Reading((Int(bounds.low) + bounds.high).floor_div(2))
}

// Whether a cell is within the tolerance of a reading, and is empty just if that's missing.
pub spec fn is_close(cell: Reading?, reading: Reading?, tolerance: Int) -> Bool {
  value = reading else return cell is none
  cell is some(number) and value - tolerance <= number <= value + tolerance
}

// The band of two stretches together.
pub fn join(a: Band, b: Band) -> Band {
  claim every reading: Reading? {
    if a.allows(reading) or b.allows(reading) { result.allows(reading) }
  }

  match (a.bounds(), b.bounds()) {
    (none, none) => :missing
    (some(only), none) | (none, some(only)) => :partial(only)
    (some(x), some(y)) => {
      both = Bounds { low: min(x.low, y.low), high: max(x.high, y.high) }
      if a is :complete(_) and b is :complete(_) { :complete(both) } else { :partial(both) }
    }
  }
}

// The band of a run of slots, which is what every reply has to agree with.
pub spec fn true_band(slots: [Reading?]) -> Band {
  claim every reading in slots { result.allows(reading) }
  claim if slots.size == 1 { result.is_exact() }

  // It's no wider than it has to be.
  claim if result.bounds() is some(bounds) { slots.has(bounds.low) and slots.has(bounds.high) }
  claim if result is :partial(_) { slots.has(none) }

  if slots.is_empty() { return :missing }
  last = Band.of(slots[slots.size - 1])
  if slots.size == 1 { last } else { join(true_band(slots[..slots.size - 1]), last) }
}

pub proof fn true_bands_join(a: [Reading?], b: [Reading?]) {
  require a.size > 0, b.size > 0

  claim true_band(a + b) == join(true_band(a), true_band(b))

  prove (a + b)[..a.size + b.size - 1] == a + b[..b.size - 1]

  if b.size > 1 { true_bands_join(a, b[..b.size - 1]) }
}
