// A session's first reply, which has one band at each depth for the whole period.
import cursor
import leb128
import ./band { Band, Bounds, Reading, true_band }
import ./record { Depth, Interval, Period, Pin, Readings }
import ./wire { Malformed }

pub data Entry { depth: Depth, band: Band }

// If the depths don't all fit in one reply, the caller asks for a page at a time.
pub data Page { pin: Pin, interval: Interval, depth_count: Size, entries: List<Entry> }

pub spec fn Page.bytes(self) -> [u8] {
  heading_bytes(@pin, @interval, @depth_count) + entries_bytes(@entries)
}

spec fn heading_bytes(pin: Pin, interval: Interval, depth_count: Size) -> [u8] {
  wire.pin_bytes(pin) + wire.number_bytes(interval) + wire.number_bytes(depth_count)
}

spec fn entries_bytes(entries: [Entry]) -> [u8] {
  first = entries.first() else return []
  entry_bytes(first) + entries_bytes(entries[1..])
}

spec fn entry_bytes(entry: Entry) -> [u8] {
  claim 2 <= result.size <= 16

  start = wire.signed_bytes(entry.depth) + [wire.coverage_code(entry.band)]
  bounds = entry.band.bounds() else return start
  start + wire.signed_bytes(bounds.low) + wire.signed_bytes(bounds.high)
}

// The entries that fit, from `first` on.
spec fn true_entries(depths: [Depth], readings: Readings, first: Int, room: Int) -> [Entry] {
  require first >= 0 and depths.size == readings.columns.size

  claim result.size <= max(depths.size - first, 0)
  claim every at, entry in result {
    entry.depth == depths[first + at] and entry.band == true_band(readings.columns[first + at])
  }

  decreases max(depths.size - first, 0)

  if first >= depths.size { return [] }
  entry = Entry { depth: depths[first], band: true_band(readings.columns[first]) }
  if entry_bytes(entry).size > room { return [] }
  [entry] + true_entries(depths, readings, first + 1, room - entry_bytes(entry).size)
}

pub spec fn true_page(period: Period, first_depth: Size, room: Int) -> Page {
  // Even the smallest allowance has room for a depth.
  claim if room >= wire.min_allowance - wire.reply_overhead
      and first_depth < period.record.depths.size {
    result.entries.size > 0
  }

  record = period.record
  left = room - heading_bytes(period.pin, record.interval, record.depths.size).size
  entries = true_entries(record.depths, period.readings(), first_depth, left)
  Page { pin: period.pin, interval: record.interval, depth_count: record.depths.size, entries }
}

// Writes as many depths as there's room for, from `first_depth` on.
pub fn encode(period: Period, first_depth: Size, room: Size) -> List<u8> {
  require room >= wire.min_allowance - wire.reply_overhead

  claim result.size <= room
  claim result == true_page(period, first_depth, room).bytes()

  depths = period.record.depths
  var out = List<u8>()
  wire.put_pin(edit out, period.pin)
  wire.put_number(edit out, period.record.interval)
  wire.put_number(edit out, depths.size)
  for at in first_depth..depths.size {
    invariant out.size <= room
    invariant true_page(period, first_depth, room).bytes()
      == out + entries_bytes(true_entries(depths, period.readings(), at, room - out.size))

    prove period.readings().columns[at][0..period.pin.length] == period.readings().columns[at]
    entry = encode_entry(Entry { depth: depths[at], band: period.band(at, 0, period.pin.length) })
    if out.size + entry.size > room { break }
    out.extend(entry)
  }

  out
}

pub fn decode(body: [u8]) -> Page fails Malformed | cursor.Error {
  claim never panics
  claim every page: Page {
    if body == page.bytes() { succeeds and result == page }
  }

  var input = cursor.new(body), entries = List<Entry>()
  pin = wire.read_pin(edit input)
  interval = Interval.of(wire.read_number(edit input)) else fail Malformed {}
  depth_count = wire.read_number(edit input)
  while not input.is_at_end() {
    invariant every page: Page {
      if body == page.bytes() {
        pin == page.pin
          and interval == page.interval
          and depth_count == page.depth_count
          and entries.is_prefix_of(page.entries)
          and input.rest == entries_bytes(page.entries[entries.size..])
      }
    }

    entries.push(read_entry(edit input))
  }

  Page { pin, interval, depth_count, entries }
}

fn encode_entry(entry: Entry) -> List<u8> {
  claim result == entry_bytes(entry)

  var out = List<u8>()
  leb128.put_zigzag(edit out, entry.depth)
  out.push(wire.coverage_code(entry.band))
  if entry.band.bounds() is some(bounds) {
    leb128.put_zigzag(edit out, bounds.low)
    leb128.put_zigzag(edit out, bounds.high)
  }

  out
}

fn read_entry(edit input: cursor.Cursor) -> Entry {
  claim every entry: Entry {
    if (old input.rest).starts_with(entry_bytes(entry)) {
      succeeds and result == entry and old input.rest == entry_bytes(entry) + input.rest
    }
  }

  depth = wire.read_i32(edit input)
  band: Band = match input.u8() {
    0 => :missing
    1 => :partial(read_bounds(edit input))
    2 => :complete(read_bounds(edit input))
    else => fail Malformed {}
  }

  Entry { depth, band }
}

fn read_bounds(edit input: cursor.Cursor) -> Bounds {
  low: Reading = wire.read_i32(edit input)
  high: Reading = wire.read_i32(edit input)
  if low > high { fail Malformed {} }
  Bounds { low, high }
}
