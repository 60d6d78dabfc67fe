// A session's first reply, which has one band at each depth for the whole period.
import cursor
import leb128
import ./band { Band, Bounds, Reading }
import ./record { Depth, Interval, Period, Pin }
import ./wire { Malformed }

pub data Entry { depth: Depth, band: Band }

// If the depths don't all fit in one reply, the caller asks for a page at a time.
pub data Page { pin: Pin, interval: Interval, depth_count: Size, entries: List<Entry> }

// Writes as many depths as there's room for, from `first_depth` on.
pub fn encode(period: Period, first_depth: Size, room: Size) -> List<u8> {
  require room >= wire.min_allowance - wire.reply_overhead

  claim result.size <= room

  depths = period.record.depths
  var out = List<u8>()
  wire.put_pin(edit out, period.pin)
  wire.put_number(edit out, period.record.interval)
  wire.put_number(edit out, depths.size)
  for at in first_depth..depths.size {
    entry = encode_entry(Entry { depth: depths[at], band: period.band(at, 0, period.pin.length) })
    if out.size + entry.size > room { break }
    out.extend(entry)
  }

  out
}

pub fn decode(body: [u8]) -> Page fails Malformed | cursor.Error {
  var input = cursor.new(body), entries = List<Entry>()
  pin = wire.read_pin(edit input)
  interval = Interval.of(input.varint_size()) else fail Malformed {}
  depth_count = input.varint_size()
  while not input.is_at_end() { entries.push(read_entry(edit input)) }
  Page { pin, interval, depth_count, entries }
}

fn encode_entry(entry: Entry) -> List<u8> {
  var out = List<u8>()
  leb128.put_zigzag(edit out, entry.depth)
  out.push(wire.coverage_code(entry.band))
  if entry.band.bounds() is some(bounds) {
    leb128.put_zigzag(edit out, bounds.low)
    leb128.put_zigzag(edit out, bounds.high)
  }

  out
}

fn read_entry(edit input: cursor.Cursor) -> Entry {
  depth = wire.read_i32(edit input)
  band: Band = match input.u8() {
    0 => :missing
    1 => :partial(read_bounds(edit input))
    2 => :complete(read_bounds(edit input))
    else => fail Malformed {}
  }

  Entry { depth, band }
}

fn read_bounds(edit input: cursor.Cursor) -> Bounds {
  low: Reading = wire.read_i32(edit input)
  high: Reading = wire.read_i32(edit input)
  if low > high { fail Malformed {} }
  Bounds { low, high }
}
