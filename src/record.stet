// The buoy's record. Time is divided into *slots*, one interval apart, and each slot has room for
// one reading at each depth. A record only ever grows at its end.
import crc
import leb128
import time
import ./band { Band, Reading }
import ./column { Column }

// These quotas keep the record in memory. A missing reading counts too.
pub const max_depths = 1_000
pub const max_readings = 1 << 24

// Seconds since the start of 1970, up to the end of 9999.
pub type Time = Int where 0 <= it <= last_time
pub const last_time = 253_402_300_799

// The seconds from one slot to the next.
pub type Interval = Int where 1 <= it <= 0x7fff_ffff

// A sensor's depth, as the log names it.
pub type Depth = i32

pub type Slot = Int where 0 <= it < max_readings
pub type Length = Int where 1 <= it <= max_readings

// Names the slots that a session is about. The fingerprint is of the record up to the last of them,
// so a pin is good for as long as that part of the record stays as it was.
pub data Pin { start: Time, length: Length, fingerprint: u32 }

pub type Record {
  pub readonly start: Time,
  pub readonly interval: Interval,
  pub readonly depths: List<Depth>,
  columns: List<Column>,
  fingerprints: List<u32> = [],  // One for each slot, which covers all the slots up to it.
} where 1 <= depths.size <= max_depths and columns.size == depths.size

// Why a row can't be added.
pub type RowError = off_interval | out_of_order | record_full

// Why a period can't be pinned.
pub type PeriodError = empty | unfinished(newest: Time)

pub fn Record.new(
  depths: List<Depth>,
  interval: Interval,
  start: Time,
  first_row: [Reading?],
) -> Record {
  require 1 <= depths.size <= max_depths, first_row.size == depths.size

  var record = Record { start, interval, depths, columns: depths.map(_ => Column()) }
  record.push(first_row)
  record
}

// The number of slots.
pub fn Record.size(self) -> Size { @fingerprints.size }

fn Record.time_of(self, slot: Int) -> Time { Time(@start + slot * @interval) }

// Adds the readings for one time. Any slots that were passed over stay empty for good.
pub fn Record.add(edit self, at: Time, row: [Reading?]) fails RowError {
  require row.size == @depths.size

  if (at - @start) % @interval != 0 { fail :off_interval }
  slot = (at - @start) / @interval
  if slot < @size() { fail :out_of_order }
  if (slot + 1) * @depths.size > max_readings { fail :record_full }

  for _ in @size()..slot { @push(List<Reading?>.filled(row.size, none)) }
  @push(row)
}

fn Record.push(edit self, row: [Reading?]) {
  var encoded = List<u8>()
  for depth, reading in row {
    @columns[depth].push(reading)
    leb128.put(edit encoded, if reading is some(value) { leb128.zigzag(value) + 1 } else { 0 })
  }

  @fingerprints.push(crc.crc32(@fingerprints.last() else @layout_fingerprint(), encoded))
}

fn Record.layout_fingerprint(self) -> u32 { crc.crc32(0, "{@start} {@interval} {@depths}") }

// Pins the slots from one time through another. They all have to be in the record already, or else
// the same period would give a different pin later.
pub fn Record.pin(self, from: Time, through: Time) -> Period fails PeriodError {
  first = max((from - @start).ceil_div(@interval), 0)
  last = (through - @start).floor_div(@interval)
  if last < first { fail :empty }
  if last >= @size() { fail :unfinished(@time_of(@size() - 1)) }

  pin = Pin { start: @time_of(first), length: last - first + 1, fingerprint: @fingerprints[last] }
  Period { record: self, pin, first }
}

// Finds a period again. Returns none unless it's just as it was when it was pinned.
pub fn Record.find(self, pin: Pin) -> Period? {
  through = try Time.of(pin.start + (pin.length - 1) * @interval)
  period = @pin(pin.start, through) catch _ { return none }
  if period.pin == pin { period } else { none }
}

// A pinned part of a record. It counts slots from its own start.
pub type Period { pub readonly record: read Record, pub readonly pin: Pin, first: Slot }

// What was logged for a slot, at the depth that has this position among the record's.
pub spec fn Period.reading(self, depth: Int, slot: Int) -> Reading? {
  if @record.columns.get(depth) is some(column) { column.reading(@first + slot) } else { none }
}

pub fn Period.band(self, depth: Size, start: Size, end: Size) -> Band {
  require start < end <= @pin.length

  claim every slot in start..end { result.allows(@reading(depth, slot)) }

  @record.columns[depth].band(@first + start, @first + end)
}

// Returns none unless the moment is a whole second, from 1970 on.
pub fn time_at(moment: Moment) -> Time? {
  if moment.round_down(1s) != moment { return none }
  Time.of(moment.seconds())
}

pub fn time_text(at: Time) -> Text { "{time.Timestamp.of(Moment.from_seconds(at))}" }
