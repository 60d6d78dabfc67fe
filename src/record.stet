// The buoy's record. Time is divided into *slots*, one interval apart, and each slot has room for
// one reading at each depth. A record only ever grows at its end.
import crc
import leb128
import time
import ./band { Band, Reading, true_band }
import ./column { Column }

// These quotas keep the record in memory. A missing reading counts too.
pub const max_depths = 1_000
pub const max_readings = 1 << 24

// Seconds since the start of 1970, up to the end of 9999.
pub type Time = Int where 0 <= it <= last_time
pub const last_time = 253_402_300_799

// The seconds from one slot to the next.
pub type Interval = Int where 1 <= it <= 0x7fff_ffff

// A sensor's depth, as the log names it.
pub type Depth = i32

pub type Slot = Int where 0 <= it < max_readings
pub type Length = Int where 1 <= it <= max_readings

// Names the slots that a session is about. The fingerprint is of the record up to the last of them,
// so a pin is good for as long as that part of the record stays as it was.
pub data Pin { start: Time, length: Length, fingerprint: u32 }

// Whether the last of a pin's slots has a valid time.
pub fn ends_in_time(pin: Pin, interval: Interval) -> Bool {
  pin.start + (pin.length - 1) * interval <= last_time
}

pub type Record {
  pub readonly start: Time,
  pub readonly interval: Interval,
  pub readonly depths: List<Depth>,
  columns: List<Column>,
  fingerprints: List<u32>,  // One for each slot, which covers all the slots up to it.
} where 1 <= depths.size <= max_depths and columns.size == depths.size
  claim every column in @columns { column.size() == @fingerprints.size }
  claim @fingerprints.size >= 1
  claim @fingerprints.size * @depths.size <= max_readings
  claim @start + (@fingerprints.size - 1) * @interval <= last_time

// Why a row can't be added.
pub type RowError = off_interval | out_of_order | record_full

// Why a period can't be pinned.
pub type PeriodError = empty | unfinished(newest: Time)

pub fn Record.new(
  depths: List<Depth>,
  interval: Interval,
  start: Time,
  first_row: [Reading?],
) -> Record {
  require 1 <= depths.size <= max_depths, first_row.size == depths.size

  claim never panics
  claim result.start == start and result.interval == interval and result.depths == depths
  claim result.size() == 1 and result.has_row(0, first_row)

  var columns = depths.map(_ => Column())
  fingerprint = push_row(edit columns, first_row, crc.crc32(0, "{start} {interval} {depths}"))
  Record { start, interval, depths, columns, fingerprints: [fingerprint] }
}

// The number of slots.
pub fn Record.size(self) -> Size { @fingerprints.size }

fn Record.time_of(self, slot: Int) -> Time { Time(@start + slot * @interval) }

// What was logged for a slot, at the depth that has this position among the record's.
pub spec fn Record.reading(self, depth: Int, slot: Int) -> Reading? {
  if @columns.get(depth) is some(column) { column.reading(slot) } else { none }
}

pub spec fn Record.has_row(self, slot: Int, row: [Reading?]) -> Bool {
  every depth, reading in row { @reading(depth, slot) == reading }
}

// Whether this record is the earlier one, with any more slots at its end.
pub spec fn Record.extends(self, earlier: Record) -> Bool {
  @start == earlier.start
    and @interval == earlier.interval
    and @depths == earlier.depths
    and earlier.fingerprints.is_prefix_of(@fingerprints)
    and every depth in 0..@depths.size {
      every slot in 0..earlier.size() { @reading(depth, slot) == earlier.reading(depth, slot) }
    }
}

// The slot that a row with this time would be added to, after the `size` that are filled so far.
pub fn new_slot(at: Time, start: Time, interval: Interval, depth_count: Size, size: Size) -> Int
    fails RowError {
  if (at - start) % interval != 0 { fail :off_interval }
  slot = (at - start) / interval
  if slot < size { fail :out_of_order }
  if (slot + 1) * depth_count > max_readings { fail :record_full }
  slot
}

// Adds the readings for one time. Any slots that were passed over stay empty for good.
pub fn Record.add(edit self, at: Time, row: [Reading?]) fails RowError {
  require row.size == @depths.size

  // A panic here would end the server, since the record is shared.
  claim never panics

  // A row is accepted just if its time is that of a new slot, within the quota.
  claim succeeds
    == ((at - @start) % @interval == 0
      and old @size() <= (at - @start) / @interval < max_readings / @depths.size)

  // It lands in the slot for its time, and the slots that it passed over are empty.
  claim if succeeds {
    @start + (@size() - 1) * @interval == at and @has_row(@size() - 1, row)
  }

  claim every depth in 0..@depths.size {
    every gap in old @size()..@size() - 1 { @reading(depth, gap) is none }
  }

  // What was logged before never changes.
  claim @extends(old self)
  claim if fails { identical(self, old self) }

  slot = new_slot(at, @start, @interval, @depths.size, @size())
  for next in @size()..slot {
    invariant @size() == next and @extends(old self)
    invariant every depth in 0..@depths.size {
      every gap in old @size()..next { @reading(depth, gap) is none }
    }

    @push(List<Reading?>.filled(row.size, none))
  }

  @push(row)
}

fn Record.push(edit self, row: [Reading?]) {
  proved require row.size == @depths.size
  proved require (@size() + 1) * @depths.size <= max_readings
  proved require @start + @size() * @interval <= last_time

  claim @size() == old @size() + 1 and @has_row(old @size(), row) and @extends(old self)

  @fingerprints.push(push_row(edit @columns, row, @fingerprints[@size() - 1]))
}

// Returns the new slot's fingerprint, which goes on from the `earlier` one.
fn push_row(edit columns: [Column], row: [Reading?], earlier: u32) -> u32 {
  proved require row.size == columns.size

  claim every depth, column in columns { is_pushed(column, (old columns)[depth], row[depth]) }

  var encoded = List<u8>()
  for depth, reading in row {
    invariant every done in 0..depth { is_pushed(columns[done], (old columns)[done], row[done]) }

    columns[depth].push(reading)
    leb128.put(edit encoded, if reading is some(value) { leb128.zigzag(value) + 1 } else { 0 })
  }

  crc.crc32(earlier, encoded)
}

spec fn is_pushed(after: Column, before: Column, reading: Reading?) -> Bool {
  after.size() == before.size() + 1
    and after.reading(before.size()) == reading
    and every slot in 0..before.size() { after.reading(slot) == before.reading(slot) }
}

// Pins the slots from one time through another. They all have to be in the record already, or else
// the same period would give a different pin later.
pub fn Record.pin(self, from: Time, through: Time) -> Period fails PeriodError {
  // The period has just the slots between those times, and isn't refused if they've all been
  // logged.
  claim if succeeds {
    identical(result.record, self) and every slot: Size {
      (result.first <= slot < result.first + result.pin.length) == @is_between(slot, from, through)
    }
  }

  claim if fails :empty {
    every slot: Size { not @is_between(slot, from, through) }
  }

  claim if fails :unfinished(newest) {
    newest == @start + (@size() - 1) * @interval and through >= newest + @interval
  }

  first = max((from - @start).ceil_div(@interval), 0)
  last = (through - @start).floor_div(@interval)
  if last < first { fail :empty }
  if last >= @size() { fail :unfinished(@time_of(@size() - 1)) }

  pin = Pin { start: @time_of(first), length: last - first + 1, fingerprint: @fingerprints[last] }
  Period { record: self, pin, first }
}

spec fn Record.is_between(self, slot: Int, from: Time, through: Time) -> Bool {
  from <= @start + slot * @interval <= through
}

// Finds a period again. Returns none unless it's just as it was when it was pinned.
pub fn Record.find(self, pin: Pin) -> Period? {
  claim if result is some(period) { period.pin == pin and identical(period.record, self) }
  claim every first: Slot {
    if @has_pin(pin, first) { result is some(period) and period.first == first }
  }

  through = try Time.of(pin.start + (pin.length - 1) * @interval)
  period = @pin(pin.start, through) catch _ { return none }
  if period.pin == pin { period } else { none }
}

// Whether the pin names slots of this record, from `first` on.
spec fn Record.has_pin(self, pin: Pin, first: Int) -> Bool {
  first >= 0
    and pin.start == @start + first * @interval
    and @fingerprints.get(first + pin.length - 1) == pin.fingerprint
}

// A pinned part of a record. It counts slots from its own start.
pub type Period { pub readonly record: read Record, pub readonly pin: Pin, first: Slot }
  claim @record.has_pin(@pin, @first)

pub spec fn Period.reading(self, depth: Int, slot: Int) -> Reading? {
  @record.reading(depth, @first + slot)
}

// The truth about a period, with a column of `length` slots for each depth.
pub spec data Readings { length: Length, columns: List<List<Reading?>> }
  where columns.size <= max_depths and every column in columns { column.size == length }

pub spec fn Period.readings(self) -> Readings {
  claim result.length == @pin.length and result.columns.size == @record.depths.size
  claim every depth, column in result.columns {
    every slot, reading in column { reading == @reading(depth, slot) }
  }

  columns = @record.columns.map(column => column.readings(@first, @first + @pin.length))
  Readings { length: @pin.length, columns }
}

// Whatever has been logged since, a pin finds the same slots, with the same readings.
pub proof fn pin_lasts(period: Period, later: Record) {
  require later.extends(period.record)

  claim later.find(period.pin) is some(found) and found.readings() == period.readings()
}

// And the times that gave a pin give it again.
pub proof fn period_lasts(period: Period, later: Record, from: Time, through: Time) {
  require later.extends(period.record),
    period.record.pin(from, through) returns pinned and pinned.pin == period.pin

  claim later.pin(from, through) returns again
    and again.pin == period.pin
    and again.readings() == period.readings()
}

pub fn Period.band(self, depth: Size, start: Size, end: Size) -> Band {
  require depth < @record.depths.size, start < end <= @pin.length

  claim every slot in start..end { result.allows(@reading(depth, slot)) }
  claim result == true_band(@readings().columns[depth][start..end])

  @record.columns[depth].band(@first + start, @first + end)
}

// Returns none unless the moment is a whole second, from 1970 on.
pub fn time_at(moment: Moment) -> Time? {
  if moment.round_down(1s) != moment { return none }
  Time.of(moment.seconds())
}

pub fn time_text(at: Time) -> Text { "{time.Timestamp.of(Moment.from_seconds(at))}" }
