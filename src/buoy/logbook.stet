// Makes a record from the lines of the CSV file that the buoy's logger appends to. README.md
// describes its format.
import time
import ../band { Reading }
import ../record { Depth, Interval, Record, Time }

// A row that passes over more slots than this may be misdated, and would hide all of their rows.
const max_trusted_gap = 48

const byte_order_mark = "\u{feff}"
const blanks = ascii_set(" \t")

type LineError = bad_time | wrong_cell_count

pub type BadHeader {}

pub BadHeader is Shown {
  fn text(self) -> LogLine {
    "the first line has to be `time` and then 1 to {record.max_depths} different depths"
  }
}

// A power cut may have left part of an earlier line before a header, with no newline between them.
data Header { named: List<Depth>, is_whole_line: Bool }

// How to read the rows that follow a header.
type Layout {
  depths: List<Depth>,     // the record's, which are the first header's
  named: List<Depth>,      // this header's
  positions: List<Size?>,  // where each of the record's is among this header's
}
  claim @positions.size == @depths.size
  claim every at, depth in @depths { @positions[at] == @named.find(depth) }

fn Layout.new(depths: List<Depth>, named: List<Depth>) -> Layout {
  Layout { depths, named, positions: depths.map(depth => named.find(depth)) }
}

// The readings are in the order of the record's depths, whichever header the row was under.
data Row { time: Time, readings: List<Reading?>, has_bad_cell: Bool = false }

// A row after a long gap, which waits for the next row to show whether its date is right.
data Doubted { row: Row, line_number: Size }

// A line of the file, with its newline, and its offset.
pub data Line { at: Size = 0, bytes: List<u8> = [] }

pub fn Line.end(self) -> Size { @at + @bytes.size }

// When the record's slots are. With no `start`, the first is at the first row's time.
pub data Schedule { interval: Interval, start: Time? = none }

// What has been read of the log.
pub type Logbook {
  schedule: Schedule,
  layout: Layout? = none,
  record: Frozen<Record>? = none,
  doubted: Doubted? = none,
  lines_read: Size = 0,
  latest: Line = Line {},
}

// A request takes a snapshot of the record, so it never sees rows arrive partway through.
pub shared port Live = Logbook { snapshot, last_line, add_line, replace }

pub fn Logbook.new(schedule: Schedule) -> Logbook { Logbook { schedule } }

// This is none until a row has been kept.
pub fn Logbook.snapshot(self) -> Frozen<Record>? { @record }

pub fn Logbook.last_line(self) -> Line { @latest }

pub fn Logbook.replace(edit self, take other: Logbook) { self = other }

// A row that can't be used is logged and left out, so callers see a gap there. Nobody is on the
// buoy to mend it, and it mustn't put the rest of the record out of reach.
pub fn Logbook.add_line(edit self, line: [u8]) fails BadHeader {
  // Whatever the line is, the readings from earlier lines stay as they were.
  claim if old @record is some(before) {
    @record is some(after) and after.value.extends(before.value)
  }

  cells = cells_of(line)
  header = parse_header(cells)
  if @layout is none and header?.is_whole_line != true { fail BadHeader {} }
  @lines_read += 1
  @latest = Line { at: @latest.end(), bytes: concat([line, "\n"]) }
  if header is some(found) { return @add_header(found) }

  @add_row(cells) catch e {
    reason = match e {
      LineError(error) => error.name
      record.RowError(error) => error.name
    }

    log_left_out(@lines_read, reason)
  }
}

fn Logbook.add_header(edit self, header: Header) {
  Header { named, is_whole_line } = header
  if not is_whole_line {
    Log.line("left out what comes before the header in line {@lines_read} of the log")
  }

  depths = @layout?.depths else named
  if named.any(depth => not depths.has(depth)) {
    Log.line("left out the depths in line {@lines_read} of the log that the first header lacks")
  }

  @layout = Layout(depths, named)
}

fn Logbook.add_row(edit self, cells: [[u8]]) {
  layout = @layout else panic("the header comes first")
  row = parse_row(cells, layout)
  if row.has_bad_cell {
    Log.line("a bad cell in line {@lines_read} of the log counts as missing")
  }

  start = @record?.value.start else @schedule.start else row.time
  slot = record.new_slot(row.time, start, @schedule.interval, layout.depths.size, @size())
  if @doubted is some(doubted) {
    if row.time == doubted.row.time { fail record.RowError.out_of_order }
    if row.time < doubted.row.time {
      log_left_out(doubted.line_number, "dated_ahead")
    } else {
      @keep(doubted.row)
    }

    @doubted = none
  }

  if slot - @size() > max_trusted_gap {
    @doubted = Doubted { row, line_number: @lines_read }
  } else {
    @keep(row)
  }
}

// The number of slots that are served.
fn Logbook.size(self) -> Size { @record?.value.size() else 0 }

fn Logbook.keep(edit self, row: Row) {
  if edit @record is some(grown) {
    return grown.edit_value(record => record.add(row.time, row.readings))
  }

  depths = @layout?.depths else panic("the header comes first")
  @record = Frozen.of(first_record(@schedule, depths, row))
}

// Any slots before the first row are empty.
fn first_record(schedule: Schedule, depths: List<Depth>, row: Row) -> Record {
  require 1 <= depths.size <= record.max_depths, row.readings.size == depths.size

  claim never panics
  claim if succeeds {
    result.start == (schedule.start else row.time)
      and result.start + (result.size() - 1) * schedule.interval == row.time
      and result.has_row(result.size() - 1, row.readings)
      and every depth in 0..depths.size {
        every gap in 0..result.size() - 1 { result.reading(depth, gap) is none }
      }
  }

  start = schedule.start else row.time
  if row.time == start {
    return Record(depths, schedule.interval, start, row.readings)
  }

  var first = Record(depths, schedule.interval, start, List<Reading?>.filled(depths.size, none))
  first.add(row.time, row.readings)
  first
}

fn log_left_out(line_number: Size, reason: Str) {
  Log.line("left out line {line_number} of the log: {reason}")
}

fn cells_of(line: [u8]) -> List<[u8]> {
  text = line.strip_prefix(byte_order_mark) else line
  text.trim_end().split(',').map(cell => cell.trim_chars(blanks))
}

// The header that a line ends with. The end of a word such as `uptime` doesn't begin one.
fn parse_header(cells: [[u8]]) -> Header? {
  at = try cells.find_last_where(cell => cell.ends_with("time"))
  before = try cells[at].strip_suffix("time")
  if before.last() is some('a'..='z') { return none }
  Header { named: try parse_depths(cells[at + 1..]), is_whole_line: at == 0 and before.is_empty() }
}

fn parse_depths(cells: [[u8]]) -> List<Depth>? {
  if not (1 <= cells.size <= record.max_depths) { return none }
  var depths = List<Depth>()
  for cell in cells {
    depth = try Depth.of(try cell.to_int())
    if depths.has(depth) { return none }
    depths.push(depth)
  }

  depths
}

fn parse_row(cells: [[u8]], layout: Layout) -> Row fails LineError {
  // Only its time or its number of cells can cost a row its readings.
  claim never panics
  claim succeeds
    == (cells.size == layout.named.size + 1
      and time.parse(cells[0]) is some(moment)
      and record.time_at(moment) is not none)

  // Each depth has what's in the cell that the header names for it, whatever the others hold.
  claim if succeeds {
    result.readings.size == layout.depths.size and every at, depth in layout.depths {
      if layout.named.find(depth) is some(column) {
        result.readings[at] == parse_reading(cells[1 + column])
      } else {
        result.readings[at] is none
      }
    }
  }

  if cells.size != layout.named.size + 1 { fail :wrong_cell_count }
  moment = time.parse(cells[0]) else fail :bad_time
  written = cells[1..].map(parse_reading)
  Row {
    time: record.time_at(moment) else fail :bad_time,
    readings: layout.positions.map(position => written[try position]),
    has_bad_cell: written.count(reading => reading is none) > cells.count(cell => cell.is_empty()),
  }
}

// A cell that's empty, or that isn't a 32-bit integer, is a missing reading.
fn parse_reading(cell: [u8]) -> Reading? { Reading.of(try cell.to_int()) }
