import addr
import system
import ../record { Record, Time }
import ./turns { Holders, Sender, Turn, Turns }

const each_second = Schedule { interval: 1 }

with Live = Logbook(each_second), Turns = Holders()
with Fs, Disk, FileInfo, FileControl = system.FakeDisk.new()

// What a request holds while it's worked on.
type Busy { turn: Turn?, record: Frozen<Record>? }

fn start_request(caller: Int) -> Busy {
  address = addr.parse("10.0.0.{caller}") else panic("that's an address")
  sender = Sender { address, has_token: caller % 2 == 0 }
  Busy { turn: Turns.take_turn(sender, request: 0), record: Live.snapshot() }
}

fn served_rows() -> Size { Live.snapshot()?.value.size() else 0 }

// Records of different sizes are separate copies.
fn copies_in_memory(requests: [Busy]) -> Size {
  var sizes = Set<Size>()
  _ = sizes.add(served_rows())
  for request in requests { _ = sizes.add(request.record?.value.size() else 0) }
  sizes.size
}

// Writes a log with this many rows, and has the server look at it.
fn grow_to(row_count: Size) {
  rows = List.filled_by(row_count, slot => "{record.time_text(slot)},1\n")
  io.save("log.csv", "time,0\n{rows.join("")}")
  catch_up("log.csv", each_second)
}

test "slow requests don't each keep a copy of the record" {
  var requests = List<Busy>()
  for row_count in 1..=10 {
    grow_to(row_count)
    requests.push(start_request(row_count))
  }

  expect copies_in_memory(requests) <= 2

  requests.clear()
  grow_to(10)
  expect served_rows() == 10
}

type Event = row | poll | start | finish(Size)
type Events = List<Event> where it.size <= 40

test "however requests and rows overlap, there are at most two copies, and no row is lost" (
  events: Events,
) {
  var requests = List<Busy>(), row_count = 1
  grow_to(row_count)
  for at, event in events {
    match event {
      :row => row_count += 1
      :poll => {}
      :start => requests.push(start_request(at))
      :finish(which) => if not requests.is_empty() { _ = requests.remove(which % requests.size) }
    }

    if event is (:row | :poll) {
      // Rows only wait while an earlier copy is in use.
      may_wait = copies_in_memory(requests) > 1
      grow_to(row_count)
      expect served_rows() == row_count or may_wait
    }

    expect copies_in_memory(requests) <= 2
  }
}

// Any line that a logger might write, with few enough values that they often clash.
type Written = header(Cells) | row(Second, Cells) | torn(Second)
type Cells = List<Cell> where it.size <= 3
type Cell = Int where 0 <= it <= 4
type Second = Int where 0 <= it <= 200
type Writes = List<Written> where it.size <= 30
type PieceSize = Int where 1 <= it <= 60
type Spacing = Int where 1 <= it <= 2

fn cells_text(cells: Cells) -> Text {
  cells.map(cell => ",{["0", "1", "2", "", "NAN"][cell]}").join("")
}

fn Written.text(self) -> Text {
  match self {
    :header(cells) => "time{cells_text(cells)}\n"
    :row(at, cells) => "{record.time_text(at)}{cells_text(cells)}\n"
    :torn(at) => "{record.time_text(at)},1"
  }
}

// A pin of the whole record, whose fingerprint covers its start, its depths and every reading.
fn whole_pin(snapshot: Frozen<Record>?) -> record.Pin? {
  known = (try snapshot).value
  known.pin(0, known.start + (known.size() - 1) * known.interval).pin
}

test "any log gives the same record, whether it's read piece by piece or after a restart" (
  writes: Writes,
  piece_size: PieceSize,
  interval: Spacing,
  start: Second?,
) {
  schedule = Schedule { interval, start: start.map(at => Time(at)) }
  Live.replace(Logbook(schedule))
  log = "time,0,1\n{writes.map(written => written.text()).join("")}"
  for end in 0..log.size + piece_size by piece_size {
    io.save("log.csv", log.first_bytes(end))
    catch_up("log.csv", schedule)
    expect whole_pin(Live.snapshot()) == whole_pin(load("log.csv", schedule).snapshot())
  }
}
