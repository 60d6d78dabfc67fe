// Logs, times and generated values that several scenes use.
import time
import server/scenarios
import ../band { Reading }
import ../focus { Tolerance }
import ../model
import ../record

// ## Times

// The time that's this long after the start of June 2026, which is where hourly logs begin.
pub fn hour(hours: Int, seconds: Int = 0) -> Text {
  "{time.Timestamp.of(Moment.from_seconds(1_780_272_000 + hours * 3_600 + seconds))}"
}

// In a log or a command, a time such as 01:00 stands for that time on the first of June 2026.
pub fn spelled_out(word: Str) -> Text {
  if word.find(':') == 2 { "2026-06-01T{word[..5]}:00Z{word[5..]}" } else { word }
}

// Writes out lines that are given with slashes between them.
pub fn csv(lines: Str) -> Text {
  lines.split_text(" / ").map(line => "{line.split(',').map(spelled_out).join(",")}\n").join("")
}

// ## Logs with a slot each minute

// Slots at 0, 60, 120 and 180 seconds.
pub const four_rows = """
  time,0,250
  1970-01-01T00:00:00Z,-10,7
  1970-01-01T00:01:00Z,-14,7
  1970-01-01T00:02:00Z,3,
  1970-01-01T00:03:00Z,5,7

  """

// A row for each minute, with a gap now and then.
pub fn log_of(depth_count: Int, row_count: Int) -> Text {
  var log = "time,{List.filled_by(depth_count, depth => "{depth * 50}").join(",")}\n"
  for row in 0..row_count {
    cells = List.filled_by(depth_count, depth => {
      if (row + depth) % 17 == 3 { "" } else { "{(row * row + depth * 31) % 401 - 200}" }
    })

    log.add("{record.time_text(row * 60)},{cells.join(",")}\n")
  }

  log
}

// ## Logs with a slot each hour

pub const storm = "time,0,100 / 00:00,-10,5 / 01:00,-7,5 / 02:00,-9, / 03:00,-8,5 / 04:00,40,6"
  + " / 05:00,90,6 / 06:00,20,7 / 07:00,-3,6"

pub const example_log: Str = embed "../../example/log.csv"

pub const two_rows = "time,0,100 / 00:00,1,5 / 01:00,2,8"

// It has one more depth than a session has places for focuses, and each needs one split.
pub fn sixty_four_depths() -> Text {
  depths = List.filled_by(64, depth => "{depth}").join(",")
  csv("time,{depths} / 00:00{",1".repeat(64)} / 01:00{",2".repeat(64)}")
}

// The readings at depths -5 and 20.
pub type Row = [Reading?; 2]

pub fn cell_text(cell: Reading?) -> Text {
  if cell is some(value) { "{value}" } else { "" }
}

pub fn cells(row: Row) -> Text { row.map(cell_text).join(",") }

// `shown` has to cover the slots from `first` on, in order, with the true band of each stretch.
pub fn expect_true_bounds(shown: Str, rows: [Row], first: Int) {
  lines = shown.lines()
  var at = 1
  for depth, name in ["-5", "20"] {
    var start = first
    while start < rows.size {
      through = lines[at].split(',').get(2) else panic("the line is cut short")
      end = start
        + 1
        + (List.filled_by(rows.size - start, i => hour(start + i)).find(through)
          else panic("that's no slot's time"))
      band = match model.band_of(rows[start..end].map(row => row[depth])) {
        :missing => ",,none"
        :partial(bounds) => "{bounds.low},{bounds.high},some"
        :complete(bounds) => "{bounds.low},{bounds.high},all"
      }

      expect lines[at] == "{name},{hour(start)},{through},{band}"
      (at, start) = (at + 1, end)
    }
  }

  expect at == lines.size
}

// ## Generated contacts

pub type Few = Int where 0 <= it <= 3

pub type Mishap = nothing | restart | power_cut

pub fn Mishap.happen(self) {
  match self {
    :nothing => return
    :restart => scenarios.kill()
    :power_cut => scenarios.power_loss()
  }

  scenarios.start([])
}

// One contact with the buoy. Its window is counted in half hours, so it may fall between slots.
pub data Contact {
  column: Side?,
  from: HalfHours?,
  through: HalfHours?,
  tolerance: Tolerance?,
  is_cut_short: Bool,
  before: Mishap,
}

type Side = Int where 0 <= it <= 1
type HalfHours = Int where -3 <= it <= 70
pub type Contacts = List<Contact> where it.size <= 4

pub fn Contact.options(self) -> Text {
  var options = ""
  if @column is some(column) { options.add(" --depth {[-5, 20][column]}") }
  if @from is some(from) { options.add(" --from {hour(0, from * 1_800)}") }
  if @through is some(through) { options.add(" --through {hour(0, through * 1_800)}") }
  if @tolerance is some(tolerance) { options.add(" --tolerance {tolerance}") }
  options
}
