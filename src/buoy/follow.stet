// Keeps the record up to date with the log's file.
import io
import tasks
import ./logbook { Live, Logbook, Schedule }
import ./turns { Turns }

const poll_interval = 1s

pub fn load(path: Path, schedule: Schedule) -> Logbook {
  var book = Logbook(schedule)
  file = io.open(path)
  each_whole_line(file, 0, sync_new_bytes(file, 0), line => {
    book.add_line(line)
    true
  })

  book
}

// Runs until it's canceled. While the log can't be read, callers are served what was read before.
pub fn run(path: Path, schedule: Schedule) {
  var is_failing = false
  while tasks.sleep(poll_interval) is :woke {
    catch_up(path, schedule) catch e {
      if not is_failing { Log.line("can't read the log: {e}") }
      is_failing = true
      continue
    }

    is_failing = false
  }
}

fn catch_up(path: Path, schedule: Schedule) {
  file = io.open(path)
  last = Live.last_line()
  new_bytes = sync_new_bytes(file, last.end())  // This waits, so it comes before the comparison.
  if file.read_exact(last.at, last.bytes.size) == last.bytes {
    each_whole_line(file, last.end(), new_bytes, line => {
      if not Turns.begin_change() { return false }  // The next poll goes on from this line.
      Live.add_line(line)
      true
    })
  } else {
    Live.replace(load(path, schedule))
    Log.line("the log was rewritten, and has been read again")
  }
}

// Puts the bytes from `start` on onto the disk, and returns how many there are. If a power cut took
// a row that had been served, it would end each session that reaches that row.
fn sync_new_bytes(file: io.File, start: Size) -> Size {
  count = file.size() - start
  if count <= 0 { return 0 }

  // Readings on a failing disk are the ones that most need fetching, so they're still served.
  file.sync() catch e {
    Log.line("can't sync the log, so a power cut may end sessions: {e}")
  }

  count
}

// A last line with no newline is left for later, since the logger may be partway through a number.
// `use` returns whether to go on.
fn each_whole_line<E>(
  file: io.File,
  start: Size,
  max_bytes: Size,
  use: fn([u8]) -> Bool fails E | io.Error,
) {
  var reader = file.reader(at: start, max_bytes: max_bytes), at = start
  while reader.read_until('\n') is some(line) {
    at += line.size + 1
    if reader.position() < at or not use(line) { return }
  }
}
