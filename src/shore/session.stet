// Loads and saves a session, whose file is a journal of a picture and the replies since.
import error
import io
import ../focus { Focus }
import ./choice { Choice }
import ./journal { Journal }
import ./picture { Picture, Refinement }
import ./seen_file { SeenFile }
import ./session_format { decode_any_format, picture_bytes, reply_bytes }

// Reading a file takes a pass over the picture for each run of replies that have one focus. After
// this many, the picture is saved afresh.
const max_runs = 8

pub type SessionFile =
  | current(journal: Journal, runs: List<Focus>)  // It has the focus of each run.
  | older(SeenFile)                               // Its next save replaces it with a journal.

// Fails if the file exists.
pub fn create(path: Path, picture: Picture) { journal.create(path, picture_bytes(picture)) }

pub fn load_picture(path: Path) -> Picture { load(path).0 }

// Takes a session up where it was left, to refine it with the chosen focus.
pub fn resume(path: Path, choice: Choice) -> (Refinement, SessionFile) {
  (picture, file) = load(path)
  focus = choice.focus_in(picture)

  // An earlier command may have stopped before its last save was all on the disk.
  io.sync(path)
  io.sync_parent(path)

  (Refinement(picture, focus), file)
}

fn load(path: Path) -> (Picture, SessionFile) {
  seen = journal.read(path)
  (picture, format) = decode_any_format(seen.bytes)
    else fail error.other("that file isn't a session, or it's damaged")
  match format {
    :journal(end, runs) => (picture, :current(Journal { seen, end }, runs))
    :checksummed => (picture, :older(seen))
    :bare => {
      Log.line("this session was saved without a checksum, so damage to it may not be noticed")
      (picture, :older(seen))
    }
  }
}

// Saves the reply that `refinement` has just taken in. Fails if the file has changed meanwhile,
// since it may now have narrower bounds than that picture.
pub fn SessionFile.save_reply(edit self, refinement: Refinement, splits: [u8]) {
  focus = refinement.focus
  if edit self is :current(file, runs) and (runs.last() == focus or runs.size < max_runs) {
    file.add(reply_bytes(focus, splits))
    if runs.last() != focus { runs.push(focus) }
  } else {
    self = :current(journal.create_over(@seen(), picture_bytes(refinement.picture())), [])
  }
}

fn SessionFile.seen(self) -> read SeenFile {
  match self {
    :current(file, _) => file.seen
    :older(seen) => seen
  }
}
