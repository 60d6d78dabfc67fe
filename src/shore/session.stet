// Loads and saves a session, whose file is a journal of a picture and the replies since.
import error
import io
import ../focus { Focus }
import ./journal { Journal }
import ./picture { Picture, Refinement }
import ./session_format { decode_any_format, picture_bytes, reply_bytes }

// Reading a file takes a pass over the picture for each run of replies that have one focus. After
// this many, the picture is saved afresh.
const max_runs = 8

// `runs` has the focus of each run in the file. It's none if the file is from an earlier release.
pub type Session { file: Journal, runs: List<Focus>? }

// Fails if the file exists.
pub fn create(path: Path, picture: Picture) {
  io.save_new(path, journal.file_with(picture_bytes(picture)))
}

// Saves the reply that `refinement` has just taken in. Fails if the file has changed meanwhile,
// since it may now have narrower bounds than that picture.
pub fn Session.save(edit self, refinement: Refinement, splits: [u8]) {
  focus = refinement.focus
  if edit @runs is some(runs) and (runs.last() == focus or runs.size < max_runs) {
    @file.add(reply_bytes(focus, splits))
    if runs.last() != focus { runs.push(focus) }
  } else {
    @file.replace(picture_bytes(refinement.picture()))
    @runs = []
  }
}

pub fn load(path: Path) -> (Picture, Session) {
  file = journal.read(path)
  (picture, format) = decode_any_format(file.bytes)
    else fail error.other("that file isn't a session, or it's damaged")
  if format is :bare {
    Log.line("this session was saved without a checksum, so damage to it may not be noticed")
  }

  (picture, Session { file, runs: if format is :journal(runs) { runs } else { none } })
}
