// A session's file, which is a journal of a picture and then the replies that have come since.
// Each reply has its focus and its splits, as PROTOCOL.md gives them.
//
// The server can't tell that a picture is wrong, so a damaged file has to be caught here.
import bytes
import crc
import cursor
import error
import io
import ../focus { Focus }
import ../wire
import ./journal { Journal }
import ./picture { Picture, Refinement, Saved }

// Reading a file takes a pass over the picture for each run of replies that have one focus. After
// this many, the picture is saved afresh.
const max_runs = 8

// `runs` has the focus of each run in the file. It's none if the file is from an earlier release.
pub type Session { file: Journal, runs: List<Focus>? }

data SavedReply { focus: Focus, splits: [u8] }

// Fails if the file exists.
pub fn create(path: Path, picture: Picture) {
  io.save_new(path, journal.file_with(encode(picture)))
}

// Saves the reply that `refinement` has just taken in. Fails if the file has changed meanwhile,
// since it may now have narrower bounds than that picture.
pub fn Session.save(edit self, refinement: Refinement, splits: [u8]) {
  focus = refinement.focus
  if edit @runs is some(runs) and (runs.last() == focus or runs.size < max_runs) {
    @file.add(SavedReply { focus, splits }.encode())
    if runs.last() != focus { runs.push(focus) }
  } else {
    @file.replace(encode(refinement.picture()))
    @runs = []
  }
}

pub fn load(path: Path) -> (Picture, Session) {
  file = journal.read(path)
  if decode(file.bytes) is some((picture, runs)) { return (picture, Session { file, runs }) }

  // A session from an earlier release may have taken many contacts.
  if decode_checked(file.bytes) is some(picture) { return (picture, Session { file, runs: none }) }
  unchecked =
    decode_picture(file.bytes) else fail error.other("that file isn't a session, or it's damaged")
  Log.line("this session was saved without a checksum, so damage to it may not be noticed")
  (unchecked, Session { file, runs: none })
}

fn encode(picture: Picture) -> List<u8> { bytes.encode(picture.saved()) }

fn SavedReply.encode(self) -> List<u8> {
  var out = List<u8>()
  wire.put_focus(edit out, @focus)
  out + @splits
}

fn decode_reply(entry: [u8]) -> SavedReply {
  var input = cursor.new(entry)
  focus = wire.read_focus(edit input)
  SavedReply { focus, splits: input.rest }
}

// Returns the picture after the last reply, and the focus of each run.
fn decode(file: [u8]) -> (Picture, List<Focus>)? {
  entries = try journal.entries_of(file)
  var picture = try decode_picture(entries[0])
  replies = entries[1..].map(decode_reply) catch _ { return none }
  runs = replies.chunks_by(reply => reply.focus)
  for run in runs {
    splits = concat(run.map(reply => reply.splits))
    picture = picture.refined(run[0].focus, splits) catch _ { return none }
  }

  (picture, runs.map(run => run[0].focus))
}

// Before there were journals, a file had a heading, a check and the picture.
fn decode_checked(file: [u8]) -> Picture? {
  rest = try file.strip_prefix("buoy session\n")
  check = try rest.be32(0)
  body = rest[4..]
  if check != crc.crc32(0, body) { return none }
  decode_picture(body)
}

// The first release saved just this.
fn decode_picture(body: [u8]) -> Picture? { Picture.restore(try bytes.try_decode<Saved>(body)) }
