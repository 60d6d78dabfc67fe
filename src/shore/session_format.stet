// The bytes of a session's file, in today's format and in those of earlier releases.
//
// The server can't tell that a picture is wrong, so a damaged file has to be caught here.
import bytes { Bytes }
import crc
import cursor
import ../focus { Focus, Mark }
import ../record { Depth, Interval, Pin, ends_in_time }
import ../stretch { Stretch }
import ../wire
import ./journal
import ./picture { Picture }

// Only journals are written now. The others are still read, since a session from an earlier release
// may have taken many contacts.
pub type Format =
  | journal(end: journal.End, runs: List<Focus>)  // There's a run of replies for each focus.
  | checksummed
  | bare

// Returns none if the file isn't a session, or is damaged.
pub fn decode_any_format(file: [u8]) -> (Picture, Format)? {
  decode_journal_format(file) else decode_checksummed_format(file) else decode_bare_format(file)
}

// The first entry is a picture, and each of the others is a reply that has come since.
fn decode_journal_format(file: [u8]) -> (Picture, Format)? {
  journal.Contents { entries, end } = try journal.parse(file)
  var picture = try picture_from(entries[0])
  replies = entries[1..].map(reply_from) catch _ { return none }
  runs = replies.chunks_by(reply => reply.focus)
  for run in runs {
    splits = concat(run.map(reply => reply.splits))
    picture = picture.refined(run[0].focus, splits) catch _ { return none }
  }

  (picture, :journal(end, runs.map(run => run[0].focus)))
}

// Before there were journals, a file had a heading, a check and the picture.
fn decode_checksummed_format(file: [u8]) -> (Picture, Format)? {
  rest = try file.strip_prefix("buoy session\n")
  check = try rest.be32(0)
  body = rest[4..]
  if check != crc.crc32(0, body) { return none }
  (try picture_from(body), :checksummed)
}

// The first release saved just the picture.
fn decode_bare_format(file: [u8]) -> (Picture, Format)? { (try picture_from(file), :bare) }

// ## Pictures

// A picture as every format has it. It may have been written by anything.
pub data SavedPicture {
  pin: Pin,
  interval: Interval,
  depths: List<Depth>,
  stretches: List<Stretch>,
  marks: List<Mark> = [],
}
  where depths.size <= record.max_depths
    and ends_in_time(pin, interval)
    and stretches.all(each => each.span.depth < depths.size and each.span.end() <= pin.length)

pub SavedPicture is Bytes { is_saved = true }

pub fn SavedPicture.new(picture: Picture) -> SavedPicture {
  Picture { pin, interval, depths, stretches, marks } = picture
  SavedPicture { pin, interval, depths, stretches, marks }
}

// Returns none if the stretches leave a slot out, or have one twice.
pub fn SavedPicture.restore(take self) -> Picture? {
  claim if result is some(picture) { SavedPicture(picture) == old self }

  SavedPicture { pin, interval, depths, stretches, marks } = take self
  Picture.from_parts(pin, interval, depths, stretches, marks)
}

pub fn picture_bytes(picture: Picture) -> List<u8> { bytes.encode(SavedPicture(picture)) }

fn picture_from(body: [u8]) -> Picture? { (try bytes.try_decode<SavedPicture>(body)).restore() }

// ## Replies

// Both parts are written as PROTOCOL.md gives them.
data SavedReply { focus: Focus, splits: [u8] }

pub fn reply_bytes(focus: Focus, splits: [u8]) -> List<u8> {
  var out = List<u8>()
  wire.put_focus(edit out, focus)
  out + splits
}

fn reply_from(entry: [u8]) -> SavedReply {
  var input = cursor.new(entry)
  focus = wire.read_focus(edit input)
  SavedReply { focus, splits: input.rest }
}
