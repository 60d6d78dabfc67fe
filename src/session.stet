// A session's file, which has a heading, a check and then the picture.
//
// The server can't tell that a picture is wrong, so a damaged file has to be caught here.
import bytes
import crc
import error
import io
import ./picture { Picture, Saved }

const heading = "buoy session\n"

// Fails if the file exists.
pub fn create(path: Path, picture: Picture) { io.save_new(path, encode(picture)) }

pub fn save(path: Path, picture: Picture) { io.save(path, encode(picture)) }

pub fn load(path: Path) -> Picture {
  file = io.read(path)
  if decode(file) is some(picture) { return picture }

  // The first release saved the picture alone. Such a session may have taken many contacts.
  unchecked =
    decode_picture(file) else fail error.other("that file isn't a session, or it's damaged")
  Log.line("this session was saved without a checksum, so damage to it may not be noticed")
  unchecked
}

fn encode(picture: Picture) -> List<u8> {
  body = bytes.encode(picture.saved())
  concat([heading, crc.crc32(0, body).be_bytes(), body])
}

fn decode(file: [u8]) -> Picture? {
  rest = try file.strip_prefix(heading)
  check = try rest.be32(0)
  body = rest[4..]
  if check != crc.crc32(0, body) { return none }
  decode_picture(body)
}

fn decode_picture(body: [u8]) -> Picture? { Picture.restore(try bytes.try_decode<Saved>(body)) }
