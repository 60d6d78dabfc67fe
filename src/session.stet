// A session's file, which has a heading, a check and then the picture.
//
// The server can't tell that a picture is wrong, so a damaged file has to be caught here.
import bytes
import crc
import error
import io
import ./picture { Picture, Saved }

const heading = "buoy session\n"

// A picture, and the bytes that this command last saw in its file.
pub type Session { pub readonly picture: Picture, file: List<u8> }

// Fails if the file exists.
pub fn create(path: Path, picture: Picture) { io.save_new(path, encode(picture)) }

// Fails if the file has changed meanwhile, since it may now have narrower bounds than this picture.
pub fn Session.save(edit self, path: Path, take picture: Picture) {
  file = encode(picture)
  io.update(path, current => {
    if current != @file {
      fail error.other("another command has changed this session's file")
    }

    file
  })

  self = Session { picture, file }
}

pub fn load(path: Path) -> Session {
  file = io.read(path)
  if decode(file) is some(picture) { return Session { picture, file } }

  // The first release saved the picture alone. Such a session may have taken many contacts.
  unchecked =
    decode_picture(file) else fail error.other("that file isn't a session, or it's damaged")
  Log.line("this session was saved without a checksum, so damage to it may not be noticed")
  Session { picture: unchecked, file }
}

fn encode(picture: Picture) -> List<u8> {
  body = bytes.encode(picture.saved())
  concat([heading, crc.crc32(0, body).be_bytes(), body])
}

fn decode(file: [u8]) -> Picture? {
  rest = try file.strip_prefix(heading)
  check = try rest.be32(0)
  body = rest[4..]
  if check != crc.crc32(0, body) { return none }
  decode_picture(body)
}

fn decode_picture(body: [u8]) -> Picture? { Picture.restore(try bytes.try_decode<Saved>(body)) }
