// A file of entries, which can be added to without writing it all again. An addition is whole or
// absent after a crash, and a file that's damaged, cut short or added to by accident is noticed.
//
//     file  = heading  entry...
//     entry = size:number  bytes  padding  check:u32
//
// A check covers the entries so far, and says what follows. It's all that is ever overwritten. The
// padding keeps it within one of the disk's sectors, so a power cut leaves the old one or the new.
import crc
import cursor
import io
import ./seen_file { SeenFile }

const heading = "buoy session 2\n"
const check_size = 4

// What may follow a check. An entry that's being added doesn't count until it's all on the disk.
table Sequel | code: u8 {
  nothing    | 0
  unfinished | 1
  entry      | 2
}

// The CRC-32 of the entries so far, and the offset where their last check ends.
pub type End { sum: u32 = 0, at: Size = heading.size }

fn End.check(self, sequel: Sequel) -> [u8; check_size] { crc.crc32(@sum, [sequel.code]).be_bytes() }

// Returns the bytes that come next, if this is the last entry, and where they end.
fn End.followed_by(self, entry: [u8]) -> (List<u8>, End) {
  var out = List<u8>()
  cursor.put_length_prefixed(edit out, entry)
  out.grow_by(padding_at(@at + out.size), 0)
  end = End { sum: crc.crc32(@sum, out), at: @at + out.size + check_size }
  out.extend(end.check(:nothing))
  (out, end)
}

fn padding_at(offset: Size) -> Size { offset.round_up(check_size) - offset }

// The bytes of a file that has just this entry, and where they end.
fn file_with(entry: [u8]) -> (List<u8>, End) {
  (added, end) = End {}.followed_by(entry)
  (concat([heading, added]), end)
}

pub data Contents { entries: List<[u8]>, end: End }

// Returns none unless the file is an intact journal, which has at least one entry.
pub fn parse(file: [u8]) -> Contents? {
  var input = cursor.new(file), entries = List<[u8]>(), end = End {}
  {
    if input.bytes(heading.size) != heading { return none }
    loop {
      entries.push(input.length_prefixed())
      _ = input.bytes(padding_at(input.position()))
      sum = crc.crc32(end.sum, file[end.at..input.position()])
      check = input.bytes(check_size)
      end = End { sum, at: input.position() }
      match try Sequel.all.first_where(sequel => check == end.check(sequel)) {
        :nothing => return if input.is_at_end() { Contents { entries, end } } else { none }
        :unfinished => return Contents { entries, end }
        :entry => {}
      }
    }
  } catch _ {
    none
  }
}

// Reads a file that may or may not be a journal, and that another command may be adding to.
pub fn read(path: Path) -> SeenFile {
  seen_file.read(path, bytes => bytes.starts_with(heading) and parse(bytes) is none)
}

// An intact journal. `end` is the one that `parse` gives for the file's bytes.
pub data Journal { seen: SeenFile, end: End }

// Saves a journal with just this entry. Fails if the file exists.
pub fn create(path: Path, entry: [u8]) { io.save_new(path, file_with(entry).0) }

// Puts a journal with just this entry in any file's place. Fails if that has changed meanwhile.
pub fn create_over(seen: SeenFile, entry: [u8]) -> Journal {
  (bytes, end) = file_with(entry)
  Journal { seen: seen.replace(bytes), end }
}

// Each step is on the disk before the next begins. Fails if the file has changed meanwhile.
pub fn Journal.add(edit self, entry: [u8]) {
  before = @end
  (added, after) = before.followed_by(entry)
  check_at = before.at - check_size
  path = @seen.path
  file = @seen.lock_unchanged()

  overwrite(path, file, check_at, @seen.bytes[check_at..before.at], before.check(:unfinished))
  file.resize(before.at)  // A crash may have left part of an earlier addition.
  file.write_at(before.at, added)
  file.sync()
  overwrite(path, file, check_at, before.check(:unfinished), before.check(:entry))

  @seen.note_write(check_at, concat([before.check(:entry), added]), file.stat())
  @end = after
}

// If this fails, it puts the old check back. The new one may be partly written, or may read back
// though no later sync could save it.
fn overwrite(path: Path, file: io.File, at: Size, old_check: [u8], new_check: [u8]) {
  {
    file.write_at(at, new_check)
    file.sync()
  } catch e {
    again = io.open_to_write(path, create: false)  // After a failed sync, `file` can't write.
    if again.stat().is_same_file(file.stat()) { again.write_at(at, old_check) }
    fail e
  }
}
