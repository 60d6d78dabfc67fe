// A file of entries, which can be added to without writing it all again. An addition is whole or
// absent after a crash, and a file that's damaged, cut short or added to by accident is noticed.
//
//     file  = heading  entry...
//     entry = size:number  bytes  padding  check:u32
//
// A check covers the entries so far, and says what follows. It's all that is ever overwritten. The
// padding keeps it within one of the disk's sectors, so a power cut leaves the old one or the new.
import crc
import cursor
import error
import io

const heading = "buoy session 2\n"
const check_size = 4

// What may follow a check. An entry that's being added doesn't count until it's all on the disk.
table Sequel | code: u8 {
  nothing    | 0
  unfinished | 1
  entry      | 2
}

// The CRC-32 of the entries so far, and the offset where their last check ends.
data End { sum: u32 = 0, at: Size = heading.size }

fn End.check(self, sequel: Sequel) -> [u8; check_size] { crc.crc32(@sum, [sequel.code]).be_bytes() }

// Returns the bytes that come next, if this is the last entry, and where they end.
fn End.followed_by(self, entry: [u8]) -> (List<u8>, End) {
  var out = List<u8>()
  cursor.put_length_prefixed(edit out, entry)
  out.grow_by(padding_at(@at + out.size), 0)
  end = End { sum: crc.crc32(@sum, out), at: @at + out.size + check_size }
  out.extend(end.check(:nothing))
  (out, end)
}

fn padding_at(offset: Size) -> Size { offset.round_up(check_size) - offset }

// The bytes of a file that has just this entry.
pub fn file_with(entry: [u8]) -> List<u8> { concat([heading, End {}.followed_by(entry).0]) }

// Returns none unless the file is an intact journal, which has at least one entry.
pub fn entries_of(file: [u8]) -> List<[u8]>? { (try parse(file)).0 }

fn parse(file: [u8]) -> (List<[u8]>, End)? {
  var input = cursor.new(file), entries = List<[u8]>(), end = End {}
  {
    if input.bytes(heading.size) != heading { return none }
    loop {
      entries.push(input.length_prefixed())
      _ = input.bytes(padding_at(input.position()))
      sum = crc.crc32(end.sum, file[end.at..input.position()])
      check = input.bytes(check_size)
      end = End { sum, at: input.position() }
      match try Sequel.all.first_where(sequel => check == end.check(sequel)) {
        :nothing => return if input.is_at_end() { (entries, end) } else { none }
        :unfinished => return (entries, end)
        :entry => {}
      }
    }
  } catch _ {
    none
  }
}

// A file as this command last saw it.
pub type Journal {
  path: Path,
  pub readonly bytes: List<u8>,
  end: End?,              // This is none if the file isn't an intact journal.
  stat: io.Stat? = none,  // This is none until this command has added to it.
}

fn Journal.new(path: Path, take bytes: List<u8>) -> Journal {
  end = parse(bytes).map(parsed => parsed.1)
  Journal { path, bytes, end }
}

// A read that overlaps an addition may look damaged, and is then tried again between two. The first
// try takes no lock, so that a command that's been suspended can't hold it up.
pub fn read(path: Path) -> Journal {
  bytes = io.read(path) catch io.Error { reason: :changed, .. } { return read_locked(path) }
  seen = Journal(path, bytes)
  is_suspect = seen.end is none and seen.bytes.starts_with(heading)
  if is_suspect and io.stat(path)?.kind == :file { read_locked(path) } else { seen }
}

fn read_locked(path: Path) -> Journal {
  file = io.open(path)
  file.lock(shared: true)
  Journal(path, file.read_all())
}

// Each step is on the disk before the next begins. Fails if the file has changed meanwhile.
pub fn Journal.add(edit self, entry: [u8]) {
  before = @end else panic("only a journal can be added to")
  (added, after) = before.followed_by(entry)
  check_at = before.at - check_size
  file = @lock_unchanged()

  overwrite(@path, file, check_at, @bytes[check_at..before.at], before.check(:unfinished))
  file.resize(before.at)  // A crash may have left part of an earlier addition.
  file.write_at(before.at, added)
  file.sync()
  overwrite(@path, file, check_at, before.check(:unfinished), before.check(:entry))

  @bytes.truncate(check_at)
  @bytes.extend(concat([before.check(:entry), added]))
  (@end, @stat) = (after, file.stat())
}

// If this fails, it puts the old check back. The new one may be partly written, or may read back
// though no later sync could save it.
fn overwrite(path: Path, file: io.File, at: Size, old_check: [u8], new_check: [u8]) {
  {
    file.write_at(at, new_check)
    file.sync()
  } catch e {
    again = io.open_to_write(path, create: false)  // After a failed sync, `file` can't write.
    if again.stat().is_same_file(file.stat()) { again.write_at(at, old_check) }
    fail e
  }
}

// Puts a journal with just this entry in the file's place. Fails if the file has changed meanwhile.
pub fn Journal.replace(edit self, entry: [u8]) {
  bytes = file_with(entry)
  _file = @lock_unchanged()

  // A command of an earlier build takes this call's lock, and not the file's.
  io.update(@path, current => {
    if current != @bytes { fail error.other(overtaken) }
    bytes
  })

  self = Journal(@path, bytes)
}

const overtaken: LogLine = "another command has changed this session's file"

// Keeps other commands from changing the file until the result is dropped.
fn Journal.lock_unchanged(self) -> io.File {
  file = io.open_to_write(@path, create: false) catch io.Error { reason: :missing, .. } {
    fail error.other(overtaken)
  }

  file.lock()
  stat = file.stat()

  // It's only read in full if it may have been touched since this command added to it.
  is_untouched = stat == @stat
    and file.read_exact(stat.size - check_size, check_size) == @bytes.last_items(check_size)
  has_its_name = io.stat(@path) is some(named) and named.is_same_file(stat)
  if not (has_its_name and (is_untouched or file.read_all() == @bytes)) {
    fail error.other(overtaken)
  }

  file
}
