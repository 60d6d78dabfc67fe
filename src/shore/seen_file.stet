// A file as this command last saw it, so that it never writes over another command's changes.
import error
import io

const overtaken: LogLine = "another command has changed this session's file"

// A quick change may leave a file's stat as it was, so this many of its last bytes are compared
// too. In a journal, they're a check of all its entries.
const ending_size = 4

pub type SeenFile {
  pub readonly path: Path,
  pub readonly bytes: List<u8>,
  stat: io.Stat? = none,  // This is none until this command has changed the file in place.
}

// A read that overlaps a change may look damaged, and is then tried again between two. The first
// try takes no lock, so that a command that's been suspended can't hold it up.
pub fn read(path: Path, looks_damaged: fn([u8]) -> Bool) -> SeenFile {
  bytes = io.read(path) catch io.Error { reason: :changed, .. } { return read_locked(path) }
  if looks_damaged(bytes) and io.stat(path)?.kind == :file { return read_locked(path) }
  SeenFile { path, bytes }
}

fn read_locked(path: Path) -> SeenFile {
  file = io.open(path)
  file.lock(shared: true)
  SeenFile { path, bytes: file.read_all() }
}

// Puts a new file in this one's place. Fails if this one has changed meanwhile.
pub fn SeenFile.replace(self, take bytes: List<u8>) -> SeenFile {
  _file = @lock_unchanged()

  // A command of an earlier build takes this call's lock, and not the file's.
  io.update(@path, current => {
    if current != @bytes { fail error.other(overtaken) }
    bytes
  })

  SeenFile { path: @path, bytes }
}

// Keeps other commands from changing the file until the result is dropped.
pub fn SeenFile.lock_unchanged(self) -> io.File {
  file = io.open_to_write(@path, create: false) catch io.Error { reason: :missing, .. } {
    fail error.other(overtaken)
  }

  file.lock()
  stat = file.stat()

  // It's only read in full if it may have been touched since this command wrote to it.
  is_untouched = stat == @stat
    and file.read_exact(stat.size - ending_size, ending_size) == @bytes.last_items(ending_size)
  has_its_name = io.stat(@path) is some(named) and named.is_same_file(stat)
  if not (has_its_name and (is_untouched or file.read_all() == @bytes)) {
    fail error.other(overtaken)
  }

  file
}

// Records that this command has changed the file in place, so that it has `tail` from `at` on.
pub fn SeenFile.note_write(edit self, at: Size, tail: [u8], stat: io.Stat) {
  @bytes.truncate(at)
  @bytes.extend(tail)
  @stat = stat
}
