import error
import system

with Fs, Disk, FileInfo, FileControl = system.FakeDisk.new()

fn stored() -> List<List<u8>> {
  (parse(read("j").bytes) else panic("it looks damaged")).entries.map(entry => copy entry)
}

fn open() -> Journal {
  seen = read("j")
  end = parse(seen.bytes)?.end else panic("it looks damaged")
  Journal { seen, end }
}

fn filler(size: Size, byte: u8) -> List<u8> { List.filled(size, byte) }

test "an addition is whole or absent after a power cut at any step, and the next one works" {
  // The first entry may end near the end of a sector or a block.
  (first, more) = (filler(each(3, 491, 493, 4_075), 1), filler(each(2, 1_400), 2))
  create("j", first)
  var journal = open()
  Disk.power_loss_after = each(0..9)
  was_added = {
    journal.add(more)
    true
  } catch io.Error(_) {
    false
  }

  Disk.restart(each(0..10))
  kept = stored()
  expect kept == [first, more] or (kept == [first] and not was_added)

  journal = open()
  journal.add([3])
  expect stored() == kept + [[3]]
}

type Entries = List<List<u8>> where it.size <= 4

test "any entries read back, unless a byte is changed, or the file is cut short or added to" (
  first: List<u8>,
  later: Entries,
  place: Size,
  change: u8,
) {
  create("j", first)
  var journal = open()
  for entry in later { journal.add(entry) }
  expect stored() == [first] + later

  var file = io.read("j")
  expect parse(file + [change]) is none
  for size in 0..file.size { expect parse(file[..size]) is none }
  file[place % file.size] ^= change
  expect (parse(file) is none) == (change != 0)
}

test "a file that has changed in any way since it was read or added to is left alone" {
  create("j", filler(100, 1))
  var journal = open()
  if each(true, false) { journal.add([2]) }

  Disk.time += 1_000_000_000
  match each("added to", "replaced", "damaged", "cut short") {
    "added to" => {
      var other = open()
      other.add([3])
    }
    "replaced" => io.save("j", file_with(filler(101, 3)).0)
    "damaged" => io.open_to_write("j").write_at(50, [3])
    else => io.open_to_write("j").resize(50)
  }

  changed = io.read("j")
  expect journal.add([4]) fails error.Error { .. }
  expect create_over(journal.seen, [4]) fails error.Error { .. }
  expect io.read("j") == changed
}

test "but one that was only put back as it was can be added to" {
  create("j", [1])
  var journal = open()
  journal.add([2])
  io.save("j", io.read("j"))
  journal.add([3])
  expect stored() == [[1], [2], [3]]
}
