import bytes
import system
import ../band { Band, Bounds }
import ../outline { Entry }
import ../record { Length, Pin }
import ./cover { in_order }
import ./report
import ./sample_files { file_before_windows }
import ./session_format { SavedPicture }

with Fs, Disk, FileInfo, FileControl = system.FakeDisk.new()

fn outline_of(length: Length) -> Picture {
  entries = [
    Entry { depth: 0, band: :complete(Bounds { low: -14, high: 5 }) },
    Entry { depth: 250, band: Band.of(7) },
  ]

  Picture(Pin { start: 0, length, fingerprint: 9 }, 60, entries)
}

// It has exact stretches, inexact ones and a mark.
fn sample() -> Picture { outline_of(4).refined(Focus {}, [33, 29]) }

// As a command would, with one reply.
fn refine_once(focus: Focus, splits: [u8]) {
  var (picture, file) = load("s")
  file.save_reply(Refinement(picture, focus).refined(splits), splits)
}

// A file that has an outline and a reply, which together make `sample`.
fn sample_file() -> List<u8> {
  create("s", outline_of(4))
  refine_once(Focus {}, [33, 29])
  io.read("s")
}

test "a session reads back" {
  expect decode_any_format(sample_file()) is some((replayed, :journal(_, runs)))
    and replayed == sample()
    and runs == [Focus {}]

  create("whole", sample())
  expect load("whole") is (picture, :current(_, [])) and picture == sample()
}

test "a session from before there were windows or tolerances is read as having none" {
  (older, _) = decode_any_format(file_before_windows) else panic("it was refused")
  expect older.marks.map(mark => mark.focus) == [Focus { depth: 0, threshold: 0 }]
  expect report.summary(older) == "5 stretches, 3 not exact, widest bounds 50 apart"
}

fn is_refused(file: [u8]) -> Bool { decode_any_format(file) is none }

test "a file is refused if any byte has changed, or it's cut short or added to" {
  file = each(sample_file(), file_before_windows)
  for at in 0..file.size {
    for change in 1..=255 {
      var damaged = copy file
      damaged[at] ^= u8(change)
      expect is_refused(damaged)
    }

    expect is_refused(file[..at])
  }

  expect is_refused(file + [0])
}

test "so is one whose stretches leave a slot out or have one twice, even with no checksum" {
  saved = SavedPicture(sample())
  expect not is_refused(bytes.encode(saved))

  at = each(0..3)
  var stretches = copy saved.stretches
  stretch = stretches.remove(at)
  expect is_refused(bytes.encode(SavedPicture { ..saved, stretches }))
  expect is_refused(bytes.encode(SavedPicture { ..saved, stretches: saved.stretches + [stretch] }))
  expect is_refused(bytes.encode(SavedPicture {
    ..saved,
    stretches: stretches + [stretches[each(0, 1)]],
  }))
}

test "so is an intact journal with a reply that can't be right" {
  splits: List<u8> = each([33], [60, 59])
  create("s", outline_of(4))
  var (picture, file) = load("s")
  file.save_reply(Refinement(picture, Focus {}), splits)
  expect is_refused(io.read("s"))
}

// One command, and how many replies it gets. Each reply's split leaves the bounds as they were.
type Contact { tolerance: Few, replies: Few }
type Few = Int where 0 <= it <= 3
type Contacts = List<Contact> where it.size <= 20

fn is_same(a: Picture, b: Picture) -> Bool {
  in_order(a.stretches) == in_order(b.stretches) and a.marks == b.marks
}

// Adds each reply's picture to `received` before saving it.
fn make_contacts(contacts: [Contact], edit received: List<Picture>) {
  for contact in contacts {
    var (picture, file) = load("s")
    var refinement = Refinement(picture, Focus { tolerance: contact.tolerance })
    for _ in 0..contact.replies {
      refinement = refinement.refined([0, 0])
      received.push(refinement.picture())
      file.save_reply(refinement, [0, 0])
    }
  }
}

type Changes = Int where 0 <= it <= 400

test "whenever the power fails, a session keeps every reply before the last, and goes on" (
  contacts: Contacts,
  changes: Changes,
  seed: u8,
) {
  var received: List<Picture> = [outline_of(1_000)]
  create("s", received[0])
  Disk.power_loss_after = changes
  was_saved = {
    make_contacts(contacts, edit received)
    true
  } catch io.Error(_) {
    false
  }

  Disk.restart(seed)
  Disk.power_loss_after = -1
  kept = load_picture("s")
  expect received.last_items(if was_saved { 1 } else { 2 }).any(picture => is_same(picture, kept))

  make_contacts([Contact { tolerance: 0, replies: 1 }], edit received)
  expect is_same(received[received.size - 1], load_picture("s"))
}

test "the picture is only written again after eight runs of replies" {
  var received = List<Picture>()
  create("s", outline_of(1_000))
  for run in 0..20 {
    make_contacts(List.filled(2, Contact { tolerance: run % 2, replies: 3 }), edit received)
    (picture, file) = load("s")
    expect file is :current(_, runs) and runs.size == run % 8 + 1
    expect is_same(picture, received[received.size - 1])
  }
}
