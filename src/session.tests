import ./band { Band, Bounds }
import ./focus { Focus }
import ./outline { Entry }
import ./record { Pin }

// It has exact stretches, inexact ones and a mark.
fn sample() -> Picture {
  entries = [
    Entry { depth: 0, band: :complete(Bounds { low: -14, high: 5 }) },
    Entry { depth: 250, band: Band.of(7) },
  ]

  Picture(Pin { start: 0, length: 4, fingerprint: 9 }, 60, entries).refined(Focus {}, [33, 29])
}

test "a session reads back" { expect decode(encode(sample())) == sample() }

// `load` tries both formats.
fn is_refused(file: [u8]) -> Bool { decode(file) is none and decode_picture(file) is none }

test "a file is refused if any byte has changed, or it's cut short or added to" {
  file = encode(sample())
  for at in 0..file.size {
    for change in 1..=255 {
      var damaged = copy file
      damaged[at] ^= u8(change)
      expect is_refused(damaged)
    }

    expect is_refused(file[..at])
  }

  expect is_refused(file + [0])
}

test "so is one whose stretches leave a slot out or have one twice, even with no checksum" {
  saved = sample().saved()
  expect not is_refused(bytes.encode(saved))

  at = each(0..3)
  var stretches = copy saved.stretches
  stretch = stretches.remove(at)
  expect is_refused(bytes.encode(Saved { ..saved, stretches }))
  expect is_refused(bytes.encode(Saved { ..saved, stretches: saved.stretches + [stretch] }))
  expect is_refused(bytes.encode(Saved { ..saved, stretches: stretches + [stretches[each(0, 1)]] }))
}
