import codec
import ./band { Band, Bounds }
import ./focus { Focus }
import ./outline { Entry }
import ./record { Pin }

// It has exact stretches, inexact ones and a mark.
fn sample() -> Picture {
  entries = [
    Entry { depth: 0, band: :complete(Bounds { low: -14, high: 5 }) },
    Entry { depth: 250, band: Band.of(7) },
  ]

  Picture(Pin { start: 0, length: 4, fingerprint: 9 }, 60, entries).refined(Focus {}, [33, 29])
}

test "a session reads back" { expect decode(encode(sample())) == sample() }

// What was saved after `refine --depth 0 --threshold 0`, before there were windows or tolerances.
const older_file = "62756f792073657373696f6e0a506fff5985a54bd569f3864ed85fe119100e83"
  + "f461c5b5f7fe1b80cb1c6a081b7b7beebf420064a502d32dc0abc1d7b382d02520840507839f60f461c5b5010008"
  + "c148b882d02520842926839f60f461c5b5000004c148b882d02520841828185a839f60f461c5b5000402c148b882"
  + "d02520841414839f60f461c5b5000601c148b882d02520842222839f60f461c5b5000701a1023350f8bb829f60c1"
  + "ba0000828449c0ab17839f60f461c5b5000602"

test "a session from before there were windows or tolerances is read as having none" {
  file = codec.from_hex(older_file) else panic("that's hex")
  older = decode(file) else panic("it was refused")
  expect older.marks.map(mark => mark.focus) == [Focus { depth: 0, threshold: 0 }]
  expect older.summary() == "5 stretches, 3 not exact, widest bounds 50 apart"
}

// `load` tries both formats.
fn is_refused(file: [u8]) -> Bool { decode(file) is none and decode_picture(file) is none }

test "a file is refused if any byte has changed, or it's cut short or added to" {
  file = encode(sample())
  for at in 0..file.size {
    for change in 1..=255 {
      var damaged = copy file
      damaged[at] ^= u8(change)
      expect is_refused(damaged)
    }

    expect is_refused(file[..at])
  }

  expect is_refused(file + [0])
}

test "so is one whose stretches leave a slot out or have one twice, even with no checksum" {
  saved = sample().saved()
  expect not is_refused(bytes.encode(saved))

  at = each(0..3)
  var stretches = copy saved.stretches
  stretch = stretches.remove(at)
  expect is_refused(bytes.encode(Saved { ..saved, stretches }))
  expect is_refused(bytes.encode(Saved { ..saved, stretches: saved.stretches + [stretch] }))
  expect is_refused(bytes.encode(Saved { ..saved, stretches: stretches + [stretches[each(0, 1)]] }))
}
