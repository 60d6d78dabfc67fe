// A slow and plain version of the rules, to compare the program with. It's written from
// PROTOCOL.md, and calls none of the program's functions.
import ./band { Band, Bounds, Reading }

pub fn band_of(slots: [Reading?]) -> Band {
  readings = slots.filter_map(slot => slot)
  low = readings.min() else return :missing
  bounds = Bounds { low, high: readings.max() else panic("there's a reading") }
  if readings.size == slots.size { :complete(bounds) } else { :partial(bounds) }
}
