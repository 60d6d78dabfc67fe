import ./model

fn expect_every_band_matches(readings: [Reading?]) {
  var column = Column()
  for reading in readings { column.push(reading) }
  for end in 1..=readings.size {
    for start in 0..end {
      expect column.band(start, end) == model.band_of(readings[start..end])
    }
  }
}

test "every stretch has the band of its readings" (readings: List<Reading?>) {
  expect_every_band_matches(readings)
}

test "that holds across many levels" {
  expect_every_band_matches(List<Reading?>.filled_by(130, i => {
    if 90 <= i < 99 { none } else { Reading(i * 37 % 101 - 50) }
  }))
}
