// Works out the numbers that `export` prints.
import ../band { Reading, is_close }
import ../focus { Focus, Window }
import ../record { Readings }
import ./cover { Area }
import ./picture { Picture, bounds_are_true }

// The depths and slots that a focus is on.
pub fn area_of(picture: Picture, focus: Focus) -> Area {
  window = focus.window else Window.whole(picture.pin)
  Area {
    first_depth: focus.depth else 0,
    depth_count: if focus.depth is none { picture.depths.size } else { 1 },
    start: window.first,
    length: window.last - window.first + 1,
  }
}

// Returns a column for each depth in the focus's area, or none while the focus wants anything.
pub fn estimates(picture: Picture, focus: Focus) -> List<List<Reading?>>? {
  require focus.threshold is none
  require if focus.depth is some(depth) { depth < picture.depths.size }
  require if focus.window is some(window) { window.last < picture.pin.length }

  claim never panics
  claim (result is not none) == picture.is_settled(focus)
  claim if result is some(columns) { area_of(picture, focus).fits(columns) }

  // **Within the tolerance.** Each number is that close to the reading that was logged for its slot
  // and depth, and a cell is empty just where that's missing.
  claim every readings: Readings {
    if picture.is_of(readings) and result is some(columns) {
      are_close(columns, area_of(picture, focus), readings, focus.tolerance)
    }
  }

  // **Exact readings.** With no focus, they're the ones that were logged.
  claim every readings: Readings {
    if focus == Focus {} and picture.is_of(readings) and result is some(columns) {
      columns == readings.columns
    }
  }

  if not picture.is_settled(focus) { return none }
  columns = cover.midpoints(picture.stretches, area_of(picture, focus))
  prove every readings: Readings {
    if picture.is_of(readings) {
      are_close(columns, area_of(picture, focus), readings, focus.tolerance)
        and if focus == Focus {} { columns == readings.columns }
    }
  } by {
    midpoints_are_close(picture, readings, focus, columns)
  }

  columns
}

spec fn are_close(
  columns: [List<Reading?>],
  area: Area,
  readings: Readings,
  tolerance: Int,
) -> Bool {
  area.first_depth + columns.size <= readings.columns.size and every at, column in columns {
    area.start + column.size <= readings.length and every row, cell in column {
      is_close(cell, readings.columns[area.first_depth + at][area.start + row], tolerance)
    }
  }
}

// A stretch that isn't wanted has no gaps among its readings, and they're all near its midpoint.
proof fn midpoints_are_close(
  picture: Picture,
  readings: Readings,
  focus: Focus,
  columns: [List<Reading?>],
) {
  spec area = area_of(picture, focus)

  require picture.is_of(readings), picture.is_settled(focus), focus.threshold is none
  require area.first_depth + area.depth_count <= picture.depths.size
  require area.start + area.length <= picture.pin.length
  require area.fits(columns), cover.has_midpoints(picture.stretches, area, columns)

  claim are_close(columns, area, readings, focus.tolerance)
  claim if focus == Focus {} { columns == readings.columns }

  prove every at in 0..columns.size {
    every row in 0..area.length {
      reading = readings.columns[area.first_depth + at][area.start + row]
      is_close(columns[at][row], reading, focus.tolerance)
    }
  } by {
    depth = area.first_depth + at
    slot = area.start + row
    prove every each in picture.stretches {
      if each.span.has(depth, slot) {
        is_close(each.band.midpoint(), readings.columns[depth][slot], focus.tolerance)
      }
    } by {
      bounds_are_true(picture, readings, each, slot)
    }
  }
}
