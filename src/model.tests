// A slow and plain version of the rules, to compare the program with. It's written from
// PROTOCOL.md, and calls none of the program's functions.
import ./band { Band, Bounds, Reading }
import ./focus { Focus }

pub fn band_of(slots: [Reading?]) -> Band {
  readings = slots.filter_map(slot => slot)
  low = readings.min() else return :missing
  bounds = Bounds { low, high: readings.max() else panic("there's a reading") }
  if readings.size == slots.size { :complete(bounds) } else { :partial(bounds) }
}

// A stretch, as the slots from `start` up to `end`.
pub data Piece { depth: Int, start: Int, end: Int, band: Band }

// A picture that's refined one split at a time, by looking at the readings themselves.
pub data Model { columns: List<List<Reading?>>, pieces: List<Piece> = [] }

pub fn Model.new(columns: List<List<Reading?>>) -> Model {
  var model = Model { columns }
  for depth, column in columns { model.add(depth, 0, column.size) }
  model
}

fn Model.slots(self, piece: Piece) -> [Reading?] { @columns[piece.depth][piece.start..piece.end] }

fn Model.add(edit self, depth: Int, start: Int, end: Int) {
  @pieces.push(Piece { depth, start, end, band: band_of(@columns[depth][start..end]) })
}

fn Model.is_wanted(self, piece: Piece, focus: Focus) -> Bool {
  if focus.depth is some(depth) and depth != piece.depth { return false }
  if focus.window is some(window)
      and max(piece.start, window.first) > min(piece.end - 1, window.last) {
    return false
  }

  slots = @slots(piece)
  readings = slots.filter_map(slot => slot)
  is_wide = spread(piece) > 2 * focus.tolerance
  threshold = focus.threshold else return is_wide or 0 < readings.size < slots.size
  is_wide and readings.any(value => value < threshold) and readings.any(value => value >= threshold)
}

pub fn Model.is_settled(self, focus: Focus) -> Bool {
  not @pieces.any(piece => @is_wanted(piece, focus))
}

fn spread(piece: Piece) -> Int {
  match piece.band {
    :missing => 0
    :partial(bounds) | :complete(bounds) => Int(bounds.high) - bounds.low
  }
}

pub fn Model.split_worst(edit self, focus: Focus) {
  worst = @pieces
      .filter(piece => @is_wanted(piece, focus))
      .min_by(piece => (-spread(piece), piece.start - piece.end, piece.depth, piece.start))
    else panic("there's nothing to split")
  @pieces.retain(piece => piece != worst)
  middle = (worst.start + worst.end) / 2
  @add(worst.depth, worst.start, middle)
  @add(worst.depth, middle, worst.end)
}
