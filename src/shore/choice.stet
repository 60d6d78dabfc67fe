// A focus as the scientist gives it, with the log's own depths and times.
import error
import ../band { Reading }
import ../focus { Focus, Tolerance }
import ../record { Depth, Time }
import ../stretch { DepthIndex }
import ./picture { Picture }

pub data Choice {
  depth: Depth?,
  from: Time?,
  through: Time?,
  threshold: Reading? = none,
  tolerance: Tolerance = 0,
}

// Fails if the picture has no such depth, or no slot between the times.
pub fn Choice.focus_in(self, picture: Picture) -> Focus {
  depth = @depth.map(name => index_of(picture, name))
  window = picture.window_between(@from else 0, @through else record.last_time)
    else fail error.other("the session has no slots in that window")
  Focus {
    depth,
    threshold: @threshold,
    window: if window == picture.whole_window() { none } else { window },
    tolerance: @tolerance,
  }
}

fn index_of(picture: Picture, depth: Depth) -> DepthIndex {
  DepthIndex(picture.depths.find(depth) else fail error.other("the buoy has no depth {depth}"))
}
