// A focus as the scientist gives it, with the log's own depths and times.
import error
import ../band { Reading }
import ../focus { Focus, Tolerance, Window }
import ../record { Depth, Time }
import ../stretch { DepthIndex }
import ./picture { Picture }

pub data Choice {
  depth: Depth?,
  from: Time?,
  through: Time?,
  threshold: Reading? = none,
  tolerance: Tolerance = 0,
}

// Fails if the picture has no such depth, or no slot between the times.
pub fn Choice.focus_in(self, picture: Picture) -> Focus {
  depth = @depth.map(name => index_of(picture, name))
  window = window_between(picture, @from else 0, @through else record.last_time)
    else fail error.other("the session has no slots in that window")
  Focus {
    depth,
    threshold: @threshold,
    window: if window == Window.whole(picture.pin) { none } else { window },
    tolerance: @tolerance,
  }
}

fn index_of(picture: Picture, depth: Depth) -> DepthIndex {
  DepthIndex(picture.depths.find(depth) else fail error.other("the buoy has no depth {depth}"))
}

// The period's slots from one time through another. Returns none if there aren't any.
fn window_between(picture: Picture, from: Time, through: Time) -> Window? {
  claim every slot: Size {
    (result is some(window) and window.first <= slot <= window.last)
      == (slot < picture.pin.length
        and from <= picture.pin.start + slot * picture.interval <= through)
  }

  first = max((from - picture.pin.start).ceil_div(picture.interval), 0)
  last = min((through - picture.pin.start).floor_div(picture.interval), picture.pin.length - 1)
  if first > last { return none }
  Window { first, last }
}
