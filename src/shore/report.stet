// Describes a picture to the scientist, in one line or as CSV.
import error
import io
import ../record { Time }
import ./choice { Choice }
import ./cover { in_order }
import ./estimate { area_of, estimates }
import ./picture { Picture }

pub fn summary(picture: Picture) -> Text {
  inexact = picture.stretches.filter(stretch => not stretch.band.is_exact())
  size = picture.stretches.size.with_noun("stretch", "stretches")
  widest = inexact.map(stretch => stretch.band.spread()).max() else return "{size}, all exact"
  "{size}, {inexact.size} not exact, widest bounds {widest} apart"
}

fn time_text(picture: Picture, slot: Size) -> Text {
  record.time_text(Time(picture.pin.start + slot * picture.interval))
}

// A row for each stretch that's at the chosen depth, and has a slot in the window.
pub fn print_stretches(picture: Picture, choice: Choice) {
  focus = choice.focus_in(picture)
  io.with_stdout(add => {
    add("depth,from,through,low,high,coverage\n")
    for stretch in in_order(picture.stretches) {
      span = stretch.span
      if not (focus.is_at_depth_of(span) and focus.overlaps(span)) { continue }
      times = "{time_text(picture, span.start)},{time_text(picture, span.end() - 1)}"
      band = match stretch.band {
        :missing => ",,none"
        :partial(bounds) => "{bounds.low},{bounds.high},some"
        :complete(bounds) => "{bounds.low},{bounds.high},all"
      }

      add("{picture.depths[span.depth]},{times},{band}\n")
    }
  })
}

// A row for each slot in the window, in the log's own format.
pub fn print_readings(picture: Picture, choice: Choice) {
  focus = choice.focus_in(picture)
  columns = estimates(picture, focus)
    else fail error.other("the readings aren't all known yet, so refine the session first")
  area = area_of(picture, focus)
  depths = picture.depths[area.first_depth..area.first_depth + area.depth_count]
  io.with_stdout(add => {
    add("time,{depths.map(depth => "{depth}").join(",")}\n")
    for row in 0..area.length {
      add(time_text(picture, area.start + row))
      for column in columns {
        add(if column[row] is some(value) { ",{value}" } else { "," })
      }

      add("\n")
    }
  })
}
