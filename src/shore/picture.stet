// What a caller knows about a period. It's all of a session's state.
part refinement, proofs/refinement

import cursor
import ../band { Band, Reading, true_band }
import ../focus { Focus, Mark }
import ../outline { Entry }
import ../places { Tallies, are_few, has_place, has_room, is_dropped, tallies_follow }
import ../record { Depth, Interval, Pin, Readings, ends_in_time }
import ../split
import ../stretch { DepthIndex, Rank, Span, Stretch, is_worse }
import ../truth
import ../wire { Malformed, Question }
import ./cover { covers_alike, divides, has_each_slot_once, in_order, is_no_wider }

pub type Picture {
  pub readonly pin: Pin,
  pub readonly interval: Interval,
  pub readonly depths: List<Depth>,
  pub readonly stretches: List<Stretch>,  // They're in no order.
  pub readonly marks: List<Mark> = [],
} where depths.size <= record.max_depths and ends_in_time(pin, interval)
  // Each slot of the period is in exactly one stretch at each depth, and there are no others.
  claim has_each_slot_once(@stretches, @depths.size, @pin.length)

// Whether this is the picture that the server works out from its marks, if these are the readings.
pub spec fn Picture.is_of(self, readings: Readings) -> Bool {
  is_picture_of(readings, @pin, @depths, @stretches, @marks)
}

spec fn is_picture_of(
  readings: Readings,
  pin: Pin,
  depths: [Depth],
  stretches: [Stretch],
  marks: [Mark],
) -> Bool {
  pin.length == readings.length
    and depths.size == readings.columns.size
    and is_permutation(stretches, truth.picture(readings, marks))
}

// **True bounds.** Every reading lies within the bounds that the picture has for its stretch.
pub proof fn bounds_are_true(picture: Picture, readings: Readings, each: Stretch, slot: Int) {
  require picture.is_of(readings), picture.stretches.has(each), each.span.has(each.span.depth, slot)

  claim each.band.allows(readings.columns[each.span.depth][slot])

  truth.picture_is_true(readings, picture.marks, each)
}

// Returns none if the stretches leave a slot out, or have one twice.
pub fn Picture.from_parts(
  pin: Pin,
  interval: Interval,
  take depths: List<Depth>,
  take stretches: List<Stretch>,
  take marks: List<Mark>,
) -> Picture? {
  proved require depths.size <= record.max_depths and ends_in_time(pin, interval)

  if not cover.run_end_to_end(in_order(stretches), depths.size, pin.length) { return none }
  Picture { pin, interval, depths, stretches, marks }
}

// `entries` is the whole outline.
pub fn Picture.new(pin: Pin, interval: Interval, entries: [Entry]) -> Picture fails Malformed {
  claim never panics
  claim if succeeds {
    result.pin == pin
      and result.interval == interval
      and result.depths == entries.map(entry => entry.depth)
  }

  claim if succeeds { are_few(result.marks) }

  // A true outline is accepted, and gives a true picture.
  claim every readings: Readings {
    if is_outline_of(readings, pin, entries) and ends_in_time(pin, interval) {
      succeeds and result.is_of(readings)
    }
  }

  if not ends_in_time(pin, interval) { fail Malformed {} }
  var stretches = List<Stretch>()
  for at, entry in entries {
    invariant has_each_slot_once(stretches, at, pin.length)
    invariant every readings: Readings {
      if is_outline_of(readings, pin, entries) { stretches == truth.all_parts(readings, [], at) }
    }

    depth = DepthIndex.of(at) else fail Malformed {}
    stretches.push(checked_stretch(Span { depth, start: 0, length: pin.length }, entry.band))
  }

  Picture { pin, interval, depths: entries.map(entry => entry.depth), stretches }
}

spec fn is_outline_of(readings: Readings, pin: Pin, entries: [Entry]) -> Bool {
  pin.length == readings.length
    and entries.size == readings.columns.size
    and every depth, entry in entries { entry.band == true_band(readings.columns[depth]) }
}

// The number of stretches that this focus wants.
pub fn Picture.count_wanted(self, focus: Focus) -> Size {
  claim (result == 0) == @is_settled(focus)

  @stretches.count(stretch => focus.wants(stretch))
}

// Whether there's nothing more to learn with this focus.
pub fn Picture.is_settled(self, focus: Focus) -> Bool {
  not @stretches.any(stretch => focus.wants(stretch))
}

// **Refining comes to an end.** While anything is wanted a reply has a split, each split adds a
// stretch, and there can't be more stretches than readings.
pub proof fn refining_ends(picture: Picture, readings: Readings, focus: Focus, room: Size) {
  require picture.is_of(readings), room >= split.max_size

  claim picture.is_settled(focus) == (truth.reply(readings, picture.marks, focus, room).size == 0)
  claim picture.stretches.size <= readings.columns.size * readings.length

  all = truth.picture(readings, picture.marks)

  // So both ends agree on whether anything is wanted.
  permutation_has_same_items(picture.stretches, all)
  if truth.worst_wanted(all, focus) is some(worst) {
    truth.reply_begins_with_worst(readings, picture.marks, focus, worst, room)
  }
}

// Returns the picture after one or more replies with this focus, whose bodies make up `splits`.
// This is how a saved session is rebuilt.
pub fn Picture.refined(take self, focus: Focus, splits: [u8]) -> Picture
    fails Malformed | cursor.Error {
  claim never panics

  // Whatever the bytes are, it's a picture of the same period, and none of its bounds are wider.
  claim if succeeds {
    result.pin == old @pin and result.interval == old @interval and result.depths == old @depths
  }

  claim if succeeds { is_no_wider(result.stretches, old @stretches) }

  Refinement(self, focus).refined(splits).picture()
}

fn checked_stretch(span: Span, band: Band) -> Stretch fails Malformed {
  if span.length == 1 and not band.is_exact() { fail Malformed {} }
  Stretch { span, band }
}
