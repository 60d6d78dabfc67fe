import ./shore/estimate { estimates }
import ./shore/picture { Picture }

// The claims suppose a true picture, so this shows that they can be met from the start.
test "the proved exchanges make a whole session" (first: Reading?, rest: List<Reading?>) {
  var pinned = Record([0], 1, 0, [first])
  for at, reading in rest { pinned.add(at + 1, [reading]) }
  var later = copy pinned
  later.add(rest.size + 5, [1])

  page = open(pinned, 0, rest.size, 0, 48, 7) else panic("the period has ended")
  var now = Refinement(Picture(page.pin, page.interval, page.entries), Focus {})
  while not now.is_settled() {
    now = refine(pinned.pin(0, rest.size), later, now, 48, 7) else panic("it was refused")
  }

  expect estimates(now.picture(), Focus {}) is some([column]) and column == [first] + rest
}
