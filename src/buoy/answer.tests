// Whole sessions, from the bytes of each request to the caller's picture, checked against the
// model.
import ../band { Reading }
import ../focus { Focus, Window }
import ../model { Model, Piece }
import ../promises { respond }
import ../shore/picture { Picture, Refinement }
import ../shore/session_format { SavedPicture }
import ../split
import ../wire { Question }

// Few values, so that ties and flat stretches are common.
type Mild = Int where -3 <= it <= 3
type Cell = gap | mild(Mild) | wild(Reading)
type Row = [Cell; 3]

type Step {
  depth: Depth?,
  threshold: Mild?,
  window: (Edge, Edge)?,
  tolerance: Slack?,
  allowance: Allowance,
}

type Edge = Int where 0 <= it < 90
type Slack = Int where 1 <= it <= 3
type Depth = Int where 0 <= it <= 2
type Allowance = u16 where wire.min_allowance <= it <= 60

fn Cell.reading(self) -> Reading? {
  match self {
    :gap => none
    :mild(value) => Reading(value)
    :wild(value) => value
  }
}

// Slot n is at n seconds.
fn record_of(rows: [Row]) -> Record {
  var record = Record([0, 10, 20], 1, 0, rows[0].map(cell => cell.reading()))
  for time in 1..rows.size { record.add(time, rows[time].map(cell => cell.reading())) }
  record
}

fn ask(record: Record, question: Question, allowance: u16) -> Reply {
  request = Request { allowance, payload: question.encode() }
  datagram = respond(record, request.encode(), request.token) else panic("there was no reply")
  expect datagram.size <= allowance
  wire.decode_reply(datagram, request) else panic("the reply's check is wrong")
}

fn open_picture(record: Record, from: Time, through: Time) -> Picture {
  page = outline.decode(ask(record, :open(from, through, 0), 200).body)
  Picture(page.pin, page.interval, page.entries)
}

// What a new `refine` command would ask.
fn Picture.next_question(self, focus: Focus) -> Question? {
  Refinement(self, focus).next_question()
}

fn question_for(picture: Picture, focus: Focus = Focus {}) -> Question {
  picture.next_question(focus) else panic("there are too many marks")
}

fn pieces_of(picture: Picture) -> List<Piece> {
  in_order(picture.stretches.map(stretch => Piece {
    depth: stretch.span.depth,
    start: stretch.span.start,
    end: stretch.span.end(),
    band: stretch.band,
  }))
}

fn in_order(pieces: [Piece]) -> List<Piece> {
  pieces.sorted_by(piece => (piece.depth, piece.start))
}

// A session on `period`, in a record that has other rows around it.
type Session { record: Record, later: Record, picture: Picture, model: Model }

fn Session.new(before: List<Row>, period: List<Row>, after: List<Row>) -> Session {
  record = record_of(before + period)
  Session {
    picture: open_picture(record, before.size, before.size + period.size - 1),
    record,
    later: record_of(before + period + after),
    model: Model(List.filled_by(3, depth => period.map(row => row[depth].reading()))),
  }
}

fn Session.refine(edit self, focus: Focus, allowance: u16) {
  question = question_for(@picture, focus)
  reply = ask(@record, question, allowance)
  expect reply.kind is :splits
  expect ask(@later, question, allowance) == reply

  @picture = @picture.refined(focus, reply.body)
  while @model.pieces.size < @picture.stretches.size { @model.split_worst(focus) }
  expect pieces_of(@picture) == in_order(@model.pieces)
  expect SavedPicture(@picture).restore() == @picture

  expect @picture.is_settled(focus) == @model.is_settled(focus)

  // The allowance isn't wasted.
  expect @picture.is_settled(focus)
    or reply.body.size + wire.reply_overhead + split.max_size > allowance
}

fn Step.focus(self, length: Int) -> Focus {
  window = @window.map(((a, b)) => {
    Window { first: min(a % length, b % length), last: max(a % length, b % length) }
  })

  threshold = @threshold.map(value => Reading(value))
  Focus { depth: @depth, threshold, window, tolerance: @tolerance else 0 }
}

// README.md's count of the places that these focuses take.
fn places_for(focuses: [Focus]) -> Int {
  focuses.count(focus => focus != Focus {})
    + focuses.count(focus => focus.window is not none or focus.tolerance > 0)
}

fn Session.follow(edit self, steps: [Step]) {
  var used = List<Focus>()
  for step in steps {
    focus = step.focus(@picture.pin.length)
    is_finished = @model.is_settled(focus)
    if @picture.next_question(focus) is none {
      expect is_finished or not used.has(focus)
      expect places_for(used.filter(other => other != focus) + [focus]) > 63
      continue
    }

    if not is_finished { used.push_unique(focus) }
    @refine(focus, step.allowance)
  }
}

fn Session.finish(edit self, allowance: u16) {
  while not @picture.is_settled(Focus {}) { @refine(Focus {}, allowance) }
  var known = List.filled(3, List<Reading?>())
  for piece in pieces_of(@picture) {
    for _ in piece.start..piece.end { known[piece.depth].push(piece.band.bounds()?.low) }
  }

  expect known == @model.columns
  expect ask(@record, question_for(@picture), allowance) == Reply { kind: :splits }
}

// A long record with waves, flat runs, gaps and a spike.
fn varied_rows(count: Int) -> List<Row> {
  List<Row>.filled_by(count, i => [
    :wild(Reading((i * 7 % 200 - 100).abs() * 30 - 1_500 + i * i % 13)),
    if i % 50 < 9 { :gap } else { :mild(i / 20 % 7 - 3) },
    if i == 77 { :wild(Reading.max_value()) } else { :mild(i * i % 3) },
  ])
}

test "a session follows the model, and ends with the exact readings" (
  before: List<Row>,
  first: Row,
  rest: List<Row>,
  after: List<Row>,
  steps: List<Step>,
  allowance: Allowance,
) {
  var session = Session(before, [first] + rest, after)
  session.follow(steps)
  session.finish(allowance)
}

test "so does one that takes many replies" {
  var session = Session(varied_rows(5), varied_rows(301), varied_rows(40))
  session.finish(each(48, 200, 1_452))
}

test "so does one that changes its focus partway through each" (steps: List<Step>) {
  var session = Session(varied_rows(3), varied_rows(90), varied_rows(2))
  session.follow(steps)
}

test "so does one that tries more windows than it has room for, and comes back to each" {
  var session = Session([], varied_rows(90), [])
  steps = List.filled_by(40, i => {
    Step {
      depth: none,
      threshold: none,
      window: (Edge(2 * i), Edge(2 * i + 1)),
      tolerance: none,
      allowance: 48,
    }
  })

  session.follow(steps + steps)
  expect session.picture.next_question(steps[39].focus(90)) is none
  session.finish(48)
}

test "a run of replies gives the same picture and marks, taken in turn, afresh or all together" (
  earlier: List<Step>,
  step: Step,
) {
  var session = Session([], varied_rows(90), [])
  session.follow(earlier)
  start = session.picture
  focus = step.focus(90)

  var kept = Refinement(start, focus), splits = List<u8>()
  while not kept.is_settled() and kept.next_question() is some(question) {
    body = ask(session.record, question, step.allowance).body
    kept = kept.refined(body)
    splits.extend(body)
    session.refine(focus, step.allowance)
    for picture in [kept.picture(), start.refined(focus, splits)] {
      expect pieces_of(picture) == pieces_of(session.picture)
      expect picture.marks == session.picture.marks
    }
  }
}

// Each threshold is crossed in a run of its own, which takes more than one reply to settle.
fn rows_in_runs() -> List<Row> {
  List<Row>.filled_by(64 * 32, i => [:wild(Reading(i / 32 * 10 + i % 2)), :gap, :gap])
}

fn threshold_in(run: Int) -> Focus { Focus { threshold: Reading(run * 10 + 1) } }

fn refine_once(edit picture: Picture, record: Record, focus: Focus) {
  picture = picture.refined(focus, ask(record, question_for(picture, focus), 48).body)
}

test "an unfinished focus keeps its place, even after a wider one has got further" {
  record = record_of(rows_in_runs())
  var picture = open_picture(record, 0, record.size() - 1)
  early = Focus { depth: 0 }
  for focus in [early, Focus {}] { refine_once(edit picture, record, focus) }
  for run in 0..62 { refine_once(edit picture, record, threshold_in(run)) }

  expect picture.next_question(threshold_in(62)) is none
  expect picture.next_question(early) is not none
}

test "it gives its place back with the reply that finishes it, if a wider one has got as far" {
  record = record_of(varied_rows(300))
  var picture = open_picture(record, 0, record.size() - 1)
  early = Focus { depth: 0, tolerance: 20 }
  refine_once(edit picture, record, early)

  var wider = Refinement(picture, Focus {})
  while not wider.is_settled() {
    wider = wider.refined(ask(record, question_for(wider.picture()), 48).body)
    now = wider.picture()
    expect now.marks.any(mark => mark.focus == early) == not now.is_settled(early)
  }
}

test "a session that has run out of marks can still be finished" {
  rows = rows_in_runs()
  record = record_of(rows)
  var picture = open_picture(record, 0, rows.size - 1)
  for run in 0..63 { refine_once(edit picture, record, threshold_in(run)) }

  expect picture.next_question(Focus { threshold: 631 }) is none
  expect picture.next_question(Focus { threshold: 621 }) is not none
  while not picture.is_settled(Focus {}) {
    picture = picture.refined(Focus {}, ask(record, question_for(picture), 500).body)
  }

  expect pieces_of(picture).filter(piece => piece.depth == 0).map(piece => piece.band.bounds()?.low)
    == rows.map(row => row[0].reading())
  expect question_for(picture) is :refine(_, _, [_])
}

test "a focus with a window or a tolerance takes two of a session's 63 places" {
  record = record_of(rows_in_runs())
  var picture = open_picture(record, 0, record.size() - 1)
  extra = each(Focus { window: Window { first: 1, last: 2_000 } }, Focus { tolerance: 1 })

  // Each is crossed between two runs, where none of the others splits anything.
  focuses = List.filled_by(32, i => Focus { ..extra, threshold: Reading(i * 20 + 5) })
  for focus in focuses[..31] { refine_once(edit picture, record, focus) }
  expect picture.next_question(focuses[31]) is none

  refine_once(edit picture, record, threshold_in(0))
  expect picture.next_question(threshold_in(1)) is none
  for focus in focuses[..31] + [threshold_in(0), Focus {}] {
    expect ask(record, question_for(picture, focus), 48).kind is :splits
  }
}

test "a focus on a depth that isn't there is refused" {
  record = record_of(varied_rows(4))
  question = question_for(open_picture(record, 0, 3), Focus { depth: 3 })
  expect ask(record, question, 100) == Reply { kind: :bad_request }
}

test "a huge allowance still gets one packet" {
  record = record_of(varied_rows(2_000))
  size = ask(record, question_for(open_picture(record, 0, 1_999)), 65_535).body.size
  expect 1_440 < size + wire.reply_overhead <= 1_452
}

test "a session is refused by a record that isn't the one it pinned" {
  rows = varied_rows(20)
  question = question_for(open_picture(record_of(rows), 5, 9))
  var edited = copy rows
  edited[each(5, 9)][2] = :gap
  expect ask(record_of(edited), question, 100) == Reply { kind: :record_changed }
  expect ask(record_of(rows[..9]), question, 100) == Reply { kind: :record_changed }
}

test "any bytes get a reply within the allowance" (question: List<u8>, allowance: u16) {
  reply =
    respond(record_of(varied_rows(9)), Request { allowance, payload: question }.encode(), 0) else []
  expect reply.size <= allowance
}

type PaddingSize = Int where 0 <= it <= 60

test "however a request is padded, a wrong token never earns more bytes than were sent" (
  padding: PaddingSize,
  allowance: Allowance,
) {
  record = record_of(varied_rows(90))
  question = question_for(open_picture(record, 0, 89)).encode()
  sent = Request { allowance, payload: List.filled(padding, u8(3)) + question }.encode()
  expect respond(record, sent, 1) is some(reply) and reply.size <= sent.size
}
