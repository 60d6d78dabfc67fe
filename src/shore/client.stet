// The scientist's commands. A session is a file that holds its picture.
import cursor
import error
import io
import ../outline
import ../record { Time }
import ../wire { Malformed, Reply }
import ./choice { Choice }
import ./link { Link }
import ./picture { Picture, Refinement }
import ./report
import ./session

// With no `through`, the period runs to the newest reading.
pub fn open(edit link: Link, path: Path, from: Time, through: Time?) {
  if io.exists(path) { fail io.error(path, :exists) }

  var end = through else record.last_time, reply = link.ask(:open(from, end, 0))
  if through is none and reply.kind is :unfinished_period {
    end = newest_time(reply)
    reply = link.ask(:open(from, end, 0))
  }

  first = outline.decode(body_of(reply))
  var entries = first.entries
  while entries.size < first.depth_count {
    page = outline.decode(body_of(link.ask(:open(from, end, entries.size))))
    if page.pin != first.pin { fail error.other(record_changed) }
    if page.entries.is_empty() { fail Malformed {} }
    entries.extend(page.entries)
  }

  picture = Picture(first.pin, first.interval, entries)
  session.create(path, picture)
  Console.print(report.summary(picture))
}

// Saves each reply as it comes, so it's safe to lose the link or to stop at any point.
pub fn refine(edit link: Link, path: Path, choice: Choice, max_replies: Size?) {
  var (refinement, file) = session.resume(path, choice)
  var replies = 0
  while replies != max_replies and not refinement.is_settled() {
    question = refinement.next_question() else fail error.other(
      "this session has too many focuses: use an earlier one or none, or open another"
    )
    splits = body_of(link.ask(question))
    if splits.is_empty() { fail Malformed {} }
    refinement = refinement.refined(splits)
    file.save_reply(refinement, splits)
    replies += 1
  }

  // This is the refinement's last use, so its memory is freed before the summary needs more.
  (picture, focus) = (refinement.picture(), refinement.focus)
  Console.print(report.summary(picture))
  Console.print("still wanted: {picture.count_wanted(focus)}")
}

const record_changed: LogLine = "the buoy's record has changed, so open a new session"

// Fails if the reply is a refusal.
fn body_of(reply: Reply) -> List<u8> {
  match reply.kind {
    :outline | :splits => reply.body
    :token => panic("the link deals with tokens")
    :bad_request => fail error.other("the buoy didn't understand the request")
    :no_record => fail error.other("the buoy hasn't logged anything yet")
    :empty_period => fail error.other("the record has nothing in that period")
    :unfinished_period => {
      fail error.other("the record only goes up to {record.time_text(newest_time(reply))}")
    }
    :record_changed => fail error.other(record_changed)
  }
}

fn newest_time(reply: Reply) -> Time {
  var input = cursor.new(reply.body)
  wire.read_time(edit input)
}
