// A UDP server that describes a buoy's record coarsely first, and then refines it on request. The
// same program has the commands that call it. The server is in buoy/, the commands are in shore/,
// and what both ends share is in this folder.
import cli
import net
import settings
import ./band { Reading }
import ./buoy/logbook { Schedule }
import ./buoy/server
import ./focus { Tolerance }
import ./record { Depth, Interval, Time }
import ./shore/choice { Choice }
import ./shore/client
import ./shore/link { Allowance }
import ./shore/report
import ./shore/session

data Serve {
  listen: net.Address,  // where to listen
  log: cli.File,        // the CSV file that the logger appends to
  interval: Interval,   // the seconds between the log's rows
  start: Moment?,       // the time of the record's first slot (the first row's by default)
}

type Timeout = Duration where it > 0s

data Open {
  session: cli.File,           // the new file to keep the picture in
  buoy: settings.Peer,         // where the server listens
  allowance: Allowance = 256,  // the most bytes that a reply may have
  timeout: Timeout = 10s,      // how long to wait before asking again
  from: Moment?,               // the period's start (the oldest reading by default)
  through: Moment?,            // the period's end (the newest reading by default)
}

data Refine {
  session: cli.File,           // the file that has the picture
  buoy: settings.Peer,         // where the server listens
  allowance: Allowance = 256,  // the most bytes that a reply may have
  timeout: Timeout = 10s,      // how long to wait before asking again
  depth: Depth?,               // refine only this depth
  threshold: Reading?,         // refine only where the readings cross this value
  from: Moment?,               // refine only from this time on
  through: Moment?,            // refine only up to this time, inclusive
  tolerance: Tolerance = 0,    // refine only until each reading is known to within this
  replies: Size?,              // stop after this many, even if there's more to learn
  at_once: Bool,               // pad the first request, so that the first reply has splits
}

data Show {
  session: cli.File,  // the file that has the picture
  depth: Depth?,      // print only this depth
  from: Moment?,      // leave out the stretches that end before this time
  through: Moment?,   // leave out the stretches that begin after this time
}

data Export {
  session: cli.File,         // the file that has the picture
  depth: Depth?,             // print only this depth
  from: Moment?,             // print only from this time on
  through: Moment?,          // print only up to this time, inclusive
  tolerance: Tolerance = 0,  // how far a number may be from its reading
}

// Describes a buoy's temperature record over a slow link.
type Command =
  | serve(Serve)    // answer requests, on the buoy
  | open(Open)      // pin a period, and get its outline
  | refine(Refine)  // improve a session's picture
  | show(Show)      // print each stretch and its bounds
  | export(Export)  // print the readings, once they're known well enough

Command is cli.Cli

fn time_of(moment: Moment) -> Time {
  record.time_at(moment)
    else fail cli.invalid("buoy", "a time has to be a whole second, from 1970 on")
}

fn time_if_given(moment: Moment?) -> Time? { time_of(try moment) }

fn choice_of(depth: Depth?, from: Moment?, through: Moment?) -> Choice {
  Choice { depth, from: time_if_given(from), through: time_if_given(through) }
}

// The exit code is 2 for a bad option, and 1 for any other failure.
pub fn main() {
  match cli.read<Command>("buoy") {
    :serve(options) => {
      start = time_if_given(options.start)
      server.run(options.listen, options.log.path(), Schedule { interval: options.interval, start })
    }
    :open(options) => {
      from = time_of(options.from else Moment.epoch())
      through = time_if_given(options.through)
      var buoy = link.connect(options.buoy, options.allowance, options.timeout)
      client.open(edit buoy, options.session.path(), from, through)
    }
    :refine(options) => {
      choice = Choice {
        ..choice_of(options.depth, options.from, options.through),
        threshold: options.threshold,
        tolerance: options.tolerance,
      }

      var buoy = link.connect(options.buoy, options.allowance, options.timeout, options.at_once)
      client.refine(edit buoy, options.session.path(), choice, options.replies)
    }
    :show(options) => {
      choice = choice_of(options.depth, options.from, options.through)
      report.print_stretches(session.load_picture(options.session.path()), choice)
    }
    :export(options) => {
      choice = Choice {
        ..choice_of(options.depth, options.from, options.through),
        tolerance: options.tolerance,
      }

      report.print_readings(session.load_picture(options.session.path()), choice)
    }
  }
}
