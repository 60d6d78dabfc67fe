// A UDP server that describes a buoy's record coarsely first, and then refines it on request.
import cli
import net
import ./record { Interval }
import ./server

data Serve {
  listen: net.Address,  // where to listen
  log: cli.File,        // the CSV file that the logger appends to
  interval: Interval,   // the seconds between the log's rows
}

// Describes a buoy's temperature record over a slow link.
type Command =
  | serve(Serve)  // answer requests, on the buoy

Command is cli.Cli

// The exit code is 2 for a bad option, and 1 for any other failure.
fn main() {
  match cli.read<Command>("buoy") {
    :serve(options) => server.run(options.listen, options.log.path(), options.interval)
  }
}
