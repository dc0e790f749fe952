import cli
import io
import printf
import ./folders
import ./journal
import ./lineage
import ./views
import ./worker

// Notices leave only by the couriers, whose claims say what they may send.
claim never uses folders.add_notices except [worker.courier]

// Follows coffee through splits and blends, and holds every lot that a failed test affects.
data Options { command: Command }

type Command =
  | run(folder: cli.File, Run)  // follow the feeds and send notices, until stopped
  | departed(folder: cli.File)  // list the affected lots that have already left
  | status(folder: cli.File)  // show the books, failed tests, parked movements and open notices
  | trace(folder: cli.File, lot: Text)  // list all that a recall of the lot would reach

data Run {
  repeat: Interval = 5m,  // how often unacknowledged holds and lifts are sent again
}

type Interval = Duration where it >= 1s, "has to be at least 1s"

Options is cli.Cli { command as "COMMAND" }
Run is cli.Cli { repeat as "--repeat DURATION" }

fn run(command: Command) {
  match command {
    :run(folder, options) => worker.run(folder.path(), options.repeat)
    :departed(folder) => print(views.departed(journal.read(folder.path())))
    :status(folder) => print(views.status(journal.read(folder.path())))
    :trace(folder, lot) => print(lineage.lines(journal.read(folder.path()), lot))
  }
}

// The lines have names in them that other people chose.
fn print(lines: [Text]) {
  for line in lines { Console.print(printf.replace_control_chars(line)) }
}

fn main() -> u8 {
  options = cli.read<Options>("lotholds") catch e { return cli.report(e) }
  run(options.command) catch e {
    return match e {
      io.Error(failure) if failure.reason is :busy =>
        io.report(1, "lotholds: is another worker running? {failure}")
      else => io.report(1, "lotholds: {e}")
    }
  }

  0
}
