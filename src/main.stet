// The command line, and all that touches a file.
import cli
import io
import ./agency { Agency }
import ./agency_file
import ./itinerary { Itinerary }
import ./mistakes { Mistakes }
import ./report

// Inserts or removes days in a written trek itinerary.
data Options {
  command: Command,
  agency: cli.File,  // the agency's flight days and permit dates
}

type Command = check(itinerary: cli.File)  // look for mistakes, and change nothing

Options is cli.Cli { command as "COMMAND", agency as "--agency FILE" }

// Ends the run with a message on standard error.
type Stop { exit_code: u8, message: Text }

fn refused(message: Str) -> Stop { Stop { exit_code: 1, message } }

fn run(options: Options) {
  supplied = agency_file.read(io.read_text(options.agency.path())) catch Mistakes(found) {
    fail refused(found.describe(options.agency.text()))
  }

  match options.command {
    :check(file) => check(file, supplied)
  }
}

fn read_itinerary(file: cli.File, text: Str) -> Itinerary {
  itinerary.read(text) catch found { fail refused(found.describe(file.text())) }
}

fn check(file: cli.File, supplied: Agency) {
  trip = read_itinerary(file, io.read_text(file.path())).trip
  conflicts = report.conflicts(trip, supplied)
  if not conflicts.is_empty() { fail refused(conflicts.join("\n")) }

  doubts = report.section("Check by hand", report.unmatched_villages(trip, supplied))
  io.write_stdout("{report.span(trip)}. Its flights and permits are in order.\n{doubts}")
}

fn main() -> u8 {
  options = cli.read<Options>("trekshift") catch e { return cli.report(e) }
  run(options) catch failure {
    match failure {
      Stop(stop) => {
        io.print_error(stop.message)
        return stop.exit_code
      }
      io.Error(e) => return io.report(2, "trekshift: {e}")
    }
  }

  0
}
