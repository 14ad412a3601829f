// The command line, and all that touches a file.
import cli
import io
import ./dates
import ./itinerary

// Inserts or removes days in a written trek itinerary.
type Command =
  | check(itinerary: cli.File)  // look for mistakes, and change nothing

Command is cli.Cli

// Ends the run with a message on standard error.
type Stop { exit_code: u8, message: Text }

fn refused(message: Str) -> Stop { Stop { exit_code: 1, message } }

fn run(command: Command) {
  match command {
    :check(file) => check(file)
  }
}

fn check(file: cli.File) {
  text = io.read_text(file.path())
  trip = (itinerary.read(text) catch found { fail refused(found.describe(file.text())) }).trip
  span = "from {dates.show(trip.first_date)} to {dates.show(trip.last_date())}"
  io.write_stdout("{trip.days.size.with_noun("day", "days")}, {span}.\n")
}

fn main() -> u8 {
  command = cli.read<Command>("trekshift") catch e { return cli.report(e) }
  run(command) catch failure {
    match failure {
      Stop(stop) => {
        io.print_error(stop.message)
        return stop.exit_code
      }
      io.Error(e) => return io.report(2, "trekshift: {e}")
    }
  }

  0
}
