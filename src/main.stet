// The command line, and all that touches a file.
import cli
import diff
import io
import printf
import ./agency { Agency }
import ./agency_file
import ./draft { DayKind }
import ./itinerary { Itinerary }
import ./mistakes { Mistakes }
import ./report
import ./request { Action, Positive, Request, Title }
import ./shift

claim never uses files except [files.read, replace_text]
claim never uses replace_text except [change]

// Inserts or removes days in a written trek itinerary.
data Options {
  command: Command,
  agency: cli.File,        // the agency's flight days and permit dates
  label: Title?,           // tells a new request from an earlier one with the same words
  wait_for_flights: Bool,  // if a flight doesn't run on its new date, add days until it does
  dry_run: Bool,           // show what would change, and save nothing
}

type Command =
  | insert(itinerary: cli.File, Insert)  // add days at the lodge where a night is spent
  | remove(itinerary: cli.File, Remove)  // take out days that end where they start
  | check(itinerary: cli.File)           // look for mistakes, and change nothing

data Insert {
  after: Positive,        // the number of the day that they follow
  count: Positive = 1,    // how many days to add
  kind: DayKind = :rest,  // what they're for
  title: Title?,          // the title in their headings
}

data Remove {
  day: Positive,        // the number of the first day to remove
  count: Positive = 1,  // how many days to remove
}

Options is cli.Cli { command as "COMMAND", agency as "--agency FILE" }
Insert is cli.Cli { after as "--after DAY", kind as "--as" }
Remove is cli.Cli { day as "--day DAY" }

// Ends the run with a message on standard error.
type Stop { exit_code: u8, message: Text }

fn refused(message: Str) -> Stop { Stop { exit_code: 1, message } }
fn unfinished(message: Str) -> Stop { Stop { exit_code: 3, message } }

fn run(options: Options) {
  supplied = agency_file.read(io.read_text(options.agency.path())) catch Mistakes(found) {
    fail refused(found.describe(options.agency.text()))
  }

  (file, action) = match options.command {
    :insert(file, how) => (file, Action.insert(how.after, how.count, how.kind, how.title))
    :remove(file, how) => (file, Action.remove(how.day, how.count))
    :check(file) => return check(file, supplied)
  }

  wanted = Request { action, label: options.label, may_wait: options.wait_for_flights }
  change(file, supplied, wanted, options.dry_run)
}

fn read_itinerary(file: cli.File, text: Str) -> Itinerary {
  itinerary.read(text) catch found { fail refused(found.describe(file.text())) }
}

fn print(text: Str) {
  safe = text.split('\n').map(line => printf.replace_control_chars(line)).join("\n")
  io.write_stdout(safe) catch e {
    fail unfinished("Nothing was changed, as printing failed: {e}")
  }
}

fn check(file: cli.File, supplied: Agency) {
  written = read_itinerary(file, io.read_text(file.path()))
  trip = written.trip
  conflicts = report.conflicts(trip, supplied)
  if not conflicts.is_empty() { fail refused(conflicts.join("\n")) }

  doubts = report.section("Check by hand", report.doubts(written, trip, supplied))
  print("{report.span(trip)}. Its flights and permits are in order.\n{doubts}")
}

fn change(file: cli.File, supplied: Agency, wanted: Request, is_dry_run: Bool) {
  claim if is_dry_run { io.update never called }

  // New text is only saved for a request that was carried out, and after its report has been
  // printed, since the report can't be made again from the changed file.
  claim before replace_text(_, was, now) {
    now == was
      or (last shift.apply returned some(shifted)
        and now == shifted.text
        and print(shifted.report) returned _)
  }

  text = io.read_text(file.path())
  outcome = shift.apply(read_itinerary(file, text), supplied, wanted) catch shift.Refused(e) {
    fail refused("{e.reason}\nNothing was changed.")
  }

  shifted = outcome else {
    // The run that made the change may have been cut off before it reached the disk.
    if not is_dry_run { replace_text(file, text, text) }
    print("Already done: {wanted.record()}. Nothing was changed.\n")
    return print("To make the same change once more, give it a new --label.\n")
  }

  print(shifted.report)
  if is_dry_run {
    edits = diff.unified(text, shifted.text, 1).utf8_lossy().replace("\r", "")
    print("\n{edits}\nThis was a dry run, so nothing was changed.\n")
  } else {
    replace_text(file, text, shifted.text)
  }
}

// Saves all of `now` or none of it, unless somebody has changed the file since it held `was`.
fn replace_text(file: cli.File, was: Str, now: Str) {
  io.update(file.path(), contents => {
    if contents != was.bytes {
      fail unfinished("{file.text()} changed during this run, so nothing was saved. Run it again.")
    }

    copy now.bytes
  }) catch io.Error(e) {
    fail unfinished("The change may not have been saved: {e}")
  }
}

fn main() -> u8 {
  options = cli.read<Options>("trekshift") catch e { return cli.report(e) }
  run(options) catch failure {
    match failure {
      Stop(stop) => {
        io.print_error(stop.message)
        return stop.exit_code
      }
      io.Error(e) => return io.report(2, "trekshift: {e}")
    }
  }

  0
}
