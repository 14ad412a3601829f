// The command line, and all that touches a file.
import cli
import diff
import io
import printf
import ./agency { Agency, allows }
import ./agency_file
import ./draft { DayKind }
import ./glance
import ./itinerary { Itinerary }
import ./mistakes { Mistakes }
import ./report
import ./request { Action, Positive, Request, Title, VillageName, Where }
import ./rules { overviews_match }
import ./shift
import ./stays

claim never uses files except [files.read, replace_text]
claim never uses replace_text except [change]
claim never uses change except [run]

// Inserts or removes days in a written trek itinerary.
data Options {
  command: Command,
  agency: cli.File?,  // the agency's flight days and permit dates (required, except by overview)
  label: Title?,  // tells a new request from an earlier one with the same words
  wait_for_flights: Bool,  // if a flight doesn't run on its new date, add days until it does
  dry_run: Bool,  // show what would change, and save nothing
} where agency is not none or command is :overview(_), "--agency is needed"

type Command =
  | insert(itinerary: cli.File, Insert)  // add days at the lodge where a night is spent
  | remove(itinerary: cli.File, Remove)  // take out days that end where they start
  | check(itinerary: cli.File)           // look for mistakes, and change nothing
  | overview(itinerary: cli.File)        // print a table of the days, and change nothing

data Insert {
  after: Positive?,       // the number of the day that they follow
  village: VillageName?,  // the village whose first stay they follow, in place of --after
  count: Positive = 1,    // how many days to add
  kind: DayKind = :rest,  // what they're for
  title: Title?,          // the title in their headings
} where (after is none) != (village is none), "exactly one of --after and --in is needed"

data Remove {
  day: Positive,        // the number of the first day to remove
  count: Positive = 1,  // how many days to remove
}

Options is cli.Cli { command as "COMMAND", agency as "--agency FILE" }

Insert is cli.Cli {
  after as "--after DAY", village as "--in VILLAGE", kind as "--as"
}

Remove is cli.Cli { day as "--day DAY" }

fn Insert.place(self) -> Where {
  claim if @after is some(day) { result == :after(day) }
  claim if @village is some(text) { result == :in_village(stays.read_name(text)) }

  if @village is some(text) { return :in_village(stays.read_name(text)) }
  :after(@after else panic("one of the two is needed"))
}

// Ends the run with a message on standard error.
type Stop { exit_code: u8, message: Text }

fn refused(message: Str) -> Stop { Stop { exit_code: 1, message } }
fn unfinished(message: Str) -> Stop { Stop { exit_code: 3, message } }

fn run(options: Options) {
  claim if options.dry_run or options.command is :check(_) | :overview(_) { io.update never called }
  claim if succeeds {
    match options.command {
      :check(_) => check returned _
      :overview(_) => print_overview returned _
      :insert(_, _) | :remove(_, _) => change returned _
    }
  }

  // The request is the one on the command line.
  claim before change(file, _, wanted, is_dry_run) {
    is_dry_run == options.dry_run
      and wanted.label == options.label
      and wanted.may_wait == options.wait_for_flights
      and match options.command {
        :insert(named, how) => identical(file, named)
          and wanted.action == :insert(how.place(), how.count, how.kind, how.title)
        :remove(named, how) =>
          identical(file, named) and wanted.action == :remove(how.day, how.count)
        :check(_) | :overview(_) => false
      }
  }

  // The flight days and permits are those in the file that it names.
  claim before change(_, rules, _, _) {
    last io.read_text(path, _) returned contents
      and options.agency is some(agency)
      and path == agency.path()
      and agency_file.read(contents) returns found
      and identical(rules, found)
  }

  claim before check(file, rules) {
    options.command is :check(named)
      and identical(file, named)
      and last io.read_text(path, _) returned contents
      and options.agency is some(agency)
      and path == agency.path()
      and agency_file.read(contents) returns found
      and identical(rules, found)
  }

  (file, action) = match options.command {
    :insert(file, how) => (file, Action.insert(how.place(), how.count, how.kind, how.title))
    :remove(file, how) => (file, Action.remove(how.day, how.count))
    :check(file) => return check(file, read_agency(options))
    :overview(file) => return print_overview(file)
  }

  wanted = Request { action, label: options.label, may_wait: options.wait_for_flights }
  change(file, read_agency(options), wanted, options.dry_run)
}

fn read_agency(options: Options) -> Agency {
  file = options.agency else panic("only overview can do without it")
  agency_file.read(io.read_text(file.path())) catch Mistakes(found) {
    fail refused(found.describe(file.text()))
  }
}

fn read_itinerary(file: cli.File, text: Str) -> Itinerary {
  itinerary.read(text) catch found { fail refused(found.describe(file.text())) }
}

spec fn is_safe_to_print(text: Str) -> Bool {
  every line in text.split('\n') { not line.chars.remaining().any(c => c.is_unsafe_to_print()) }
}

fn print(text: Str) {
  claim if succeeds and is_safe_to_print(text) { io.printed() == text.bytes }

  lines = text.split('\n').list()
  safe_lines = lines.map(line => printf.replace_control_chars(line))
  safe = safe_lines.join("\n")
  prove if is_safe_to_print(text) { safe == text } by {
    parts_rejoin(text.bytes, safe_lines.map(line => line.bytes), "\n")
  }

  io.write_stdout(safe) catch e {
    fail unfinished("Nothing was changed, as printing failed: {e}")
  }
}

fn check(file: cli.File, supplied: Agency) {
  claim if succeeds {
    last io.read_text(path, _) returned contents
      and path == file.path()
      and itinerary.read(contents) returns found
      and overviews_match(found.outline.sections, found.trip)
      and every at, day in found.trip.days { allows(supplied, day, found.trip.first_date + at) }
  }

  written = read_itinerary(file, io.read_text(file.path()))
  trip = written.trip
  conflicts = report.conflicts(trip, supplied)
  if not conflicts.is_empty() { fail refused(conflicts.join("\n")) }

  doubts = report.section("Check by hand", report.doubts(written, trip, supplied))
  print("{report.span(trip)}. Its flights and permits are in order.\n{doubts}")
}

// A stale overview is a reason to print a new one. With any other mistake, they're all listed.
fn print_overview(file: cli.File) {
  text = io.read_text(file.path())
  print(glance.write(itinerary.read_around_overviews(text) else read_itinerary(file, text)))
}

fn change(file: cli.File, supplied: Agency, wanted: Request, is_dry_run: Bool) {
  claim if is_dry_run { io.update never called }

  // The request is applied to the text that was read from this file.
  claim before shift.apply(written, rules, asked) {
    identical(rules, supplied)
      and identical(asked, wanted)
      and last io.read_text(path, _) returned contents
      and path == file.path()
      and itinerary.read(contents) returns found
      and identical(written, found)
  }

  // Only that text is replaced. New text is only saved for a request that was carried out, and
  // after its report has been printed, since the report can't be made again from the changed file.
  claim before replace_text(target, was, now) {
    identical(target, file)
      and (last io.read_text returned contents and was == contents)
      and (now == was
        or (last shift.apply returned some(shifted)
          and now == shifted.text
          and print(shifted.report) returned _))
  }

  // A run that ends well has printed the report, and saved the text unless it's a dry run.
  claim if succeeds {
    last shift.apply returned outcome
      and if outcome is some(shifted) {
        print(shifted.report) returned _
          and (is_dry_run or (last replace_text(_, _, now) returned _ and now == shifted.text))
      }
  }

  text = io.read_text(file.path())
  outcome = shift.apply(read_itinerary(file, text), supplied, wanted) catch shift.Refused(e) {
    fail refused("{e.reason}\nNothing was changed.")
  }

  shifted = outcome else {
    // The run that made the change may have been cut off before it reached the disk.
    if not is_dry_run { replace_text(file, text, text) }
    print("Already done: {wanted.record()}. Nothing was changed.\n")
    return print("To make the same change once more, give it a new --label.\n")
  }

  print(shifted.report)
  if is_dry_run {
    edits = diff.unified(text, shifted.text, 1).utf8_lossy().replace("\r", "")
    print("\n{edits}\nThis was a dry run, so nothing was changed.\n")
  } else {
    replace_text(file, text, shifted.text)
  }
}

// Saves all of `now` or none of it, unless somebody has changed the file since it held `was`.
fn replace_text(file: cli.File, was: Str, now: Str) {
  claim if succeeds {
    last io.update(path, _, _, _) returned _ and path == file.path()
  }

  io.update(file.path(), contents => {
    claim if succeeds { contents == was.bytes and result == now.bytes }

    if contents != was.bytes {
      fail unfinished("{file.text()} changed during this run, so nothing was saved. Run it again.")
    }

    copy now.bytes
  }) catch io.Error(e) {
    fail unfinished("The change may not have been saved: {e}")
  }
}

fn main() -> u8 {
  options = cli.read<Options>("trekshift") catch e { return cli.report(e) }
  run(options) catch failure {
    match failure {
      Stop(stop) => {
        io.print_error(stop.message)
        return stop.exit_code
      }
      io.Error(e) => return io.report(2, "trekshift: {e}")
    }
  }

  0
}
