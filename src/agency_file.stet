// Reads the agency's file, which has a line for each flight route and each permit.
import ./agency { Agency, Permit, Schedule }
import ./brackets
import ./dates { Date, Weekday }
import ./details
import ./mistakes { Mistakes }
import ./notes
import ./outline
import ./trip { Name }

table LineError | message: Str {
  unknown       | "expected \"Flight A to B: Mon, Thu\" or \"Permit NAME: DATE to DATE for A, B\""
  weekdays      | "expected \"daily\", or weekdays such as \"Mon, Thu\""
  dates         | "expected two real dates with their years, such as \"7 Apr 2027 to 16 Apr 2027\""
  reversed      | "this permit ends before it begins"
  villages      | "expected villages such as \"for Namche, Tengboche\""
  repeated      | "an earlier line has the same name"
}

pub fn read(text: Str) -> Agency {
  var supplied = Agency {}, found = Mistakes {}
  for line in outline.numbered_lines(text) {
    content = line.text.trim()
    if content.is_empty() or content.starts_with("#") { continue }
    add_line(edit supplied, notes.strip_heights(brackets.unlinked(content))) catch e {
      found.add(line.number, e.message)
    }
  }

  found.fail_if_any()
  supplied
}

fn add_line(edit supplied: Agency, line: Str) {
  (subject, some(value)) = line.cut(':') else fail LineError.unknown
  (kind, some(name)) = subject.trim().cut(' ') else fail LineError.unknown
  match kind.lower_ascii() {
    "flight" => {
      route = details.route_in(name)
      if supplied.schedules.any(other => other.route.key == route.key) { fail LineError.repeated }
      supplied.schedules.push(Schedule { route, weekdays: read_weekdays(value.trim()) })
    }
    "permit" => {
      permit = read_permit(Name(name), value)
      if supplied.permits.any(other => other.name.key == permit.name.key) {
        fail LineError.repeated
      }

      supplied.permits.push(permit)
    }
    else => fail LineError.unknown
  }
}

fn read_weekdays(text: Str) -> List<Weekday> {
  if text.equals_no_case_ascii("daily") { return [1, 2, 3, 4, 5, 6, 7] }

  var weekdays = List<Weekday>()
  for word in text.upper_ascii().replace(",", " ").words() {
    weekdays.push_unique(dates.weekday_named(word) else fail LineError.weekdays)
  }

  if weekdays.is_empty() { fail LineError.weekdays }
  weekdays
}

fn read_permit(name: Name, text: Str) -> Permit {
  (period, places) = text.cut_text(" for ")
  (from, some(to)) = period.cut_text(" to ") else fail LineError.dates
  first = read_date(from)
  last = read_date(to)
  if last < first { fail LineError.reversed }

  villages = if places is some(list) { read_villages(list) } else { [] }
  if villages.any(village => village.key.is_empty()) { fail LineError.villages }
  Permit { name, first, last, villages }
}

// Reads "Monjo, Namche (Khumbu) and Tengboche.", and takes each name as the itinerary would.
fn read_villages(text: Str) -> List<Name> {
  var list = with_notes_emptied(text)
  for link in [", and ", " and ", "&", ";"] { list = list.replace(link, ",") }
  list.split(',').map(place => Name(details.place_in(place.trim_suffix("."))))
}

// A note ends a village's name, but a comma or an "and" inside it doesn't start another.
fn with_notes_emptied(text: Str) -> Text {
  var kept = "", rest = text
  while rest.find('(') is some(at) {
    kept += rest[..at] + "()"
    rest = rest[at + max(notes.leading_size(rest[at..]), 1)..]
  }

  kept + rest
}

fn read_date(text: Str) -> Date {
  written = dates.parse(text.trim()) else fail LineError.dates
  date = written.date() else fail LineError.dates
  if not written.names(date) { fail LineError.dates }
  date
}
