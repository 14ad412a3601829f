// Reads the trip that an itinerary describes, and refuses a text that contradicts itself.
import unicode
import ./dates { Date }
import ./markup { Detail }
import ./misspelled_marks
import ./mistakes { Mistakes }
import ./names
import ./outline { Line, Outline, Section }
import ./references
import ./rules { overviews_match }
import ./several_days
import ./summary
import ./trip { Day, Flight, Name, Stay, Trip }
import ./wrapping

const for_several_days = "this heading is for several days, and each needs its own"

pub data Itinerary { outline: Outline, trip: Trip, summary: Map<Int, summary.Row> }

pub fn read(text: Str) -> Itinerary {
  claim if succeeds { overviews_match(result.outline.sections, result.trip) }
  claim if succeeds { result.outline.misplaced_tables.is_empty() }

  read_parts(outline.read(text))
}

// Reads the itinerary as if it had no overviews, in place or not. Returns none if it has mistakes
// elsewhere.
pub fn read_around_overviews(text: Str) -> Itinerary? {
  var parts = outline.read(text)
  parts.sections.retain(section => section.overview is none)
  parts.misplaced_tables.clear()
  read_parts(parts) catch _ { none }
}

fn read_parts(take parts: Outline) -> Itinerary {
  claim if succeeds { overviews_match(result.outline.sections, result.trip) }
  claim if succeeds { result.outline.misplaced_tables.is_empty() }

  var found = Mistakes {}
  first_date = read_dates(parts, edit found)
  days = read_days(parts, edit found)

  // The next three kinds of mistake are listed with any other, so they don't stop the checks below.
  is_a_trip = found.list.is_empty()
  check_fixed_notes(parts, days, edit found)
  check_details_are_whole(parts, edit found)
  for line in parts.misplaced_tables {
    found.add(line, "this overview is between two days. Put it before Day 1 or after the last day")
  }

  if not is_a_trip { found.fail_if_any() }

  described = Trip.of(first_date else panic("a missing date is a mistake"), days)
    else panic("days that don't follow each other are a mistake")
  for section in parts.sections {
    for at, line in section.lines {
      is_row = section.row(at) is not none
      wording = Line { ..line, text: section.row(at)?.without_date() else line.text }
      check_brackets(wording, is_row, described, edit found)
      if not is_row and is_like_a_further_heading(line.text, described) {
        number = described.days.size + 1
        found.add(line.number, "this isn't read as a heading. Begin it with \"Day {number}:\"")
      }

      if section.lines.get(at + 1) is some(next)
          and wraps_a_reference(line.text, next.text, described) {
        found.add(line.number, "a reference has to be all on one line")
      }
    }
  }

  rows = summary.read(parts, described, edit found)
  check_overviews(parts.sections, described, edit found)
  found.fail_if_any()
  Itinerary { outline: parts, trip: described, summary: rows }
}

fn check_overviews(sections: [Section], described: Trip, edit found: Mistakes) {
  claim if found.list.is_empty() { overviews_match(sections, described) }

  for section in sections {
    if section.overview is some(overview) {
      overview.check(section.lines[0].number, described, edit found)
    }
  }
}

// A day that's only called fixed in round brackets would be moved like any other.
fn check_fixed_notes(parts: Outline, days: [Frozen<Day>], edit found: Mistakes) {
  for at, section in parts.days() {
    if days[at].is_fixed { continue }
    for line in section.lines {
      if markup.has_fixed_note(line.text) {
        found.add(line.number, "(fixed) doesn't keep a day on its date. Write [fixed]")
      }
    }
  }
}

// A detail is read from one line, so a reservation would lose the rest of its name.
fn check_details_are_whole(parts: Outline, edit found: Mistakes) {
  for section in parts.sections {
    if section.heading is none { continue }
    for whole in wrapping.whole_lines(section.lines[1..]) {
      line = whole[0]
      label = markup.read_detail(line.text)?.label else continue
      if whole.size > 1 {
        found.add(line.number, "this is wrapped onto the next line. It has to be all on one line")
      } else if label == :overnight
          and line.text.has(',')
          and names.lodge(line.text).key.ends_with(",") {
        found.add(line.number, "this ends in a comma. The lodge has to be on the same line")
      }
    }
  }
}

fn check_brackets(line: Line, is_row: Bool, described: Trip, edit found: Mistakes) {
  for bracket in markup.brackets(line.text) {
    reference = references.read(bracket, described) catch wrong {
      found.add(line.number, wrong.message)
      continue
    }

    if reference is none
        and misspelled_marks.problem_with(bracket, line.text, is_row) is some(problem) {
      found.add(line.number, problem)
    }
  }

  for problem in misspelled_marks.unclosed_in(line.text) { found.add(line.number, problem) }
}

// A heading that's overlooked leaves a gap in the numbers, unless it's the last one.
fn is_like_a_further_heading(line: Str, described: Trip) -> Bool {
  words = unicode.split_prefix_where(line, c => not unicode.is_letter(c)).1
  heading = markup.read_heading("# {words}") else return false
  heading.number.to_int() == described.days.size + 1
    and Date.of(described.last_date() + 1) is some(date)
    and heading.date?.falls_on(date) == true
}

// Lines are rewritten one at a time, so a reference that's split over two wouldn't follow its day.
fn wraps_a_reference(line: Str, next: Str, described: Trip) -> Bool {
  if markup.unclosed(line).is_empty() { return false }

  joined = "{line} {next}"
  wrapped = copy markup.brackets(joined)
      .first_where(bracket => bracket.start <= line.size < bracket.end)
    else return false
  reference = references.read(wrapped, described) catch _ { return true }
  reference is not none
}

// Checks that the days are numbered and dated in order, and returns the first one's date.
fn read_dates(parts: Outline, edit found: Mistakes) -> Date? {
  check_none_is_for_days(parts, edit found)
  headings =
    parts.sections.filter_map(section => (section.lines[0].number, copy try section.heading))
  if headings.is_empty() {
    found.add(none, "no days found. Each needs a heading such as \"Day 1: Mon 5 Apr 2027\"")
    return none
  }

  // Once a day is out of order, every later date would be reported too.
  for at, (line, heading) in headings {
    if heading.number.to_int() != at + 1 {
      found.add(line, "expected Day {at + 1} here. To mention a day, write [Day {heading.number}]")
      return none
    }

    if several_days.in_number(
      heading.lead,
      heading.number,
      markup.without_brackets(heading.between),
    ) {
      found.add(line, for_several_days)
      return none
    }
  }

  dated = headings.find_where(((_, heading)) => heading.date?.date() is not none) else {
    found.add(headings[0].0, "at least one day's heading needs a date with its year")
    return none
  }

  anchor = headings[dated].1.date?.date() else panic("it was just found")
  for at, (line, heading) in headings {
    date = Date.of(anchor + at - dated) else {
      found.add(line, "Day {at + 1} is outside the calendar")
      return none
    }

    if heading.date?.names(date) != true {
      found.add(line, "Day {at + 1} should be dated {dates.show(date)}")
    } else if several_days.in_date(heading, date) {
      found.add(line, for_several_days)
    }
  }

  anchor - dated
}

// "## Days 5–8" may be the title of a part of the trip, but not if it stands in place of Day 5.
fn check_none_is_for_days(parts: Outline, edit found: Mistakes) {
  numbers = Set.of(parts.sections.filter_map(section => section.heading?.number.to_int()))
  var due = 1
  for section in parts.sections {
    if section.heading is not none { due += 1 }
    if section.overview is not none or numbers.has(due) { continue }
    for line in section.lines {
      if several_days.first_of_days(line.text) == due { found.add(line.number, for_several_days) }
    }
  }
}

fn read_days(parts: Outline, edit found: Mistakes) -> List<Frozen<Day>> {
  day_count = parts.sections.count(section => section.heading is not none)
  var days = List<Frozen<Day>>()
  for section in parts.sections {
    if section.heading is none {
      check_has_no_details(section, days.is_empty(), edit found)
      continue
    }

    var day = read_day(section, edit found)
    number = days.size + 1
    line = section.lines[0].number
    if day.night is none and number < day_count {
      found.add(line, "Day {number} needs a line such as \"Overnight: Namche, Hotel Khangri\"")
    }

    if days.last() is some(previous) and previous.night is some(stay) {
      if day.start is none { day.start = stay.village }
      if not previous.leads_to(day) {
        found.add(
          line,
          "Day {number} should start in {stay.village.text}, where the night was spent",
        )
      }
    }

    days.push(Frozen.of(day))
  }

  days
}

// A booking that has strayed from its day would be moved, or left behind, without a word. An
// introduction may have lines such as "Start: Kathmandu", but a mark there would protect nothing.
fn check_has_no_details(section: Section, is_introduction: Bool, edit found: Mistakes) {
  for line in section.lines {
    has_mark = not markup.marks(line.text).is_empty()
    if has_mark or (not is_introduction and markup.read_detail(line.text) is not none) {
      found.add(line.number, "this belongs in a day, but it's outside them all")
    }
  }
}

fn read_day(section: Section, edit found: Mistakes) -> Day {
  var day = Day {}
  for line in section.lines {
    if markup.read_detail(line.text) is some(detail) {
      add_detail(edit day, detail, line, edit found)
    }

    for mark in markup.marks(line.text) {
      match mark {
        :fixed => day.is_fixed = true
        :spare => day.is_spare = true
        :acclimatisation => day.is_acclimatisation = true
      }
    }
  }

  day
}

fn add_detail(edit day: Day, detail: Detail, line: Line, edit found: Mistakes) {
  place = markup.place_in(detail.value)
  is_named = not place.is_empty()
    or (detail.label == :booking and names.booking(line.text).key.starts_with("["))
  is_repeated = detail.label == :start and day.start is not none
    or detail.label == :overnight and day.night is not none
  if not is_named { found.add(line.number, "a name is missing after the colon") }
  if is_repeated {
    found.add(line.number, "this day already has a line like this one")
  }

  match detail.label {
    :start => day.start = Name(place)
    :overnight => day.night = Stay { village: Name(place), lodge: names.lodge(line.text) }
    :flight => day.flights.push(Flight {
      route: markup.route_in(detail.value),
      ticket: names.ticket(line.text),
    })
    :booking => day.bookings.push(names.booking(line.text))
  }
}
