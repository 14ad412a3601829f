// Reads the trip from the days' headings, details and marks.
import ./dates { Date }
import ./day_lines { DayLine }
import ./details { Detail }
import ./marks
import ./mistakes { Mistakes }
import ./names
import ./outline { Line, Outline, Section }
import ./several_days
import ./trip { Day, Flight, Name, Stay, Trip }

// Fails with the mistakes that keep the days from making a trip.
pub fn read(parts: Outline) -> Trip {
  var found = Mistakes {}
  first_date = read_first_date(parts, edit found)
  days = read_days(parts, edit found)
  found.fail_if_any()

  Trip.of(first_date else panic("a missing date is a mistake"), days)
    else panic("days that don't follow each other are a mistake")
}

// Checks that each heading is for one day, and that they're numbered and dated in order.
fn read_first_date(parts: Outline, edit found: Mistakes) -> Date? {
  headings =
    parts.sections.filter_map(section => (section.lines[0].number, copy try section.heading))

  // After one wrong number, or a heading that has two, every later day would be reported too.
  in_order = count_in_order(headings)
  if not several_days.check_numbers(parts, headings[..in_order], edit found) { return none }
  if headings.get(in_order) is some((line, heading)) {
    found.add(
      line,
      "expected Day {in_order + 1} here. To mention a day, write [Day {heading.number}]",
    )
    return none
  }

  due = read_dates(headings, edit found)
  several_days.check_dates(headings, due, edit found)
  due.first()
}

// How many headings come before the first one with a wrong number.
fn count_in_order(headings: [(Int, DayLine)]) -> Size {
  for at, (_, heading) in headings {
    if heading.number.to_int() != at + 1 { return at }
  }

  headings.size
}

// Returns the date that each day should have, as far as that can be worked out, and lists those
// that have another. Each heading comes with the number of its line.
fn read_dates(headings: [(Int, DayLine)], edit found: Mistakes) -> List<Date> {
  if headings.is_empty() {
    found.add(none, "no days found. Each needs a heading such as \"Day 1: Mon 5 Apr 2027\"")
    return []
  }

  dated = headings.find_where(((_, heading)) => heading.date?.date() is not none) else {
    found.add(headings[0].0, "at least one day's heading needs a date with its year")
    return []
  }

  anchor = headings[dated].1.date?.date() else panic("it was just found")
  var due = List<Date>()
  for at, (line, heading) in headings {
    date = Date.of(anchor + at - dated) else {
      found.add(line, "Day {at + 1} is outside the calendar")
      break
    }

    if heading.date?.names(date) != true {
      found.add(line, "Day {at + 1} should be dated {dates.show(date)}")
    }

    due.push(date)
  }

  due
}

fn read_days(parts: Outline, edit found: Mistakes) -> List<Frozen<Day>> {
  day_count = parts.sections.count(section => section.heading is not none)
  var days = List<Frozen<Day>>()
  for section in parts.sections {
    if section.heading is none {
      check_has_no_details(section, days.is_empty(), edit found)
      continue
    }

    var day = read_day(section, edit found)
    number = days.size + 1
    line = section.lines[0].number
    if day.night is none and number < day_count {
      found.add(line, "Day {number} needs a line such as \"Overnight: Namche, Hotel Khangri\"")
    }

    if days.last() is some(previous) and previous.night is some(stay) {
      if day.start is none { day.start = stay.village }
      if not previous.leads_to(day) {
        found.add(
          line,
          "Day {number} should start in {stay.village.text}, where the night was spent",
        )
      }
    }

    days.push(Frozen.of(day))
  }

  days
}

// A booking that has strayed from its day would be moved, or left behind, without a word. An
// introduction may have lines such as "Start: Kathmandu", but a mark there would protect nothing.
fn check_has_no_details(section: Section, is_introduction: Bool, edit found: Mistakes) {
  for line in section.lines {
    has_mark = not marks.find(line.text).is_empty()
    if has_mark or (not is_introduction and details.read(line.text) is not none) {
      found.add(line.number, "this belongs in a day, but it's outside them all")
    }
  }
}

fn read_day(section: Section, edit found: Mistakes) -> Day {
  var day = Day {}
  for line in section.lines {
    if details.read(line.text) is some(detail) { add_detail(edit day, detail, line, edit found) }

    for mark in marks.find(line.text) {
      match mark {
        :fixed => day.is_fixed = true
        :spare => day.is_spare = true
        :acclimatisation => day.is_acclimatisation = true
      }
    }
  }

  day
}

fn add_detail(edit day: Day, detail: Detail, line: Line, edit found: Mistakes) {
  place = details.place_in(detail.value)

  // The value has lost its brackets, but those of "Booking: [Two porters]" are the booking's name.
  is_named = not place.is_empty()
    or (detail.label == :booking and names.booking(line.text).key.starts_with("["))
  is_repeated = detail.label == :start and day.start is not none
    or detail.label == :overnight and day.night is not none
  if not is_named { found.add(line.number, "a name is missing after the colon") }
  if is_repeated {
    found.add(line.number, "this day already has a line like this one")
  }

  match detail.label {
    :start => day.start = Name(place)
    :overnight => day.night = Stay { village: Name(place), lodge: names.lodge(line.text) }
    :flight => day.flights.push(Flight {
      route: details.route_in(detail.value),
      ticket: names.ticket(line.text),
    })
    :booking => day.bookings.push(names.booking(line.text))
  }
}
