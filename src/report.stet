// What the commands tell the person who runs them.
import unicode
import ./agency { Agency, allows, may_visit }
import ./brackets
import ./dates { Date }
import ./details
import ./draft { Obstacle }
import ./errands
import ./itinerary { Itinerary }
import ./markup
import ./mentions
import ./notes
import ./plan { Plan, Refusal }
import ./rewrite { Rewritten, StuckReference }
import ./stays { Unclear }
import ./trip { Trip, route_name }
import ./words

pub fn span(trip: Trip) -> Text {
  length = trip.days.size.with_noun("day", "days")
  "{length}, from {dates.show(trip.first_date)} to {dates.show(trip.last_date())}"
}

// One line for each day that the flight days or the permit dates don't allow.
pub fn conflicts(trip: Trip, agency: Agency) -> List<Text> {
  claim result.is_empty()
    == every at, day in trip.days { allows(agency, day, trip.first_date + at) }

  var lines = List<Text>()
  for at, day in trip.days {
    if agency.conflict(day, trip.date(at)) is some(conflict) {
      lines.push("Day {at + 1} is on {dates.show(trip.date(at))}, but {conflict.describe()}.")
    }
  }

  lines
}

// What the command can't settle by itself.
pub fn doubts(itinerary: Itinerary, trip: Trip, agency: Agency) -> List<Text> {
  var lines = unchecked_flights(itinerary)
    + unchecked_routes(itinerary, agency)
    + unread_details(itinerary)
    + unmatched_villages(trip, agency)
  if itinerary.summary.is_empty() {
    lines.push("no summary was found under a title such as \"Nights in each village\"")
  }

  lines
}

// A flight that's only in a heading would be moved without a look at its weekdays.
fn unchecked_flights(itinerary: Itinerary) -> List<Text> {
  var lines = List<Text>()
  for at, section in itinerary.outline.days() {
    day = itinerary.trip.days[at]
    heading = markup.undecorated(section.lines[0].text)
    mentions_flying = words.split(heading.lower_ascii()).any(word => word is "fly" | "flight")
    if mentions_flying and day.flights.is_empty() and not day.is_fixed and not day.is_spare {
      lines.push("\"{heading}\" has no Flight line, so its flight wasn't checked")
    }
  }

  lines
}

// So would one of the agency's routes in a sentence, or as a second leg.
fn unchecked_routes(itinerary: Itinerary, agency: Agency) -> List<Text> {
  routes = agency.schedules.map(schedule => (copy schedule.route, route_words(schedule.route.text)))
  var lines = List<Text>()
  for at, section in itinerary.outline.days() {
    day = itinerary.trip.days[at]
    if day.is_fixed or day.is_spare { continue }

    for line in section.lines {
      line_words = route_words(line.text)
      for (route, wanted) in routes {
        if line_words.contains(wanted)
            and not day.flights.any(flight => flight.route.key == route.key) {
          lines.push("\"{markup.undecorated(line.text)}\" names {route.text}, which wasn't checked")
        }
      }
    }
  }

  lines
}

// Each word has a space on both sides, so that only whole ones match.
fn route_words(text: Str) -> Text {
  key = route_name(notes.strip(text)).key
  parts = unicode.split_where(key, c => c.is_space() or unicode.is_punctuation_or_symbol(c))
  " {parts.filter(word => not word.is_empty()).join(" ")} "
}

// "Return flight: …" and "Bookings: …" are prose, so their days would move without a word of them.
fn unread_details(itinerary: Itinerary) -> List<Text> {
  var lines = List<Text>()
  for section in itinerary.outline.days() {
    for line in section.lines[1..] {
      if has_label_like_a_detail(line.text) and details.read(line.text) is none {
        lines.push("\"{markup.undecorated(line.text)}\" isn't read as a Flight or Booking line")
      }
    }
  }

  lines
}

// A dash also parts a sentence, so only a short label counts before one.
fn has_label_like_a_detail(line: Str) -> Bool {
  plain = notes.strip(brackets.strip(line))
  text = markup.undecorated(plain)
  [":", "–", "—", " - "].any(sign => {
    (label, some(_)) = text.cut_text(sign) else return false
    label_words = words.split(label)
    (sign == ":" or label_words.size <= 2)
      and label_words.last() is some(word)
      and word.lower_ascii() is "flight" | "flights" | "booking" | "bookings"
  })
}

// A village that's spelled differently in the two files would escape its permit's dates.
fn unmatched_villages(trip: Trip, agency: Agency) -> List<Text> {
  agency.permits.filter_map(permit => {
    missing = permit.villages.filter(village => not trip.days.any(day => may_visit(day, village)))
    if missing.is_empty() { return none }
    names = missing.map(village => copy village.text).join(", ")
    "the {permit.name.text} permit names {names}, where this trip spends no night"
  })
}

// A title and its items, or nothing if there are no items.
pub fn section(title: Str, items: [Text]) -> Text {
  if items.is_empty() { "" } else { "\n{title}:\n" + items.map(item => "  {item}\n").join("") }
}

pub fn unclear_name(unclear: Unclear) -> Text {
  name = unclear.name.text
  if unclear.villages.is_empty() { return "This trip spends no night in \"{name}\"." }

  choices = unclear.villages.map(village => copy village.text).join(", ")
  "\"{name}\" fits several villages: {choices}. Give the whole name of one."
}

pub fn refusal(reason: Refusal, trip: Trip) -> Text {
  match reason {
    :past_the_end => "The trip ends on Day {trip.days.size}."
    :no_night(at) => "Day {at + 1} ends the trip, so it can't be removed or followed by another."
    :is_fixed(at) => "Day {at + 1} has a fixed booking, so it can't be removed."
    :is_acclimatisation(at) => "Day {at + 1} is for adjusting to altitude, so it can't be removed."
    :breaks_route => "Days can only be removed if they end in the village where they start."
    :spare_comes_back =>
      "That spare time would only be added back, for the sake of the days after it."
    :blocked(at, date, obstacle) => blockage(at, date, obstacle, trip)
  }
}

fn blockage(position: Size?, date: Date?, obstacle: Obstacle, trip: Trip) -> Text {
  new_date = date else return "The trip would run past the end of the calendar."
  problem = match obstacle {
    :fixed =>
      "it has a fixed booking on {dates.show(trip.date(position else panic("it isn't new")))}"
    :not_allowed(conflict) => conflict.describe()
    :elsewhere | :outside_calendar => panic("the route and the date have been checked")
  }

  at = position else return "An added day would be on {dates.show(new_date)}, but {problem}."
  if new_date == trip.date(at) {
    return "Day {at + 1} is on {dates.show(new_date)}, but {problem}."
  }

  "Day {at + 1} would move to {dates.show(new_date)}, but {problem}. Spare days can't absorb the shift."
}

pub fn stuck_reference(stuck: StuckReference) -> Text {
  match stuck {
    :day_is_gone(line, day) =>
      "Line {line} refers to Day {day + 1}, which this change takes out. Reword it first."
    :in_fixed_booking(line) =>
      "Line {line} is a fixed booking, and this change would alter a reference in it. "
        + "Mark the day that it means as [fixed] too, or reword it."
  }
}

// What a plan does to an itinerary.
pub fn changes(before: Itinerary, plan: Plan, agency: Agency, rewritten: Rewritten) -> Text {
  claim result.bytes.contains(errands.listing(errands.entries(before.trip, plan.trip)))

  unmarked = mentions.find(before, plan).filter_map(
    mention => "line {try rewritten.line_numbers.get(mention.line)} still says \"{mention.phrase}\""
  )

  // A reservation's name leaves out its references, so the list can't show that they've changed.
  reworded = rewritten.reworded_details.map(
    line => "line {line.number} now says \"{markup.undecorated(line.text)}\", so it may need rebooking"
  )

  unfilled = rewritten.unfilled_rows.map(line => "line {line} has cells to fill in")

  opening = "The trip now has {span(plan.trip)}. It had {before.trip.days.size}.\n"
    + section("Added", added_days(plan))
    + section("Taken out", removed_text(before, plan))
    + section("Moved", moved_days(plan))
  listing = errands.write(errands.entries(before.trip, plan.trip))
  closing =
    section("Check by hand", unfilled + reworded + unmarked + doubts(before, plan.trip, agency))
  proof contains_its_middle(opening, listing, closing)
  opening + listing + closing
}

proof fn contains_its_middle(start: [u8], middle: [u8], end: [u8]) {
  claim (start + middle + end).contains(middle)
}

fn added_days(plan: Plan) -> List<Text> {
  var lines = List<Text>()
  for at, origin in plan.origins {
    reason = match origin {
      :written(_) => continue
      :requested => "as requested"
      :absorbing => "as a spare day, so that later days keep their dates"
      :waiting => "as a spare day, to wait for a flight"
    }

    village = plan.trip.days[at].night?.village.text else panic("an added day has a night")
    lines.push("Day {at + 1}, {dates.show(plan.trip.date(at))}, in {village}, {reason}")
  }

  lines
}

// The whole text of each day that has gone, and its rows, since the file will no longer have them.
fn removed_text(before: Itinerary, plan: Plan) -> List<Text> {
  positions = plan.positions(before.trip.days.size)
  overviews = before.outline.sections.filter_map(section => copy section.overview)
  var lines = List<Text>()
  for was, day in before.outline.days() {
    if positions[was] is not none { continue }
    lines.push(markup.undecorated(day.lines[0].text))
    for line in day.lines[1..] {
      if not line.text.is_blank() { lines.push("  {line.text.trim()}") }
    }

    for overview in overviews {
      lines.push("  Overview: {overview.rows[was].line.text.trim()}")
    }
  }

  lines
}

fn day_range(first: Size, last: Size) -> Text {
  if first == last { "Day {first + 1}" } else { "Days {first + 1}–{last + 1}" }
}

// One line for each run of days that moved together.
fn moved_days(plan: Plan) -> List<Text> {
  var moves = List<(Size, Int)>()
  for at, origin in plan.origins {
    moves.push((at, if origin is :written(was) { at - was } else { 0 }))
  }

  moves.chunks_by(move => move.1).filter_map(run => {
    (first, shift) = run[0]
    if shift == 0 { return none }
    last = run[run.size - 1].0
    distance =
      "{shift.abs().with_noun("day", "days")} {if shift > 0 { "later" } else { "earlier" }}"
    "{day_range(first - shift, last - shift)} to {day_range(first, last)}, {distance}"
  })
}
