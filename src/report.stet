// What the commands tell the person who runs them.
import ./agency { Agency }
import ./dates
import ./trip { Trip }

pub fn span(trip: Trip) -> Text {
  length = trip.days.size.with_noun("day", "days")
  "{length}, from {dates.show(trip.first_date)} to {dates.show(trip.last_date())}"
}

// One line for each day that the flight days or the permit dates don't allow.
pub fn conflicts(trip: Trip, agency: Agency) -> List<Text> {
  var lines = List<Text>()
  for at, day in trip.days {
    if agency.conflict(day, trip.date(at)) is some(conflict) {
      lines.push("Day {at + 1} is on {dates.show(trip.date(at))}, but {conflict.describe()}.")
    }
  }

  lines
}

// A village that's spelled differently in the two files would escape its permit's dates.
pub fn unmatched_villages(trip: Trip, agency: Agency) -> List<Text> {
  agency.permits.filter_map(permit => {
    missing = permit.villages.filter(village => not trip.days.any(day => day.visits(village)))
    if missing.is_empty() { return none }
    names = missing.map(village => copy village.text).join(", ")
    "the {permit.name.text} permit names {names}, where this trip spends no night"
  })
}

// A title and its items, or nothing if there are no items.
pub fn section(title: Str, items: [Text]) -> Text {
  if items.is_empty() { "" } else { "\n{title}:\n" + items.map(item => "  {item}\n").join("") }
}
