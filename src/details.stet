// A day's Start, Overnight, Flight and Booking lines, and the places that they name.
import ./brackets
import ./marks
import ./markup
import ./notes
import ./trip { Name }

pub type Label = start | overnight | flight | booking

// A line such as "Overnight: Namche, Hotel Sherpa".
pub data Detail { label: Label, value: Text }

pub fn read(line: Str) -> Detail? {
  (name, rest) = line.cut(':')
  label = try Label.from_name(markup.undecorated(name).lower_ascii())
  Detail { label, value: plain_value(brackets.strip(try rest)) }
}

// What follows a detail's colon, without its decoration.
pub fn plain_value(text: Str) -> Text {
  markup.undecorated(brackets.unlinked(text)).trim_suffix(".")
}

// The "Namche" of "Namche (3,440 m), Hotel Khangri".
pub fn place_in(value: Str) -> Str {
  markup.undecorated(value[..value.find_in(ascii_set(",(")) else value.size])
}

// A route ends at a comma or a parenthesis, but not at a note on the place where it starts, as in
// "Kathmandu (KTM) to Lukla".
pub fn route_in(value: Str) -> Name {
  route = trip.route_name(place_in(value))
  longer = trip.route_name(place_in(notes.strip(value)))
  if longer.key.contains(" to ") and not route.key.contains(" to ") { longer } else { route }
}

pub fn has_detail_or_mark(line: Str) -> Bool {
  read(line) is not none or not marks.find(line).is_empty()
}
