// What an itinerary says, apart from its wording.
import unicode
import ./dates { Date }
import ./rules { starts_after }

// A name as it was written. Two names are the same if their keys are. `words` are the key's, and
// are kept because the search for a plan asks about a day's permits many times.
pub data Name { text: Text, key: Text, words: List<Text> }

// The key leaves out case, spacing, and the marks for bold and italics.
pub fn Name.new(text: Str) -> Name {
  plain = unicode.name_key(text).replace("*", "").replace("_", "").replace(",", " , ")
  key = unicode.words(plain).join(" ")
  Name { text: unicode.trim(text).replace("**", ""), key, words: words_of(key) }
}

// Spaces and hyphens part words.
fn words_of(key: Str) -> List<Text> {
  parts = unicode.split_where(key, c => c is ' ' | '-' | '\u{2010}' | '\u{2011}')
  parts.filter(word => not word.is_empty()).map(word => copy word)
}

// The name of a flight's route, in which a dash or an arrow means "to".
pub fn route_name(text: Str) -> Name {
  var plain: Text = text
  for sign in ["->", "→", "–", "—", "-"] { plain = plain.replace(sign, " to ") }
  Name { ..Name(plain), text: unicode.trim(text) }
}

// `lodge` and `ticket` name a reservation, as in "Namche, Hotel Khangri". Each is what follows the
// label, without its marks, references and heights. A lodge is also without notes on its village.
pub data Stay { village: Name, lodge: Name }
pub data Flight { route: Name, ticket: Name }

pub data Day {
  start: Name? = none,  // Only the first day's can be unknown.
  night: Stay? = none,  // Only the last day can do without one.
  flights: List<Flight> = [],
  bookings: List<Name> = [],
  is_fixed: Bool = false,
  is_spare: Bool = false,
  is_acclimatisation: Bool = false,
}

// Whether `next` starts where the night of this day is spent.
pub fn Day.leads_to(self, next: Day) -> Bool {
  @night is some(stay) and next.start is some(village) and village.key == stay.village.key
}

pub fn Day.sleeps_in(self, village: Name) -> Bool {
  @night is some(stay) and stay.village.key == village.key
}

// Whether this day may be given up to absorb a shift. It has to end where it starts.
pub fn Day.is_slack(self) -> Bool {
  @is_spare and not @is_acclimatisation and not @is_fixed and @leads_to(self)
}

// Only the first day has a date, so the days can't help being consecutive.
pub type Trip { pub readonly first_date: Date, pub readonly days: List<Frozen<Day>> }
  claim @days.size >= 1 and Date.of(@first_date + @days.size - 1) is not none

  // Each day starts where the previous night was spent.
  claim every at in 1..@days.size { starts_after(@days[at - 1], @days[at]) }

// Returns none if the days don't make a trip.
pub fn Trip.of(first_date: Date, take days: List<Frozen<Day>>) -> Trip? {
  if days.is_empty() or Date.of(first_date + days.size - 1) is none { return none }
  for at in 1..days.size {
    if not days[at - 1].leads_to(days[at]) { return none }
  }

  Trip { first_date, days }
}

// The date of the day at this position, where the first day is at 0.
pub fn Trip.date(self, at: Size) -> Date {
  require at < @days.size

  @first_date + at
}

pub fn Trip.last_date(self) -> Date { @date(@days.size - 1) }

pub fn Trip.nights(self) -> Int { @days.count(day => day.night is not none) }

pub fn Trip.nights_in(self, village: Name) -> Int { @days.count(day => day.sleeps_in(village)) }
