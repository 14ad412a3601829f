// Finds wording that isn't marked as a reference, but may have been made wrong by a change. It's
// never edited, since "day 5" or "Saturday" may mean something else.
import scan { Scanner }
import ./brackets
import ./counts
import ./dates { Weekday }
import ./day_lines
import ./itinerary { Itinerary }
import ./joiners
import ./marks
import ./outline { Line }
import ./plan { Plan }
import ./references
import ./rows { Row }
import ./trip { Trip }
import ./words

// `line` is its number in the original text.
pub data Mention { line: Int, phrase: Text }

// `moved` has the original positions of the days that have moved or gone, and those past the old
// end that the trip now runs into. `weekdays` has the ones on which a day that has moved or gone
// fell.
type Finder {
  before: read Trip,
  after: read Trip,
  moved: Set<Int> = Set(),
  weekdays: Set<Weekday> = Set(),
}

pub fn find(itinerary: Itinerary, plan: Plan) -> List<Mention> {
  var finder = Finder { before: itinerary.trip, after: plan.trip }
  for was, position in plan.positions(itinerary.trip.days.size) {
    if position == was { continue }
    finder.moved.add(was)
    finder.weekdays.add(dates.weekday_of(itinerary.trip.date(was)))
  }

  for at in itinerary.trip.days.size..plan.trip.days.size { finder.moved.add(at) }

  var found = List<Mention>(), days_passed = 0
  for section in itinerary.outline.sections {
    day: Size? = if section.heading is none { none } else { days_passed }
    if day is not none { days_passed += 1 }

    for at, line in section.lines {
      var scanner = scan.new(prose(itinerary, line, section.row(at)))
      while not scanner.is_at_end() {
        start = scanner.offset()
        if finder.read_phrase(edit scanner, day) {
          found.push(Mention { line: line.number, phrase: scanner.text_since(start) })
        }
      }
    }
  }

  found
}

// A line without the parts that are kept up to date.
fn prose(itinerary: Itinerary, line: Line, own_row: read Row?) -> Text {
  if own_row is some(row) {
    text = unmarked(row.without_date(), itinerary.trip)
    return text.trim_prefix(row.parts.lead + row.parts.number)
  }

  text = if day_lines.read_heading(line.text) is some(heading) {
    "{heading.between}|{heading.rest}"
  } else if itinerary.summary.get(line.number) is some(row) {
    "{row.before}|{row.after}"
  } else {
    copy line.text
  }

  unmarked(text, itinerary.trip)
}

fn unmarked(text: Str, trip: Trip) -> Text {
  brackets.strip_where(text, bracket => {
    reference = references.read(bracket, trip) catch _ { panic("a wrong reference is a mistake") }

    reference is not none or marks.of(bracket) is not none
  })
}

// Moves past a word or a phrase, and says whether it may now be wrong. `day` is the one it's in.
fn Finder.read_phrase(self, edit scanner: Scanner, day: Size?) -> Bool {
  if references.read_day_word(edit scanner) {
    return read_numbers(edit scanner).any(number => @moved.has(number - 1))
  }

  if dates.read(edit scanner) is some(written) {
    positions = references.days_on(written, @before) + references.days_on(written, @after)
    return positions.any(at => @moved.has(at))
  }

  if counts.read(edit scanner) is some(count) {
    unit = count.unit() else return false
    length = references.length_of(@before, unit)
    return count.number() == length and length != references.length_of(@after, unit)
  }

  word = dates.upcoming(scanner, dates.letters)
  words.skip(edit scanner)
  weekday = weekday_meant_by(word) else return false

  // A day's own weekday is about that day, as with the Saturday market. Another may be about any.
  if day is some(at) and weekday == dates.weekday_of(@before.date(at)) { return @moved.has(at) }
  @weekdays.has(weekday)
}

// Reads "Sat", "saturday" or "Saturdays". A short name needs its capital, unlike "sat" and "sun".
fn weekday_meant_by(word: Str) -> Weekday? {
  singular = word.upper_ascii().trim_suffix("S")
  dates.weekday_named(if singular.ends_with("DAY") { singular } else { word })
}

// Reads "5", "5–7" or "5, 6 and 8".
fn read_numbers(edit scanner: Scanner) -> List<Int> {
  var numbers = List<Int>()
  loop {
    if scanner.eat_while(dates.digits).to_int() is some(number) { numbers.push(number) }
    var ahead = copy scanner
    is_joined = joiners.in_prose.any(link => ahead.eat(link))
    if not is_joined or dates.upcoming(ahead, dates.digits) == "" { return numbers }
    scanner = ahead
  }
}
