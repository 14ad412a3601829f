// Finds the overviews in an itinerary's lines. A list's rows can look just like the days' headings,
// so it has to work out which lines are the days.
import ./day_lines
import ./details
import ./markup
import ./outline { Line }
import ./overview { Overview }
import ./rows { Form, Row }
import ./underlines

// An overview, with the positions of its title and of its first row.
pub data Place { title: Size, first_row: Size, overview: Overview }

// The position of the line after its last row.
pub fn Place.end(self) -> Int { @first_row + @overview.rows.size }

// A line that can be read as a day's heading. It's listed if it can also be read as a row.
data Candidate { at: Size, number: Int?, has_year: Bool, has_night: Bool = false, is_listed: Bool }

// An overview stands before Day 1 or after the last day. Between two days a table is misplaced, and
// a list is prose.
pub data Found { overviews: List<Place> = [], misplaced: List<Place> = [] }

pub fn find(lines: [Line]) -> Found {
  var places = List<Place>()
  for at, line in lines {
    if markup.is_overview_title(line.text) and rows_below(lines, at) is some(place) {
      places.push(place)
    }
  }

  if places.is_empty() { return Found {} }

  candidates = candidates_in(lines, places)
  (first, last) = first_and_last_days(candidates, places) else return Found {}
  overviews = places.filter_map(place => {
    if place.end() <= first or place.title > last { return copy place }

    // Day 1 may come straight after the last row, but only if there's another Day 1 above it.
    above = place.overview.rows.first_items(max(first - place.first_row, 0))
    if above.first()?.parts.number.to_int() != 1 { return none }
    Place { ..place, overview: Overview { ..place.overview, rows: above } }
  })

  numbers = Set.of(candidates.filter(day => not day.is_listed).filter_map(day => day.number))
  misplaced = places
    .filter(place => first < place.title < last)
    .filter_map(place => misplaced_table(lines[..last], place.title, numbers))
  Found { overviews, misplaced }
}

// `numbers` has those of the headings that can't be rows.
fn misplaced_table(lines: [Line], title: Size, numbers: Set<Int>) -> Place? {
  var place = try rows_below(lines, title, tables_only: true)
  if place.overview.rows.find_where(row => is_part_of_a_day(row.line.text, numbers)) is some(end) {
    place.overview.rows.truncate(end)
  }

  if place.overview.rows.is_empty() { none } else { place }
}

// A detail or a heading with a "|" in it looks like one more row if it touches a table. It's a
// heading if it leads up to a day, and no other has its number.
fn is_part_of_a_day(line: Str, numbers: Set<Int>) -> Bool {
  if details.read(line) is not none { return true }

  number = day_lines.read_heading(line)?.number.to_int() else return false
  not numbers.has(number) and number.checked_add(1) is some(next) and numbers.has(next)
}

fn candidates_in(lines: [Line], places: [Place]) -> List<Candidate> {
  var found = List<Candidate>()
  for at, line in lines {
    if day_lines.read_heading(line.text) is some(heading) {
      found.push(Candidate {
        at,
        number: heading.number.to_int(),
        has_year: heading.date?.year is not none,
        is_listed: places.any(place => place.first_row <= at < place.end()),
      })
    } else if details.read(line.text)?.label == :overnight and edit found.last() is some(day) {
      day.has_night = true
    }
  }

  found
}

// The positions of their headings, or none if there's no Day 1.
fn first_and_last_days(candidates: [Candidate], places: [Place]) -> (Size, Size)? {
  first = copy try candidates
    .filter(day => day.number == 1)
    .min_by(day => (not day.has_night, day.is_listed, not day.has_year))

  // A day may have an "At a glance" of its own, and the next day's heading isn't a list below it.
  var last = first
  for day in candidates {
    is_next_day = places.any(place => place.first_row == day.at)
      and (day.number, last.number) is (some(number), some(previous))
      and number > previous
    if day.at > last.at and (not day.is_listed or is_next_day) { last = day }
  }

  (first.at, last.at)
}

// The rows may follow an introduction, but not another heading.
fn rows_below(lines: [Line], title: Size, tables_only: Bool = false) -> Place? {
  for at in title + 1..lines.size {
    if is_title(lines, at) { break }
    if lines.get(at + 1) is some(rule)
        and rows.read_columns(lines[at].text, rule.text) is some(columns)
        and read_rows(lines[at + 2..], :table(columns)) is some(overview) {
      return Place { title, first_row: at + 2, overview }
    }

    // A lone sentence about a day is part of the introduction.
    if not tables_only
        and read_rows(lines[at..], :list) is some(overview)
        and not (overview.rows is [only] and only.is_like_a_sentence()) {
      return Place { title, first_row: at, overview }
    }

    if day_lines.read_heading(lines[at].text) is not none { break }
  }

  none
}

fn is_title(lines: [Line], at: Size) -> Bool {
  text = lines[at].text
  markup.heading_level(text) > 0
    or underlines.is_title_after_blank(lines, at)
    or markup.is_summary_title(text)
    or markup.is_overview_title(text)
}

// Reads the rows that `lines` begins with, if there are any.
fn read_rows(lines: [Line], form: Form) -> Overview? {
  var found = List<Row>()
  for line in lines { found.push(rows.read(line, form) else break) }

  if found.is_empty() { none } else { Overview { form, rows: found } }
}
