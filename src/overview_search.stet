// Finds the overviews in an itinerary's lines.
import ./markup
import ./outline { Line }
import ./overview { Overview }
import ./rows { Row }

// An overview, with the positions of its title and of the line after its last row.
pub data Place { title: Size, end: Size, overview: Overview }

// An overview stands before Day 1 or after the last day. Anywhere else, its title is prose.
pub fn find(lines: [Line]) -> List<Place> {
  var places = List<Place>()
  for at, line in lines {
    if markup.is_overview_title(line.text) and rows_below(lines, at) is some(place) {
      places.push(place)
    }
  }

  if places.is_empty() { return places }

  var days = List<Size>()
  for at, line in lines {
    is_row = places.any(place => place.first_row() <= at < place.end)
    if not is_row and markup.read_heading(line.text) is not none { days.push(at) }
  }

  (some(first), some(last)) = (days.first(), days.last()) else return []
  places.filter(place => place.title < first or place.title > last)
}

fn Place.first_row(self) -> Int { @end - @overview.rows.size }

// The rows may follow an introduction, but not another heading.
fn rows_below(lines: [Line], title: Size) -> Place? {
  for at in title + 1..lines.size {
    if is_title(lines, at) { break }
    if read_table(lines[at..]) is some(overview) {
      return Place { title, end: at + 2 + overview.rows.size, overview }
    }

    if markup.read_heading(lines[at].text) is not none { break }
  }

  none
}

fn is_title(lines: [Line], at: Size) -> Bool {
  text = lines[at].text
  markup.heading_level(text) > 0
    or outline.title_level(lines, at) > 0
    or markup.is_summary_title(text)
    or markup.is_overview_title(text)
}

// Reads the table of days that `lines` begins with, if it has any rows.
fn read_table(lines: [Line]) -> Overview? {
  [head, rule, ..] = lines else return none
  columns = try rows.read_columns(head.text, rule.text)
  var found = List<Row>()
  for line in lines[2..] {
    if not rows.is_in_table(line.text) { break }
    found.push(rows.read_table_row(line, columns))
  }

  if found.is_empty() { none } else { Overview { columns, rows: found } }
}
