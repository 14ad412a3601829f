// Cuts an itinerary's text into its days and the passages around them.
import ./day_ends
import ./day_lines { DayLine }
import ./markup
import ./overview { Overview }
import ./overview_search
import ./rows { Row }

const byte_order_mark = "\u{feff}"

// The text of a line that ended with CR LF keeps its CR.
pub data Line { number: Int, text: Text }

// A section has at least one line, and a day's first line is its heading. An overview's lines run
// from its title to its last row.
pub data Section { heading: DayLine?, lines: List<Line>, overview: Overview? = none }

// The overview's row that's at this position in `lines`, if there is one.
pub fn Section.row(self, at: Size) -> read Row? {
  if @overview is some(overview) {
    overview.rows.get(at - @lines.size + overview.rows.size)
  } else {
    none
  }
}

// `records` lists the requests that have been carried out, whose lines are in no section. Nor are
// the rows of a table of days between two days, and `misplaced_tables` has the line of each title.
pub data Outline {
  opening: Text,
  sections: List<Section>,
  records: List<Text>,
  misplaced_tables: List<Int>,
}

pub fn Outline.days(self) -> List<Section> {
  @sections.filter(section => section.heading is not none)
}

// A record is a comment, which Markdown doesn't show to the client.
pub fn record_line(record: Str) -> Text { "<!-- trekshift: {record} -->" }

fn read_record(line: Str) -> Text? {
  try (try line.trim().strip_prefix("<!-- trekshift: ")).strip_suffix(" -->")
}

pub fn numbered_lines(text: Str) -> List<Line> {
  var lines = List<Line>()
  for line in text.trim_prefix(byte_order_mark).trim_suffix("\n").split('\n') {
    lines.push(Line { number: lines.size + 1, text: line })
  }

  lines
}

pub fn read(text: Str) -> Outline {
  all_lines = numbered_lines(text)
  lines = all_lines.filter(line => read_record(line.text) is none)

  found = overview_search.find(lines)
  stray_rows =
    Set.of(found.misplaced.flat_map(place => place.overview.rows.map(row => row.line.number)))

  var sections = List<Section>(), done = 0
  for place in found.overviews {
    sections += sections_in(except_lines(lines[done..place.title], stray_rows))
    own_lines = copy lines[place.title..place.end()]
    sections.push(Section { heading: none, lines: own_lines, overview: place.overview })
    done = place.end()
  }

  Outline {
    opening: if text.starts_with(byte_order_mark) { byte_order_mark } else { "" },
    sections: sections + sections_in(except_lines(lines[done..], stray_rows)),
    records: all_lines.filter_map(line => read_record(line.text)),
    misplaced_tables: found.misplaced.map(place => lines[place.title].number),
  }
}

fn except_lines(lines: [Line], numbers: Set<Int>) -> List<Line> {
  lines.filter(line => not numbers.has(line.number))
}

// No overview stands between two days, so these lines have all of the days, or none.
fn sections_in(lines: [Line]) -> List<Section> {
  var headings = List<(Size, DayLine)>()
  for at, line in lines {
    if day_lines.read_heading(line.text) is some(heading) { headings.push((at, heading)) }
  }

  starts = headings.map(((at, _)) => at) + [lines.size]
  var sections = passages_in(lines[..starts[0]])
  for day, (start, heading) in take headings {
    run = lines[start..starts[day + 1]]
    end = day_ends.find(run, is_last: day + 2 == starts.size)
    sections.push(Section { heading, lines: run[..end.at] })
    if end.at < end.next_heading {
      sections.push(Section { heading: none, lines: run[end.at..end.next_heading] })
    }

    sections += passages_in(run[end.next_heading..])
  }

  sections
}

// Outside the days, any Markdown heading starts a section, and so does the summary's title.
fn passages_in(lines: [Line]) -> List<Section> {
  var sections = List<Section>()
  for line in lines {
    if sections.is_empty()
        or markup.heading_level(line.text) > 0
        or markup.is_summary_title(line.text) {
      sections.push(Section { heading: none, lines: [] })
    }

    sections[sections.size - 1].lines.push(line)
  }

  sections
}
