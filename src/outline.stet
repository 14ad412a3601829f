// Cuts an itinerary's text into its days and the passages around them.
import ./markup { Heading }

const byte_order_mark = "\u{feff}"

// The text of a line that ended with CR LF keeps its CR.
pub data Line { number: Int, text: Text }

// A section has at least one line, and a day's first line is its heading.
pub data Section { heading: Heading?, lines: List<Line> }

// `records` lists the requests that have been carried out, whose lines are in no section.
pub data Outline { opening: Text, sections: List<Section>, records: List<Text> }

pub fn Outline.days(self) -> List<Section> {
  @sections.filter(section => section.heading is not none)
}

// A record is a comment, which Markdown doesn't show to the client.
pub fn record_line(record: Str) -> Text { "<!-- trekshift: {record} -->" }

fn read_record(line: Str) -> Text? {
  try (try line.trim().strip_prefix("<!-- trekshift: ")).strip_suffix(" -->")
}

pub fn numbered_lines(text: Str) -> List<Line> {
  var lines = List<Line>()
  for line in text.trim_prefix(byte_order_mark).trim_suffix("\n").split('\n') {
    lines.push(Line { number: lines.size + 1, text: line })
  }

  lines
}

pub fn read(text: Str) -> Outline {
  all_lines = numbered_lines(text)
  lines = all_lines.filter(line => read_record(line.text) is none)
  last_heading = lines.find_last_where(line => markup.read_heading(line.text) is not none)

  var sections = List<Section>()
  for at, line in lines {
    heading = markup.read_heading(line.text)
    is_past_last_heading = last_heading is some(last) and at > last
    if heading is not none or sections.last()?.ends_at(line, is_past_last_heading) != false {
      sections.push(Section { heading, lines: [] })
    }

    sections[sections.size - 1].lines.push(line)
  }

  Outline {
    opening: if text.starts_with(byte_order_mark) { byte_order_mark } else { "" },
    sections,
    records: all_lines.filter_map(line => read_record(line.text)),
  }
}

// A day ends at the summary of nights, or at a Markdown heading that's as large as its own. The
// last day also ends at a rule across the page, unless that underlines the text above it.
fn Section.ends_at(self, line: Line, is_last_day: Bool) -> Bool {
  if markup.is_summary_title(line.text) { return true }
  if @heading is none { return markup.heading_level(line.text) > 0 }

  own_level = markup.heading_level(@lines[0].text)
  level = markup.heading_level(line.text)
  if level > 0 { return own_level == 0 or level <= own_level }

  is_last_day and markup.is_rule(line.text) and @lines[@lines.size - 1].text.is_blank()
}
