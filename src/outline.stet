// Cuts an itinerary's text into its days and the passages around them.
import ./markup { Heading }
import ./overview { Overview }
import ./overview_search
import ./rows { Row }

const byte_order_mark = "\u{feff}"

// The text of a line that ended with CR LF keeps its CR.
pub data Line { number: Int, text: Text }

// A section has at least one line, and a day's first line is its heading. An overview's lines run
// from its title to its last row.
pub data Section { heading: Heading?, lines: List<Line>, overview: Overview? = none }

// The overview's row that's at this position in `lines`, if there is one.
pub fn Section.row(self, at: Size) -> read Row? {
  if @overview is some(overview) {
    overview.rows.get(at - @lines.size + overview.rows.size)
  } else {
    none
  }
}

// `records` lists the requests that have been carried out, whose lines are in no section. Nor are
// the rows of a table of days between two days, and `misplaced_tables` has the line of each title.
pub data Outline {
  opening: Text,
  sections: List<Section>,
  records: List<Text>,
  misplaced_tables: List<Int>,
}

pub fn Outline.days(self) -> List<Section> {
  @sections.filter(section => section.heading is not none)
}

// A record is a comment, which Markdown doesn't show to the client.
pub fn record_line(record: Str) -> Text { "<!-- trekshift: {record} -->" }

fn read_record(line: Str) -> Text? {
  try (try line.trim().strip_prefix("<!-- trekshift: ")).strip_suffix(" -->")
}

pub fn numbered_lines(text: Str) -> List<Line> {
  var lines = List<Line>()
  for line in text.trim_prefix(byte_order_mark).trim_suffix("\n").split('\n') {
    lines.push(Line { number: lines.size + 1, text: line })
  }

  lines
}

pub fn read(text: Str) -> Outline {
  all_lines = numbered_lines(text)
  lines = all_lines.filter(line => read_record(line.text) is none)

  found = overview_search.find(lines)
  stray_rows =
    Set.of(found.misplaced.flat_map(place => place.overview.rows.map(row => row.line.number)))

  var sections = List<Section>(), done = 0
  for place in found.overviews {
    sections += sections_in(without(lines[done..place.title], stray_rows))
    own_lines = copy lines[place.title..place.end()]
    sections.push(Section { heading: none, lines: own_lines, overview: place.overview })
    done = place.end()
  }

  Outline {
    opening: if text.starts_with(byte_order_mark) { byte_order_mark } else { "" },
    sections: sections + sections_in(without(lines[done..], stray_rows)),
    records: all_lines.filter_map(line => read_record(line.text)),
    misplaced_tables: found.misplaced.map(place => lines[place.title].number),
  }
}

fn without(lines: [Line], numbers: Set<Int>) -> List<Line> {
  lines.filter(line => not numbers.has(line.number))
}

// No overview stands between two days, so these lines have all of the days, or none.
fn sections_in(lines: [Line]) -> List<Section> {
  var sections = List<Section>()
  for line in lines {
    heading = markup.read_heading(line.text)
    if heading is not none or sections.last()?.ends_at(line) != false {
      sections.push(Section { heading, lines: [] })
    }

    sections[sections.size - 1].lines.push(line)
  }

  last_day = sections.find_last_where(section => section.heading is not none)
  for at in reverse 0..sections.size {
    if sections[at].heading is not none
        and early_end(sections[at].lines, at == last_day) is some(end) {
      below = sections[at].lines.split_off(end)
      sections.insert(at + 1, Section { heading: none, lines: below })
    }
  }

  sections
}

// A day ends at the summary of nights, or at a Markdown heading that's as large as its own.
fn Section.ends_at(self, line: Line) -> Bool {
  if markup.is_summary_title(line.text) { return true }
  if @heading is none { return markup.heading_level(line.text) > 0 }

  is_as_large(markup.heading_level(line.text), markup.heading_level(@lines[0].text))
}

fn is_as_large(level: Int, own_level: Int) -> Bool {
  level > 0 and (own_level == 0 or level <= own_level)
}

// A day also ends at an underlined title that's as large as its heading, and the last day at a rule
// across the page. Returns that line's position in the day's `lines`, if there is one.
fn early_end(lines: [Line], is_last: Bool) -> Size? {
  if not lines.any(line => markup.is_rule(line.text)) { return none }

  underline = markup.underline_level(lines.get(1)?.text else "")
  own_level = if underline > 0 { underline } else { markup.heading_level(lines[0].text) }

  var end: Size? = none
  for at in 1..lines.size {
    text = lines[at].text
    is_closing_rule = is_last and markup.is_rule(text)
    if is_closing_rule and lines[at - 1].text.is_blank() { return end else at }

    // A rule that touches the text above may only be an underline, so it can't cut off a detail.
    if has_detail_or_mark(text) {
      end = none
    } else if end is none and at > 1 {
      level = if is_last { title_level(lines, at) } else { level_between_days(lines, at) }
      is_rule = is_closing_rule and title_level(lines, at - 1) == 0
      if is_rule or is_as_large(level, own_level) { end = at }
    }
  }

  end
}

// The level of the title at `at`, or 0. No rule ends a day here, so a title that's missed would be
// deleted with all that's below it. But a line with nothing below may only divide two days.
pub fn level_between_days(lines: [Line], at: Size) -> Int {
  level = markup.underline_level(lines.get(at + 1)?.text else "")
  text = lines[at].text.trim()
  if level == 0 or not markup.has_text(text) or has_detail_or_mark(text) { return 0 }
  if level == 2 and (text.ends_with(".") or markup.has_bullet(text)) { return 0 }

  // The end of a wrapped line stays with its start, which may be a fixed booking.
  is_indented = lines[at].text.char_list().first() is some(c) and (c.is_space() or c == '>')
  if is_indented and markup.has_text(lines[at - 1].text) { return 0 }

  has_text_below = lines[at + 2..].find_where(line => markup.has_text(line.text)) is some(gap)
    and title_level(lines, at + 2 + gap) == 0
  if has_text_below { level } else { title_level(lines, at) }
}

fn has_detail_or_mark(line: Str) -> Bool {
  markup.read_detail(line) is not none or not markup.marks(line).is_empty()
}

// The level of the underlined title at `at`, or 0. A sentence or a detail above a rule isn't one.
pub fn title_level(lines: [Line], at: Size) -> Int {
  text = lines[at].text.trim()
  is_title = lines[at - 1].text.is_blank()
    and not text.is_empty()
    and not text.ends_with(".")
    and not markup.is_rule(text)
    and not has_detail_or_mark(text)
  if is_title { markup.underline_level(lines.get(at + 1)?.text else "") } else { 0 }
}
