// Edits an itinerary's text to match a plan, and leaves all other wording as it was.
import ./brackets
import ./dates { Habits }
import ./day_ends
import ./day_lines { DayLine }
import ./details
import ./itinerary { Itinerary }
import ./marks
import ./markup
import ./names
import ./new_headings
import ./new_rows
import ./outline { Line, Section }
import ./overview { Overview }
import ./plan { Plan }
import ./references
import ./request { Request }
import ./rows { Row }
import ./shapes { NewDay }
import ./trip { Day, Trip }
import ./wrapping

// How the itinerary writes numbers and dates: "Day 04" has a width of 2.
data Style { number_width: Int, habits: Habits }

// The style of the days' headings, or of an overview's rows. `usual` is for what they don't show.
fn style_of(headings: [DayLine], usual: Habits) -> Style {
  var style = Style { number_width: 1, habits: usual }
  for heading in reverse headings {
    style.number_width = heading.number.size
    if heading.date is some(date) { style.habits = date.habits(style.habits) }
  }

  style
}

// `line_numbers` has the new number of each original line that remains. `reworded_details` has each
// line such as "Booking: Porters until [Day 7]" whose references have changed. `unfilled_rows`
// has the number of each added row that has empty cells.
pub data Rewritten {
  text: Text,
  line_numbers: Map<Int, Int>,
  reworded_details: List<Line>,
  unfilled_rows: List<Int>,
}

// Why the references in a line can't be brought up to date.
pub type StuckReference = day_is_gone(line: Int, day: Size) | in_fixed_booking(line: Int)

// Writes the changed itinerary, a line at a time.
type Writer {
  before: read Trip,
  plan: read Plan,
  positions: List<Size?>,
  style: Style,
  lines: List<Text> = [],
  line_numbers: Map<Int, Int> = Map(),
  reworded_details: List<Line> = [],
  unfilled_rows: List<Int> = [],
}

pub fn apply(itinerary: Itinerary, plan: Plan, request: Request) -> Rewritten {
  positions = plan.positions(itinerary.trip.days.size)
  style =
    style_of(itinerary.outline.sections.filter_map(section => copy section.heading), Habits {})
  var writer = Writer { before: itinerary.trip, plan, positions, style }
  var was = 0
  for place, section in itinerary.outline.sections {
    if section.heading is some(heading) {
      if positions[was] is some(at) { writer.write_day(section, heading, at, request.title()) }
      was += 1
    } else if section.overview is some(overview) {
      writer.write_overview(section, overview, request.title())
    } else {
      if 0 < was < positions.size and positions[was - 1] is none {
        writer.keep_gap(itinerary.outline.sections[place - 1], section)
      }

      for line in section.lines {
        if itinerary.summary.get(line.number) is some(row) {
          if row.write(plan.trip) is some(text) { writer.write_line(Line { ..line, text }) }
        } else {
          writer.write_line(line)
        }
      }
    }
  }

  add_records(edit writer.lines, itinerary.outline.records + request.records(itinerary.trip))
  text = itinerary.outline.opening + writer.lines.join("\n") + "\n"
  Rewritten {
    text,
    line_numbers: writer.line_numbers,
    reworded_details: writer.reworded_details,
    unfilled_rows: writer.unfilled_rows,
  }
}

// Writes the day that's now at `at`, and any new ones after it. `title` is for those requested.
fn Writer.write_day(edit self, section: Section, heading: DayLine, at: Size, title: Str?) {
  @write_line(Line { number: section.lines[0].number, text: @heading_text(heading, at, @style) })
  for whole in wrapping.whole_lines(section.lines[1..]) {
    is_fixed = whole.any(line => marks.find(line.text).has(:fixed))
    if is_fixed and whole.any(line => @updated(line.text, line.number) != line.text) {
      fail StuckReference.in_fixed_booking(whole[0].number)
    }

    for line in whole { @write_line(line) }
  }

  for (added, new_title) in @added_after(at, title) {
    marked = new_title + mark_for(@plan.trip.days[added])
    text = new_headings.write(heading, @new_day(heading, added, @style, marked))
    @lines += added_day(section, text)
  }
}

// A passage may need the blank line above it, though that was the end of a day that has gone.
fn Writer.keep_gap(edit self, above: Section, passage: Section) {
  gap = day_ends.gap_needed_below(above.lines, passage.lines) else return
  if @lines.last()?.is_blank() == false { @lines.push(gap) }
}

// The position and the title of each new day that follows the one at `at`.
fn Writer.added_after(self, at: Size, title: Str?) -> List<(Size, Text)> {
  var found = List<(Size, Text)>()
  for added in at + 1..@plan.origins.size {
    if @plan.origins[added] is :written(_) { break }
    own_title = if @plan.origins[added] == :requested { title } else { none }
    found.push((added, title_for(@plan.trip.days[added], own_title)))
  }

  found
}

// Each row follows its day, and each new day gets one. `title` is for those requested.
fn Writer.write_overview(edit self, section: Section, overview: Overview, title: Str?) {
  for line in section.lines[..section.lines.size - overview.rows.size] { @write_line(line) }

  style = style_of(overview.rows.map(row => copy row.parts), @style.habits)
  for was, row in overview.rows {
    at = @positions[was] else continue
    above = @row_text(row, at, style)
    @lines.push(above)
    @line_numbers[row.line.number] = @lines.size

    for (added, new_title) in @added_after(at, title) {
      pattern = new_rows.pattern(row, overview.form)
      day = @new_day(pattern, added, style, new_title)
      match overview.form {
        :list => @lines.push(new_rows.in_list(pattern, day))
        :table(columns) => {
          @lines.push(new_rows.in_table(above, columns, pattern, day))
          if new_rows.has_cells_to_fill(columns) { @unfilled_rows.push(@lines.size) }
        }
      }
    }
  }
}

fn Writer.row_text(self, row: Row, at: Size, style: Style) -> Text {
  // The number may be in a reference, as in [Day 6, Saturday].
  front = @updated(row.parts.lead + row.parts.number + row.parts.between, row.line.number)
  between = front[row.parts.lead.size..].trim_start_chars(dates.digits)
  rest = @updated(row.parts.rest, row.line.number)
  @heading_text(DayLine { ..row.parts, between, rest }, at, style)
}

// The added day at `at`, as it's written below the heading or the row `previous`.
fn Writer.new_day(self, previous: DayLine, at: Size, style: Style, title: Str) -> NewDay {
  NewDay {
    number: number_text(previous, at, style),
    date: @date_text(previous, at, style),
    weekday: dates.weekday_of(@plan.trip.date(at)),
    title,
  }
}

// Brings the references up to date in all or part of the line that has this number.
fn Writer.updated(self, wording: Str, line: Int) -> Text {
  var text = "", done = 0
  for bracket in brackets.find(wording) {
    found = references.read(bracket, @before) catch _ { panic("a wrong reference is a mistake") }
    reference = found else continue
    text += wording[done..bracket.start]
    text += reference.write(@plan.trip, @positions, @style.habits) catch gone {
      fail StuckReference.day_is_gone(line, gone.at)
    }

    done = bracket.end
  }

  text + wording[done..]
}

// Writes a line with its references brought up to date.
fn Writer.write_line(edit self, line: Line) {
  text = @updated(line.text, line.number)
  if text != line.text and details.read(text) is not none {
    @reworded_details.push(Line { number: @lines.size + 1, text })
  }

  @lines.push(text)
  @line_numbers[line.number] = @lines.size
}

// The records are in the itinerary itself, so a change and its record are saved together.
fn add_records(edit lines: List<Text>, records: [Text]) {
  ending = if lines[0].ends_with("\r") { "\r" } else { "" }
  if ending != "" and not lines[lines.size - 1].ends_with(ending) {
    lines[lines.size - 1] += ending
  }

  if not lines[lines.size - 1].is_blank() { lines.push(ending) }
  for record in records { lines.push(outline.record_line(record) + ending) }
}

fn Writer.heading_text(self, heading: DayLine, at: Size, style: Style) -> Text {
  number = number_text(heading, at, style)
  "{heading.lead}{number}{heading.between}{@date_text(heading, at, style)}{heading.rest}"
}

// Only an overview's row can do without a date.
fn Writer.date_text(self, heading: DayLine, at: Size, style: Style) -> Text {
  if heading.date is some(date) { date.write(@plan.trip.date(at), style.habits) } else { "" }
}

fn number_text(heading: DayLine, at: Size, style: Style) -> Text {
  // "Day 4" and "Day 04" show their own widths, but "Day 10" doesn't.
  shows_width = heading.number.size == 1 or heading.number.starts_with("0")
  width = if shows_width {
    heading.number.size
  } else {
    min(heading.number.size, style.number_width)
  }

  (at + 1).zero_pad(width)
}

fn title_for(day: Day, title: Str?) -> Text {
  village = day.night?.village.text else panic("an added day has a night")
  kind = if day.is_acclimatisation {
    "Acclimatisation"
  } else if day.is_spare {
    "Spare"
  } else {
    "Rest"
  }

  if title is some(own) { own } else { "{kind} day in {village}" }
}

fn mark_for(day: Day) -> Str {
  if day.is_acclimatisation { " [acclimatisation]" } else if day.is_spare { " [spare]" } else { "" }
}

// A new day, which takes its spacing and its Overnight line from the day before it.
fn added_day(previous: Section, heading: Str) -> List<Text> {
  body = previous.lines[1..]
  overnight = body.first_where(line => details.read(line.text)?.label == :overnight)
    else panic("a day is only added after a night")

  var lines: List<Text> = [heading]
  if body[0].text.is_blank() or markup.is_rule(body[0].text) { lines.push(body[0].text) }
  lines.push(names.repeatable(overnight.text))
  lines + day_ends.closing_space(previous.lines).map(line => copy line.text)
}
