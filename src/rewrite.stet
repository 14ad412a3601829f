// Edits an itinerary's text to match a plan, and leaves all other wording as it was.
import ./dates { Habits }
import ./itinerary { Itinerary }
import ./markup { Heading }
import ./outline { Line, Section }
import ./plan { Plan }
import ./references
import ./request { Request }
import ./trip { Day, Trip }

// How the itinerary writes numbers and dates: "Day 04" has a width of 2.
data Style { number_width: Int, habits: Habits }

fn style_of(itinerary: Itinerary) -> Style {
  var style = Style { number_width: 1, habits: Habits {} }
  for section in reverse itinerary.outline.sections {
    heading = section.heading else continue
    style.number_width = heading.number.size
    style.habits = date_of(heading).habits(style.habits)
  }

  style
}

fn date_of(heading: Heading) -> dates.WrittenDate {
  heading.date else panic("a heading without a date is a mistake")
}

// `line_numbers` has the new number of each original line that remains. `reworded_details` has each
// line such as "Booking: Porters until [Day 7]" whose references have changed.
pub data Rewritten { text: Text, line_numbers: Map<Int, Int>, reworded_details: List<Line> }

// Why the references in a line can't be brought up to date.
pub type StuckReference = day_is_gone(line: Int, day: Size) | in_fixed_booking(line: Int)

// Writes the changed itinerary, a line at a time.
type Writer {
  before: read Trip,
  plan: read Plan,
  positions: List<Size?>,
  style: Style,
  lines: List<Text> = [],
  line_numbers: Map<Int, Int> = Map(),
  reworded_details: List<Line> = [],
}

pub fn apply(itinerary: Itinerary, plan: Plan, request: Request) -> Rewritten {
  positions = plan.positions(itinerary.trip.days.size)
  var writer = Writer { before: itinerary.trip, plan, positions, style: style_of(itinerary) }
  var was = 0
  for section in itinerary.outline.sections {
    if section.heading is some(heading) {
      if positions[was] is some(at) { writer.write_day(section, heading, at, request.title()) }
      was += 1
    } else {
      for line in section.lines {
        if itinerary.summary.get(line.number) is some(row) {
          if row.write(plan.trip) is some(text) { writer.write_line(Line { ..line, text }) }
        } else {
          writer.write_line(line)
        }
      }
    }
  }

  add_records(edit writer.lines, itinerary.outline.records + [request.record()])
  text = itinerary.outline.opening + writer.lines.join("\n") + "\n"
  Rewritten { text, line_numbers: writer.line_numbers, reworded_details: writer.reworded_details }
}

// Writes the day that's now at `at`, and any new ones after it. `title` is for those requested.
fn Writer.write_day(edit self, section: Section, heading: Heading, at: Size, title: Str?) {
  @write_line(Line { number: section.lines[0].number, text: @heading_text(heading, at) })
  for line in section.lines[1..] { @write_line(line) }

  for added in at + 1..@plan.origins.size {
    if @plan.origins[added] is :written(_) { break }
    own_title = if @plan.origins[added] == :requested { title } else { none }
    new_title = title_for(@plan.trip.days[added], own_title)
    @lines += added_day(section, @added_heading(heading, new_title, added))
  }
}

// Right beside the new title, a weekday in lower case would be prose, so a dash has to part them.
fn Writer.added_heading(self, previous: Heading, title: Str, at: Size) -> Text {
  text = @heading_text(retitled(previous, title), at)
  loses_weekday =
    date_of(previous).has_lower_case_weekday() and markup.read_heading(text)?.date?.weekday is none
  if loses_weekday { @heading_text(retitled(previous, title, " – "), at) } else { text }
}

// Writes a line with its references brought up to date.
fn Writer.write_line(edit self, line: Line) {
  var text = "", done = 0
  for bracket in markup.brackets(line.text) {
    found = references.read(bracket, @before) catch _ { panic("a wrong reference is a mistake") }
    reference = found else continue
    text += line.text[done..bracket.start]
    text += reference.write(@plan.trip, @positions, @style.habits) catch gone {
      fail StuckReference.day_is_gone(line.number, gone.at)
    }

    done = bracket.end
  }

  text += line.text[done..]
  if text != line.text and markup.read_detail(text) is not none {
    if markup.marks(text).has(:fixed) { fail StuckReference.in_fixed_booking(line.number) }
    @reworded_details.push(Line { number: @lines.size + 1, text })
  }

  @lines.push(text)
  @line_numbers[line.number] = @lines.size
}

// The records are in the itinerary itself, so a change and its record are saved together.
fn add_records(edit lines: List<Text>, records: [Text]) {
  ending = if lines[0].ends_with("\r") { "\r" } else { "" }
  if ending != "" and not lines[lines.size - 1].ends_with(ending) {
    lines[lines.size - 1] += ending
  }

  if not lines[lines.size - 1].is_blank() { lines.push(ending) }
  for record in records { lines.push(outline.record_line(record) + ending) }
}

fn Writer.heading_text(self, heading: Heading, at: Size) -> Text {
  // "Day 4" and "Day 04" show their own widths, but "Day 10" doesn't.
  shows_width = heading.number.size == 1 or heading.number.starts_with("0")
  width = if shows_width {
    heading.number.size
  } else {
    min(heading.number.size, @style.number_width)
  }

  number = (at + 1).zero_pad(width)
  date = date_of(heading).write(@plan.trip.date(at), @style.habits)
  "{heading.lead}{number}{heading.between}{date}{heading.rest}"
}

fn title_for(day: Day, title: Str?) -> Text {
  village = day.night?.village.text else panic("an added day has a night")
  (kind, mark) = if day.is_acclimatisation {
    ("Acclimatisation", " [acclimatisation]")
  } else if day.is_spare {
    ("Spare", " [spare]")
  } else {
    ("Rest", "")
  }

  if title is some(own) { "{own}{mark}" } else { "{kind} day in {village}{mark}" }
}

// Puts `title` where the heading has its own, which may be before or after the date. Without a
// `dash` to part it from the date, it keeps the heading's own separator.
fn retitled(heading: Heading, title: Str, dash: Str? = none) -> Heading {
  between = markup.without_brackets(heading.between)
  rest = markup.without_brackets(heading.rest)

  // Bold marks and a CR close the line, so they stay at its end.
  text = rest.trim_end_chars(ascii_set(" \r*_#"))
  closing = rest[text.size..]
  parenthesis = if rest.count(")") > rest.count("(") { ")" } else { "" }

  if separators_around(between) is some((before, after)) {
    separator = if before.has('(') { after[..] } else { after.trim_prefix(")") }
    return Heading {
      ..heading,
      between: "{before}{title}{dash else separator}",
      rest: "{parenthesis}{closing}",
    }
  }

  separator = match separators_around(text) {
    some((before, _)) if not before.has('(') and before.contains(parenthesis) => before
    else => "{parenthesis} – "
  }

  Heading { ..heading, between, rest: "{dash else separator}{title}{closing}" }
}

// What stands before and after the words of `text`, or none if it has no words.
fn separators_around(text: Str) -> (Text, Text)? {
  chars = text.char_list()
  first = try chars.find_where(c => not markup.is_separator(c))
  last = try chars.find_last_where(c => not markup.is_separator(c))
  (chars[..first].map(c => "{c}").join(""), chars[last + 1..].map(c => "{c}").join(""))
}

// A new day, which takes its spacing and its Overnight line from the day before it.
fn added_day(previous: Section, heading: Str) -> List<Text> {
  body = previous.lines[1..].map(line => copy line.text)
  overnight = body.first_where(line => markup.read_detail(line)?.label == :overnight)
    else panic("a day is only added after a night")
  last_written = body.find_last_where(line => not line.is_blank() and not markup.is_rule(line))
    else panic("the Overnight line isn't blank")

  var lines: List<Text> = [heading]
  if body[0].is_blank() or markup.is_rule(body[0]) { lines.push(body[0]) }
  lines.push(markup.repeatable(overnight))
  lines.extend(body[last_written + 1..])
  lines
}
