// Writes a new overview, for the agency to paste into an itinerary.
import ./brackets
import ./dates
import ./day_lines { DayLine }
import ./emphasis
import ./itinerary { Itinerary }
import ./marks
import ./new_rows { escaped }
import ./titles { Cut }

pub fn write(itinerary: Itinerary) -> Text {
  var text = "## At a glance\n\n| Day | Date | Programme | Night |\n|-|-|-|-|\n"
  for at, section in itinerary.outline.days() {
    title = title_of(section.heading else panic("a day has a heading"))
    night = itinerary.trip.days[at].night?.village.text else "–"
    date = dates.show(itinerary.trip.date(at))
    text += "|{new_rows.joined(["{at + 1}", date, escaped(title), escaped(night)])}|\n"
  }

  text
}

// A title may be before the date, after it, or both.
fn title_of(heading: DayLine) -> Text {
  between = brackets.strip_where(heading.between, bracket => marks.of(bracket) is not none)
  rest = brackets.strip_where(heading.rest, bracket => marks.of(bracket) is not none)
  parts = [title_in(between, heading.lead, rest), title_in(rest, heading.lead + between, "")]
  parts.filter(part => not part.is_empty()).join(" – ")
}

// Leaves out what separates the words from the rest of the heading, but not a sign that pairs with
// one of their own, as in "Namche (3,440 m)". `earlier` and `later` are the text around `part`.
fn title_in(part: Str, earlier: Str, later: Str) -> Text {
  Cut { before, words, after } = titles.cut_at_usual_signs(part) else return ""
  opener = emphasis.missing_opener(words)
  opened = if (earlier + before).contains(opener) { opener + words } else { copy words }
  stop = if later.is_empty() and after.starts_with(".") { "." } else { "" }
  closers =
    emphasis.missing_closers(opened).char_list().filter(c => (after + later).contains("{c}"))
  opened + stop + closers.map(c => "{c}").join("")
}
