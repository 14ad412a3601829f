// Reads a whole itinerary, and refuses a text that contradicts itself or would be misread.
import unicode
import ./brackets
import ./dates { Date }
import ./day_lines
import ./details
import ./marks
import ./misspelled_marks
import ./mistakes { Mistakes }
import ./names
import ./outline { Line, Outline, Section }
import ./references
import ./rules { overviews_match }
import ./summary
import ./trip { Trip }
import ./trip_reader
import ./wrapping

pub data Itinerary { outline: Outline, trip: Trip, summary: Map<Int, summary.Row> }

pub fn read(text: Str) -> Itinerary {
  claim if succeeds { overviews_match(result.outline.sections, result.trip) }
  claim if succeeds { result.outline.misplaced_tables.is_empty() }

  read_parts(outline.read(text))
}

// Reads the itinerary as if it had no overviews, in place or not. Returns none if it has mistakes
// elsewhere.
pub fn read_around_overviews(text: Str) -> Itinerary? {
  var parts = outline.read(text)
  parts.sections.retain(section => section.overview is none)
  parts.misplaced_tables.clear()
  read_parts(parts) catch _ { none }
}

fn read_parts(take parts: Outline) -> Itinerary {
  claim if succeeds { overviews_match(result.outline.sections, result.trip) }
  claim if succeeds { result.outline.misplaced_tables.is_empty() }

  var found = Mistakes {}
  check_fixed_notes(parts, edit found)
  check_details_are_whole(parts, edit found)
  for line in parts.misplaced_tables {
    found.add(line, "this overview is between two days. Put it before Day 1 or after the last day")
  }

  // All the other checks compare the text with its trip.
  described = trip_reader.read(parts) catch in_days { fail in_days.merged_with(found) }
  for section in parts.sections { check_wording(section, described, edit found) }
  rows = summary.read(parts, described, edit found)
  check_overviews(parts.sections, described, edit found)
  found.fail_if_any()
  Itinerary { outline: parts, trip: described, summary: rows }
}

fn check_overviews(sections: [Section], described: Trip, edit found: Mistakes) {
  claim if found.list.is_empty() { overviews_match(sections, described) }

  for section in sections {
    if section.overview is some(overview) {
      overview.check(section.lines[0].number, described, edit found)
    }
  }
}

// A day that's only called fixed in round brackets would be moved like any other.
fn check_fixed_notes(parts: Outline, edit found: Mistakes) {
  for section in parts.sections {
    if section.heading is none { continue }
    noted = section.lines.filter(line => marks.has_fixed_note(line.text))
    if noted.is_empty() or section.lines.any(line => marks.find(line.text).has(:fixed)) { continue }

    for line in noted {
      found.add(line.number, "(fixed) doesn't keep a day on its date. Write [fixed]")
    }
  }
}

// A detail is read from one line, so a reservation would lose the rest of its name.
fn check_details_are_whole(parts: Outline, edit found: Mistakes) {
  for section in parts.sections {
    if section.heading is none { continue }
    for whole in wrapping.whole_lines(section.lines[1..]) {
      line = whole[0]
      label = details.read(line.text)?.label else continue
      if whole.size > 1 {
        found.add(line.number, "this is wrapped onto the next line. It has to be all on one line")
      } else if label == :overnight and ends_in_comma(line.text) {
        found.add(line.number, "this ends in a comma. The lodge has to be on the same line")
      }
    }
  }
}

// A mark or a note may follow the comma, so it takes the lodge's name to tell. That's slow to work
// out, so a line with no comma at all is passed over first.
fn ends_in_comma(overnight: Str) -> Bool {
  overnight.has(',') and names.lodge(overnight).key.ends_with(",")
}

// Looks for a reference, a mark or a heading that's wrong, or that wouldn't be read as one.
fn check_wording(section: Section, described: Trip, edit found: Mistakes) {
  for at, line in section.lines {
    is_row = section.row(at) is not none
    wording = Line { ..line, text: section.row(at)?.without_date() else line.text }
    check_brackets(wording, is_row, described, edit found)
    if not is_row and is_like_a_further_heading(line.text, described) {
      number = described.days.size + 1
      found.add(line.number, "this isn't read as a heading. Begin it with \"Day {number}:\"")
    }

    if section.lines.get(at + 1) is some(next)
        and wraps_a_reference(line.text, next.text, described) {
      found.add(line.number, "a reference has to be all on one line")
    }
  }
}

fn check_brackets(line: Line, is_row: Bool, described: Trip, edit found: Mistakes) {
  for bracket in brackets.find(line.text) {
    reference = references.read(bracket, described) catch wrong {
      found.add(line.number, wrong.message)
      continue
    }

    if reference is none
        and misspelled_marks.problem_with(bracket, line.text, is_row) is some(problem) {
      found.add(line.number, problem)
    }
  }

  for problem in misspelled_marks.unclosed_in(line.text) { found.add(line.number, problem) }
}

// A heading that's overlooked leaves a gap in the numbers, unless it's the last one.
fn is_like_a_further_heading(line: Str, described: Trip) -> Bool {
  words = unicode.split_prefix_where(line, c => not unicode.is_letter(c)).1
  heading = day_lines.read_heading("# {words}") else return false
  heading.number.to_int() == described.days.size + 1
    and Date.of(described.last_date() + 1) is some(date)
    and heading.date?.falls_on(date) == true
}

// Lines are rewritten one at a time, so a reference that's split over two wouldn't follow its day.
fn wraps_a_reference(line: Str, next: Str, described: Trip) -> Bool {
  if brackets.unclosed(line).is_empty() { return false }

  joined = "{line} {next}"
  wrapped = copy brackets.find(joined)
      .first_where(bracket => bracket.start <= line.size < bracket.end)
    else return false
  reference = references.read(wrapped, described) catch _ { return true }
  reference is not none
}
