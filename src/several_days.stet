// Recognizes a heading or a row that's for several days. Only its first number and its first date
// would be corrected.
import time
import unicode
import ./brackets
import ./dates { Date }
import ./day_lines { DayLine }
import ./joiners
import ./markup
import ./mistakes { Mistakes }
import ./outline { Outline }

const message = "this heading is for several days, and each needs its own"

// Lists the headings that have several numbers. `headings` has the days' own, with their lines.
// Returns false if it found one among those, and then doesn't look at the rest.
pub fn check_numbers(parts: Outline, headings: [(Int, DayLine)], edit found: Mistakes) -> Bool {
  check_titles_of_parts(parts, edit found)
  for (line, heading) in headings {
    if in_number(heading.lead, heading.number, brackets.strip(heading.between)) {
      found.add(line, message)
      return false
    }
  }

  true
}

// "## Days 5–8" may be the title of a part of the trip, but not if it stands in place of Day 5.
fn check_titles_of_parts(parts: Outline, edit found: Mistakes) {
  numbers = Set.of(parts.sections.filter_map(section => section.heading?.number.to_int()))
  var due = 1
  for section in parts.sections {
    if section.heading is not none { due += 1 }
    if section.overview is not none or numbers.has(due) { continue }
    for line in section.lines {
      if first_of_days(line.text) == due { found.add(line.number, message) }
    }
  }
}

// Lists the headings that go on from the date that's `due` to another. One that doesn't even start
// with it is a mistake already.
pub fn check_dates(headings: [(Int, DayLine)], due: [Date], edit found: Mistakes) {
  for at, date in due {
    (line, heading) = headings[at]
    if in_date(heading, date) and heading.date?.names(date) == true { found.add(line, message) }
  }
}

// Whether `after` goes on from `number` to a later day, as in "3–4", "3 and 4" or "3 – Day 4:
// Rest". It doesn't in "3 – 4 hours", "3 – 4-hour walk" or "3 – 4,410 m".
pub fn in_number(lead: Str, number: Str, after: Str) -> Bool {
  if lead.lower_ascii().contains("days") { return true }

  plain = after.split_in(ascii_set("*_[]")).list().join("").lower_ascii()
  (link, rest) = unicode.split_prefix_where(plain, c => not c.is_digit())
  (digits, ending) = unicode.split_prefix_where(rest, c => c.is_digit())
  (some(first), some(next)) = (number.to_int(), digits.to_int()) else return false
  if next <= first { return false }

  sign = unicode.trim(unicode.trim(link).trim_suffix("day"))
  joiners.is_heading_dash(link)
    or joiners.is_heading_word(sign)
    or ((joiners.is_heading_dash(sign) or sign is "," | "/") and ends_phrase(ending))
}

// Whether a heading goes on from its `date` to another, as in "15 Apr – 16 Apr" or "Apr 15–16".
fn in_date(heading: DayLine, date: Date) -> Bool {
  if day_lines.split_at_date(heading.rest) is (link, some(other), ending)
      and (joiners.is_heading_dash(unicode.trim(link))
        or joiners.is_heading_word(unicode.trim(link))) {
    return not other.falls_on(date) and ends_phrase(ending)
  }

  (link, rest) = unicode.split_prefix_where(heading.rest, c => not c.is_digit())
  (digits, ending) = unicode.split_prefix_where(rest, c => c.is_digit())
  joiners.is_heading_dash(link)
    and Date.of(date + 1) is some(next)
    and digits.to_int() == time.Date.from_day_number(next).day
    and ends_phrase(ending)
}

// The first number of a line such as "## Days 11–12", which isn't read as a day's heading. Unless
// it's a Markdown heading, it needs a date, since it may be a sentence.
fn first_of_days(line: Str) -> Int? {
  start = line.skip(0, ascii_set(" \t#*_"))
  if not line[start..].first_bytes(4).equals_no_case_ascii("days") { return none }

  heading = try day_lines.read_heading("# Day{line[start + 4..]}")
  if markup.heading_level(line) == 0 and heading.date is none { return none }
  heading.number.to_int()
}

// Whether a number or a date that has this after it stands by itself, with no unit or other word.
fn ends_phrase(ending: Str) -> Bool {
  if ending.starts_with("-") and ending.get(1) is some('a'..='z') { return false }
  match unicode.trim(ending).char_list() {
    [] => true
    [c, ..] =>
      markup.separates_in_day_line(c) and not (ending.char_list().get(1) else ' ').is_digit()
  }
}
