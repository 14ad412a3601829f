// How a line is set, in Markdown or plain text: as a heading, a rule, a bullet or a known title.
import unicode
import ./dates

const padding = ascii_set(" \t\r*_")

// What parts a day's number from what follows it, and so makes any line that starts with one a
// heading.
pub fn separates_in_any_line(c: Char) -> Bool {
  c.is_space() or c is ':' | ',' | '.' | '-' | '–' | '—' | '|' | '·' | '(' | ')' | '*' | '_' | '#'
}

// What may stand between the parts of a line that's known to be a heading or a row. These few
// others don't make it one, as "Day 5/6 is hard" shows.
pub fn separates_in_day_line(c: Char) -> Bool { separates_in_any_line(c) or c is '/' | '•' | ';' }

// 2 for "## Week one", and 0 for a line that isn't a Markdown heading.
pub fn heading_level(line: Str) -> Int {
  level = line.skip(0, "#")
  if line.get(level) == ' ' { level } else { 0 }
}

// A line across the page, such as "---".
pub fn is_rule(line: Str) -> Bool {
  text = line.trim()
  text.size >= 3 and text.trim_chars(ascii_set("-*_= ")).is_empty()
}

// Whether a line is more than a blank, in a quotation or not, or a rule.
pub fn has_text(line: Str) -> Bool {
  not line.chars.all(c => c.is_space() or c == '>') and not is_rule(line)
}

pub fn is_bullet(c: Char) -> Bool {
  c is '-' | '+' | '>' | '\\' | '–' | '—' | '•' | '·' | '◦' | '▪' | '●' | '‣'
}

// Whether a line is an item of a list, as "- Tea" and "2. Tea" are, but "-5 °C" and "*Tea*" aren't.
pub fn has_bullet(line: Str) -> Bool {
  sign = unicode.split_prefix_where(unicode.trim(line), c => not c.is_space()).0
  number_size = sign.skip(0, dates.digits)
  if number_size > 0 { return number_size <= 2 and sign[number_size..] is "." | ")" }
  sign == "*" or sign.starts_with("•") or (sign != "" and sign.chars.all(c => is_bullet(c)))
}

// Removes the bullet and the bold or italic marks around a text.
pub fn undecorated(text: Str) -> Str {
  unicode.trim(text.trim_chars(padding).trim_prefix("•").trim_chars(ascii_set(" \t\r*_-+>#\\")))
}

fn plain_title(line: Str) -> Text {
  undecorated(undecorated(line).trim_suffix(":")).lower_ascii()
}

pub fn is_summary_title(line: Str) -> Bool {
  title = plain_title(line)
  title.trim_prefix("summary of ") is "nights" | "nights in each village" | "nights by village"
}

pub fn is_overview_title(line: Str) -> Bool {
  plain_title(line) is "at a glance" | "itinerary at a glance" | "outline itinerary"
}
