// Decides where a day's text ends. All that's part of a day is deleted with it.
//
// Any day ends at the summary of nights, or at a Markdown heading that's as large as its own. Below
// its last detail or mark, it may end sooner, at an underlined title that's as large. A rule across
// the page only ends the last day, since any other may just have one to divide it from the next.
import ./details
import ./markup
import ./outline { Line }
import ./underlines

// A day's text stops short of `at`. `next_heading` is the position of the summary or the Markdown
// heading at which it would have ended at the latest, or else the number of lines.
pub data End { at: Size, next_heading: Size }

// `lines` run from a day's heading up to the next day's, or to an overview or the end of the file.
pub fn find(lines: [Line], is_last: Bool) -> End {
  own_level = markup.heading_level(lines[0].text)
  next_heading = 1
    + (lines[1..].find_where(line => {
      markup.is_summary_title(line.text) or is_as_large(markup.heading_level(line.text), own_level)
    }) else lines.size - 1)

  // An underline is a rule too, so most days need no closer look.
  day = lines[..next_heading]
  if not day.any(line => markup.is_rule(line.text)) {
    return End { at: next_heading, next_heading }
  }

  End { at: if is_last { end_of_last_day(day) } else { end_between_days(day) }, next_heading }
}

fn end_between_days(lines: [Line]) -> Size {
  for at in below_details(lines)..lines.size {
    if underlines.is_title_after_blank_or_over_text(lines, at) and has_large_underline(lines, at) {
      return at
    }
  }

  lines.size
}

// A rule with a blank line above ends the day wherever it is. One that touches the text above may
// only be an underline, so it can't cut off a detail.
fn end_of_last_day(all_lines: [Line]) -> Size {
  lines = above_clear_rule(all_lines)
  for at in below_details(lines)..lines.size {
    is_title = underlines.is_title_after_blank(lines, at) and has_large_underline(lines, at)
    is_rule = markup.is_rule(lines[at].text) and not underlines.is_title_after_blank(lines, at - 1)
    if is_title or is_rule { return at }
  }

  lines.size
}

fn above_clear_rule(lines: [Line]) -> [Line] {
  for at in 1..lines.size {
    if markup.is_rule(lines[at].text) and lines[at - 1].text.is_blank() { return lines[..at] }
  }

  lines
}

// The first position that's below every detail and mark, and below any underline of the heading.
fn below_details(lines: [Line]) -> Size {
  max((lines.find_last_where(line => details.has_detail_or_mark(line.text)) else 0) + 1, 2)
}

// Whether the title at `at` is as large as the day's heading, which may be underlined too.
fn has_large_underline(lines: [Line], at: Size) -> Bool {
  underline = underlines.level(lines, 0)
  own_level = if underline > 0 { underline } else { markup.heading_level(lines[0].text) }
  is_as_large(underlines.level(lines, at), own_level)
}

// A level of 0 is no heading at all, so any heading is as large as a day's that's plain text.
fn is_as_large(level: Int, own_level: Int) -> Bool {
  level > 0 and (own_level == 0 or level <= own_level)
}

// The blank lines and rules that close a day. An underline isn't one, as it belongs to its title.
pub fn closing_space(day: [Line]) -> [Line] {
  last = day.find_last_where(line => not line.text.is_blank() and not markup.is_rule(line.text))
    else panic("a heading isn't blank")
  is_title = last > 0 and underlines.is_title_after_blank_or_over_text(day, last)
  day[last + (if is_title { 2 } else { 1 })..]
}

// The blank line that closes a day, if the passage below can't do without it. Markdown would run an
// underlined title into any text that it touched.
pub fn gap_needed_below(day: [Line], passage: [Line]) -> Text? {
  gap = day[day.size - 1].text
  if gap.is_blank() and underlines.level(passage, 0) > 0 { gap } else { none }
}
