// Tells a title that's underlined with "===" or "---" from a line that only has a rule below it.
import ./details
import ./markup
import ./outline { Line }

// The size of heading that the next line's underline would make of the one at `at`: 1 as for "#",
// 2 as for "##", or 0 if it isn't underlined.
pub fn level(lines: [Line], at: Size) -> Int {
  text = (lines.get(at + 1) else return 0).text.trim()
  if text.size < 3 { return 0 }
  if text.trim_chars("=").is_empty() { 1 } else if text.trim_chars("-").is_empty() { 2 } else { 0 }
}

// An underlined line is a title if it has a blank line above, and isn't a sentence or a detail.
pub fn is_title_after_blank(lines: [Line], at: Size) -> Bool {
  text = lines[at].text.trim()
  level(lines, at) > 0
    and lines[at - 1].text.is_blank()
    and not text.is_empty()
    and not text.ends_with(".")
    and not markup.is_rule(text)
    and not details.has_detail_or_mark(text)
}

// Between two days, a title that's missed would be deleted with all that's below it. So there it
// can do without the blank line, if it has text of its own below. With neither, the rule may only
// divide the days, as it may below a bullet.
pub fn is_title_after_blank_or_over_text(lines: [Line], at: Size) -> Bool {
  size = level(lines, at)
  text = lines[at].text.trim()
  if size == 0 or not markup.has_text(text) or details.has_detail_or_mark(text) { return false }
  if size == 2 and (text.ends_with(".") or markup.has_bullet(text)) { return false }

  // The end of a wrapped line stays with its start, which may be a fixed booking.
  is_indented = lines[at].text.char_list().first() is some(c) and (c.is_space() or c == '>')
  if is_indented and markup.has_text(lines[at - 1].text) { return false }

  has_text_below = lines[at + 2..].find_where(line => markup.has_text(line.text)) is some(gap)
    and not is_title_after_blank(lines, at + 2 + gap)
  has_text_below or is_title_after_blank(lines, at)
}
