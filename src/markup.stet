// The few kinds of line that mean something in an itinerary. All else is the agency's own prose.
import scan
import unicode
import ./dates
import ./emphasis
import ./lookalikes

const padding = ascii_set(" \t\r*_")

// What may stand between the parts of a heading.
pub fn is_separator(c: Char) -> Bool {
  c.is_space() or c is ':' | ',' | '.' | '-' | '–' | '—' | '|' | '·' | '(' | ')' | '*' | '_' | '#'
}

// What may stand between them, once a line is known to be a heading or a row. These few others
// don't make it one, as "Day 5/6 is hard" shows.
pub fn is_divider(c: Char) -> Bool { is_separator(c) or c is '/' | '•' | ';' }

// 2 for "## Week one", and 0 for a line that isn't a Markdown heading.
pub fn heading_level(line: Str) -> Int {
  level = line.skip(0, "#")
  if line.get(level) == ' ' { level } else { 0 }
}

// A line across the page, such as "---".
pub fn is_rule(line: Str) -> Bool {
  text = line.trim()
  text.size >= 3 and text.trim_chars(ascii_set("-*_= ")).is_empty()
}

// Whether a line is more than a blank, in a quotation or not, or a rule.
pub fn has_text(line: Str) -> Bool {
  not line.chars.all(c => c.is_space() or c == '>') and not is_rule(line)
}

pub fn is_bullet(c: Char) -> Bool {
  c is '-' | '+' | '>' | '\\' | '–' | '—' | '•' | '·' | '◦' | '▪' | '●' | '‣'
}

// Whether a line is an item of a list, as "- Tea" and "2. Tea" are, but "-5 °C" and "*Tea*" aren't.
pub fn has_bullet(line: Str) -> Bool {
  sign = unicode.split_prefix_where(unicode.trim(line), c => not c.is_space()).0
  number_size = sign.skip(0, dates.digits)
  if number_size > 0 { return number_size <= 2 and sign[number_size..] is "." | ")" }
  sign == "*" or sign.starts_with("•") or (sign != "" and sign.chars.all(c => is_bullet(c)))
}

// Removes the bullet and the bold or italic marks around a text.
pub fn undecorated(text: Str) -> Str {
  unicode.trim(text.trim_chars(padding).trim_prefix("•").trim_chars(ascii_set(" \t\r*_-+>#\\")))
}

fn plain_title(line: Str) -> Text {
  undecorated(undecorated(line).trim_suffix(":")).lower_ascii()
}

pub fn is_summary_title(line: Str) -> Bool {
  title = plain_title(line)
  title.trim_prefix("summary of ") is "nights" | "nights in each village" | "nights by village"
}

pub fn is_overview_title(line: Str) -> Bool {
  plain_title(line) is "at a glance" | "itinerary at a glance" | "outline itinerary"
}

// Moves past a run of letters and digits, or else past one character.
pub fn skip_word(edit scanner: scan.Scanner) {
  if scanner.eat_while(ascii_set_where(c => c.is_letter() or c.is_digit())).is_empty() {
    _ = scanner.next()
  }
}

pub fn skip_word_or_bracket(edit scanner: scan.Scanner) {
  if scanner.eat("[") { _ = scanner.eat_until(']') } else { skip_word(edit scanner) }
}

// Removes each "(3,440 m)", which may be given with a name in one place and not in another.
pub fn without_heights(value: Str) -> Text { without_notes_where(value, is_height) }

pub fn is_height(note: Str) -> Bool {
  unicode.trim_where(note, c => c.is_digit() or dates.is_gap(c)) is "m" | "ft"
}

// Removes all that's in parentheses.
pub fn without_notes(value: Str) -> Text { without_notes_where(value, _ => true) }

fn without_notes_where(value: Str, is_unwanted: fn(Str) -> Bool) -> Text {
  parts = value.split('(').list()
  var kept: Text = parts[0]
  for part in parts[1..] {
    (inside, after) = part.cut(')')
    if after is some(rest) and is_unwanted(inside) {
      kept = kept.trim_end() + rest
    } else {
      kept += "({part}"
    }
  }

  kept
}

// The text between a pair of square brackets, and where it starts and ends in its line. The rest of
// the line begins at `after`, which is past the address of a link.
pub data Bracket { text: Text, start: Size, end: Size, after: Size, is_link: Bool }

pub fn brackets(line: Str) -> List<Bracket> {
  var found = List<Bracket>(), opened: Size? = none
  for at, byte in line.bytes {
    if byte == '[' { opened = at + 1 }
    if byte == ']' and opened.take() is some(start) {
      found.push(Bracket {
        text: line[start..at],
        start,
        end: at,
        after: at + 1 + address_size(line[at + 1..]),
        is_link: line.get(at + 1) == '(',
      })
    }
  }

  found
}

fn address_size(text: Str) -> Size { parentheses_size(text[..text.find_or_end('[')]) }

// The size of the "(note)" that `text` begins with, or 0. It may have parentheses of its own.
pub fn parentheses_size(text: Str) -> Size {
  var depth = 0
  for at, byte in text.bytes {
    if byte == '(' { depth += 1 }
    if depth == 0 { break }
    if byte == ')' { depth -= 1 }
    if depth == 0 { return at + 1 }
  }

  0
}

// What follows each "[" that `brackets` passes over, because the line ends or another opens first.
pub fn unclosed(line: Str) -> List<Str> {
  line.split('[').list()[1..].filter(part => not part.has(']'))
}

// Removes marks, references and asides, with the spaces before them. Other links stay.
pub fn without_brackets(line: Str) -> Text {
  without(line, bracket => not bracket.is_link or lookalikes.is_only_a_reference(bracket.text))
}

// Puts each link's text in its place.
pub fn unlinked(line: Str) -> Text {
  var kept = "", done = 0
  for link in brackets(line).filter(bracket => bracket.is_link) {
    kept += line[done..link.start - 1] + link.text
    done = link.after
  }

  kept + line[done..]
}

pub fn without(line: Str, is_unwanted: fn(Bracket) -> Bool) -> Text {
  var kept = "", done = 0
  for bracket in brackets(line) {
    if not is_unwanted(bracket) { continue }
    kept.add(line[done..bracket.start - 1])
    done = bracket.after + emphasis.close_gap(edit kept, line[bracket.after..])
  }

  kept + line[done..]
}
