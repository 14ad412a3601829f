// The few kinds of line that mean something in an itinerary. All else is the agency's own prose.
import scan
import unicode
import ./dates { WrittenDate }
import ./emphasis
import ./lookalikes
import ./lower_case
import ./trip { Name }

const padding = ascii_set(" \t\r*_")

// What may stand between the parts of a heading.
pub fn is_separator(c: Char) -> Bool {
  c.is_space() or c is ':' | ',' | '.' | '-' | '–' | '—' | '|' | '·' | '(' | ')' | '*' | '_' | '#'
}

// What may stand between them, once a line is known to be a heading or a row. These few others
// don't make it one, as "Day 5/6 is hard" shows.
pub fn is_divider(c: Char) -> Bool { is_separator(c) or c is '/' | '•' | ';' }

// 2 for "## Week one", and 0 for a line that isn't a Markdown heading.
pub fn heading_level(line: Str) -> Int {
  level = line.skip(0, "#")
  if line.get(level) == ' ' { level } else { 0 }
}

// A line across the page, such as "---".
pub fn is_rule(line: Str) -> Bool {
  text = line.trim()
  text.size >= 3 and text.trim_chars(ascii_set("-*_= ")).is_empty()
}

// Whether a line is more than a blank, in a quotation or not, or a rule.
pub fn has_text(line: Str) -> Bool {
  not line.chars.all(c => c.is_space() or c == '>') and not is_rule(line)
}

pub fn is_bullet(c: Char) -> Bool {
  c is '-' | '+' | '>' | '\\' | '–' | '—' | '•' | '·' | '◦' | '▪' | '●' | '‣'
}

// Whether a line is an item of a list, as "- Tea" and "2. Tea" are, but "-5 °C" and "*Tea*" aren't.
pub fn has_bullet(line: Str) -> Bool {
  sign = unicode.split_prefix_where(unicode.trim(line), c => not c.is_space()).0
  number_size = sign.skip(0, dates.digits)
  if number_size > 0 { return number_size <= 2 and sign[number_size..] is "." | ")" }
  sign == "*" or sign.starts_with("•") or (sign != "" and sign.chars.all(c => is_bullet(c)))
}

// Removes the bullet and the bold or italic marks around a text.
pub fn undecorated(text: Str) -> Str {
  unicode.trim(text.trim_chars(padding).trim_prefix("•").trim_chars(ascii_set(" \t\r*_-+>#\\")))
}

fn plain_title(line: Str) -> Text {
  undecorated(undecorated(line).trim_suffix(":")).lower_ascii()
}

pub fn is_summary_title(line: Str) -> Bool {
  title = plain_title(line)
  title.trim_prefix("summary of ") is "nights" | "nights in each village" | "nights by village"
}

pub fn is_overview_title(line: Str) -> Bool {
  plain_title(line) is "at a glance" | "itinerary at a glance" | "outline itinerary"
}

// A day's heading, in parts: "## Day ", "4", " – ", "Thu 8 Apr" and " – Rest in Namche".
pub data Heading { lead: Text, number: Text, between: Text, date: WrittenDate?, rest: Text }

pub fn read_heading(line: Str) -> Heading? {
  var scanner = scan.new(line)
  scanner.skip_while(ascii_set(" \t#*_"))
  if not scanner.eat_while(dates.letters).equals_no_case_ascii("day") { return none }
  _ = scanner.eat_chars_while(c => c.is_space())
  lead = scanner.text_since(0)
  number: Text = scanner.eat_while(dates.digits)
  if number.is_empty() { return none }

  after: Text = scanner.rest
  (between, date, rest) = split_at_date(after)

  // "Day 5 is the hardest" is a sentence.
  next = unicode.trim(between).char_list().first()
  if heading_level(line) == 0 and next is some(c) and not is_separator(c) { return none }

  Heading { lead, number, between, date, rest }
}

// Finds the first date that isn't in square brackets, and the text on each side of it.
pub fn split_at_date(text: Str) -> (Text, WrittenDate?, Text) {
  links = brackets(text).filter(bracket => bracket.is_link)
  var scanner = scan.new(text)
  while not scanner.is_at_end() {
    at = scanner.offset()
    is_in_address = links.any(link => link.end < at < link.after)
    if not is_in_address and lower_case.read_opening(text[..at], edit scanner) is some(date) {
      return (text[..at], date, scanner.rest)
    }

    if not is_weekday_of_title(text[..at], scanner.rest)
        and dates.read(edit scanner) is some(date) {
      whole = lower_case.read_closing(date, edit scanner) else date
      return (text[..at], whole, scanner.rest)
    }

    skip_word_or_bracket(edit scanner)
  }

  (text, none, "")
}

// Whether `rest` starts with a weekday that's closer to the word before it than to any date after
// it, as in "Good Friday – 26 Mar".
fn is_weekday_of_title(before: Str, rest: Str) -> Bool {
  (word, after) = unicode.split_prefix_where(rest, c => unicode.is_letter(c))
  if dates.weekday_named(word) is none { return false }

  follows_a_word = unicode.trim(before).char_list().last() is some(c) and unicode.is_letter(c)
  gap = unicode.split_prefix_where(after, c => is_separator(c) or c == '/').0
  follows_a_word and not gap.chars.all(c => dates.is_gap(c))
}

// Moves past a run of letters and digits, or else past one character.
pub fn skip_word(edit scanner: scan.Scanner) {
  if scanner.eat_while(ascii_set_where(c => c.is_letter() or c.is_digit())).is_empty() {
    _ = scanner.next()
  }
}

pub fn skip_word_or_bracket(edit scanner: scan.Scanner) {
  if scanner.eat("[") { _ = scanner.eat_until(']') } else { skip_word(edit scanner) }
}

pub type Label = start | overnight | flight | booking

// A line such as "Overnight: Namche, Hotel Sherpa".
pub data Detail { label: Label, value: Text }

pub fn read_detail(line: Str) -> Detail? {
  (name, rest) = line.cut(':')
  label = try Label.from_name(undecorated(name).lower_ascii())
  Detail { label, value: plain_value(without_brackets(try rest)) }
}

// What follows a detail's colon, without its decoration.
pub fn plain_value(text: Str) -> Text { undecorated(unlinked(text)).trim_suffix(".") }

// The "Namche" of "Namche (3,440 m), Hotel Khangri".
pub fn place_in(value: Str) -> Str {
  undecorated(value[..value.find_in(ascii_set(",(")) else value.size])
}

// A route ends at a comma or a parenthesis, but not at a note on the place where it starts, as in
// "Kathmandu (KTM) to Lukla".
pub fn route_in(value: Str) -> Name {
  route = trip.route_name(place_in(value))
  longer = trip.route_name(place_in(without_notes(value)))
  if longer.key.contains(" to ") and not route.key.contains(" to ") { longer } else { route }
}

// Removes each "(3,440 m)", which may be given with a name in one place and not in another.
pub fn without_heights(value: Str) -> Text { without_notes_where(value, is_height) }

pub fn is_height(note: Str) -> Bool {
  unicode.trim_where(note, c => c.is_digit() or dates.is_gap(c)) is "m" | "ft"
}

// Removes all that's in parentheses.
pub fn without_notes(value: Str) -> Text { without_notes_where(value, _ => true) }

fn without_notes_where(value: Str, is_unwanted: fn(Str) -> Bool) -> Text {
  parts = value.split('(').list()
  var kept: Text = parts[0]
  for part in parts[1..] {
    (inside, after) = part.cut(')')
    if after is some(rest) and is_unwanted(inside) {
      kept = kept.trim_end() + rest
    } else {
      kept += "({part}"
    }
  }

  kept
}

// The text between a pair of square brackets, and where it starts and ends in its line. The rest of
// the line begins at `after`, which is past the address of a link.
pub data Bracket { text: Text, start: Size, end: Size, after: Size, is_link: Bool }

pub fn brackets(line: Str) -> List<Bracket> {
  var found = List<Bracket>(), opened: Size? = none
  for at, byte in line.bytes {
    if byte == '[' { opened = at + 1 }
    if byte == ']' and opened.take() is some(start) {
      found.push(Bracket {
        text: line[start..at],
        start,
        end: at,
        after: at + 1 + address_size(line[at + 1..]),
        is_link: line.get(at + 1) == '(',
      })
    }
  }

  found
}

fn address_size(text: Str) -> Size { parentheses_size(text[..text.find_or_end('[')]) }

// The size of the "(note)" that `text` begins with, or 0. It may have parentheses of its own.
pub fn parentheses_size(text: Str) -> Size {
  var depth = 0
  for at, byte in text.bytes {
    if byte == '(' { depth += 1 }
    if depth == 0 { break }
    if byte == ')' { depth -= 1 }
    if depth == 0 { return at + 1 }
  }

  0
}

// What follows each "[" that `brackets` passes over, because the line ends or another opens first.
pub fn unclosed(line: Str) -> List<Str> {
  line.split('[').list()[1..].filter(part => not part.has(']'))
}

// Removes marks, references and asides, with the spaces before them. Other links stay.
pub fn without_brackets(line: Str) -> Text {
  without(line, bracket => not bracket.is_link or lookalikes.is_only_a_reference(bracket.text))
}

// Puts each link's text in its place.
pub fn unlinked(line: Str) -> Text {
  var kept = "", done = 0
  for link in brackets(line).filter(bracket => bracket.is_link) {
    kept += line[done..link.start - 1] + link.text
    done = link.after
  }

  kept + line[done..]
}

pub fn without(line: Str, is_unwanted: fn(Bracket) -> Bool) -> Text {
  var kept = "", done = 0
  for bracket in brackets(line) {
    if not is_unwanted(bracket) { continue }
    kept.add(line[done..bracket.start - 1])
    done = bracket.after + emphasis.close_gap(edit kept, line[bracket.after..])
  }

  kept + line[done..]
}

pub type Mark = fixed | spare | acclimatisation

// Reads "[spare]", or one with a reason, such as "[fixed: paid in full]".
pub fn Bracket.mark(self) -> Mark? {
  if @is_link { return none }
  word = @text.cut(':').0.trim().lower_ascii()
  if word == "acclimatization" { :acclimatisation } else { Mark.from_name(word) }
}

pub fn marks(line: Str) -> List<Mark> { brackets(line).filter_map(bracket => bracket.mark()) }

pub fn has_detail_or_mark(line: Str) -> Bool {
  read_detail(line) is not none or not marks(line).is_empty()
}

// Whether a line has "(fixed)" or "(fixed: a reason)". Neither is a mark.
pub fn has_fixed_note(line: Str) -> Bool { without_fixed_notes(line) != line }

pub fn without_fixed_notes(line: Str) -> Text {
  var kept = "", rest = line
  while rest.find('(') is some(at) {
    inside = rest[at + 1..]
    is_fixed_note = inside.find_in(ascii_set("():")) is some(end)
      and inside[end] != '('
      and undecorated(inside[..end]).equals_no_case_ascii("fixed")
    if not is_fixed_note {
      kept += rest[..at + 1]
      rest = inside
      continue
    }

    // A reason may run on into the next line.
    size = parentheses_size(rest[at..])
    kept += rest[..at]
    rest = rest[if size > 0 { at + size } else { rest.trim_end().size }..]
    rest = rest[emphasis.close_gap(edit kept, rest)..]
  }

  kept + rest
}

pub type Unit = day | night

// A number, and any unit that it has, in parts: "3", " " and "nights".
pub data Count { digits: Text, gap: Text = "", noun: Text = "" }

pub fn read_count(edit scanner: scan.Scanner) -> Count? {
  digits: Text = scanner.eat_while(dates.digits)
  if digits.is_empty() { return none }

  var ahead = copy scanner
  gap: Text = ahead.eat_chars_while(c => c.is_space() or c == '-')
  count = Count { digits, gap, noun: ahead.eat_while(dates.letters) }
  if count.unit() is none { return Count { digits } }
  scanner = ahead
  count
}

pub fn Count.number(self) -> Int? { @digits.to_int() }

pub fn Count.unit(self) -> Unit? { Unit.from_name(@noun.lower_ascii().trim_suffix("s")) }

// Writes `number` in place of this one. "A 3-night stay" has no plural, and nor has "a 9 day trek".
pub fn Count.write(self, number: Int) -> Text {
  if number == @number() { return "{@digits}{@gap}{@noun}" }

  singular = @noun.trim_end_chars(ascii_set("sS"))
  has_no_plural = @noun.is_empty() or @gap == "-" or (@noun == singular and @number() != 1)
  if has_no_plural { return "{number}{@gap}{@noun}" }

  ending = if number == 1 { "" } else if @noun == @noun.upper_ascii() { "S" } else { "s" }
  "{number}{@gap}{singular}{ending}"
}
