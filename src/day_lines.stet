// The lines that begin with a day's number, and the date that they give it.
import scan
import unicode
import ./brackets
import ./dates { WrittenDate }
import ./lower_case
import ./markup
import ./words

// A day's heading, or its row in an overview, cut at its number and its date: "## Day ", "4", " –
// ", "Thu 8 Apr" and " – Rest in Namche".
pub data DayLine { lead: Text, number: Text, between: Text, date: WrittenDate?, rest: Text }

pub fn read_heading(line: Str) -> DayLine? {
  var scanner = scan.new(line)
  scanner.skip_while(ascii_set(" \t#*_"))
  if not scanner.eat_while(dates.letters).equals_no_case_ascii("day") { return none }
  _ = scanner.eat_chars_while(c => c.is_space())
  lead = scanner.text_since(0)
  number: Text = scanner.eat_while(dates.digits)
  if number.is_empty() { return none }

  after: Text = scanner.rest
  (between, date, rest) = split_at_date(after)

  // "Day 5 is the hardest" is a sentence.
  next = unicode.trim(between).char_list().first()
  if markup.heading_level(line) == 0 and next is some(c) and not markup.separates_in_any_line(c) {
    return none
  }

  DayLine { lead, number, between, date, rest }
}

// Finds the first date that isn't in square brackets, and the text on each side of it.
pub fn split_at_date(text: Str) -> (Text, WrittenDate?, Text) {
  links = brackets.find(text).filter(bracket => bracket.is_link)
  var scanner = scan.new(text)
  while not scanner.is_at_end() {
    at = scanner.offset()
    is_in_address = links.any(link => link.end < at < link.after)
    if not is_in_address and lower_case.read_opening(text[..at], edit scanner) is some(date) {
      return (text[..at], date, scanner.rest)
    }

    if not is_weekday_of_title(text[..at], scanner.rest)
        and dates.read(edit scanner) is some(date) {
      whole = lower_case.read_closing(date, edit scanner) else date
      return (text[..at], whole, scanner.rest)
    }

    words.skip_with_brackets(edit scanner)
  }

  (text, none, "")
}

// Whether `rest` starts with a weekday that's closer to the word before it than to any date after
// it, as in "Good Friday – 26 Mar".
fn is_weekday_of_title(before: Str, rest: Str) -> Bool {
  (word, after) = unicode.split_prefix_where(rest, c => unicode.is_letter(c))
  if dates.weekday_named(word) is none { return false }

  follows_a_word = unicode.trim(before).char_list().last() is some(c) and unicode.is_letter(c)
  gap = unicode.split_prefix_where(after, c => markup.separates_in_any_line(c) or c == '/').0
  follows_a_word and not gap.chars.all(c => dates.is_gap(c))
}
