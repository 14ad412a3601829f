// Tells a heading's weekday in lower case, as in "fri 9 Apr", from a word of its title, as in
// "Chasing the sun, 9 Apr".
import scan { Scanner }
import unicode
import ./dates { WrittenDate }

// Reads a date that opens with such a weekday. `before` is what's between it and the day's number.
// If there's none, it leaves the scanner where it was.
pub fn read_opening(before: Str, edit scanner: Scanner) -> WrittenDate? {
  var ahead = copy scanner
  word: Text = ahead.eat_while(dates.letters)
  if dates.lower_case_weekday(word) is none { return none }
  gap: Text = ahead.eat_chars_while(c => is_punctuation_or_space(c))

  (title, link) = unicode.split_suffix_where(before, c => is_punctuation_or_space(c))
  neighbor = title.last_bytes(4).char_list().last()  // No character is longer than that.
  if neighbor is some(c) and is_in_title(c, link, gap) { return none }

  written = try dates.read_after(word, gap, edit ahead)
  scanner = ahead
  written
}

// Adds such a weekday to a date that has just been read, if one comes next and the date has none.
// If not, it leaves the scanner where it was.
pub fn read_closing(written: WrittenDate, edit scanner: Scanner) -> WrittenDate? {
  if written.weekday is not none { return none }

  var ahead = copy scanner
  gap: Text = ahead.eat_chars_while(c => is_punctuation_or_space(c))
  word: Text = ahead.eat_while(dates.letters)

  (link, title) = unicode.split_prefix_where(ahead.rest, c => is_punctuation_or_space(c))
  if scan.new(title).peek() is some(c) and is_in_title(c, link, gap) { return none }

  start = ahead.offset()
  if gap.has('(') { _ = ahead.eat(")") or ahead.eat(".)") }
  closed = try written.closed_by(gap, word, ahead.text_since(start))
  scanner = ahead
  closed
}

// `link` parts a weekday from `neighbor`, which is on its far side, and `gap` parts it from the
// date. "sun-baked" and "sun's" are single words, but the hyphens of "9 Apr-fri-Home" only part.
fn is_in_title(neighbor: Char, link: Str, gap: Str) -> Bool {
  is_word = not unicode.is_punctuation_or_symbol(neighbor)
  is_word and (unicode.trim(link).is_empty() or (link is "-" | "'" | "’" and link != gap))
}

// Square brackets are for marks, references and links, and a picture such as ☀ isn't punctuation.
fn is_punctuation_or_space(c: Char) -> Bool {
  if c is '[' | ']' or unicode.category(c) == :other_symbol { return false }
  c.is_space() or unicode.is_punctuation_or_symbol(c)
}
