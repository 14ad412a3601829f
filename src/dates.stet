// Dates as people write them. A date that has been read remembers its wording, so that another
// date can be written in its place in the same style.
import scan { Scanner }
import time
import unicode

// A count of days, so that the day after `date` is `date + 1`.
pub type Date = time.DayNumber

// Monday is 1, and Sunday is 7.
pub type Weekday = Int where 1 <= it <= 7

pub const letters = ascii_set_where(c => c is 'a'..='z' | 'A'..='Z')
pub const digits = ascii_set("0123456789")

const weekday_names: [Str; 7] = [
  "Monday",
  "Tuesday",
  "Wednesday",
  "Thursday",
  "Friday",
  "Saturday",
  "Sunday",
]

pub fn weekday_of(date: Date) -> Weekday {
  // 1 January 1970, which is day 0, was a Thursday.
  claim (date + 4 - result) % 7 == 0

  (date + 3).floor_mod(7) + 1
}

pub fn weekday_name(weekday: Weekday) -> Str { weekday_names[weekday - 1] }

// The form that reports use: "Mon 5 Apr 2027".
pub fn show(date: Date) -> Text {
  calendar = time.Date.from_day_number(date)
  month = time.month_names[calendar.month - 1]
  "{weekday_name(weekday_of(date))[..3]} {calendar.day} {month[..3]} {calendar.year}"
}

// Finds the name that `word` spells or shortens, and counts from 1. It needs a capital letter,
// since "may" and "sun" are ordinary words.
fn find_name(names: [Str], word: Str) -> Int? {
  if word.size < 3 or word[0] is not 'A'..='Z' { return none }
  lower = word.lower_ascii()
  if lower.size > 3 and lower is not "tues" | "thur" | "thurs" | "sept" {
    return (try names.find_where(name => name.lower_ascii() == lower)) + 1
  }

  (try names.find_where(name => name.lower_ascii().starts_with(lower))) + 1
}

pub fn weekday_named(word: Str) -> Weekday? { Weekday.of(try find_name(weekday_names, word)) }

// Reads "fri" or "friday", which only a heading's date may have.
pub fn lower_case_weekday(word: Str) -> Weekday? {
  if word == word.lower_ascii() { weekday_named(word.upper_ascii()) } else { none }
}

pub fn is_month_name(word: Str) -> Bool {
  find_name(time.month_names, word.upper_ascii()) is not none
}

// Writes `name` in place of `word`, and keeps its capitals.
fn respell(word: Str, name: Str, is_short: Bool) -> Text {
  if name.lower_ascii().starts_with(word.lower_ascii()) { return word }
  spelled = if is_short { name[..3] } else { name }
  if word == word.lower_ascii() { return spelled.lower_ascii() }
  if word == word.upper_ascii() { spelled.upper_ascii() } else { spelled }
}

fn is_shortened(names: [Str], word: Str) -> Bool {
  not names.any(name => name.equals_no_case_ascii(word))
}

// Writes the weekday of `date` in the style of `word`, which is another weekday.
pub fn respell_weekday(word: Str, date: Date) -> Text {
  respell(word, weekday_name(weekday_of(date)), is_shortened(weekday_names, word))
}

// What one date can't always show: "12 May" may be followed by "01 Jun" or by "1 June".
pub data Habits {
  pads_days: Bool? = none,
  shortens_months: Bool? = none,
  shortens_weekdays: Bool? = none,
}

// Each part holds what was written.
type Part = text(Text) | weekday(Text) | day(Text) | ordinal(Text) | month(Text) | year | iso

pub type WrittenDate {
  parts: List<Part> = [],
  pub readonly year: Int? = none,
  month: Int = 0,
  day: Int = 0,
  pub readonly weekday: Weekday? = none,
}

// Reads a date such as "Mon 5 Apr", "April 5th, 2027" or "2027-04-05 (Monday)". If there's none,
// it leaves the scanner where it was.
pub fn read(edit scanner: Scanner) -> WrittenDate? {
  var written = WrittenDate {}, ahead = copy scanner
  if written.read_weekday(edit ahead) {
    written.parts.push(:text(ahead.eat_chars_while(c => sets_off_weekday(c) or c == '.')))
  }

  written = try read_rest(written, edit ahead)
  scanner = ahead
  written
}

// Reads the date that follows a weekday in lower case, and the `gap` after that.
pub fn read_after(word: Str, gap: Str, edit scanner: Scanner) -> WrittenDate? {
  weekday = try lower_case_weekday(word)
  read_rest(WrittenDate { parts: [:weekday(word), :text(gap)], weekday }, edit scanner)
}

// Reads all that comes after any opening weekday, which is in `opening`.
fn read_rest(take opening: WrittenDate, edit scanner: Scanner) -> WrittenDate? {
  var written = opening, ahead = copy scanner
  if written.weekday is not none { written.read_filler(edit ahead, "the") }

  if not written.read_iso(edit ahead) {
    is_complete = if written.read_day(edit ahead) {
      written.read_gap(edit ahead, "of") and written.read_month(edit ahead)
    } else {
      written.read_month(edit ahead)
        and written.read_gap(edit ahead, "the")
        and written.read_day(edit ahead)
    }

    if not is_complete { return none }
    written.read_year(edit ahead)
  }

  if written.weekday is none { written.read_closing_weekday(edit ahead) }
  scanner = ahead
  written
}

// Reads a text that holds a date and nothing else.
pub fn parse(text: Str) -> WrittenDate? {
  var scanner = scan.new(text)
  written = try read(edit scanner)
  if scanner.is_at_end() { written } else { none }
}

// The run of characters from `set` that comes next.
pub fn upcoming(scanner: Scanner, set: AsciiSet) -> Text {
  scanner.rest[..scanner.rest.skip(0, set)]
}

fn sets_off_weekday(c: Char) -> Bool {
  c.is_space() or c is ',' | ':' | '-' | '–' | '—' | '|' | '·' | '/' | '(' | ')' | '*' | '_'
}

// A word processor may put a no-break space in a date. A tab starts another column.
pub fn is_gap(c: Char) -> Bool { (c.is_space() and c != '\t') or c is ',' | '.' }

// Reads what's between a day and its month, which may end with the word `filler`.
fn WrittenDate.read_gap(edit self, edit scanner: Scanner, filler: Str) -> Bool {
  text: Text = scanner.eat_chars_while(c => is_gap(c))
  @parts.push(:text(text))
  @read_filler(edit scanner, filler)
  not text.is_empty()
}

// Reads the "the" or the "of" in "Monday the 5th of April", if it comes next.
fn WrittenDate.read_filler(edit self, edit scanner: Scanner, filler: Str) {
  if not upcoming(scanner, letters).equals_no_case_ascii(filler) { return }
  start = scanner.offset()
  scanner.skip_while(letters)
  _ = scanner.eat_chars_while(c => c.is_space())
  @parts.push(:text(scanner.text_since(start)))
}

fn WrittenDate.read_weekday(edit self, edit scanner: Scanner) -> Bool {
  word = upcoming(scanner, letters)
  @weekday = weekday_named(word) else return false
  @parts.push(:weekday(word))
  scanner.eat(word)
}

fn WrittenDate.read_month(edit self, edit scanner: Scanner) -> Bool {
  word = upcoming(scanner, letters)
  @month = find_name(time.month_names, word) else return false
  @parts.push(:month(word))
  scanner.eat(word)
}

fn WrittenDate.read_day(edit self, edit scanner: Scanner) -> Bool {
  number = upcoming(scanner, digits)
  if number.size > 2 { return false }
  @day = number.to_int() else return false
  @parts.push(:day(number))
  scanner.skip_while(digits)

  suffix = upcoming(scanner, letters)
  if suffix.lower_ascii() is "st" | "nd" | "rd" | "th" {
    @parts.push(:ordinal(suffix))
    scanner.skip_while(letters)
  }

  true
}

fn WrittenDate.read_iso(edit self, edit scanner: Scanner) -> Bool {
  text: Text = scanner.rest.first_bytes(10)
  calendar = time.Date.parse(text) else return false
  @year = calendar.year
  @month = calendar.month
  @day = calendar.day
  @parts.push(:iso)
  scanner.eat(text)
}

// A year has no unit, which tells it from a height, as in "9 Apr, 2860 m".
fn WrittenDate.read_year(edit self, edit scanner: Scanner) {
  var ahead = copy scanner
  before = ahead.eat_chars_while(c => is_gap(c))
  number = ahead.eat_while(digits)
  unit = upcoming(scan.new(unicode.trim(ahead.rest)), letters)
  if number.size != 4 or unit is "m" | "metres" | "meters" | "ft" | "feet" { return }

  @year = number.to_int()
  @parts.append([:text(before), :year])
  scanner = ahead
}

// Reads the end of "5 Apr (Mon)" or "5 Apr, Monday", but not of "5 Apr, Monday market" or
// "5 Apr, Monday's market".
fn WrittenDate.read_closing_weekday(edit self, edit scanner: Scanner) {
  var ahead = copy scanner
  before = ahead.eat_chars_while(c => sets_off_weekday(c))
  word = ahead.eat_while(letters)
  weekday = weekday_named(word) else return
  after = if not before.has('(') { "" } else if ahead.rest.starts_with(".") { ".)" } else { ")" }
  if not ahead.eat(after) { return }
  next = scan.new(unicode.trim(ahead.rest)).peek()
  if after == "" and next is some(c) and (unicode.is_letter(c) or c is '\'' | '’') { return }

  @weekday = weekday
  @parts.append([:text(before), :weekday(word), :text(after)])
  scanner = ahead
}

// This date, ending with a weekday in lower case and the text on each side of it.
pub fn WrittenDate.closed_by(self, before: Str, word: Str, after: Str) -> WrittenDate? {
  parts = @parts + [:text(before), :weekday(word), :text(after)]
  WrittenDate { ..self, parts, weekday: try lower_case_weekday(word) }
}

// This date, with the punctuation that `text` has in and around it. It begins at `start` there.
pub fn WrittenDate.punctuated_as(self, text: Str, start: Size) -> WrittenDate {
  var parts: List<Part> = [:text(text[..start])], rest = text[start..]
  for part in @parts {
    size = match part {
      :text(word) | :weekday(word) | :day(word) | :ordinal(word) | :month(word) => word.size
      :year => 4
      :iso => 10
    }

    parts.push(if part is :text(_) { :text(rest[..size]) } else { part })
    rest = rest[size..]
  }

  WrittenDate { ..self, parts: parts + [:text(rest)] }
}

pub fn WrittenDate.has_lower_case_weekday(self) -> Bool {
  @parts.any(part => part is :weekday(word) and lower_case_weekday(word) is not none)
}

// The date that this names in `year`, unless it has a year of its own. The weekday isn't checked.
pub fn WrittenDate.in_year(self, year: Int) -> Date? {
  (try time.Date.of(@year else year, @month, @day)).day_number()
}

// The date that this names, if it has a year.
pub fn WrittenDate.date(self) -> Date? { @in_year(try @year) }

// Whether the day, the month and any year are those of `date`. The weekday isn't checked.
pub fn WrittenDate.falls_on(self, date: Date) -> Bool {
  @in_year(time.Date.from_day_number(date).year) == date
}

// Whether all that was written, including any year and weekday, is true of `date`.
pub fn WrittenDate.names(self, date: Date) -> Bool {
  @falls_on(date) and (@weekday is none or @weekday == weekday_of(date))
}

// The habits that this date shows, with `others` for those that it doesn't.
pub fn WrittenDate.habits(self, others: Habits) -> Habits {
  var habits = others

  // A date that writes its weekday another way is in another style, as one in a sentence may be.
  for part in @parts {
    :weekday(word) = part else continue
    is_short = is_shortened(weekday_names, word)
    if others.shortens_weekdays == not is_short { habits.shortens_months = none }
    habits.shortens_weekdays = is_short
  }

  for part in @parts {
    if part is :day(number) and @day < 10 { habits.pads_days = number.size == 2 }
    if part is :month(word) and @month != 5 {
      habits.shortens_months = is_shortened(time.month_names, word)
    }
  }

  habits
}

fn ordinal_suffix(day: Int) -> Str {
  match day {
    1 | 21 | 31 => "st"
    2 | 22 => "nd"
    3 | 23 => "rd"
    else => "th"
  }
}

// Writes `date` in this date's style.
pub fn WrittenDate.write(self, date: Date, usual: Habits) -> Text {
  calendar = time.Date.from_day_number(date)
  habits = @habits(usual)
  shortens_months = habits.shortens_months else habits.shortens_weekdays else false

  @parts
    .map(part => match part {
      :text(text) => copy text
      :weekday(word) => respell_weekday(word, date)
      :day(_) => calendar.day.zero_pad(if habits.pads_days == true { 2 } else { 1 })
      :ordinal(suffix) => respell(suffix, ordinal_suffix(calendar.day), false)
      :month(word) => respell(word, time.month_names[calendar.month - 1], shortens_months)
      :year => calendar.year.zero_pad(4)
      :iso => "{calendar}"
    })
    .join("")
}
