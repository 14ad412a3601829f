// The rows of an overview, each of which is one line about one day.
import scan
import unicode
import ./brackets { Bracket }
import ./dates { WrittenDate }
import ./day_lines { DayLine }
import ./details
import ./markup
import ./notes
import ./outline { Line }
import ./several_days
import ./summary
import ./trip { Name }

pub type Column = day | date | night | other
pub type Form = list | table(List<Column>)

// A night's cell. `villages` has each way to read it, since a dash may be part of a name.
pub data Night { villages: List<Name>, is_blank: Bool }

// `parts` cuts the line at its number and its date. The number is empty if the row has none, and
// with no date, all that follows it is in `between`.
pub data Row {
  line: Line,
  parts: DayLine,
  is_for_several_days: Bool,
  needs_date: Bool = false,
  nights: List<Night> = [],
}

// The line without its date, whose brackets aren't a reference.
pub fn Row.without_date(self) -> Text {
  "{@parts.lead}{@parts.number}{@parts.between}|{@parts.rest}"
}

// Where a cell's text is in its line, padding included.
data Cell { start: Size, end: Size }

// A line with no "|" has no cells. The one at either end of a row is optional.
fn cells_in(line: Str) -> List<Cell> {
  var cells = List<Cell>(), start: Size = 0
  for at, byte in line.bytes {
    if byte != '|' or line.get(at - 1) == '\\' { continue }
    if start > 0 or not line[..at].is_blank() { cells.push(Cell { start, end: at }) }
    start = at + 1
  }

  if start > 0 and not line[start..].is_blank() { cells.push(Cell { start, end: line.size }) }
  cells
}

pub fn cell_texts(line: Str) -> List<Text> {
  cells_in(line).map(cell => copy unicode.trim(line[cell.start..cell.end]))
}

fn is_in_table(line: Str) -> Bool {
  markup.heading_level(line) == 0 and not cells_in(line).is_empty()
}

// Reads the two lines that begin a table, if its first column is for days.
pub fn read_columns(head: Str, rule: Str) -> List<Column>? {
  names = cell_texts(head).map(name => markup.undecorated(name).lower_ascii())
  is_rule = is_in_table(rule)
    and cell_texts(rule).all(cell => cell.has('-') and cell.trim_chars(ascii_set(":-")).is_empty())
  if not is_rule or names.first() != "day" { return none }

  var columns: List<Column> = [:day]
  for name in names[1..] {
    columns.push(match name {
      "date" if not columns.has(:date) => :date
      "night" | "overnight" => :night
      else => :other
    })
  }

  columns
}

// Returns none if the line isn't a row of this form.
pub fn read(line: Line, form: Form) -> Row? {
  match form {
    :list => read_list_row(line)
    :table(columns) => read_table_row(line, columns)
  }
}

// A row that stops short has empty cells for its last columns.
fn read_table_row(line: Line, columns: [Column]) -> Row? {
  text = line.text
  if not is_in_table(text) { return none }

  cells = cells_in(text)
  (lead, number) = read_number(text[cells[0].start..cells[0].end]) else ("", "")
  number_start = cells[0].start + lead.size
  number_end = number_start + number.size
  plain = masked(text, bracket => bracket.start <= number_start or is_only_a_date(bracket))

  var parts = DayLine {
    lead: text[..number_start],
    number,
    between: text[number_end..],
    date: none,
    rest: "",
  }

  if columns.find(:date) is some(at) and cells.get(at) is some(cell) {
    (before, date, after) = split_at_date(text[cell.start..cell.end], plain[cell.start..cell.end])
    parts.between = text[number_end..cell.start] + before
    parts.date = date
    parts.rest = after + text[cell.end..]
  }

  texts = cell_texts(text)
  var nights = List<Night>()
  for at, column in columns {
    if column == :night { nights.push(read_night(texts.get(at) else "")) }
  }

  Row {
    line,
    parts,
    is_for_several_days: several_days.in_number(lead, number, plain[number_end..cells[0].end]),
    needs_date: columns.has(:date),
    nights,
  }
}

// Reads a line such as "- Day 5 – Fri 9 Apr – To Tengboche".
fn read_list_row(line: Line) -> Row? {
  (bullet, text) =
    unicode.split_prefix_where(line.text, c => is_mark_or_space(c) or markup.is_bullet(c))
  (word, number) = try read_number(text)
  if not word.lower_ascii().contains("day") { return none }

  lead = "{bullet}{word}"
  end = lead.size + number.size
  after = line.text[end..]
  plain = masked(line.text, bracket => bracket.start <= lead.size)
  with_dates = masked(plain, bracket => is_only_a_date(bracket))

  // A date in square brackets may be a reference, as in "back on [7 Apr]".
  var split = split_at_date(after, with_dates[end..])
  if not is_set_off(with_dates[end..end + split.0.size], split.2) {
    split = split_at_date(after, plain[end..])
  }

  (between, date, rest) = split
  is_for_several_days = several_days.in_number(lead, number, plain[end..end + between.size])
  parts = DayLine { lead, number, between, date, rest }

  Row { line, parts, is_for_several_days }
}

// Whether a date comes straight after the number, or has no word next to it.
fn is_set_off(before: Str, after: Str) -> Bool {
  neighbors = [unicode.trim(before).char_list().last(), unicode.trim(after).char_list().first()]
  before.chars.all(c => markup.separates_in_any_line(c))
    or not neighbors.any(neighbor => neighbor is some(c) and unicode.is_letter(c))
}

// Such as "Day 5 is the hardest" or "[Day 6, Saturday] is free", but not "Day 5: the pass".
pub fn Row.is_like_a_sentence(self) -> Bool {
  start = match brackets.find(@line.text).first() {
    some(bracket) if @parts.lead.has('[') => bracket.after
    else => @parts.lead.size
  }

  after = @line.text[start..]
  (gap, words) = unicode.split_prefix_where(after, c => not unicode.is_letter(c))
  words.get(0) is some('a'..='z')
    and not [":", "|", "(", "- ", "– ", "—"].any(sign => gap.contains(sign))
}

// Square brackets around a row's number or date are read as bold is. So this puts a "*" in place of
// each of them, and of each byte of a link's address.
fn masked(line: Str, is_around: fn(Bracket) -> Bool) -> Text {
  var text = "", done = 0
  for bracket in brackets.find(line) {
    if not is_around(bracket) { continue }
    text += "{line[done..bracket.start - 1]}*{bracket.text}{"*".repeat(bracket.after - bracket.end)}"
    done = bracket.after
  }

  text + line[done..]
}

// What may stand between a date and its square brackets.
const trimming = ascii_set(" *_.()")

fn is_only_a_date(bracket: Bracket) -> Bool {
  (before, date, after) = day_lines.split_at_date(bracket.text)
  date is not none and (before + after).trim_chars(trimming).is_empty()
}

// Finds the date in `plain`, which is `text` masked. Its square brackets become part of it.
fn split_at_date(text: Str, plain: Str) -> (Text, WrittenDate?, Text) {
  (left, some(date), right) = day_lines.split_at_date(plain) else return (text, none, "")
  start = left.size
  end = text.size - right.size
  before = text[..start].trim_end_chars(trimming).strip_suffix("[") else text[..start]
  after = text[end..].trim_start_chars(trimming).strip_prefix("]") else text[end..]
  whole = date.punctuated_as(text[before.size..text.size - after.size], start - before.size)
  (before, whole, after)
}

// Reads the "**Day " and the "5" of "**Day 5**". The word is optional.
fn read_number(text: Str) -> (Text, Text)? {
  var scanner = scan.new(text)
  _ = scanner.eat_chars_while(c => is_mark_or_space(c))
  if scanner.eat_while(dates.letters).lower_ascii() is not "" | "day" | "days" { return none }
  _ = scanner.eat_chars_while(c => is_mark_or_space(c))
  lead: Text = scanner.text_since(0)
  number: Text = scanner.eat_while(dates.digits)

  // "1st" can't be renumbered.
  if number.is_empty() or dates.upcoming(scanner, dates.letters) != "" { return none }
  (lead, number)
}

fn is_mark_or_space(c: Char) -> Bool { c.is_space() or c is '*' | '_' | '[' }

fn read_night(cell: Str) -> Night {
  text = brackets.strip(cell).replace("\\|", "|")
  plain = markup.undecorated(notes.strip(text))
  var villages: List<Name> = [Name(details.place_in(brackets.unlinked(text)))]
  if summary.village_in(text) is some(village) { villages.push(village) }
  Night { villages, is_blank: plain is "" | "–" | "—" }
}
