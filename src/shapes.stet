// Puts an added day's number, date and title into the shape of the heading or the row before it.
import ./brackets
import ./dates { Weekday }
import ./day_lines { DayLine }
import ./emphasis
import ./titles
import ./words

// `number` and `date` are in the style of the line before, so `date` is empty if that has none.
pub data NewDay { number: Text, date: Text, weekday: Weekday, title: Text }

// The line before, with the added day's number and date, and with no marks, references or links.
pub data Shape {
  front: Text,        // "## Day 5"
  between: Text,      // " – "
  date: Text,         // "Fri 9 Apr"
  rest: Text,         // " – Around Namche"
  weekday: Weekday?,  // The added day's, unless the date already gives it.
  has_lower_case_weekday: Bool,
}

pub fn Shape.new(previous: DayLine, day: NewDay) -> Shape {
  Shape {
    front: previous.lead + day.number,
    between: unbracketed(previous.between),
    date: day.date,
    rest: unbracketed(previous.rest),
    weekday: if previous.date?.weekday is none { day.weekday } else { none },
    has_lower_case_weekday: previous.date?.has_lower_case_weekday() == true,
  }
}

pub fn Shape.line(self) -> Text { "{@front}{@between}{@date}{@rest}" }

// Right beside the new title, a weekday in lower case would be prose. Then the line that was made
// from this shape has to be made again, with a dash to part them.
pub fn Shape.needs_dash(self, made: Str) -> Bool {
  @has_lower_case_weekday and day_lines.split_at_date(made[@front.size..]).1?.weekday is none
}

// A mark may have stood between two separators, as in "– [spare] – In hand".
fn unbracketed(part: Str) -> Text {
  var text = brackets.unlinked(brackets.strip(part))
  for sign in ["-", "–", "—", "|", "·", "/", "•"] {
    text = text.replace(" {sign} {sign} ", " {sign} ")
  }

  text
}

// Puts `title` where the line has its own, which may be before or after the date. Returns none
// if the shape can't be followed. Without a `dash` to part the title from the date, the line's own
// separator does.
pub fn Shape.followed(self, title: Str, dash: Str?) -> Text? {
  // Bold marks and a CR close the line, so they stay at its end.
  text = @rest.trim_end_chars(ascii_set(" \r*_#"))
  closing = @rest[text.size..]
  parenthesis = closing_parenthesis(@rest)

  var before = "", after = ""
  if titles.cut_at_any_sign(@between) is some(own) {
    separator = dash
      else if own.before.has('(') { own.after[..] } else { own.after.trim_prefix(")") }
    if own.before.is_empty() or separator.is_empty() or own.is_unclear() { return none }
    if own.goes_on_from_number() and titles.cut_at_any_sign(text) is not none { return none }

    before = @front + @between[..own.before.size]
    after = "{separator}{@date}{parenthesis}{closing}"
  } else {
    before = "{@front}{@between}{@date}{dash else separator_after_date(text, parenthesis)}"
    after = closing
  }

  if has_paired_parentheses(before + after) { "{before}{title}{after}" } else { none }
}

fn has_paired_parentheses(text: Str) -> Bool { text.count("(") == text.count(")") }

// The ")" that `rest` has for a date in parentheses, after any bold that closes inside them.
fn closing_parenthesis(rest: Str) -> Str {
  if rest.count(")") <= rest.count("(") { return "" }
  end = rest.skip(0, ascii_set("*_"))
  if rest.get(end) == ')' { rest[..end + 1] } else { ")" }
}

fn separator_after_date(rest: Str, parenthesis: Str) -> Text {
  (separator, note) = (titles.cut_at_any_sign(rest)?.before else "").cut('(')
  is_clear = if note is none { separator != "" } else { not separator.chars.all(titles.is_filler) }
  if is_clear and separator.contains(parenthesis) { separator } else { "{parenthesis} – " }
}

// The number, the date and the title, with dashes between. Bold or italics that open the line end
// after the same one of those as before.
pub fn Shape.with_dashes(self, title: Str) -> Text {
  line = @line()
  ending = @rest[@rest.trim_end_chars(ascii_set(" \r#")).size..]
  last_word_end = line.trim_end_chars(ascii_set(" \r#*_")).size

  var after_number = "", after_date = "", after_title = ""
  found = emphasis.find(line)
  for pair in found.pairs.filter(pair => pair.open < @front.size <= pair.close) {
    sign = line[pair.close..pair.close + 1]
    if pair.close >= last_word_end {
      after_title += sign
    } else if pair.close < @front.size + @between.size or @date.is_empty() {
      after_number += sign
    } else {
      after_date += sign
    }
  }

  for at in reverse found.strays.filter(at => at < @front.size) { after_title += line[at..at + 1] }

  date = if @date.is_empty() { "" } else { " – {@whole_date()}{after_date}" }
  "{@front}{after_number}{date} – {title}{after_title}{ending}"
}

// The date without any sign whose partner is outside it, and with a weekday if the line has one.
fn Shape.whole_date(self) -> Text {
  signs = if has_paired_parentheses(@date) and @date.find_or_end('(') <= @date.find_or_end(')') {
    ascii_set("*_")
  } else {
    ascii_set("*_()")
  }

  date = @date.split_in(signs).list().join("")
  if @weekday is some(weekday)
      and words.split("{@between} {@rest}").any(word => dates.weekday_named(word) is not none) {
    return "{dates.weekday_name(weekday)[..3]} {date}"
  }

  date
}
