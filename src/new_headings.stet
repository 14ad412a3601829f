// Makes an added day's heading, or its row in a list, in the shape of the one before it.
import unicode
import ./dates { Weekday }
import ./emphasis
import ./markup
import ./titles

// The line before, with the added day's number and date in it: "## Day 5", " – ", "Fri 9 Apr" and
// " – Around Namche". `weekday` is the added day's, unless the date already gives it.
pub data Pattern { front: Text, between: Text, date: Text, rest: Text, weekday: Weekday? }

// The real title may have signs of its own, so a shape is tried with this one.
const plain_title = "Title"

// Without a `dash` to part the title from the date, each keeps the pattern's own separator.
pub fn heading(pattern: Pattern, title: Str, dash: Str?) -> Text {
  plain = pattern.without_brackets().without_uneven_emphasis()
  is_sound = plain.followed(plain_title, dash) is some(line)
    and emphasis.find(line).strays.is_empty()
    and markup.read_heading(line) is not none
  if is_sound and plain.followed(title, dash) is some(text) { return text }
  plain.with_dashes(title)
}

// A row's bold and italics are left for new_rows to pair up.
pub fn row(pattern: Pattern, title: Str, dash: Str?) -> Text {
  plain = pattern.without_brackets()
  plain.followed(title, dash) else plain.with_dashes(title)
}

fn Pattern.line(self) -> Text { "{@front}{@between}{@date}{@rest}" }

fn Pattern.rest_start(self) -> Int { @front.size + @between.size + @date.size }

fn Pattern.without_brackets(self) -> Pattern {
  Pattern { ..self, between: unbracketed(@between), rest: unbracketed(@rest) }
}

// A mark may have stood between two separators, as in "– [spare] – In hand".
fn unbracketed(part: Str) -> Text {
  var text = markup.unlinked(markup.without_brackets(part))
  for sign in ["-", "–", "—", "|", "·", "/", "•"] {
    text = text.replace(" {sign} {sign} ", " {sign} ")
  }

  text
}

// Leaves out bold or italics that are on only a part of the title, and any sign with no partner.
fn Pattern.without_uneven_emphasis(self) -> Pattern {
  line = @line()
  found = emphasis.find(line)
  var unwanted = Set.of(found.strays)
  for at in found.strays {
    next = line.get(line.skip(at, ascii_set("*_"))) else ' '
    if line.get(at - 1) == ' ' and not emphasis.is_of_a_word(next) { unwanted.add(at - 1) }
  }

  is_title_first = titles.cut_at_any_sign(@between) is not none
  (side, start) = if is_title_first { (@between, @front.size) } else { (@rest, @rest_start()) }
  if titles.cut_at_any_sign(side) is some(title) {
    first = start + title.before.size
    end = first + title.words.size
    for pair in found.pairs {
      is_uneven = pair.open >= start and (first <= pair.open < end or first <= pair.close < end)

      // Words on the far side of the date go too.
      if is_uneven or (is_title_first and pair.open >= @rest_start()) {
        unwanted.extend([pair.open, pair.close])
      }
    }
  }

  Pattern {
    ..self,
    between: without(@between, @front.size, unwanted),
    date: without(@date, @front.size + @between.size, unwanted),
    rest: without(@rest, @rest_start(), unwanted),
  }
}

// `part` begins at `start` in the line, and `unwanted` has positions there.
fn without(part: Str, start: Int, unwanted: Set<Size>) -> Text {
  var kept = ""
  for (at, c) in unicode.char_indices(part) {
    if not unwanted.has(start + at) { kept.push_char(c) }
  }

  kept
}

// Puts `title` where the pattern has its own, which may be before or after the date. Returns none
// if the shape can't be followed.
fn Pattern.followed(self, title: Str, dash: Str?) -> Text? {
  // Bold marks and a CR close the line, so they stay at its end.
  text = @rest.trim_end_chars(ascii_set(" \r*_#"))
  closing = @rest[text.size..]
  parenthesis = closing_parenthesis(@rest)

  var before = "", after = ""
  if titles.cut_at_any_sign(@between) is some(own) {
    separator = dash
      else if own.before.has('(') { own.after[..] } else { own.after.trim_prefix(")") }
    if own.before.is_empty() or separator.is_empty() or own.is_unclear() { return none }
    if own.goes_on_from_number() and titles.cut_at_any_sign(text) is not none { return none }

    before = @front + @between[..own.before.size]
    after = "{separator}{@date}{parenthesis}{closing}"
  } else {
    before = "{@front}{@between}{@date}{dash else separator_after_date(text, parenthesis)}"
    after = closing
  }

  if has_paired_parentheses(before + after) { "{before}{title}{after}" } else { none }
}

fn has_paired_parentheses(text: Str) -> Bool { text.count("(") == text.count(")") }

// The ")" that `rest` has for a date in parentheses, after any bold that closes inside them.
fn closing_parenthesis(rest: Str) -> Str {
  if rest.count(")") <= rest.count("(") { return "" }
  end = rest.skip(0, ascii_set("*_"))
  if rest.get(end) == ')' { rest[..end + 1] } else { ")" }
}

fn separator_after_date(rest: Str, parenthesis: Str) -> Text {
  (separator, note) = (titles.cut_at_any_sign(rest)?.before else "").cut('(')
  is_clear = if note is none { separator != "" } else { not separator.chars.all(titles.is_filler) }
  if is_clear and separator.contains(parenthesis) { separator } else { "{parenthesis} – " }
}

// The number, the date and the title, with dashes between. Bold or italics that open the line end
// after the same one of those as before.
fn Pattern.with_dashes(self, title: Str) -> Text {
  line = @line()
  ending = @rest[@rest.trim_end_chars(ascii_set(" \r#")).size..]
  last_word_end = line.trim_end_chars(ascii_set(" \r#*_")).size

  var after_number = "", after_date = "", after_title = ""
  found = emphasis.find(line)
  for pair in found.pairs.filter(pair => pair.open < @front.size <= pair.close) {
    sign = line[pair.close..pair.close + 1]
    if pair.close >= last_word_end {
      after_title += sign
    } else if pair.close < @front.size + @between.size or @date.is_empty() {
      after_number += sign
    } else {
      after_date += sign
    }
  }

  for at in reverse found.strays.filter(at => at < @front.size) { after_title += line[at..at + 1] }

  date = if @date.is_empty() { "" } else { " – {@whole_date()}{after_date}" }
  "{@front}{after_number}{date} – {title}{after_title}{ending}"
}

// The date without any sign whose partner is outside it, and with a weekday if the line has one.
fn Pattern.whole_date(self) -> Text {
  signs = if has_paired_parentheses(@date) and @date.find_or_end('(') <= @date.find_or_end(')') {
    ascii_set("*_")
  } else {
    ascii_set("*_()")
  }

  date = @date.split_in(signs).list().join("")
  words = "{@between} {@rest}".split_in(ascii_set_where(c => not c.is_letter())).list()
  if @weekday is some(weekday) and words.any(word => dates.weekday_named(word) is not none) {
    return "{dates.weekday_name(weekday)[..3]} {date}"
  }

  date
}
