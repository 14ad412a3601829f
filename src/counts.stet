// A number of days or nights, as it's written in a reference, a sentence or the summary.
import scan
import ./dates

pub type Unit = day | night

// A number, and any unit that it has, in parts: "3", " " and "nights".
pub data Count { digits: Text, gap: Text = "", noun: Text = "" }

pub fn read(edit scanner: scan.Scanner) -> Count? {
  digits: Text = scanner.eat_while(dates.digits)
  if digits.is_empty() { return none }

  var ahead = copy scanner
  gap: Text = ahead.eat_chars_while(c => c.is_space() or c == '-')
  count = Count { digits, gap, noun: ahead.eat_while(dates.letters) }
  if count.unit() is none { return Count { digits } }
  scanner = ahead
  count
}

pub fn Count.number(self) -> Int? { @digits.to_int() }

pub fn Count.unit(self) -> Unit? { Unit.from_name(@noun.lower_ascii().trim_suffix("s")) }

// Writes `number` in place of this one. "A 3-night stay" has no plural, and nor has "a 9 day trek".
pub fn Count.write(self, number: Int) -> Text {
  if number == @number() { return "{@digits}{@gap}{@noun}" }

  singular = @noun.trim_end_chars(ascii_set("sS"))
  has_no_plural = @noun.is_empty() or @gap == "-" or (@noun == singular and @number() != 1)
  if has_no_plural { return "{number}{@gap}{@noun}" }

  ending = if number == 1 { "" } else if @noun == @noun.upper_ascii() { "S" } else { "s" }
  "{number}{@gap}{singular}{ending}"
}
