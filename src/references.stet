// Marked references, such as [Day 7], [Day 7, Sunday], [11 April], [Days 2–7] and [10 nights].
import scan { Scanner }
import time
import unicode
import ./brackets { Bracket }
import ./counts { Count }
import ./dates { Habits, WrittenDate }
import ./joiners
import ./lookalikes
import ./marks
import ./markup
import ./trip { Trip }
import ./words

// `at` is the position of the day that's meant.
type Piece =
  | text(Text)
  | number(at: Size, width: Int)
  | date(at: Size, written: WrittenDate)
  | weekday(at: Size, word: Text)
  | length(Count)

pub type Reference { pieces: List<Piece> }

pub data WrongReference { message: Text }

// A reference can't follow a day that has gone.
pub data DayIsGone { at: Size }

// Returns none for brackets that aren't meant as a reference. A link can have any text, so it's
// only a reference if it's a correct one.
pub fn read(bracket: Bracket, trip: Trip) -> Reference? {
  if marks.of(bracket) is not none or not is_meant_as_one(bracket.text) { return none }
  pieces = read_pieces(bracket.text, trip) catch wrong {
    if bracket.is_link { return none }
    fail WrongReference { message: "[{bracket.text}] {wrong.message}" }
  }

  Reference { pieces }
}

pub fn is_meant_as_one(text: Str) -> Bool {
  if dates.weekday_named(text) is not none or lookalikes.is_like_a_reference(text) { return true }

  var scanner = scan.new(text)
  while not scanner.is_at_end() {
    if read_day_word(edit scanner) or dates.read(edit scanner) is not none { return true }
    if counts.read(edit scanner)?.unit() is not none { return true }
    words.skip(edit scanner)
  }

  false
}

// Moves past "Day " or "Days ", if a number follows.
pub fn read_day_word(edit scanner: Scanner) -> Bool {
  var ahead = copy scanner
  word = ahead.eat_while(dates.letters).lower_ascii()
  _ = ahead.eat_chars_while(c => c.is_space())
  if word is not "day" | "days" or dates.upcoming(ahead, dates.digits) == "" { return false }
  scanner = ahead
  true
}

fn wrong(message: Str) -> WrongReference { WrongReference { message } }

fn read_pieces(text: Str, trip: Trip) -> List<Piece> {
  var scanner = scan.new(text), pieces = List<Piece>()
  while not scanner.is_at_end() {
    start = scanner.offset()
    if read_day_word(edit scanner) {
      pieces.push(:text(scanner.text_since(start)))
      pieces.push(read_number(scanner.eat_while(dates.digits), trip))
    } else {
      pieces.push(read_piece(edit scanner, pieces, trip))
    }
  }

  // Numbers and dates have to name the same days. The 10 of [Days 6–7, 10–11 Apr] isn't Day 10.
  numbered = numbered_days(pieces)
  dated = pieces.filter_map(piece => if piece is :date(at, _) { at } else { none })
  if numbered.is_empty() or dated.is_empty() or numbered == dated { return pieces }
  fail if numbered is [at] and dated.size == 1 {
    misdated(at, trip)
  } else {
    wrong("needs one whole date for each day, as in [Days 6–7, 10 Apr–11 Apr]")
  }
}

// Whether a number that comes next is another day in a list or a range, as in [Days 3, 6 and 7]. It
// isn't in [Day 6, Sat 10], [Day 2, 06:10] or [Day 6, 10/4].
fn expects_another_day(pieces: [Piece]) -> Bool {
  last = pieces.find_last_where(piece => piece is not :text(_)) else return false
  between = pieces[last + 1..].filter_map(piece => if piece is :text(text) { text } else { none })
  link = unicode.words(between.join("")).join("").trim_chars(ascii_set(")*_"))
  joiners.joins_in_reference(link, numbered_days(pieces).size)
}

fn numbered_days(pieces: [Piece]) -> List<Size> {
  pieces.filter_map(piece => if piece is :number(at, _) { at } else { none })
}

fn misdated(at: Size, trip: Trip) -> WrongReference {
  wrong("doesn't match Day {at + 1}, which is on {dates.show(trip.date(at))}")
}

fn read_piece(edit scanner: Scanner, earlier: [Piece], trip: Trip) -> Piece {
  unreadable = wrong("can't be followed. Write [Day 7], [Day 7, Sunday], [Days 2–7] or [11 April]")
  if dates.read(edit scanner) is some(written) { return :date(find_day(written, trip), written) }

  if counts.read(edit scanner) is some(count) {
    unit = count.unit() else {
      if not expects_another_day(earlier) { fail unreadable }
      return read_number(count.digits, trip)
    }

    actual = length_of(trip, unit)
    if count.number() != actual {
      fail wrong("isn't the length of the trip, which is {actual}")
    }

    return :length(count)
  }

  separators: Text = scanner.eat_chars_while(c => markup.separates_in_any_line(c) or c is '/' | '&')
  if not separators.is_empty() { return :text(separators) }

  word: Text = scanner.eat_while(dates.letters)
  if joiners.is_reference_word(word) { return :text(word) }
  last_day = numbered_days(earlier).last()
  (some(weekday), some(at)) = (dates.weekday_named(word), last_day) else fail unreadable
  if weekday != dates.weekday_of(trip.date(at)) { fail misdated(at, trip) }
  :weekday(at, word)
}

fn read_number(digits: Str, trip: Trip) -> Piece {
  if digits.to_int() is some(number) and 1 <= number <= trip.days.size {
    return :number(number - 1, if digits.starts_with("0") { digits.size } else { 1 })
  }

  fail wrong("isn't a day of this trip")
}

// The positions of the days that are on this date. Without a year, there could be several.
pub fn days_on(written: WrittenDate, trip: Trip) -> List<Size> {
  var found = List<Size>()
  first_year = time.Date.from_day_number(trip.first_date).year
  for year in first_year..=time.Date.from_day_number(trip.last_date()).year {
    date = written.in_year(year) else continue
    if trip.first_date <= date <= trip.last_date() { found.push_unique(date - trip.first_date) }
  }

  found
}

fn find_day(written: WrittenDate, trip: Trip) -> Size {
  found = days_on(written, trip)
  [at] = found
    else fail wrong(if found.is_empty() { "isn't a day of this trip" } else { "needs its year" })

  if not written.names(trip.date(at)) { fail misdated(at, trip) }
  at
}

pub fn length_of(trip: Trip, unit: counts.Unit) -> Int {
  match unit {
    :day => trip.days.size
    :night => trip.nights()
  }
}

// Writes the reference for the changed trip. `positions` says where each day has gone.
pub fn Reference.write(self, trip: Trip, positions: [Size?], habits: Habits) -> Text {
  @pieces
    .map(piece => match piece {
      :text(text) => copy text
      :number(was, width) => (follow(was, positions) + 1).zero_pad(width)
      :date(was, written) => written.write(trip.date(follow(was, positions)), habits)
      :weekday(was, word) => dates.respell_weekday(word, trip.date(follow(was, positions)))
      :length(count) => count.write(length_of(trip, count.unit() else panic("a length has a unit")))
    })
    .join("")
}

fn follow(was: Size, positions: [Size?]) -> Size { positions[was] else fail DayIsGone { at: was } }
