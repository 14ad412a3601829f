fn on(iso: Str) -> Date { (time.Date.parse(iso) else panic("not a date")).day_number() }

// Writes the date `iso` in the style of `sample`.
fn like(sample: Str, iso: Str, usual: Habits = Habits {}) -> Text {
  (parse(sample) else panic("not a date")).write(on(iso), usual)
}

// What's left after the date that `text` begins with.
fn after_date(text: Str) -> Text {
  var scanner = scan.new(text)
  _ = read(edit scanner)
  scanner.rest
}

table Style | sample: Str {
  short     | "Mon 5 Apr 2027"
  long      | "Monday, 5th April 2027"
  american  | "Mon., April 5, 2027"
  padded    | "05 APR 2027, MONDAY"
  iso       | "2027-04-05 (Mon)"
  barred    | "Mon | 5 Apr 2027"
  dashed    | "5 Apr 2027 – Mon"
  no_year   | "5 April"
}

test "each style is read as the same day, and is written back unchanged" {
  style = each(Style.all)
  written = try parse(style.sample)
  expect written.names(on("2027-04-05"))
  expect not written.names(on("2027-04-12"))
  expect written.write(on("2027-04-05"), Habits {}) == style.sample
}

test "a date in any style reads back as that date" (style: Style, date: Date) {
  text = (try parse(style.sample)).write(date, Habits {})
  expect (try parse(text)).names(date)
  expect weekday_of(date) == time.Date.from_day_number(date).weekday()
}

test "a new date keeps the old one's style" {
  expect like("Fri 31 Dec 2027", "2028-01-01") == "Sat 1 Jan 2028"
  expect like("Monday, 28th February", "2028-02-29") == "Tuesday, 29th February"
  expect like("April 20th", "2027-04-21") == "April 21st"
  expect like("April 10TH", "2027-04-11") == "April 11TH"
  expect like("09 APR, FRI", "2027-05-01") == "01 MAY, SAT"
  expect like("Tues 28 Sept", "2027-09-29") == "Wed 29 Sept"
}

test "the itinerary's habits settle what one date can't show" {
  expect like("31 May", "2027-06-01") == "1 June"
  expect like("Mon 31 May", "2027-06-01") == "Tue 1 Jun"
  expect like("31 May", "2027-06-01", Habits { pads_days: true, shortens_months: true }) == "01 Jun"

  headings = (try parse("Mon 5 Apr")).habits(Habits {})
  expect like("Monday 31 May", "2027-06-01", headings) == "Tuesday 1 June"
}

test "a wrong weekday or an impossible day names no date" {
  expect not (try parse("Tue 5 Apr 2027")).names(on("2027-04-05"))
  expect (try parse("29 Feb 2027")).date() is none
}

test "other words aren't taken for a date, or for part of one" {
  expect parse(each("", "5 may", "Monday", "05/04/2027", "April 2027", "5 Marpha")) is none
  expect after_date("9 Apr, 2860 m") == ", 2860 m"
  expect after_date("10 Apr, Saturday market") == ", Saturday market"
  expect after_date("Sun and snow") == "Sun and snow"
}

expect show(on("2027-04-05")) == "Mon 5 Apr 2027"
