import ./itinerary
import ./texts { example_mistakes, mistakes_in, trip_with }

test "any heading can give the year" {
  text = "Day 1: 31 Dec\nOvernight: Lukla\nDay 2: Sat 1 Jan 2028\nStart: LUKLA"
  expect dates.show(itinerary.read(text).trip.first_date) == "Fri 31 Dec 2027"
}

test "days have to be consecutive" {
  expect example_mistakes("## Day 3", "## Day 4")
    == "trek:18: expected Day 3 here. To mention a day, write [Day 4]"
  expect example_mistakes("Wed 7 Apr", each("Thu 8 Apr", "Thu 7 Apr", "7 Apr 2028", "soon"))
    == "trek:18: Day 3 should be dated Wed 7 Apr 2027"
  expect example_mistakes("5 Apr 2027", "5 Apr")
    == "trek:6: at least one day's heading needs a date with its year"
  expect mistakes_in("Day 1: 9999-12-31\nOvernight: A\nDay 2: 1 Jan")
    == "trek:3: Day 2 is outside the calendar"
  expect mistakes_in("").starts_with("trek: no days found")
}

test "each day has to start where the night was spent" {
  expect example_mistakes("Start: Phakding", "Start: Monjo")
    == "trek:18: Day 3 should start in Phakding, where the night was spent"
  expect example_mistakes("Overnight: Lukla", "Overnite: Lukla")
    == "trek:43: Day 7 needs a line such as \"Overnight: Namche, Hotel Khangri\""
  expect example_mistakes("Start: Phakding", "Overnight: Namche")
    == "trek:23: this day already has a line like this one"
}

test "a detail needs a name, and a day to belong to" {
  expect example_mistakes("Monastery guide", "") == "trek:40: a name is missing after the colon"
  expect example_mistakes("- Flight: Kathmandu to Doha", "## Flights\nKathmandu to Doha")
    == "trek:66: this belongs in a day, but it's outside them all"
  expect example_mistakes("on [Day 6].", "on [Day 6] [fixed].")
    == "trek:4: this belongs in a day, but it's outside them all"
  expect example_mistakes("Prepared for", "Booking:") == ""
}

expect trip_with("Booking: [Two porters]").days[0].bookings == [Name("[Two porters]")]
