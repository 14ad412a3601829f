import ./samples { everest }
import ./texts { example_mistakes, mistakes_in }
import ./trip { Name }

test "the example is read" {
  days = read(everest()).trip.days
  expect days.size == 11
  expect days[3].is_acclimatisation and days[8].is_spare and days[10].is_fixed
  expect days.count(day => day.is_acclimatisation or day.is_spare or day.is_fixed) == 3
  expect days[3].start?.text == "Namche"
  expect days[3].night?.lodge.text == "Namche, Hotel Khangri"
  expect days[10].flights.map(flight => copy flight.route.key) == ["kathmandu to doha"]
  expect days[9].bookings == [Name("Farewell dinner")]
}

test "a wrong reference or a misspelled mark is a mistake" {
  expect example_mistakes("[Day 6]", "[Day 60]") == "trek:4: [Day 60] isn't a day of this trip"
  expect example_mistakes("[fixed]", "[fxed]")
    == "trek:65: [fxed] should be [fixed], [spare] or [acclimatisation]"
  expect example_mistakes("your own.", "your own. [Fixed booking]").starts_with("trek:54: [Fixed")
  expect example_mistakes("your own.", "your own [really].") == ""
}

test "a mistake in the days comes before another in its line, and hides those that need the trip" {
  expect mistakes_in("See [Day 9].\nDay 1: 5 Apr 2027\nBooking: (fixed)\n") == """
    trek:3: a name is missing after the colon
    trek:3: (fixed) doesn't keep a day on its date. Write [fixed]
    """
}
