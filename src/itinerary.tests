import ./texts { example_mistakes, mistakes_in }

test "a wrong reference or a misspelled mark is a mistake" {
  expect example_mistakes("[Day 6]", "[Day 60]") == "trek:4: [Day 60] isn't a day of this trip"
  expect example_mistakes("[fixed]", "[fxed]")
    == "trek:65: [fxed] should be [fixed], [spare] or [acclimatisation]"
  expect example_mistakes("your own.", "your own. [Fixed booking]").starts_with("trek:54: [Fixed")
  expect example_mistakes("your own.", "your own [really].") == ""
}

test "a mistake in the days comes before another in its line, and hides those that need the trip" {
  expect mistakes_in("See [Day 9].\nDay 1: 5 Apr 2027\nBooking: (fixed)\n") == """
    trek:3: a name is missing after the colon
    trek:3: (fixed) doesn't keep a day on its date. Write [fixed]
    """
}
