import ./itinerary
import ./samples

fn example() -> Trip { itinerary.read(samples.everest()).trip }

fn read_first(line: Str) -> Reference? { read(markup.brackets(line)[0], example()) }

// The reference after Day 5 has gone, and Days 6 to 10 have moved a day later.
fn moved(line: Str) -> Text {
  longer = example().days[..4] + example().days[3..]
  trip = Trip.of(example().first_date, longer) else panic("Day 4 can be repeated")
  positions: List<Size?> = [0, 1, 2, 3, none, 6, 7, 8, 9, 10, 11]
  (read_first(line) else panic("not a reference")).write(trip, positions, Habits {})
}

test "a reference follows its day, in its own style" {
  expect moved("[Day 4]") == "Day 4"
  expect moved("[day 09]") == "day 10"
  expect moved("[Day 6, Saturday]") == "Day 7, Sunday"
  expect moved("[Day 6 (Sat 10 Apr)]") == "Day 7 (Sun 11 Apr)"
  expect moved("[Days 2–7]") == "Days 2–8"
  expect moved("[Days 3, 6 and 7]") == "Days 3, 7 and 8"
  expect moved("[April 5th to April 15th, 2027]") == "April 5th to April 16th, 2027"
  expect moved("[Day 6](#monastery)") == "Day 7"
  expect moved("[Day 5]") fails DayIsGone { at: 4 }
}

test "the trip's length is kept up to date" {
  expect moved("[11 days / 10 nights]") == "12 days / 11 nights"
  expect moved("[11-Day]") == "12-Day"
}

test "other brackets are left alone" {
  line = each("[fixed: paid 3 Jan 2027]", "[Sun cream]", "[1]", "[]", "[Day 99 photos](x)")
  expect read_first(line) is none
}

test "a reference that's wrong or unclear is a mistake" {
  (line, problem) = each(
    ("[Day 12]", "isn't a day of this trip"),
    ("[Day 0]", "isn't a day of this trip"),
    ("[Day 99999999999999999999]", "isn't a day of this trip"),
    ("[16 April]", "isn't a day of this trip"),
    ("[Day 6, Friday]", "doesn't match Day 6"),
    ("[Day 6, 9 Apr]", "doesn't match Day 6"),
    ("[Fri 10 Apr]", "doesn't match Day 6"),
    ("[3 nights]", "isn't the length of the trip, which is 10"),
    ("[Saturday]", "can't be followed"),
    ("[5–15 Apr]", "can't be followed"),
    ("[Day 6, 5 hours]", "can't be followed"),
  )
  _ = read_first(line) catch WrongReference(e) {
    expect e.message.starts_with("{line} {problem}")
    return
  }

  expect false
}

test "a date or a time in a reference isn't taken for the number of a day" {
  line = each(
    "[Days 6–7, 10–11 Apr]",
    "[Days 2–7, 7 Apr to 9 Apr]",
    "[Day 6, Sat 10]",
    "[Day 6, 10/4]",
    "[Day 2, 06:10]",
  )
  expect read_first(line) fails WrongReference { .. }
}

test "a reference in other words is followed or is a mistake, and isn't left behind" {
  expect moved("[Saturday the 10th of April]") == "Sunday the 11th of April"
  expect moved("[10\u{a0}April\u{a0}2027]") == "11\u{a0}April\u{a0}2027"
  expect moved("[11 day]") == "12 day"
  line = each("[10 april]", "[10/04/2027]", "[Saturday 10th]", "[Day six]", "[11D/10N]")
  expect read_first(line) fails WrongReference { .. }
}
