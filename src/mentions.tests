import ./agency { Agency }
import ./draft { Change, Task }

// The phrases that are found in `text`, which is on Day 3, after a day is added before it.
fn found_in(text: Str) -> List<Text> {
  before = itinerary.read("""
    Day 1: Mon 5 Apr 2027
    Overnight: Jiri
    Day 2: Tue 6 Apr
    Overnight: Jiri
    Day 3: Wed 7 Apr
    {text}
    Nights
    Jiri: 2 nights
    """)
  task = Task { trip: before.trip, agency: Agency {}, change: Change { at: 2, added: 1 } }
  find(before, plan.make(task)).map(mention => copy mention.phrase)
}

test "unmarked mentions of what has changed are found" {
  expect found_in("On day 3, and on Days 1, 2 and 3.") == ["day 3", "Days 1, 2 and 3"]
  expect found_in("Our 3-day trek ends on April 7th.") == ["3-day", "April 7th"]
  expect found_in("There's a market on Wednesdays.") == ["Wednesdays"]
}

test "references, and mentions of what hasn't changed, aren't" {
  expect found_in("See [Day 3] and [7 Apr], or day 2, 6 Apr, Tuesday, today 3 and 9 days.") == []
}

test "a link is only pointed out if it isn't a reference" {
  expect found_in("[Day 3](a) and [day 3 in pictures](b)") == ["day 3"]
}

test "a short weekday is found, and so is a day that the trip now runs into" {
  expect found_in("Wed: the market. Your own tour starts on 8 April, or day 4.")
    == ["Wed", "8 April", "day 4"]
}
