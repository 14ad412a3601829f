import server/scenarios { write_file }
import ./agency { Agency }
import ./draft { Change, Task }
import ./main { trekshift, with_example }
import ./samples { edited, everest }
import ./sketches { Page, Sketch, draw }

// The phrases that are found in `text`, which is on Day 3, after a day is added before it.
fn found_in(text: Str) -> List<Text> {
  before = itinerary.read("""
    Day 1: Mon 5 Apr 2027
    Overnight: Jiri
    Day 2: Tue 6 Apr
    Overnight: Jiri
    Day 3: Wed 7 Apr
    {text}
    Nights
    Jiri: 2 nights
    """)
  task = Task { trip: before.trip, agency: Agency {}, change: Change { at: 2, added: 1 } }
  find(before, plan.make(task)).map(mention => copy mention.phrase)
}

test "unmarked mentions of what has changed are found" {
  expect found_in("On day 3, and on Days 1, 2 and 3.") == ["day 3", "Days 1, 2 and 3"]
  expect found_in("Our 3-day trek ends on April 7th.") == ["3-day", "April 7th"]
  expect found_in("There's a market on Wednesdays.") == ["Wednesdays"]
}

test "references, and mentions of what hasn't changed, aren't" {
  expect found_in("See [Day 3] and [7 Apr], or day 2, 6 Apr, Tuesday, today 3 and 9 days.") == []
}

test "a link is only pointed out if it isn't a reference" {
  expect found_in("[Day 3](a) and [day 3 in pictures](b)") == ["day 3"]
}

test "a short weekday is found, and so is a day that the trip now runs into" {
  expect found_in("Wed: the market. Your own tour starts on 8 April, or day 4.")
    == ["Wed", "8 April", "day 4"]
}

test "a weekday is pointed out even if it's mentioned on another day" with scenarios {
  with_example(() => {
    write_file(
      "trek.md",
      edited(everest(), "Down to Lukla\n", "Down to Lukla\nWe fly on Monday.\n"),
    )
    expect trekshift("insert trek.md --after 4").stdout.contains("still says \"Monday\"")
  })
}

test "unmarked wording is kept, and is pointed out if the change makes it untrue" (seed: u64) {
  case = draw(seed)
  for style in ["day <n>", "<d> <Month>", "<Month> the <dth>", "<Weekday>", "<Wd>", "<days> days"] {
    phrase = case.before.spell(style)
    is_untrue = phrase != case.after.spell(style)

    // In the text of Day 1, its own weekday is taken to mean that day.
    may_mean_day_1 = style.contains("<W") and case.before.at % 7 == 0
    for page in [Page { introduction: "On {style}." }, Page { first_day: "On {style}." }] {
      shifted = case.run(page)
      expect shifted.text.contains("On {phrase}.")
      if is_untrue and not (may_mean_day_1 and page.first_day != "") {
        expect shifted.report.contains("still says \"{phrase}\"")
      }
    }
  }
}

test "a date after the trip is pointed out just if the trip now runs into it" (seed: u64) {
  case = draw(seed)
  for at in case.before.size..case.after.size + 2 {
    phrase = Sketch { ..case.before, at }.spell("<d> <Month>")
    expect case.run(Page { introduction: phrase }).report.contains("still says")
      == (at < case.after.size)
  }
}
