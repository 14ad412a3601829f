import server/scenarios { CommandResult, write_file }
import ./itinerary
import ./main { saved, trekshift, with_example, with_files }
import ./samples { edited, everest }
import ./sketches { Page, draw }
import ./texts { example_mistakes }

fn example() -> Trip { itinerary.read(samples.everest()).trip }

fn read_first(line: Str) -> Reference? { read(brackets.find(line)[0], example()) }

// The reference after Day 5 has gone, and Days 6 to 10 have moved a day later.
fn moved(line: Str) -> Text {
  longer = example().days[..4] + example().days[3..]
  trip = Trip.of(example().first_date, longer) else panic("Day 4 can be repeated")
  positions: List<Size?> = [0, 1, 2, 3, none, 6, 7, 8, 9, 10, 11]
  (read_first(line) else panic("not a reference")).write(trip, positions, Habits {})
}

test "a reference follows its day, in its own style" {
  expect moved("[Day 4]") == "Day 4"
  expect moved("[day 09]") == "day 10"
  expect moved("[Day 6, Saturday]") == "Day 7, Sunday"
  expect moved("[Day 6 (Sat 10 Apr)]") == "Day 7 (Sun 11 Apr)"
  expect moved("[Days 2–7]") == "Days 2–8"
  expect moved("[Days 3, 6 and 7]") == "Days 3, 7 and 8"
  expect moved("[April 5th to April 15th, 2027]") == "April 5th to April 16th, 2027"
  expect moved("[Day 6](#monastery)") == "Day 7"
  expect moved("[Day 5]") fails DayIsGone { at: 4 }
}

test "the trip's length is kept up to date" {
  expect moved("[11 days / 10 nights]") == "12 days / 11 nights"
  expect moved("[11-Day]") == "12-Day"
}

test "other brackets are left alone" {
  line = each("[fixed: paid 3 Jan 2027]", "[Sun cream]", "[1]", "[]", "[Day 99 photos](x)")
  expect read_first(line) is none
}

test "a reference that's wrong or unclear is a mistake" {
  (line, problem) = each(
    ("[Day 12]", "isn't a day of this trip"),
    ("[Day 0]", "isn't a day of this trip"),
    ("[Day 99999999999999999999]", "isn't a day of this trip"),
    ("[16 April]", "isn't a day of this trip"),
    ("[Day 6, Friday]", "doesn't match Day 6"),
    ("[Day 6, 9 Apr]", "doesn't match Day 6"),
    ("[Fri 10 Apr]", "doesn't match Day 6"),
    ("[3 nights]", "isn't the length of the trip, which is 10"),
    ("[Saturday]", "can't be followed"),
    ("[5–15 Apr]", "can't be followed"),
    ("[Day 6, 5 hours]", "can't be followed"),
  )
  _ = read_first(line) catch WrongReference(e) {
    expect e.message.starts_with("{line} {problem}")
    return
  }

  expect false
}

test "a date or a time in a reference isn't taken for the number of a day" {
  line = each(
    "[Days 6–7, 10–11 Apr]",
    "[Days 2–7, 7 Apr to 9 Apr]",
    "[Day 6, Sat 10]",
    "[Day 6, 10/4]",
    "[Day 2, 06:10]",
  )
  expect read_first(line) fails WrongReference { .. }
}

test "a reference in other words is followed or is a mistake, and isn't left behind" {
  expect moved("[Saturday the 10th of April]") == "Sunday the 11th of April"
  expect moved("[10\u{a0}April\u{a0}2027]") == "11\u{a0}April\u{a0}2027"
  expect moved("[11 day]") == "12 day"
  line = each("[10 april]", "[10/04/2027]", "[Saturday 10th]", "[Day six]", "[11D/10N]")
  expect read_first(line) fails WrongReference { .. }
}

test "references follow their days" with scenarios {
  with_example(() => {
    expect trekshift("insert trek.md --after 1").exit_code == 0
    for phrase in ["Tengboche, on [Day 7].", "[Day 3, Wednesday]", "[Days 3–8]", "[11 days]"] {
      expect saved().contains(phrase)
    }
  })
}

test "a reference to a day that would go has to be reworded first" with scenarios {
  with_example(() => {
    text = edited(everest(), "We meet you", "[Day 9] is in hand. We meet you")
    write_file("trek.md", text)
    expect trekshift("insert trek.md --after 4") == CommandResult {
      exit_code: 1,
      stderr: "Line 8 refers to Day 9, which this change takes out. Reword it first.\nNothing was changed.\n",
    }

    expect saved() == text

    // One in the day's own text goes with it.
    write_file("trek.md", edited(everest(), "the day is", "[Day 9] is"))
    expect trekshift("insert trek.md --after 4").exit_code == 0
  })
}

test "a booking may have a reference that's a link" with scenarios {
  with_example(() => {
    write_file(
      "trek.md",
      edited(everest(), "Start: Kathmandu", "Booking: Porters until [Day 7](#lukla)"),
    )
    expect trekshift("insert trek.md --after 4").exit_code == 0
    expect saved().contains("Booking: Porters until [Day 8](#lukla)\n")
  })
}

test "a reference is kept up to date wherever it stands" (seed: u64) {
  case = draw(seed)
  for reference in ["[Day <n>]", "[Days <n> and <+n>]", "[<days> days, <nights> nights]"] {
    for line in [
      "Jiri: <nights> nights, see {reference}",
      "| Jiri | {reference} | <nights> |",
      "Jiri: <nights>\nTotal: {reference}",
      "Jiri: <nights>\nTotal: <nights> nights ({reference})",
    ] {
      page = Page { introduction: reference, first_day: reference, ending: "## Nights\n{line}\n" }
      saved = case.run(page).text
      expect saved.contains(case.after.spell(page.ending))
      expect saved.count(case.after.spell(reference)) == 3
    }
  }
}

// Each row says whether the reference has to be accepted. If not, it may be a mistake.
const reference_styles: List<(Text, Bool)> = [
  ("Day <n>, <Weekday>", true),
  ("Day <n> (<Wd> <d> <Mon> <y>)", true),
  ("Days <n>–<+n>", true),
  ("Day <n>/<+n>", true),
  ("Days <n> (<Wd>), and <+n> (<+Wd>)", true),
  ("Days <n> to <+n>, <d> <Month> to <+d> <+Month>", true),
  ("<Weekday> the <dth> of <Month>", true),
  ("<Month> the <dth>, <y>", true),
  ("<d>\u{a0}<Month>\u{202f}<y>", true),
  ("<days> day", true),
  ("Days <n>–<+n>, <d>–<+d> <+Month>", false),
  ("Days <n> and <+n>, <Month> <d> and <+d>", false),
  ("Day <n>, <Wd> <d>", false),
  ("Day <n> (<d>)", false),
  ("Day <n>, <d>/<m>", false),
  ("Day <n>, 03:04", false),
  ("Day <n>, 3.04", false),
  ("Day **<n>**", false),
  ("Day-<n>", false),
  ("Day\n> <n>", false),
  ("<d> <month>", false),
  ("<wd> <d> <Mon>", false),
  ("<d><Mon>", false),
  ("<d>-<Mon>-<y>", false),
  ("<d>/<m>/<y>", false),
  ("<y>.<m>.<d>", false),
  ("<Weekday> the <dth>", false),
  ("<days>D/<nights>N", false),
]

test "however a reference is written, it's still true afterwards, or it's a mistake" (seed: u64) {
  case = draw(seed)
  for (style, is_supported) in reference_styles {
    page = Page { introduction: "See [{style}]." }
    saved = case.run(page).text catch _ {
      expect not is_supported
      continue
    }

    expect saved.cut_text("\n\n").0 == case.after.spell(page.introduction)
  }
}

test "an aside in square brackets is left alone" (seed: u64) {
  for aside in [
    "3,440 m", "half day, 3 hours", "06:00–08:30", "1, 2, 3", "2 sun hats", "mixed group",
    "climate", "May 2020",
  ] {
    expect draw(seed).run(Page { introduction: "[{aside}]" }).text.starts_with("[{aside}]\n")
  }
}

test "a reference that's wrapped over two lines is a mistake" {
  reference = each("[Day\n6]", "[Day 6,\r\nSaturday]", "[10\n  April]", "[Day\n60]", "[Day\n6](#a)")
  expect example_mistakes("[Day 6]", reference) == "trek:4: a reference has to be all on one line"
}

test "a spare day that the introduction refers to isn't used up" with scenarios {
  trek = """
    We keep [Day 2] in hand.

    ## Day 1 – Mon 5 Apr 2027 – Up
    - Overnight: Lukla, Paradise Lodge

    ## Day 2 – Tue 6 Apr – In hand [spare]
    - Overnight: Lukla, Paradise Lodge

    ## Day 3 – Wed 7 Apr – Home [fixed]

    ## Nights
    - Lukla: 2 nights

    """
  with_files(trek, "# No flights or permits\n", () => {
    expect trekshift("insert trek.md --after 1") == CommandResult {
      exit_code: 1,
      stderr: "Line 1 refers to Day 2, which this change takes out. Reword it first.\nNothing was changed.\n",
    }
  })
}
