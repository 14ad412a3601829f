import random
import ./itinerary
import ./samples { edited }
import ./shift { Refused }
import ./texts { changed, mistakes_in, rest_after }

const days = """
  ## Day 1 – Mon 5 Apr 2027 – Up to Namche
  Overnight: Namche (3,440 m), Hotel Khangri

  ## Day 2 – Around Namche [acclimatisation] – 6 April
  Overnight: Namche (3,440 m), Hotel Khangri

  ## Day 3 – Wed 7 Apr – Home

  """

const glance = """
  ## At a glance
  | Day | Date | Programme | Night |
  |-|-|-|-|
  | 1 | 5 Apr | Climb | Namche |
  | 2 | 6 Apr | Walk on | Namche |
  | 3 | 7 Apr | Leave | – |

  """

// The mistakes in the table, after one edit.
fn mistakes_after(phrase: Str, replacement: Str) -> Text {
  mistakes_in(edited(glance, phrase, replacement) + days)
}

// How many rows each overview has.
fn sizes_in(text: Str) -> List<Int> {
  itinerary.read(text).outline.sections.filter_map(section => section.overview?.rows.size)
}

test "an overview has one of three titles, written as the summary's may be" {
  title = each(
    "# Itinerary at a glance",
    "**Outline itinerary:**",
    "AT A GLANCE",
    "At a glance\n-----------",
    "### At a glance\n\nIn brief:\n\n| Grade | Easy |\n|-|-|\n| Day | Long |\n",
  )
  expect sizes_in(edited(glance, "## At a glance", title) + days) == [3]
}

test "there may be several, and one after the last day ends it" {
  text = glance + glance + days + edited(glance, "## At", each("At", "#### At")) + "Goodbye.\n"
  expect sizes_in(text) == [3, 3, 3]
  expect itinerary.read(text).outline.days()[2].lines.size == 1
}

test "a table is prose under another title, or without rows or a column for days" {
  stale = edited(glance, "| 3 |", "| 9 |")
  text = each(
    edited(stale, "At a glance", "Meals") + days,
    edited(stale, "glance", "glance\n### Meals") + days,
    edited(stale, "glance", "glance\nEasy.\n\nMeals\n-----") + days,
    edited(stale, "| Day |", "| Stage |") + days,
    "At a glance\n| Day | Date |\n|-|-|\n\n{days}",
  )
  expect sizes_in(text) == []
}

const misplaced = "this overview is between two days. Put it before Day 1 or after the last day"

test "a table between two days is one mistake, at its title, and the days can still be read" {
  table_text = each(
    glance[..],
    edited(glance, "| 3 |", "| 9 |"),
    edited(glance, "Walk on", each("[fixed]", "[Day 9]")),
    edited(glance, "glance\n", "glance\nIn brief:\n- Day 1: Up\n- Day 2: On\n\n"),
    "At a glance\nDay | Date\n-|-\nDay 1 | 5 Apr\nDay 2 | 6 Apr\nDay 3 | 7 Apr\nDay 4 | 8 Apr\n",
  )
  text = edited(days, "## Day 3", "{table_text}## Day 3") + each("", glance)
  expect mistakes_in(text) == "trek:7: {misplaced}"
  expect itinerary.read_around_overviews(text)?.trip == itinerary.read(days).trip
}

test "a day goes on below a misplaced table, even in a line that looks like a row" {
  trek =
    "Day 1 | 5 Apr 2027\nOvernight: Jiri | Inn\nDay 2 | 6 Apr\nOvernight: Jiri\nDay 3 | 7 Apr\n"
  (next, line) = each(("Overnight: Jiri |", 2), ("Day 2", 3))
  text = edited(trek, next, edited(glance, "## ", "") + next)
  expect mistakes_in(text) == "trek:{line}: {misplaced}"
  expect itinerary.read_around_overviews(text)?.trip == itinerary.read(trek).trip
}

test "each misplaced table is listed, with any other mistake" {
  text = edited(days, "## Day 3", "{glance}{glance}## Day 3")
  expect mistakes_in(text + each("[Day 9]", "Booking:"))
    .starts_with("trek:7: {misplaced}\ntrek:13: {misplaced}\ntrek:20: ")
}

test "between two days, a list or any other table is prose" {
  prose = each(
    "At a glance\n- Day 1: Climb\n- Day 2: Walk on\n",
    "At a glance\n| Day | Date |\n|-|-|\n",
    edited(glance, "| Day |", "| Stage |"),
    edited(glance, "At a glance", "Meals"),
    edited(glance, "glance", "glance\n### Meals"),
  )
  expect sizes_in(edited(days, "## Day 3", "{prose}## Day 3")) == []
}

test "a title with no rows doesn't end the last day" {
  expect itinerary.read("{days}### At a glance\nBooking: Taxi\n").trip.days[2].bookings.size == 1
}

test "a number, a date and a night may each be written in many ways" {
  (phrase, replacement) = each(
    ("| 2 |", "| **Day 02** |"),
    ("| 2 |", "|DAY _2_ (rest)|"),
    ("| 2 |", "2. |"),
    ("6 Apr", "**Tuesday**, April 6th, 2027"),
    ("6 Apr", "2027-04-06 (tue)"),
    ("6 Apr", "Founder's day, 6 Apr"),
    ("on | Namche", "on | **NAMCHE** (3,440 m), any lodge"),
    ("on | Namche", "on | [Namche](map.html) – Hotel Khangri"),
    ("Walk on", "Khumjung \\| Khunde, and home on 7 Apr"),
    ("| – |", "| - |"),
    ("| – |", "| |"),
    ("| – |", ""),
    ("| Night |\n|-|", "| **Overnight** |\n| :-: |"),
  )
  expect sizes_in(edited(glance, phrase, replacement) + days) == [3]
}

test "a missing row is listed at the title, and no other row is blamed" {
  expect mistakes_after("| 2 | 6 Apr | Walk on | Namche |\n", "")
    == "trek:1: the overview has no row for Day 2"
  expect mistakes_after("| 3 |", "\n| 3 |") == "trek:1: the overview has no row for Day 3"
}

test "an extra row is a mistake" {
  expect mistakes_after("– |", "– |\n| {each("4", "Day 4", "0", "Total", "3rd", "")} | 8 Apr |")
    == "trek:7: this row isn't for a day of this trip"
  expect mistakes_after("| 3 |", "| 2 | 6 Apr | Again | Namche |\n| 3 |")
    == "trek:6: the overview already has a row for Day 2"
}

test "a misplaced row is a mistake" {
  expect mistakes_in("At a glance\n| Day |\n|-|\n| 1 |\n| 3 |\n| 2 |\n{days}")
    == "trek:5: expected the row for Day 2 here\ntrek:6: expected the row for Day 3 here"
}

test "one row for several days is a mistake" {
  cell = each("2–3", "2 - 3", "Days 2-3", "**2** & **3**", "2, 3", "2/3", "Day 2 to Day 3")
  expect mistakes_after("| 2 |", "| {cell} |")
    == "trek:5: this row is for several days, and each needs its own"
}

test "a wrong date, weekday or village is a mistake" {
  expect mistakes_after("6 Apr", each("7 Apr", "Wed 6 Apr", "wed 6 Apr", "6 Apr 2028", "Tue", ""))
    == "trek:5: Day 2 should be dated Tue 6 Apr 2027"
  expect mistakes_after("on | Namche", "on | {each("Tengboche", "Namche Bazaar", "–", "")}")
    == "trek:5: the night of Day 2 is in Namche"
  expect mistakes_after("–", "Namche")
    == "trek:6: Day 3 has no night, so its cell should be empty or a dash"
}

test "a mark in a row is a mistake" {
  expect mistakes_after("Walk on", "Walk on [spare]")
    == "trek:5: this belongs in a day, but it's outside them all"
}

// The text above the days, after a rest day is added to follow Day 1.
fn after_a_rest(opening: Str) -> Text { changed(opening + days).text.cut_text("## Day 1").0 }

test "an added row has the style of the number and the date above it, but not their words" {
  (above, added) = each(
    ("| 01   | 05 April |", "| 02 | 06 April |"),
    ("|**Day** 1|*Mon* 5 Apr|", "| **Day** 2 | *Tue* 6 Apr |"),
    ("| **1 (up)** | Easter, **5th Apr (late)** |", "| **2** | **6th Apr** |"),
    ("| 1. | (Mon) 5 Apr. |", "| 2. | (Tue) 6 Apr. |"),
    ("  | _Day **1**_ | mon 2027-04-05", "  | _Day **2**_ | tue 2027-04-06 |"),
    ("Day 1 | 5 Apr", "Day 2 | 6 Apr"),
  )
  head = "At a glance\n| Day | Date |\n|-|-|\n{above}\n"
  expect after_a_rest("{head}| 2 | 6 Apr |\n| 3 | 7 Apr |\n")
    == "{head}{added}\n| 3 | 7 Apr |\n| 4 | 8 Apr |\n"
}

test "a table keeps its own width of number, whatever the headings have" {
  text = "At a glance\n| Day |\n|-|\n| 01 |\n| 02 |\n| 03 |\n{days}"
  longer = changed(text, :insert(:after(1), 8, :rest, none)).text
  expect longer.contains("| 09 |\n| 10 |\n| 11 |\n## Day 1 ")
  expect changed(longer, :remove(2, 8)).text.starts_with(text)
}

test "references follow their days in a row, and in the night's cell that's repeated" {
  text = edited(glance, "Climb | Namche", "Up for [Day 2] | Namche, until [7 Apr]")
  expect after_a_rest(text).contains("""
    | 1 | 5 Apr | Up for [Day 3] | Namche, until [8 Apr] |
    | 2 | 6 Apr | Rest day in Namche | Namche, until [8 Apr] |
    """)
}

test "a reference to a day that goes stops the change, unless it's in that day's own row" {
  trek = edited(days, " [acclimatisation]", "")
  own = edited(glance, "Walk on", "On [Day 2]")
  expect changed(own + glance + trek, :remove(2, 1)).report.contains("""
        Overnight: Namche (3,440 m), Hotel Khangri
        Overview: | 2 | 6 Apr | On [Day 2] | Namche |
        Overview: | 2 | 6 Apr | Walk on | Namche |

    """)
  expect changed(edited(glance, "Climb", "For [Day 2]") + trek, :remove(2, 1)) fails Refused {
    reason: "Line 4 refers to Day 2, which this change takes out. Reword it first.",
  }
}

test "rows with cells to fill in are listed first, and a row's own number and date aren't" {
  text = "At a glance\nDay | Date | What | Meals\n-|-|-|-\nDay 1 | 5 Apr\nDay 2 | 6 Apr | As on day 3\nDay 3 | 7 Apr\n"
  shifted = changed(text + days, :insert(:after(1), 2, :spare, none))
  expect shifted.text.contains("\nDay 2 | 6 Apr | Spare day in Namche | |\n")
  expect shifted.report.contains("""
    Check by hand:
      line 5 has cells to fill in
      line 6 has cells to fill in
      line 7 still says "day 3"
      no summary
    """)
}

test "an overview from Windows keeps its line endings" {
  expect changed((glance + days).replace("\n", "\r\n")).text
    == changed(glance + days).text.replace("\n", "\r\n")
}

const plain_days =
  "Day 1: 5 Apr 2027\nOvernight: Jiri\nDay 2: 6 Apr\nOvernight: Jiri\nDay 3: 7 Apr\n"

const list = "Outline itinerary\nDay 1: Climb\nDay 2: Walk on\nDay 3: Leave\n"

test "a list is told from days that look just like it" {
  (before, after) = each(
    (list, ""),
    ("", list),
    (list + "\nAt a glance\nAn easy walk.\n\n", ""),
    ("At a glance\n", list),
    (edited(list, "Climb", "5 Apr 2027") + "At a glance\n", ""),
  )
  expect sizes_in(before + plain_days + after) == [3]
  expect itinerary.read(before + plain_days + after).trip == itinerary.read(plain_days).trip
}

test "a day's heading isn't a list, though each day has its own \"At a glance\"" {
  text = plain_days.replace("Overnight", "At a glance\nOvernight")
  expect sizes_in(text) == [] and sizes_in(text + list) == [3]
  expect itinerary.read(text).trip == itinerary.read(plain_days).trip
}

test "with no other Day 1, a list's lines are read as days" {
  expect mistakes_in(list).starts_with("trek:2: at least one day's heading needs a date")
  expect mistakes_in(list.replace("Day", "- Day")).starts_with("trek: no days found")
  expect mistakes_in("At a glance\nDay 0: Pack\n{plain_days}").starts_with("trek:2: expected Day 1")
}

test "a sentence about a day is part of the introduction" {
  sentence = each(
    "Day 2 is the hardest.",
    "- **Days 1–2** are on foot",
    "Day 1's climb is long.",
    "[Day 2, Tuesday] is free.",
    "[Day 2](#top) is free.",
  )
  expect sizes_in(edited(list, "itinerary", "itinerary\n{sentence}\n") + days) == [3]
  expect sizes_in("At a glance\n{sentence}\n{days}") == []
}

test "a list's mistakes are listed with their lines" {
  (phrase, replacement, mistake) = each(
    ("Day 1: Climb\n", "", "1: the overview has no row for Day 1"),
    ("Day 2: Walk on\nDay 3: Leave\n", "", "1: the overview has no row for Day 2"),
    ("Leave", "Leave\nDay 4: 8 Apr", "5: this row isn't for a day of this trip"),
    ("Leave", "Leave\nDay 1: Again", "5: the overview already has a row for Day 1"),
    ("Walk on", "Wed 6 Apr", "3: Day 2 should be dated Tue 6 Apr 2027"),
    ("Day 2:", "Days 2–3:", "3: this row is for several days"),
    ("Day 2:", "Day 2 - 3:", "3: this row is for several days"),
    ("Day 2:", "- Day 2 and 3", "3: this row is for several days"),
    ("Walk on", "Walk on [fixed]", "3: this belongs in a day"),
    ("Walk on", "Walk on [fxed]", "3: [fxed] should be"),
  )
  stale = edited(list, phrase, replacement)
  expect mistakes_in(stale + days).starts_with("trek:{mistake}")
  expect mistakes_in(days + stale).count("\n") == mistakes_in(stale + days).count("\n")
}

test "a number or an aside in a list's wording is no mistake" {
  wording = each(" – 3 hours", " - 4,410 m", " – 06:10 flight", ", 5-6 hours", ": Walk [optional]")
  expect sizes_in(edited(list, ": Walk on", wording) + days) == [3]
}

test "a row that's added to a list is made from the row above" {
  (above, added) = each(
    ("Day 1", "Day 2 – Rest day in Namche"),
    ("* **Day 01:** Climb (3,440 m).", "* **Day 02:** Rest day in Namche"),
    ("  • Day 1 Climb, for [Day 1]", "  • Day 2 Rest day in Namche"),
    ("* Day 1: Climb to **Namche**", "* Day 2: Rest day in Namche"),
    ("- Day 1: _Namche_ by noon", "- Day 2: _Rest day in Namche_"),
    ("**Day 1** (up)", "**Day 2 – Rest day in Namche**"),
    ("**Day 1: *Climb***", "**Day 2: *Rest day in Namche***"),
    ("***Day 1:* Climb**", "***Day 2:* Rest day in Namche**"),
    ("Day 1 (5 Apr (Mon)): Climb", "Day 2 (6 Apr (Tue)): Rest day in Namche"),
    ("Day 1→Climb", "Day 2 Rest day in Namche"),
    ("Day 1\\ Climb (5 Apr)", "Day 2 Rest day in Namche (6 Apr)"),
    ("+ Day 1 (Mon 5 Apr): Climb", "+ Day 2 (Tue 6 Apr): Rest day in Namche"),
    ("- Day 1: Climb (April 5th)", "- Day 2: Rest day in Namche (April 6th)"),
    ("- Day 1: mon 5 Apr: Climb", "- Day 2: tue 6 Apr: Rest day in Namche"),
    ("- Day 1: Climb! mon 5 Apr", "- Day 2: Rest day in Namche – tue 6 Apr"),
    ("- Day 1 / Mon 5 Apr / Climb", "- Day 2 / Tue 6 Apr / Rest day in Namche"),
    ("- Day 1 • Climb", "- Day 2 • Rest day in Namche"),
    ("- Day 1 (Monday): Climb (5 Apr)", "- Day 2 – Tue 6 Apr – Rest day in Namche"),
  )
  expect after_a_rest("At a glance\n{above}\nDay 2: On\nDay 3: 7 Apr\n")
    == "At a glance\n{above}\n{added}\nDay 3: On\nDay 4: 8 Apr\n"
}

// Rows in one style, where %N is the number, %W or %w the weekday, and %D the day of the month.
fn rows_like(style: Str, numbers: [Int]) -> Text {
  numbers
    .map(number => {
      weekday = ["Mon", "Tue", "Wed", "Thu"][number - 1]
      dated = style.replace("%w", weekday.lower_ascii()).replace("%W", weekday)
      dated.replace("%N", "{number}").replace("%D", "{number + 4}") + "\n"
    })
    .join("")
}

test "square brackets around a number or a date are kept, and it's corrected just once" {
  (style, added) = each(
    ("| [Day %N] | [%W %D Apr] |", "| [Day 2] | [Tue 6 Apr] |"),
    ("| **[0%N]** | [**%w %D Apr**] |", "| **[02]** | [**tue 6 Apr**] |"),
    ("| [Day %N, %W] | %W [%D Apr] |", "| [Day 2] | Tue [6 Apr] |"),
    ("| [Day %N](#day-9) | [%D Apr](2027-04-01) |", "| Day 2 | 6 Apr |"),
    ("- [Day %N]", "- [Day 2] – Rest day in Namche"),
    ("[**Day %N**]: Walk", "[**Day 2**]: Rest day in Namche"),
    ("- Day [%N] – [%D Apr] Walk", "- Day [2] – [6 Apr] Rest day in Namche"),
    ("- [Day %N, %W]: Walk", "- [Day 2]: Rest day in Namche"),
    ("- [Day %N, %W %D Apr]: Walk", "- [Day 2, Tue 6 Apr]: Rest day in Namche"),
    ("- Day %N: Walk ([%D Apr])", "- Day 2: Rest day in Namche ([6 Apr])"),
    ("- [Day %N: Walk](#2027-04-01)", "- Day 2: Rest day in Namche"),
  )
  head = if style.starts_with("|") {
    "At a glance\n| Day | Date |\n|-|-|\n"
  } else {
    "At a glance\n"
  }

  shifted = changed(head + rows_like(style, [1, 2, 3]) + days)
  expect shifted.text.cut_text("## Day 1").0
    == "{head}{rows_like(style, [1])}{added}\n{rows_like(style, [3, 4])}"
  expect not shifted.report.contains("still says")
}

test "a wrong date in square brackets is a mistake, unless it's a reference in the wording" {
  expect mistakes_after("6 Apr", each("[7 Apr]", "[Wed 6 Apr]", "Wed [6 Apr]", "[6 May]"))
    == "trek:5: Day 2 should be dated Tue 6 Apr 2027"
  expect mistakes_in(edited(list, "Walk on", each("[7 Apr] Walk", "Walk – [7 Apr]")) + days)
    == "trek:3: Day 2 should be dated Tue 6 Apr 2027"
  expect after_a_rest(edited(list, "Climb", "Climb, and back on [7 Apr]"))
    .contains("Day 1: Climb, and back on [8 Apr]\nDay 2: Rest day in Namche\n")
}

const scraps: List<Text> = [
  "", "\n", "|", "\\", "[", "]", "](é)", "(", "**", "–", "2", " 6 Apr ", "tue ", "Day 1", "[Day 2]",
  "नाम्चे",
]

const sample = """
  At a glance
  | Day | Date | Programme | Night |
  |-|-|-|-|
  | [Day 1] | [Mon 5 Apr] | Climb | Namche |
  | **2** | Tue [6 Apr](a) | Walk on | Namche, for [Day 3] |
  | 3 | 7 Apr | Leave | – |
  Outline itinerary
  - [Day 1, Monday]: Climb
  Day 2 – [6 Apr] – Walk on
  Day 3: Leave

  """

expect sizes_in(sample + days) == [3, 3]

test "a damaged overview is changed or refused, keeps its wording, and nothing panics" (seed: u64) {
  var rng = random.new(seed)
  for _ in 0..50 {
    var bytes = copy sample.bytes
    for _ in 0..=rng.below(2) {
      at = rng.below(bytes.size)
      scrap = try rng.choice(scraps)
      bytes = concat([bytes[..at], scrap, bytes[min(at + rng.below(3), bytes.size)..]])
    }

    text = "{bytes.utf8_lossy()}\n{days}"
    _ = itinerary.read(text) catch _ { continue }
    shifted = changed(text, rest_after(1 + rng.below(2))) catch Refused(_) { continue }

    for words in ["Climb", "Walk on", "Leave"] {
      expect shifted.text.count(words) >= text.count(words)
    }
  }
}
