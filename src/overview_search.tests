import server/scenarios { CommandResult, run_command }
import ./itinerary
import ./main { saved, trekshift, with_files }
import ./overview { day_list, day_table, sizes_in, three_days }
import ./samples { daily_flights, edited }
import ./texts { mistakes_in }

test "an overview has one of three titles, written as the summary's may be" {
  title = each(
    "# Itinerary at a glance",
    "**Outline itinerary:**",
    "AT A GLANCE",
    "At a glance\n-----------",
    "### At a glance\n\nIn brief:\n\n| Grade | Easy |\n|-|-|\n| Day | Long |\n",
  )
  expect sizes_in(edited(day_table, "## At a glance", title) + three_days) == [3]
}

test "there may be several, and one after the last day ends it" {
  text = day_table
    + day_table
    + three_days
    + edited(day_table, "## At", each("At", "#### At"))
    + "Goodbye.\n"
  expect sizes_in(text) == [3, 3, 3]
  expect itinerary.read(text).outline.days()[2].lines.size == 1
}

test "a table is prose under another title, or without rows or a column for days" {
  stale = edited(day_table, "| 3 |", "| 9 |")
  text = each(
    edited(stale, "At a glance", "Meals") + three_days,
    edited(stale, "glance", "glance\n### Meals") + three_days,
    edited(stale, "glance", "glance\nEasy.\n\nMeals\n-----") + three_days,
    edited(stale, "| Day |", "| Stage |") + three_days,
    "At a glance\n| Day | Date |\n|-|-|\n\n{three_days}",
  )
  expect sizes_in(text) == []
}

test "a title with no rows doesn't end the last day" {
  expect itinerary.read("{three_days}### At a glance\nBooking: Taxi\n").trip.days[2].bookings.size
    == 1
}

const plain_days =
  "Day 1: 5 Apr 2027\nOvernight: Jiri\nDay 2: 6 Apr\nOvernight: Jiri\nDay 3: 7 Apr\n"

test "a list is told from days that look just like it" {
  (before, after) = each(
    (day_list, ""),
    ("", day_list),
    (day_list + "\nAt a glance\nAn easy walk.\n\n", ""),
    ("At a glance\n", day_list),
    (edited(day_list, "Climb", "5 Apr 2027") + "At a glance\n", ""),
  )
  expect sizes_in(before + plain_days + after) == [3]
  expect itinerary.read(before + plain_days + after).trip == itinerary.read(plain_days).trip
}

test "a day's heading isn't a list, though each day has its own \"At a glance\"" {
  text = plain_days.replace("Overnight", "At a glance\nOvernight")
  expect sizes_in(text) == [] and sizes_in(text + day_list) == [3]
  expect itinerary.read(text).trip == itinerary.read(plain_days).trip
}

test "with no other Day 1, a list's lines are read as days" {
  expect mistakes_in(day_list).starts_with("trek:2: at least one day's heading needs a date")
  expect mistakes_in(day_list.replace("Day", "- Day")).starts_with("trek: no days found")
  expect mistakes_in("At a glance\nDay 0: Pack\n{plain_days}").starts_with("trek:2: expected Day 1")
}

test "with no other Day 1, the lines below an overview's title are the days" with scenarios {
  trek = """
    Outline itinerary
    Day 1 – Mon 5 Apr 2027 – Up
    Overnight: Namche, Hotel Khangri
    Day 2 – Tue 6 Apr 2027 – Home

    Nights
    Namche: 1 night

    """
  with_files(trek, "", () => {
    expect trekshift("insert trek.md --after 1 --dry-run") == CommandResult {
      stdout: """
        The trip now has 3 days, from Mon 5 Apr 2027 to Wed 7 Apr 2027. It had 2.

        Added:
          Day 2, Tue 6 Apr 2027, in Namche, as requested

        Moved:
          Day 2 to Day 3, 1 day later

        Reservations to change:
          Lodge: Namche, Hotel Khangri
            book   Tue 6 Apr 2027

        @@ -3,5 +3,9 @@
         Overnight: Namche, Hotel Khangri
        -Day 2 – Tue 6 Apr 2027 – Home
        +Day 2 – Tue 6 Apr 2027 – Rest day in Namche
        +Overnight: Namche, Hotel Khangri
        +Day 3 – Wed 7 Apr 2027 – Home
        \u{20}
         Nights
        -Namche: 1 night
        +Namche: 2 nights
        +
        +<!-- trekshift: insert 1 rest after day 1 -->

        This was a dry run, so nothing was changed.

        """,
    }

    expect saved() == trek
  })
}

test "a sentence about a day is part of the introduction" {
  sentence = each(
    "Day 2 is the hardest.",
    "- **Days 1–2** are on foot",
    "Day 1's climb is long.",
    "[Day 2, Tuesday] is free.",
    "[Day 2](#top) is free.",
  )
  expect sizes_in(edited(day_list, "itinerary", "itinerary\n{sentence}\n") + three_days) == [3]
  expect sizes_in("At a glance\n{sentence}\n{three_days}") == []
}

const misplaced = "this overview is between two days. Put it before Day 1 or after the last day"

test "a table between two days is one mistake, at its title, and the days can still be read" {
  table_text = each(
    day_table[..],
    edited(day_table, "| 3 |", "| 9 |"),
    edited(day_table, "Walk on", each("[fixed]", "[Day 9]")),
    edited(day_table, "glance\n", "glance\nIn brief:\n- Day 1: Up\n- Day 2: On\n\n"),
    "At a glance\nDay | Date\n-|-\nDay 1 | 5 Apr\nDay 2 | 6 Apr\nDay 3 | 7 Apr\nDay 4 | 8 Apr\n",
  )
  text = edited(three_days, "## Day 3", "{table_text}## Day 3") + each("", day_table)
  expect mistakes_in(text) == "trek:7: {misplaced}"
  expect itinerary.read_around_overviews(text)?.trip == itinerary.read(three_days).trip
}

test "a day goes on below a misplaced table, even in a line that looks like a row" {
  trek =
    "Day 1 | 5 Apr 2027\nOvernight: Jiri | Inn\nDay 2 | 6 Apr\nOvernight: Jiri\nDay 3 | 7 Apr\n"
  (next, line) = each(("Overnight: Jiri |", 2), ("Day 2", 3))
  text = edited(trek, next, edited(day_table, "## ", "") + next)
  expect mistakes_in(text) == "trek:{line}: {misplaced}"
  expect itinerary.read_around_overviews(text)?.trip == itinerary.read(trek).trip
}

test "each misplaced table is listed, with any other mistake" {
  text = edited(three_days, "## Day 3", "{day_table}{day_table}## Day 3")
  expect mistakes_in(text + each("[Day 9]", "Booking:"))
    .starts_with("trek:7: {misplaced}\ntrek:13: {misplaced}\ntrek:20: ")
}

test "between two days, a list or any other table is prose" {
  prose = each(
    "At a glance\n- Day 1: Climb\n- Day 2: Walk on\n",
    "At a glance\n| Day | Date |\n|-|-|\n",
    edited(day_table, "| Day |", "| Stage |"),
    edited(day_table, "At a glance", "Meals"),
    edited(day_table, "glance", "glance\n### Meals"),
  )
  expect sizes_in(edited(three_days, "## Day 3", "{prose}## Day 3")) == []
}

const table_between_days = """
  ## Day 1 – Mon 5 Apr 2027 – Walk up
  Overnight: Namche, Hotel Khangri

  ## At a glance

  | Day | Night |
  |-|-|
  | 1 | Namche |
  | 2 | Thame |
  | 3 | – |

  ## Day 2 – Tue 6 Apr 2027 – Walk to Thame
  Overnight: Thame, Valley View

  ## Day 3 – Wed 7 Apr 2027 – Walk out

  """

test "a table between two days stops every command but overview" with scenarios {
  with_files(table_between_days, daily_flights, () => {
    expect trekshift("{each("check", "insert --after 1", "remove --day 2")} trek.md")
      == CommandResult {
        exit_code: 1,
        stderr: "trek.md:4: this overview is between two days. Put it before Day 1 or after the last day\n",
      }

    expect run_command("overview trek.md") == CommandResult {
      stdout: """
        ## At a glance

        | Day | Date | Programme | Night |
        |-|-|-|-|
        | 1 | Mon 5 Apr 2027 | Walk up | Namche |
        | 2 | Tue 6 Apr 2027 | Walk to Thame | Thame |
        | 3 | Wed 7 Apr 2027 | Walk out | – |

        """,
    }

    expect saved() == table_between_days
  })
}
