import server/scenarios { CommandResult }
import ./main { saved, trekshift, with_files }
import ./overview { after_a_rest, day_table, three_days }
import ./samples { edited }
import ./shift { Refused }
import ./texts { changed }

test "an overview's table follows the days, and a row that goes is quoted" with scenarios {
  trek = """
    ## At a glance

    | Day | Date      | Programme | Night            | Walking |
    |-----|-----------|-----------|------------------|---------|
    | 1   | Mon 5 Apr | Climb     | Namche (3,440 m) | 6 hours |
    | 2   | Tue 6 Apr | Descend   | Lukla            | 7 hours |
    | 3   | Wed 7 Apr | In hand   | Lukla            | none    |
    | 4   | Thu 8 Apr | Home      | –                | none    |

    ## Day 1 – Mon 5 Apr 2027 – Up
    Overnight: Namche, Hotel Khangri

    ## Day 2 – Tue 6 Apr 2027 – Down
    Overnight: Lukla, Paradise Lodge

    ## Day 3 – Wed 7 Apr 2027 – In hand [spare]
    Overnight: Lukla, Paradise Lodge

    ## Day 4 – Thu 8 Apr 2027 – Home [fixed]

    ## Nights
    - Namche: 1 night
    - Lukla: 2 nights

    """
  with_files(trek, "", () => {
    expect trekshift("insert trek.md --after 1 --dry-run") == CommandResult {
      stdout: """
        The trip now has 4 days, from Mon 5 Apr 2027 to Thu 8 Apr 2027. It had 4.

        Added:
          Day 2, Tue 6 Apr 2027, in Namche, as requested

        Taken out:
          Day 3 – Wed 7 Apr 2027 – In hand [spare]
            Overnight: Lukla, Paradise Lodge
            Overview: | 3   | Wed 7 Apr | In hand   | Lukla            | none    |

        Moved:
          Day 2 to Day 3, 1 day later

        Reservations to change:
          Lodge: Lukla, Paradise Lodge
            cancel Tue 6 Apr 2027
          Lodge: Namche, Hotel Khangri
            book   Tue 6 Apr 2027

        Check by hand:
          line 6 has cells to fill in

        @@ -5,4 +5,4 @@
         | 1   | Mon 5 Apr | Climb     | Namche (3,440 m) | 6 hours |
        -| 2   | Tue 6 Apr | Descend   | Lukla            | 7 hours |
        -| 3   | Wed 7 Apr | In hand   | Lukla            | none    |
        +| 2 | Tue 6 Apr | Rest day in Namche | Namche (3,440 m) | |
        +| 3   | Wed 7 Apr | Descend   | Lukla            | 7 hours |
         | 4   | Thu 8 Apr | Home      | –                | none    |
        @@ -12,6 +12,6 @@
        \u{20}
        -## Day 2 – Tue 6 Apr 2027 – Down
        -Overnight: Lukla, Paradise Lodge
        +## Day 2 – Tue 6 Apr 2027 – Rest day in Namche
        +Overnight: Namche, Hotel Khangri
        \u{20}
        -## Day 3 – Wed 7 Apr 2027 – In hand [spare]
        +## Day 3 – Wed 7 Apr 2027 – Down
         Overnight: Lukla, Paradise Lodge
        @@ -21,3 +21,5 @@
         ## Nights
        -- Namche: 1 night
        -- Lukla: 2 nights
        +- Namche: 2 nights
        +- Lukla: 1 night
        +
        +<!-- trekshift: insert 1 rest after day 1 -->

        This was a dry run, so nothing was changed.

        """,
    }

    expect saved() == trek
  })
}

test "a list after the last day loses a row, and gets one for the day that fills the gap"
    with scenarios {
  trek = """
    ## Day 1 – Mon 5 Apr 2027 – Up
    Overnight: Namche, Hotel Khangri

    ## Day 2 – Tue 6 Apr 2027 – Museum
    Overnight: Namche, Hotel Khangri

    ## Day 3 – Wed 7 Apr 2027 – Down
    Overnight: Lukla, Paradise Lodge

    ## Day 4 – Thu 8 Apr 2027 – Home [fixed]

    ## Itinerary at a glance
    Here is your trek in brief.

    - Day 1 – Monday, April 5th – Climb
    - Day 2 – Tuesday, April 6th – The museum opens on [6 Apr]
    - Day 3 – Wednesday, April 7th – Descend
    - Day 4 – Thursday, April 8th – Home

    ## Nights
    - Namche: 2 nights
    - Lukla: 1 night

    """
  with_files(trek, "", () => {
    expect trekshift("remove trek.md --day 2 --dry-run") == CommandResult {
      stdout: """
        The trip now has 4 days, from Mon 5 Apr 2027 to Thu 8 Apr 2027. It had 4.

        Added:
          Day 3, Wed 7 Apr 2027, in Lukla, as a spare day, so that later days keep their dates

        Taken out:
          Day 2 – Tue 6 Apr 2027 – Museum
            Overnight: Namche, Hotel Khangri
            Overview: - Day 2 – Tuesday, April 6th – The museum opens on [6 Apr]

        Moved:
          Day 3 to Day 2, 1 day earlier

        Reservations to change:
          Lodge: Namche, Hotel Khangri
            cancel Tue 6 Apr 2027
          Lodge: Lukla, Paradise Lodge
            book   Tue 6 Apr 2027

        @@ -3,6 +3,6 @@
        \u{20}
        -## Day 2 – Tue 6 Apr 2027 – Museum
        -Overnight: Namche, Hotel Khangri
        +## Day 2 – Tue 6 Apr 2027 – Down
        +Overnight: Lukla, Paradise Lodge
        \u{20}
        -## Day 3 – Wed 7 Apr 2027 – Down
        +## Day 3 – Wed 7 Apr 2027 – Spare day in Lukla [spare]
         Overnight: Lukla, Paradise Lodge
        @@ -15,4 +15,4 @@
         - Day 1 – Monday, April 5th – Climb
        -- Day 2 – Tuesday, April 6th – The museum opens on [6 Apr]
        -- Day 3 – Wednesday, April 7th – Descend
        +- Day 2 – Tuesday, April 6th – Descend
        +- Day 3 – Wednesday, April 7th – Spare day in Lukla
         - Day 4 – Thursday, April 8th – Home
        @@ -20,3 +20,5 @@
         ## Nights
        -- Namche: 2 nights
        -- Lukla: 1 night
        +- Namche: 1 night
        +- Lukla: 2 nights
        +
        +<!-- trekshift: remove 1 from day 2 -->

        This was a dry run, so nothing was changed.

        """,
    }

    expect saved() == trek
  })
}

test "a table keeps its own width of number, whatever the headings have" {
  text = "At a glance\n| Day |\n|-|\n| 01 |\n| 02 |\n| 03 |\n{three_days}"
  longer = changed(text, :insert(:after(1), 8, :rest, none)).text
  expect longer.contains("| 09 |\n| 10 |\n| 11 |\n## Day 1 ")
  expect changed(longer, :remove(2, 8)).text.starts_with(text)
}

test "references follow their days in a row, and in the night's cell that's repeated" {
  text = edited(day_table, "Climb | Namche", "Up for [Day 2] | Namche, until [7 Apr]")
  expect after_a_rest(text).contains("""
    | 1 | 5 Apr | Up for [Day 3] | Namche, until [8 Apr] |
    | 2 | 6 Apr | Rest day in Namche | Namche, until [8 Apr] |
    """)
}

test "a reference to a day that goes stops the change, unless it's in that day's own row" {
  trek = edited(three_days, " [acclimatisation]", "")
  own = edited(day_table, "Walk on", "On [Day 2]")
  expect changed(own + day_table + trek, :remove(2, 1)).report.contains("""
        Overnight: Namche (3,440 m), Hotel Khangri
        Overview: | 2 | 6 Apr | On [Day 2] | Namche |
        Overview: | 2 | 6 Apr | Walk on | Namche |

    """)
  expect changed(edited(day_table, "Climb", "For [Day 2]") + trek, :remove(2, 1)) fails Refused {
    reason: "Line 4 refers to Day 2, which this change takes out. Reword it first.",
  }
}

test "an overview from Windows keeps its line endings" {
  expect changed((day_table + three_days).replace("\n", "\r\n")).text
    == changed(day_table + three_days).text.replace("\n", "\r\n")
}

// Rows in one style, where %N is the number, %W or %w the weekday, and %D the day of the month.
fn rows_like(style: Str, numbers: [Int]) -> Text {
  numbers
    .map(number => {
      weekday = ["Mon", "Tue", "Wed", "Thu"][number - 1]
      dated = style.replace("%w", weekday.lower_ascii()).replace("%W", weekday)
      dated.replace("%N", "{number}").replace("%D", "{number + 4}") + "\n"
    })
    .join("")
}

test "square brackets around a number or a date are kept, and it's corrected just once" {
  (style, added) = each(
    ("| [Day %N] | [%W %D Apr] |", "| [Day 2] | [Tue 6 Apr] |"),
    ("| **[0%N]** | [**%w %D Apr**] |", "| **[02]** | [**tue 6 Apr**] |"),
    ("| [Day %N, %W] | %W [%D Apr] |", "| [Day 2] | Tue [6 Apr] |"),
    ("| [Day %N](#day-9) | [%D Apr](2027-04-01) |", "| Day 2 | 6 Apr |"),
    ("- [Day %N]", "- [Day 2] – Rest day in Namche"),
    ("[**Day %N**]: Walk", "[**Day 2**]: Rest day in Namche"),
    ("- Day [%N] – [%D Apr] Walk", "- Day [2] – [6 Apr] Rest day in Namche"),
    ("- [Day %N, %W]: Walk", "- [Day 2]: Rest day in Namche"),
    ("- [Day %N, %W %D Apr]: Walk", "- [Day 2, Tue 6 Apr]: Rest day in Namche"),
    ("- Day %N: Walk ([%D Apr])", "- Day 2: Rest day in Namche ([6 Apr])"),
    ("- [Day %N: Walk](#2027-04-01)", "- Day 2: Rest day in Namche"),
  )
  head = if style.starts_with("|") {
    "At a glance\n| Day | Date |\n|-|-|\n"
  } else {
    "At a glance\n"
  }

  shifted = changed(head + rows_like(style, [1, 2, 3]) + three_days)
  expect shifted.text.cut_text("## Day 1").0
    == "{head}{rows_like(style, [1])}{added}\n{rows_like(style, [3, 4])}"
  expect not shifted.report.contains("still says")
}
