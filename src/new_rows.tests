import server/scenarios { CommandResult }
import ./main { saved, trekshift, with_files }
import ./overview { after_a_rest, three_days }
import ./texts { changed }

test "an added row has the style of the number and the date above it, but not their words" {
  (above, added) = each(
    ("| 01   | 05 April |", "| 02 | 06 April |"),
    ("|**Day** 1|*Mon* 5 Apr|", "| **Day** 2 | *Tue* 6 Apr |"),
    ("| **1 (up)** | Easter, **5th Apr (late)** |", "| **2** | **6th Apr** |"),
    ("| 1. | (Mon) 5 Apr. |", "| 2. | (Tue) 6 Apr. |"),
    ("  | _Day **1**_ | mon 2027-04-05", "  | _Day **2**_ | tue 2027-04-06 |"),
    ("Day 1 | 5 Apr", "Day 2 | 6 Apr"),
  )
  head = "At a glance\n| Day | Date |\n|-|-|\n{above}\n"
  expect after_a_rest("{head}| 2 | 6 Apr |\n| 3 | 7 Apr |\n")
    == "{head}{added}\n| 3 | 7 Apr |\n| 4 | 8 Apr |\n"
}

test "a row that's added to a list is made from the row above" {
  (above, added) = each(
    ("Day 1", "Day 2 – Rest day in Namche"),
    ("* **Day 01:** Climb (3,440 m).", "* **Day 02:** Rest day in Namche"),
    ("  • Day 1 Climb, for [Day 1]", "  • Day 2 Rest day in Namche"),
    ("* Day 1: Climb to **Namche**", "* Day 2: Rest day in Namche"),
    ("- Day 1: _Namche_ by noon", "- Day 2: _Rest day in Namche_"),
    ("**Day 1** (up)", "**Day 2 – Rest day in Namche**"),
    ("**Day 1: *Climb***", "**Day 2: *Rest day in Namche***"),
    ("***Day 1:* Climb**", "***Day 2:* Rest day in Namche**"),
    ("Day 1 (5 Apr (Mon)): Climb", "Day 2 (6 Apr (Tue)): Rest day in Namche"),
    ("Day 1→Climb", "Day 2 Rest day in Namche"),
    ("Day 1\\ Climb (5 Apr)", "Day 2 Rest day in Namche (6 Apr)"),
    ("+ Day 1 (Mon 5 Apr): Climb", "+ Day 2 (Tue 6 Apr): Rest day in Namche"),
    ("- Day 1: Climb (April 5th)", "- Day 2: Rest day in Namche (April 6th)"),
    ("- Day 1: mon 5 Apr: Climb", "- Day 2: tue 6 Apr: Rest day in Namche"),
    ("- Day 1: Climb! mon 5 Apr", "- Day 2: Rest day in Namche – tue 6 Apr"),
    ("- Day 1 / Mon 5 Apr / Climb", "- Day 2 / Tue 6 Apr / Rest day in Namche"),
    ("- Day 1 • Climb", "- Day 2 • Rest day in Namche"),
    ("- Day 1 (Monday): Climb (5 Apr)", "- Day 2 – Tue 6 Apr – Rest day in Namche"),
  )
  expect after_a_rest("At a glance\n{above}\nDay 2: On\nDay 3: 7 Apr\n")
    == "At a glance\n{above}\n{added}\nDay 3: On\nDay 4: 8 Apr\n"
}

test "rows with cells to fill in are listed first, and a row's own number and date aren't" {
  text = "At a glance\nDay | Date | What | Meals\n-|-|-|-\nDay 1 | 5 Apr\nDay 2 | 6 Apr | As on day 3\nDay 3 | 7 Apr\n"
  shifted = changed(text + three_days, :insert(:after(1), 2, :spare, none))
  expect shifted.text.contains("\nDay 2 | 6 Apr | Spare day in Namche | |\n")
  expect shifted.report.contains("""
    Check by hand:
      line 5 has cells to fill in
      line 6 has cells to fill in
      line 7 still says "day 3"
      no summary
    """)
}

test "an added row has its title in the first other column, and no mark" with scenarios {
  trek = """
    ## At a glance
    | Day | Overnight | What we do |
    |-|-|-|
    | **Day 01** | Namche, Hotel Khangri | Climb |
    | **Day 02** | Namche, Hotel Khangri | The Tuesday market |
    | **Day 03** | | Leave |

    ## Day 1 – Mon 5 Apr 2027 – Up to Namche
    Overnight: Namche (3,440 m), Hotel Khangri

    ## Day 2 – Around Namche [acclimatisation] – 6 April
    Overnight: Namche (3,440 m), Hotel Khangri

    ## Day 3 – Wed 7 Apr – Home

    ## Nights
    - Namche: 2 nights

    """
  with_files(trek, "", () => {
    expect trekshift(
      "insert trek.md --after 1 --count 2 --as acclimatisation --title \"Khumjung | Khunde\" --dry-run"
    )
      == CommandResult {
        stdout: """
          The trip now has 5 days, from Mon 5 Apr 2027 to Fri 9 Apr 2027. It had 3.

          Added:
            Day 2, Tue 6 Apr 2027, in Namche, as requested
            Day 3, Wed 7 Apr 2027, in Namche, as requested

          Moved:
            Days 2–3 to Days 4–5, 2 days later

          Reservations to change:
            Lodge: Namche, Hotel Khangri
              book   Wed 7 Apr 2027
              book   Thu 8 Apr 2027

          Check by hand:
            line 7 still says "Tuesday"

          @@ -4,4 +4,6 @@
           | **Day 01** | Namche, Hotel Khangri | Climb |
          -| **Day 02** | Namche, Hotel Khangri | The Tuesday market |
          -| **Day 03** | | Leave |
          +| **Day 02** | Namche, Hotel Khangri | Khumjung \\| Khunde |
          +| **Day 03** | Namche, Hotel Khangri | Khumjung \\| Khunde |
          +| **Day 04** | Namche, Hotel Khangri | The Tuesday market |
          +| **Day 05** | | Leave |
          \u{20}
          @@ -10,8 +12,16 @@
          \u{20}
          -## Day 2 – Around Namche [acclimatisation] – 6 April
          +## Day 2 – Tue 6 Apr 2027 – Khumjung | Khunde [acclimatisation]
           Overnight: Namche (3,440 m), Hotel Khangri
          \u{20}
          -## Day 3 – Wed 7 Apr – Home
          +## Day 3 – Wed 7 Apr 2027 – Khumjung | Khunde [acclimatisation]
          +Overnight: Namche (3,440 m), Hotel Khangri
          +
          +## Day 4 – Around Namche [acclimatisation] – 8 April
          +Overnight: Namche (3,440 m), Hotel Khangri
          +
          +## Day 5 – Fri 9 Apr – Home
          \u{20}
           ## Nights
          -- Namche: 2 nights
          +- Namche: 4 nights
          +
          +<!-- trekshift: insert 2 acclimatisation after day 1, title [Khumjung | Khunde] -->

          This was a dry run, so nothing was changed.

          """,
      }

    expect saved() == trek
  })
}

test "a plain list gets a row for a requested day, and for one that waits for a flight"
    with scenarios {
  trek = """
    OUTLINE ITINERARY:
    Day 01: Trek to Namche (3,440 m), back down on [Day 2]
    Day 02: Trek to Lukla
    Day 03: Fly to Kathmandu

    Day 01: 5 Apr 2027 – Up
    Overnight: Namche, Hotel Khangri

    Day 02: 6 Apr 2027 – Down
    Overnight: Lukla, Paradise Lodge

    Day 03: 7 Apr 2027 – Out
    Flight: Lukla to Kathmandu

    Nights
    Namche: 1 night
    Lukla: 1 night

    """
  with_files(trek, "Flight Lukla to Kathmandu: Wed, Fri", () => {
    expect trekshift("insert trek.md --after 1 --wait-for-flights --dry-run") == CommandResult {
      stdout: """
        The trip now has 5 days, from Mon 5 Apr 2027 to Fri 9 Apr 2027. It had 3.

        Added:
          Day 2, Tue 6 Apr 2027, in Namche, as requested
          Day 4, Thu 8 Apr 2027, in Lukla, as a spare day, to wait for a flight

        Moved:
          Day 2 to Day 3, 1 day later
          Day 3 to Day 5, 2 days later

        Reservations to change:
          Lodge: Lukla, Paradise Lodge
            cancel Tue 6 Apr 2027
            book   Wed 7 Apr 2027
            book   Thu 8 Apr 2027
          Lodge: Namche, Hotel Khangri
            book   Tue 6 Apr 2027
          Flight: Lukla to Kathmandu
            cancel Wed 7 Apr 2027
            book   Fri 9 Apr 2027

        @@ -1,5 +1,7 @@
         OUTLINE ITINERARY:
        -Day 01: Trek to Namche (3,440 m), back down on [Day 2]
        -Day 02: Trek to Lukla
        -Day 03: Fly to Kathmandu
        +Day 01: Trek to Namche (3,440 m), back down on [Day 3]
        +Day 02: Rest day in Namche
        +Day 03: Trek to Lukla
        +Day 04: Spare day in Lukla
        +Day 05: Fly to Kathmandu
        \u{20}
        @@ -8,6 +10,12 @@
        \u{20}
        -Day 02: 6 Apr 2027 – Down
        +Day 02: 6 Apr 2027 – Rest day in Namche
        +Overnight: Namche, Hotel Khangri
        +
        +Day 03: 7 Apr 2027 – Down
         Overnight: Lukla, Paradise Lodge
        \u{20}
        -Day 03: 7 Apr 2027 – Out
        +Day 04: 8 Apr 2027 – Spare day in Lukla [spare]
        +Overnight: Lukla, Paradise Lodge
        +
        +Day 05: 9 Apr 2027 – Out
         Flight: Lukla to Kathmandu
        @@ -15,3 +23,5 @@
         Nights
        -Namche: 1 night
        -Lukla: 1 night
        +Namche: 2 nights
        +Lukla: 2 nights
        +
        +<!-- trekshift: insert 1 rest after day 1 -->

        This was a dry run, so nothing was changed.

        """,
    }

    expect saved() == trek
  })
}
