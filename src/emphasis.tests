import server/scenarios { CommandResult, run_command }
import ./glance
import ./itinerary
import ./main { trekshift, with_files }
import ./texts { changed }

test "a bold word is dropped from an added heading, fills an added row, and is printed"
    with scenarios {
  trek = """
    Outline itinerary
    - Day 1: **Namche** by noon
    - Day 2: Home

    ## Day 1 – Mon 5 Apr 2027 – **Namche** by noon
    - Overnight: Namche, Hotel Khangri

    ## Day 2 – Tue 6 Apr 2027 – Home to **Lukla**

    ## Nights
    - Namche: 1 night

    """
  with_files(trek, "# No flights or permits\n", () => {
    expect trekshift("insert trek.md --after 1 --dry-run") == CommandResult {
      stdout: """
        The trip now has 3 days, from Mon 5 Apr 2027 to Wed 7 Apr 2027. It had 2.

        Added:
          Day 2, Tue 6 Apr 2027, in Namche, as requested

        Moved:
          Day 2 to Day 3, 1 day later

        Reservations to change:
          Lodge: Namche, Hotel Khangri
            book   Tue 6 Apr 2027

        @@ -2,3 +2,4 @@
         - Day 1: **Namche** by noon
        -- Day 2: Home
        +- Day 2: **Rest day in Namche**
        +- Day 3: Home
        \u{20}
        @@ -7,5 +8,10 @@
        \u{20}
        -## Day 2 – Tue 6 Apr 2027 – Home to **Lukla**
        +## Day 2 – Tue 6 Apr 2027 – Rest day in Namche
        +- Overnight: Namche, Hotel Khangri
        +
        +## Day 3 – Wed 7 Apr 2027 – Home to **Lukla**
        \u{20}
         ## Nights
        -- Namche: 1 night
        +- Namche: 2 nights
        +
        +<!-- trekshift: insert 1 rest after day 1 -->

        This was a dry run, so nothing was changed.

        """,
    }

    expect run_command("overview trek.md") == CommandResult {
      stdout: """
        ## At a glance

        | Day | Date | Programme | Night |
        |-|-|-|-|
        | 1 | Mon 5 Apr 2027 | **Namche** by noon | Namche |
        | 2 | Tue 6 Apr 2027 | Home to **Lukla** | – |

        """,
    }
  })
}

test "an added heading, an added row and overview each treat bold in their own way" {
  (title, heading, row, programme) = each(
    ("**Jiri** by noon", "Rest day in Jiri", "**Rest day in Jiri**", "**Jiri** by noon"),
    ("To **Jiri**", "Rest day in Jiri", "Rest day in Jiri", "To **Jiri**"),
    ("**To Jiri**", "**Rest day in Jiri**", "**Rest day in Jiri**", "To Jiri"),
    ("**To Jiri", "Rest day in Jiri", "**Rest day in Jiri**", "To Jiri"),
  )
  text = "At a glance\n- Day 1: {title}\n\n## Day 1: 5 Apr 2027: {title}\nOvernight: Jiri\n"
  lines = changed(text).text.lines().map(line => copy line)
  expect lines.has("## Day 2: 6 Apr 2027: {heading}") and lines.has("- Day 2: {row}")
  expect glance.write(itinerary.read(text)).ends_with(" | {programme} | Jiri |\n")
}
