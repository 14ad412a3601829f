// No date changes in a line that has [fixed]. plan.tests shows that its day never moves.
import random
import time
import server/scenarios { CommandResult }
import ./main { saved, trekshift, with_files }
import ./samples { agency_text, edited, everest }
import ./shift
import ./sketches { Page, Sketch, draw, draw_line, pick }
import ./texts { changed }

test "a date in a fixed booking stops the change, though its line has no label or is wrapped"
    with scenarios {
  booking = each(
    "- Booking: Helicopter on [Day 7] [fixed]",
    "- Helicopter back on [11 April] [fixed: paid]",
    "- [fixed] Booking: Porters until [Day 7]",
    "- Helicopter back on [11 April]\n  [fixed: paid]",
    "- [fixed] Porters from Lukla,\n  for the whole walk\n  until [Day 7]",
  )
  text = edited(everest(), "- Start: Kathmandu", booking)
  with_files(text, agency_text(), () => {
    expect trekshift("insert trek.md {each("--after 4", "--in Namche")}") == CommandResult {
      exit_code: 1,
      stderr: """
        Line 14 is a fixed booking, and this change would alter a reference in it. Mark the day that it means as [fixed] too, or reword it.
        Nothing was changed.

        """,
    }

    expect saved() == text
  })
}

test "a fixed booking's line never changes, and only stops a change that would alter it" (
  seed: u64,
) {
  case = draw(seed)
  for booking in [
    "Booking: Helicopter on [Day <n>] [fixed]",
    "Booking: [fixed: paid] Porters for [Days <n>–<+n>]",
    "Booking: Guide for [<days> days] [fixed]",
    "Flight: A to B, back on [<d> <Month>](#return) [fixed]",
  ] {
    line = case.before.spell(booking)
    saved = case.run(Page { first_day: booking }).text catch _ {
      expect line != case.after.spell(booking)
      continue
    }

    expect saved.lines().has(line) and line == case.after.spell(booking)
  }
}

test "whatever line has [fixed] stays as it is, and the lines around it are kept up to date" (
  seed: u64,
) {
  case = draw(seed)
  var rng = random.new(seed)
  for _ in 0..20 {
    var words: List<Text> = [
      pick(edit rng, [
        "Helicopter",
        "**Porters**",
        "at 06:10",
        "-5 °C bags",
        "as we agreed:",
        "See https://a.example",
        "Yaks (note: two)",
      ]),
      pick(edit rng, ["[Day <n>]", "[<d> <Month>]", "[Days <n>–<+n>](#a)", "[<days> days]"]),
      pick(edit rng, ["[fixed]", "[Fixed: paid]", "*[fixed]*"]),
    ]
    rng.shuffle(edit words)
    margin = pick(edit rng, ["", "  ", "> "])
    bullet = pick(edit rng, ["", "- ", "* ", "1. ", "- Return flight: "])
    booking = draw_line(edit rng, margin, bullet, words)

    above = pick(edit rng, ["  See [Day <+n>].\n", "See [Day <+n>].\n\n", "---\n", "### Notes\n"])
    start = pick(edit rng, ["", "  - ", "  • ", "  2) ", "  Booking: ", "  **Meals:** ", "\n  "])
    lines = "{above}{booking}\n{margin}{start}Tea on [Day <+n>]"
    would_change = case.before.spell(booking) != case.after.spell(booking)
    saved = case.run(Page { first_day: lines }).text catch shift.Refused(refusal) {
      expect would_change and refusal.reason.contains("is a fixed booking")
      continue
    }

    expect not would_change and saved.contains(case.after.spell(lines))
  }
}

test "[fixed] in a heading fixes its day, and no reference in it or below it" (seed: u64) {
  case = draw(seed)
  lines = "Day 1: 5 Apr 2027: Pack for [Day <+n>] [fixed]\n  Rest on [Day <+n>].\n"
  sketch = Sketch { ..case.before, first_date: try time.Date.of(2027, 4, 5)?.day_number() }
  text = sketch.spell(lines) + (try sketch.text(Page {}).cut_text("Walk\n").1)
  expect changed(text, case.action).text.starts_with(case.after.spell(lines))
}

test "an indented line with a label of its own is no part of the booking" with scenarios {
  trek = """
    ## Day 1 (Monday): Up to Namche (5 Apr 2027)
    - Porters are paid for [fixed]
      Meals: packed lunch on [6 April]
    - Overnight: Namche, Hotel Khangri

    ## Day 2: Home (6 Apr 2027)

    ## Nights
    - Namche: 1 night

    """
  with_files(trek, "# No flights or permits\n", () => {
    expect trekshift("insert trek.md --after 1 --dry-run") == CommandResult {
      stdout: """
        The trip now has 3 days, from Mon 5 Apr 2027 to Wed 7 Apr 2027. It had 2.

        Added:
          Day 2, Tue 6 Apr 2027, in Namche, as requested

        Moved:
          Day 2 to Day 3, 1 day later

        Reservations to change:
          Lodge: Namche, Hotel Khangri
            book   Tue 6 Apr 2027

        @@ -2,8 +2,13 @@
         - Porters are paid for [fixed]
        -  Meals: packed lunch on [6 April]
        +  Meals: packed lunch on [7 April]
         - Overnight: Namche, Hotel Khangri
        \u{20}
        -## Day 2: Home (6 Apr 2027)
        +## Day 2 – Tue 6 Apr 2027 – Rest day in Namche
        +- Overnight: Namche, Hotel Khangri
        +
        +## Day 3: Home (7 Apr 2027)
        \u{20}
         ## Nights
        -- Namche: 1 night
        +- Namche: 2 nights
        +
        +<!-- trekshift: insert 1 rest after day 1 -->

        This was a dry run, so nothing was changed.

        """,
    }
  })
}
