import random
import server/scenarios { CommandResult, write_file }
import ./main { saved, trekshift, with_example, with_files }
import ./outline { shape }
import ./request { Action }
import ./samples { edited, everest }
import ./sketches { Page, Sketch, draw, pick, usual_heading }
import ./texts { changed, rest_after }

test "a day keeps its smaller headings, and ends at a larger one" {
  expect shape("Title\n## Day 1\n### Meals\nTea\n# Week two\n## Day 2\n## Prices\n")
    == "-:1 1:3 -:1 2:1 -:1"
}

test "a rule ends only the last day, and an underline doesn't" {
  expect shape("Day 1\n\n---\nDay 2\n-----\nFly home\n\n---\nTerms") == "1:3 2:4 -:2"
}

test "the last day keeps a smaller underlined title, and the summary keeps its rule" {
  expect shape("Day 1\n=====\n\nMeals\n-----\nTea\n\nTerms\n=====\n") == "1:7 -:2"
  expect shape("Day 1\nNights\n\n---\nJiri: 1\n") == "1:1 -:4"
}

test "an underline doesn't cut the last day off from its details" {
  expect shape("Day 1\nFly home\n---\n\nTicket\n---\nFlight: A to B\n---\nTerms") == "1:7 -:2"
}

test "the terms below a rule aren't removed with the last day" with scenarios {
  with_example(() => {
    days = "Day 1: 5 Apr 2027\nOvernight: Jiri\nDay 2: 6 Apr\nOvernight: Jiri\n"
    write_file("trek.md", days + each("---", "\n* * *", "\nTerms\n=====") + "\nPay first.\n")
    expect trekshift("remove trek.md --day 2").exit_code == 0
    expect saved().contains("Pay first.")
  })
}

test "what's below a rule or a title stays last, when days are added or removed above it" (
  seed: u64,
) {
  sketch = draw(seed).before
  for prose in ["", "Sleep well.\n", "\nSleep well.\n", "\n### Meals\nTea\n"] {
    for start in ["---", "\n---", "\n* * *", "___", "\nTerms\n-----", "\nTerms\n===", "## Terms"] {
      closing = "{start.trim()}\nPay first.\n\n<!--"
      text = sketch.text(Page { ending: "Overnight: Jiri\n{prose}{start}\nPay first.\n" })
      for action in [Action.remove(sketch.size, 1), rest_after(sketch.size)] {
        saved = changed(text, action).text
        expect saved.contains(closing)
        expect saved.contains(prose) == (prose == "" or action is :insert(_, _, _, _))
      }
    }
  }
}

// The texts after each of these changes in turn: a day is added above `below`, which follows Day
// `after` of this trip, and then that day and Day `after` are removed, one at a time.
fn Sketch.changed_above(self, heading: Str, after: Int, below: Str) -> List<Text> {
  var text = ""
  for at in 0..@size {
    text += "{Sketch { ..self, at }.spell(heading)}\nOvernight: Jiri\n"
    if at + 1 == after { text += below }
  }

  added = changed(text, rest_after(after)).text
  restored = changed(added, :remove(after + 1, 1)).text
  [added, restored, changed(restored, :remove(after, 1)).text]
}

test "between days, an underlined title is treated as the Markdown heading of its size" (
  seed: u64,
) {
  sketch = draw(seed).before
  var rng = random.new(seed)
  for lead in ["", "# ", "## ", "### "] {
    for (hashes, underline) in [("#", "==="), ("##", "-----")] {
      heading = "{lead}Day <n>: <d> <Month> <y>"
      after = 2 + rng.below(sketch.size - 2)
      above = pick(edit rng, ["\n", "Sleep well.\n\n", "\n---\n\n"])
      title = pick(edit rng, ["Part two: the valley", "**Part 2**", "Down again\r"])
      below = pick(edit rng, ["", "By car.\n", "\nOn [Day 1].\n\n#### Kit\nBoots\n\n---\n"])
      underlined = sketch.changed_above(heading, after, "{above}{title}\n{underline}\n{below}")
      marked = sketch.changed_above(heading, after, "{above}{hashes} {title}\n{below}")
      for at, text in underlined {
        // Only an underlined title needs a blank line above it.
        expect text.replace("{title}\n{underline}", "{hashes} {title}").replace("\n\n#", "\n#")
          == marked[at].replace("\n\n#", "\n#")
      }
    }
  }
}

test "a section between two days outlasts the days above it, however it's spaced" (seed: u64) {
  sketch = draw(seed).before
  for above in ["", "\n", "Sleep well.\n", "\n---\n"] {
    for title in ["Part two\n===", "Part two\n---", "2. The valley, etc.\n==="] {
      section = "{title}\nBy car.\n"
      texts = sketch.changed_above(usual_heading, 2, above + section)
      expect texts.all(text => text.contains(section))
      expect texts[0].contains("{section}## Day 4")
    }
  }
}

test "a rule between days, or a title above a day's details, leaves that day whole" (seed: u64) {
  sketch = draw(seed).before
  for ending in [
    "\nSleep well.\n---\n",
    "\nSleep well.\n===\n\n",
    "Sleep well\n---\n",
    "\n- Sleep well\n---\n\n",
    "- We say\n  Sleep well\n---\nUntil noon\n",
    "\nSleep well\n\n---\nUntil noon\n",
    "\nSleep well\n===\n\nBooking: Pillow\n",
    "\nSleep well\n---\n### If need be\n[spare]\n",
  ] {
    texts = sketch.changed_above(usual_heading, 2, ending)
    expect texts[0].contains("{ending}## Day 3") and not texts[2].contains("Sleep well")
  }
}

test "an underlined section between two days isn't part of the day above it" with scenarios {
  part = "Part two: the valley\n{each("=", "-").repeat(20)}\n\nThe rest is by car.\n\n"
  with_example(() => {
    write_file("trek.md", edited(everest(), "## Day 10", "{part}## Day 10"))
    expect not trekshift("insert trek.md --in Namche").stdout.contains("Part two")
    expect saved().contains("Hotel Shanker\n\n{part}## Day 10")

    write_file("trek.md", edited(everest(), "## Day 5", "{part}## Day 5"))
    expect trekshift("insert trek.md --in Namche").exit_code == 0
    expect saved().contains(
      "Rest day in Namche\n\n- Overnight: Namche (3,440 m), Hotel Khangri\n\n{part}## Day 6"
    )
  })
}

test "underlined parts stay in place, as a day is added and a spare day goes" with scenarios {
  trek = """
    ## Day 1 – Mon 5 Apr 2027 – Up
    - Overnight: Namche, Hotel Khangri

    Part two: the way down
    ======================

    ## Day 2 – Tue 6 Apr – Down
    - Overnight: Lukla, Paradise Lodge

    ## Day 3 – Wed 7 Apr – In hand [spare]
    - Overnight: Lukla, Paradise Lodge

    Part three: going home
    ----------------------

    Bring your passport.

    ## Day 4 – Thu 8 Apr – Home [fixed]

    ## Nights
    - Namche: 1 night
    - Lukla: 2 nights

    """
  with_files(trek, "# No flights or permits\n", () => {
    expect trekshift("insert trek.md --after 1 --dry-run") == CommandResult {
      stdout: """
        The trip now has 4 days, from Mon 5 Apr 2027 to Thu 8 Apr 2027. It had 4.

        Added:
          Day 2, Tue 6 Apr 2027, in Namche, as requested

        Taken out:
          Day 3 – Wed 7 Apr – In hand [spare]
            - Overnight: Lukla, Paradise Lodge

        Moved:
          Day 2 to Day 3, 1 day later

        Reservations to change:
          Lodge: Lukla, Paradise Lodge
            cancel Tue 6 Apr 2027
          Lodge: Namche, Hotel Khangri
            book   Tue 6 Apr 2027

        @@ -3,2 +3,5 @@
        {" "}
        +## Day 2 – Tue 6 Apr 2027 – Rest day in Namche
        +- Overnight: Namche, Hotel Khangri
        +
         Part two: the way down
        @@ -6,6 +9,3 @@
        {" "}
        -## Day 2 – Tue 6 Apr – Down
        -- Overnight: Lukla, Paradise Lodge
        -
        -## Day 3 – Wed 7 Apr – In hand [spare]
        +## Day 3 – Wed 7 Apr – Down
         - Overnight: Lukla, Paradise Lodge
        @@ -20,3 +20,5 @@
         ## Nights
        -- Namche: 1 night
        -- Lukla: 2 nights
        +- Namche: 2 nights
        +- Lukla: 1 night
        +
        +<!-- trekshift: insert 1 rest after day 1 -->

        This was a dry run, so nothing was changed.

        """,
    }
  })
}

test "underlined terms outlast the last day, and the counts are corrected" with scenarios {
  trek = """
    A trek of [3 days].

    ## Day 1 – Mon 5 Apr 2027 – Up
    - Overnight: Namche, Hotel Khangri

    ## Day 2 – Tue 6 Apr – Down
    - Overnight: Lukla, Paradise Lodge

    ## Day 3 – Wed 7 Apr – Rest
    - Overnight: Lukla, Paradise Lodge

    Terms
    -----
    Pay first.

    ## Nights
    - Namche: 1 night
    - Lukla: 2 nights
    - Total: 3 nights

    """
  with_files(trek, "# No flights or permits\n", () => {
    expect trekshift("remove trek.md --day 3 --dry-run") == CommandResult {
      stdout: """
        The trip now has 2 days, from Mon 5 Apr 2027 to Tue 6 Apr 2027. It had 3.

        Taken out:
          Day 3 – Wed 7 Apr – Rest
            - Overnight: Lukla, Paradise Lodge

        Reservations to change:
          Lodge: Lukla, Paradise Lodge
            cancel Wed 7 Apr 2027

        @@ -1,2 +1,2 @@
        -A trek of [3 days].
        +A trek of [2 days].
        \u{20}
        @@ -8,5 +8,2 @@
        \u{20}
        -## Day 3 – Wed 7 Apr – Rest
        -- Overnight: Lukla, Paradise Lodge
        -
         Terms
        @@ -17,3 +14,5 @@
         - Namche: 1 night
        -- Lukla: 2 nights
        -- Total: 3 nights
        +- Lukla: 1 night
        +- Total: 2 nights
        +
        +<!-- trekshift: remove 1 from day 3 -->

        This was a dry run, so nothing was changed.

        """,
    }
  })
}
