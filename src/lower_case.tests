import server/scenarios { CommandResult }
import ./itinerary
import ./main { saved, trekshift, with_files }
import ./mistakes { Mistakes }
import ./samples { edited }
import ./sketches { Page, Sketch, draw }
import ./texts { changed, example_mistakes }

const three_days = """
  ## Day 1 – thu 8 Apr 2027 – Up
  Overnight: Lukla, Paradise Lodge

  ## Day 2 – fri 9 Apr – About
  Overnight: Lukla, Paradise Lodge

  ## Day 3 – Chasing the sun, 10 Apr
  Goodbye.

  ## Nights
  Lukla: 2 nights

  """

test "a heading's weekday in lower case is corrected, and an added one follows it" with scenarios {
  with_files(three_days, "", () => {
    expect trekshift("insert trek.md --after 1").stdout.ends_with("    book   Sat 10 Apr 2027\n")
    expect saved() == """
      ## Day 1 – thu 8 Apr 2027 – Up
      Overnight: Lukla, Paradise Lodge

      ## Day 2 – fri 9 Apr 2027 – Rest day in Lukla
      Overnight: Lukla, Paradise Lodge

      ## Day 3 – sat 10 Apr – About
      Overnight: Lukla, Paradise Lodge

      ## Day 4 – Chasing the sun, 11 Apr
      Goodbye.

      ## Nights
      Lukla: 3 nights

      <!-- trekshift: insert 1 rest after day 1 -->

      """
  })
}

test "a wrong weekday in lower case is a mistake" with scenarios {
  with_files(edited(three_days, "fri", "sat"), "", () => {
    expect trekshift("check trek.md")
      == CommandResult { exit_code: 1, stderr: "trek.md:4: Day 2 should be dated Fri 9 Apr 2027\n" }
  })
}

// Headings whose weekday in lower case belongs to the date. <d> <Mon> <y> is put for DATE.
const lower_case_headings: List<Text> = [
  "Day <n> <wd> DATE",
  "**Day <n>: <wd>, DATE**",
  "Day <n>: Walk – <wd> DATE",
  "Day <n>: Walk (1,905 m) <wd> DATE",
  "Day <n>: Walk [spare] <wd> DATE",
  "Day <n>: Walk (<wd> DATE)",
  "Day <n>-Walk-<wd>-DATE",
  "Day <n>-DATE-<wd>-Walk",
  "Day <n>: DATE (<wd>) Walk",
  "Day <n>: DATE (<wd>, 6 hours)",
  "Day <n>: DATE <wd> [spare] Walk",
  "Day <n>: DATE <wd>; Walk",
  "Day <n>: DATE, <wd>\r",
  "Day <n>: <wd> DATE – Sun, sand and sea",
]

test "a weekday in lower case is true after each change, in an added heading too" (seed: u64) {
  case = draw(seed)
  for style in lower_case_headings {
    once = case.run(Page { heading: style.replace("DATE", "<d> <Mon> <y>") }).text
    twice = changed(once, label: "again").text
    headings = twice.lines().filter(line => line.contains("Day "))
    expect headings.size == case.after.size + 1
    for at, heading in headings {
      words = heading.split_in(ascii_set_where(c => not c.is_letter())).list()
      expect words.has(Sketch { ..case.after, at }.spell("<wd>"))
    }
  }
}

test "a wrong weekday in lower case is a mistake, wherever it stands" (seed: u64) {
  sketch = draw(seed).before
  wrong = Sketch { ..sketch, at: 1 }.spell("<wd>")
  for style in lower_case_headings {
    heading = style.replace("DATE", "<d> <Mon> <y>").replace("<wd>", wrong)
    expect itinerary.read(Sketch { ..sketch, at: 0 }.spell(heading)) fails Mistakes { .. }
  }
}

test "a word in lower case that's part of the title is never edited" (seed: u64) {
  case = draw(seed)
  (was, now) = (
    Sketch { ..case.before, at: case.before.size - 1 },
    Sketch { ..case.after, at: case.after.size - 1 },
  )
  for style in [
    "Chasing the WORD, DATE",
    "Chasing the WORD DATE",
    "नाम्चे\u{a0}WORD – DATE",
    "PokéWORD, DATE",
    "Midnight-WORD, DATE",
    "[Map](maps/WORD) DATE",
    "DATE – WORD and snow",
    "DATE (WORD and snow)",
    "DATE – WORD 2 hours",
    "DATE – WORD-baked hills",
    "DATE, WORD's rays",
    "DATE – WORDó",
    "DATE – [WORD](map)",
    "DATE [spare] WORD",
    "DATE ☀ WORD",
    "DATE, Walk, WORD",
  ] {
    // The day's own weekday would be corrected, and any other would be a mistake.
    for word in [was.spell("<wd>"), "sun"] {
      title = style.replace("WORD", word)
      heading = "## Day <n> – {title.replace("DATE", "<d> <Month> <y>")}"
      expect case.run(Page { heading }).text.contains("{now.spell(heading)}\n")
    }
  }
}

test "a weekday in lower case is only read in a heading, and a month never is" {
  expect example_mistakes("[Day 6]", each("[sat 10 Apr]", "[10 Apr, sat]", "[Day 6, saturday]"))
    .contains("can't be followed")
  expect example_mistakes("Wed 7 Apr", "wed 7 apr")
    == "trek:18: Day 3 should be dated Wed 7 Apr 2027"
}
