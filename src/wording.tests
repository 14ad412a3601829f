// The many ways in which people write the same thing, on drawn trips. What's expected is spelled
// out from a template, by none of the code that's tested.
import random
import ./itinerary
import ./mistakes { Mistakes }
import ./request { Action }
import ./sketches { Page, Sketch, draw, pick, usual_heading }
import ./texts { changed, mistaken_lines, rest_after }

test "a weekday beside a heading's date follows it, whatever stands between them" (seed: u64) {
  case = draw(seed)

  // "May" doesn't show whether months are shortened, so here they are just if the weekday is.
  date = "<d> <Mon> <y>"
  var styles =
    ["<Wd> ({date})", "({date}) (<Wd>)", "{date} (<Wd>.)", "**<Wd>** {date}"].map(s => copy s)
  for gap in [" ", ", ", " – ", " | ", "/", " / ", "\u{a0}", ": "] {
    styles += ["<Weekday>{gap}<d> <Month> <y>", "{date}{gap}<Wd>"]
  }

  styles += styles.map(style => style.replace("<W", "<w"))
  for gap in [". ", "; ", " • ", " ~ "] { styles += ["<wd>{gap}{date}", "{date}{gap}<wd>"] }
  styles.push("<weekday> the <dth> of <Month> <y>")

  for style in styles {
    headings = case.run(Page { heading: "## Day <n> – {style} – Walk" }).text
      .lines()
      .filter(line => line.starts_with("## Day"))
      .map(line => "{line.replace("Rest day in Jiri", "Walk")}")
    expect headings == List.filled_by(
      case.after.size,
      at => Sketch { ..case.after, at }.spell("## Day <n> – {style} – Walk"),
    )
  }
}

test "a weekday in a heading's title is never edited, and is pointed out" (seed: u64) {
  case = draw(seed)
  (was, now) = (
    Sketch { ..case.before, at: case.before.size - 1 },
    Sketch { ..case.after, at: case.after.size - 1 },
  )
  for style in [
    "Good <Weekday> – DATE",
    "Market on <Weekday> (DATE)",
    "DATE, <Weekday>'s market",
    "DATE – <Weekday>’s market",
    "DATE – <Weekday> market",
  ] {
    shifted = case.run(Page { heading: "## Day <n> – {style.replace("DATE", "<d> <Month> <y>")}" })
    title = was.spell(style).replace("DATE", now.spell("<d> <Month> <y>"))
    expect shifted.text.contains("## Day {now.size} – {title}\n")
    expect shifted.report.contains(was.spell("still says \"<Weekday>\""))
  }
}

// Headings whose weekday in lower case belongs to the date. <d> <Mon> <y> is put for DATE.
const lower_case_headings: List<Text> = [
  "Day <n> <wd> DATE",
  "**Day <n>: <wd>, DATE**",
  "Day <n>: Walk – <wd> DATE",
  "Day <n>: Walk (1,905 m) <wd> DATE",
  "Day <n>: Walk [spare] <wd> DATE",
  "Day <n>: Walk (<wd> DATE)",
  "Day <n>-Walk-<wd>-DATE",
  "Day <n>-DATE-<wd>-Walk",
  "Day <n>: DATE (<wd>) Walk",
  "Day <n>: DATE (<wd>, 6 hours)",
  "Day <n>: DATE <wd> [spare] Walk",
  "Day <n>: DATE <wd>; Walk",
  "Day <n>: DATE, <wd>\r",
  "Day <n>: <wd> DATE – Sun, sand and sea",
]

test "a weekday in lower case is true after each change, in an added heading too" (seed: u64) {
  case = draw(seed)
  for style in lower_case_headings {
    once = case.run(Page { heading: style.replace("DATE", "<d> <Mon> <y>") }).text
    twice = changed(once, label: "again").text
    headings = twice.lines().filter(line => line.contains("Day "))
    expect headings.size == case.after.size + 1
    for at, heading in headings {
      words = heading.split_in(ascii_set_where(c => not c.is_letter())).list()
      expect words.has(Sketch { ..case.after, at }.spell("<wd>"))
    }
  }
}

test "a wrong weekday in lower case is a mistake, wherever it stands" (seed: u64) {
  sketch = draw(seed).before
  wrong = Sketch { ..sketch, at: 1 }.spell("<wd>")
  for style in lower_case_headings {
    heading = style.replace("DATE", "<d> <Mon> <y>").replace("<wd>", wrong)
    expect itinerary.read(Sketch { ..sketch, at: 0 }.spell(heading)) fails Mistakes { .. }
  }
}

test "a word in lower case that's part of the title is never edited" (seed: u64) {
  case = draw(seed)
  (was, now) = (
    Sketch { ..case.before, at: case.before.size - 1 },
    Sketch { ..case.after, at: case.after.size - 1 },
  )
  for style in [
    "Chasing the WORD, DATE",
    "Chasing the WORD DATE",
    "नाम्चे\u{a0}WORD – DATE",
    "PokéWORD, DATE",
    "Midnight-WORD, DATE",
    "[Map](maps/WORD) DATE",
    "DATE – WORD and snow",
    "DATE (WORD and snow)",
    "DATE – WORD 2 hours",
    "DATE – WORD-baked hills",
    "DATE, WORD's rays",
    "DATE – WORDó",
    "DATE – [WORD](map)",
    "DATE [spare] WORD",
    "DATE ☀ WORD",
    "DATE, Walk, WORD",
  ] {
    // The day's own weekday would be corrected, and any other would be a mistake.
    for word in [was.spell("<wd>"), "sun"] {
      title = style.replace("WORD", word)
      heading = "## Day <n> – {title.replace("DATE", "<d> <Month> <y>")}"
      expect case.run(Page { heading }).text.contains("{now.spell(heading)}\n")
    }
  }
}

// The heading and the Overnight line of a day that's added after a Day 1 that has these.
fn Sketch.added_after(self, heading: Str, overnight: Str = "Overnight: Jiri") -> (Text, Text) {
  text = Sketch { ..self, at: 0 }.spell("{heading}\n{overnight}\n")
  lines = changed(text).text.split('\n').list()
  (lines[2], lines[3])
}

// Titles with bold or italics, written *, on a mark or on a part of them.
const uneven_titles: List<Text> = [
  "Around Jiri",
  "Around Jiri *[acclimatisation]*",
  "Around Jiri *[spare] [fixed]*",
  "*[spare]* Around Jiri",
  "Around *Jiri*",
  "Around *Jiri [spare]*",
  "*Jiri* and back",
  "*Jiri* and *Those*",
  "To *Jiri* and back",
  "Around Jiri *(1,905 m)*",
  "*Jiri* (1,905 m)",
  "Around *[Jiri](maps/old_town)*",
  "Around Jiri (*[spare]*)",
  "The 5* hotel",
]

test "an added heading is the one before with a new title, whatever was in the old one" (
  seed: u64,
) {
  sketch = Sketch { ..draw(seed).before, at: 1 }
  var rng = random.new(seed)
  for _ in 0..30 {
    sign =
      pick(edit rng, [" – ", ": ", " | ", " / ", "/", " • ", "; ", " ~ ", " → ", " ▪ ", " \\- "])
    shape = pick(edit rng, [
      "## Day <n>{sign}DATE{sign}TITLE",
      "## Day <n>{sign}TITLE{sign}DATE",
      "## Day <n>{sign}TITLE (DATE)",
      "## Day <n>{sign}TITLE (**DATE**)",
      "## Day <n> (DATE){sign}TITLE ##\r",
      "## **Day <n>**{sign}_DATE_{sign}TITLE",
      "**Day <n>: DATE{sign}TITLE**",
      "## Day <n>{sign}DATE{sign}**TITLE**",
    ]).replace("DATE", "<Wd> <d> <Mon> <y>")

    // Inside bold, a part of the title can only be in italics.
    is_in_bold = shape.ends_with("TITLE**")
    emphasis = if is_in_bold { "_" } else { pick(edit rng, ["*", "**", "***", "_", "__"]) }
    drawn = uneven_titles[rng.below(uneven_titles.size)]
    title = if drawn.count("*") > 1 { drawn.replace("*", emphasis) } else { copy drawn }
    expect sketch.added_after(shape.replace("TITLE", title)).0
      == sketch.spell(shape.replace("TITLE", "Rest day in Jiri"))
  }
}

test "a heading whose shape can't be followed gives number, date and title, with dashes" {
  sketch = Sketch { first_date: 20_913, size: 2, at: 1, later: 1 }
  (heading, added) = each(
    ("## Day 1 (Monday): Up (5 Apr 2027)", "## Day 2 – Tue 6 Apr 2027 – TITLE"),
    ("## Day 1 (easy): Up (April 5th, 2027)\r", "## Day 2 – April 6th, 2027 – TITLE\r"),
    ("## Day 1: (Optional) walk (Mon) 5 Apr 2027", "## Day 2 – Tue 6 Apr 2027 – TITLE"),
    ("## Day 1 (Monday): Up (1,905 m): 5 Apr 2027", "## Day 2 – Tue 6 Apr 2027 – TITLE"),
    ("## Day 1 of 9: 5 Apr 2027: Up", "## Day 2 – 6 Apr 2027 – TITLE"),
    ("## Day 1 ★ 5 Apr 2027 ★ Up", "## Day 2 – 6 Apr 2027 – TITLE"),
    ("Day 1 _Up_ and on, 5 Apr 2027", "Day 2 – 6 Apr 2027 – TITLE"),
    ("**Day 1: 5 Apr 2027: Up", "**Day 2 – 6 Apr 2027 – TITLE**"),
    ("## Day 1→Up→5 Apr 2027", "## Day 2 – 6 Apr 2027 – TITLE"),
    ("## Day 1: 5 Apr 2027: Up :)", "## Day 2 – 6 Apr 2027 – TITLE"),
    ("**Day 1 (Monday): Up (5 Apr 2027)**", "**Day 2 – Tue 6 Apr 2027 – TITLE**"),
    ("**Day 1: 5 Apr 2027: Up** to Jiri", "**Day 2 – 6 Apr 2027** – TITLE"),
    ("**Day 1: Up** to Jiri (5 Apr 2027)", "**Day 2** – 6 Apr 2027 – TITLE"),
  )
  expect sketch.added_after(heading).0 == added.replace("TITLE", "Rest day in Jiri")
}

test "an added night has no bold or italics that were on a mark, and keeps any other" (seed: u64) {
  sketch = draw(seed).before
  for line in [
    "Overnight: Jiri, InnMARK",
    "**Overnight:** JiriMARK, *Inn*",
    "- _Overnight: JiriMARK_",
  ] {
    for mark in [
      " *[fixed]*",
      " *[fixed] [spare]*",
      " *[spare]* *[Day 1]*",
      " *(fixed)* [fixed]",
      " *([Day 1])*",
    ] {
      for emphasis in ["", "*", "**", "***", "__"] {
        overnight = line.replace("MARK", mark.replace("*", emphasis))
        expect sketch.added_after(usual_heading, overnight).1 == line.replace("MARK", "")
      }
    }
  }
}

test "a last day is counted or is a mistake, however its heading is set" (seed: u64) {
  sketch = draw(seed).before
  last = Sketch { ..sketch, at: sketch.size }
  for lead in ["", "## ", "- ", "> ", "12. ", "\u{a0}", "✈ ", "| ", "---\n• "] {
    for rest in [
      ": <d> <Month>",
      " Departure, <Wd> <d> <Mon>",
      " | Home | <d> <Month> <y> |",
      " Departure: sun, <d> <Mon>",
    ] {
      text =
        sketch.text(Page { ending: "Overnight: Jiri\n\n" }) + last.spell("{lead}Day <n>{rest}\n")
      expect (itinerary.read(text) catch _ { continue }).trip.days.size == sketch.size + 1
    }
  }

  // Without its date, it may be about the client's own plans.
  expect itinerary.read(sketch.text(Page {}) + last.spell("Day <n> onwards is yours.")) succeeds
}

test "a heading for several days is a mistake at its own line, wherever it stands" (seed: u64) {
  drawn = draw(seed).before
  var rng = random.new(seed)
  for at in [0, drawn.at, drawn.size - 1] {
    sketch = Sketch { ..drawn, at, later: at + 1 }
    link = pick(edit rng, [
      "–",
      "-",
      "—",
      "\u{2011}",
      " – ",
      "/",
      " & ",
      ", ",
      " and ",
      " to ",
      " through ",
      "+",
      "–Day ",
    ])
    date = "<Wd> <d> <Mon> <y>"
    for style in [
      "## Day <n>{link}<+n> – {date} – Home",
      "## **Day <n>**{link}**<+n>**: Home ({date})",
      "## Days <n>{link}<+n>: Home",
      "**Days <n>{link}<+n>:** {date}",
      "Day <n>–<+n> {date}",
      "Day <n>: {date} to <+Wd> <+d> <+Mon>: Home",
      "Day <n>: <Month> <d>–<+d>",
    ] {
      var text = ""
      for day in 0..sketch.size {
        heading = if day == at {
          sketch.spell(style)
        } else {
          Sketch { ..sketch, at: day }.spell(usual_heading)
        }

        is_covered = day == at + 1 and style.contains("<+n>")
        if not is_covered { text += "{heading}\nOvernight: Jiri\n" }
      }

      expect itinerary.read(text) fails Mistakes { .. }
      expect mistaken_lines(text).has(2 * at + 1)
    }
  }
}

test "a date or a number after a day's own doesn't make its heading one for several" (seed: u64) {
  case = draw(seed)
  last = Sketch { ..case.after, at: case.after.size - 1 }
  for heading in [
    "## Day <n>-<d> <Month> <y>",
    "Day <n>–<d> <Month> <y>–Walk",
    "Day <n> – <dth> of <Month> <y>",
    "Day <n> – 20 km – <d> <Month> <y>",
    "Day <n> – 24-hour bus – <d> <Month> <y>",
    "Day <n> – 4,410 m – <d> <Month> <y> – 20 km",
    "Day <n> – 23:10 flight – <d> <Month> <y>",
    "Day <n>-<d> <Month> <y>-20 km",
    "Day <n> – <d> <Month> <y> – 1 May parade",
  ] {
    expect case.run(Page { heading }).text.contains("{last.spell(heading)}\n")
  }

  // A part of the trip may have a title, so long as its days have their own headings.
  expect case.run(Page { introduction: "# Days 1–3: The approach" }) succeeds
}

test "what's below a rule or a title stays last, when days are added or removed above it" (
  seed: u64,
) {
  sketch = draw(seed).before
  for prose in ["", "Sleep well.\n", "\nSleep well.\n", "\n### Meals\nTea\n"] {
    for start in ["---", "\n---", "\n* * *", "___", "\nTerms\n-----", "\nTerms\n===", "## Terms"] {
      closing = "{start.trim()}\nPay first.\n\n<!--"
      text = sketch.text(Page { ending: "Overnight: Jiri\n{prose}{start}\nPay first.\n" })
      for action in [Action.remove(sketch.size, 1), rest_after(sketch.size)] {
        saved = changed(text, action).text
        expect saved.contains(closing)
        expect saved.contains(prose) == (prose == "" or action is :insert(_, _, _, _))
      }
    }
  }
}

// The texts after each of these changes in turn: a day is added above `below`, which follows Day
// `after` of this trip, and then that day and Day `after` are removed, one at a time.
fn Sketch.changed_above(self, heading: Str, after: Int, below: Str) -> List<Text> {
  var text = ""
  for at in 0..@size {
    text += "{Sketch { ..self, at }.spell(heading)}\nOvernight: Jiri\n"
    if at + 1 == after { text += below }
  }

  added = changed(text, rest_after(after)).text
  restored = changed(added, :remove(after + 1, 1)).text
  [added, restored, changed(restored, :remove(after, 1)).text]
}

test "between days, an underlined title is treated as the Markdown heading of its size" (
  seed: u64,
) {
  sketch = draw(seed).before
  var rng = random.new(seed)
  for lead in ["", "# ", "## ", "### "] {
    for (hashes, underline) in [("#", "==="), ("##", "-----")] {
      heading = "{lead}Day <n>: <d> <Month> <y>"
      after = 2 + rng.below(sketch.size - 2)
      above = pick(edit rng, ["\n", "Sleep well.\n\n", "\n---\n\n"])
      title = pick(edit rng, ["Part two: the valley", "**Part 2**", "Down again\r"])
      below = pick(edit rng, ["", "By car.\n", "\nOn [Day 1].\n\n#### Kit\nBoots\n\n---\n"])
      underlined = sketch.changed_above(heading, after, "{above}{title}\n{underline}\n{below}")
      marked = sketch.changed_above(heading, after, "{above}{hashes} {title}\n{below}")
      for at, text in underlined {
        // Only an underlined title needs a blank line above it.
        expect text.replace("{title}\n{underline}", "{hashes} {title}").replace("\n\n#", "\n#")
          == marked[at].replace("\n\n#", "\n#")
      }
    }
  }
}

test "a section between two days outlasts the days above it, however it's spaced" (seed: u64) {
  sketch = draw(seed).before
  for above in ["", "\n", "Sleep well.\n", "\n---\n"] {
    for title in ["Part two\n===", "Part two\n---", "2. The valley, etc.\n==="] {
      section = "{title}\nBy car.\n"
      texts = sketch.changed_above(usual_heading, 2, above + section)
      expect texts.all(text => text.contains(section))
      expect texts[0].contains("{section}## Day 4")
    }
  }
}

test "a rule between days, or a title above a day's details, leaves that day whole" (seed: u64) {
  sketch = draw(seed).before
  for ending in [
    "\nSleep well.\n---\n",
    "\nSleep well.\n===\n\n",
    "Sleep well\n---\n",
    "\n- Sleep well\n---\n\n",
    "- We say\n  Sleep well\n---\nUntil noon\n",
    "\nSleep well\n\n---\nUntil noon\n",
    "\nSleep well\n===\n\nBooking: Pillow\n",
    "\nSleep well\n---\n### If need be\n[spare]\n",
  ] {
    texts = sketch.changed_above(usual_heading, 2, ending)
    expect texts[0].contains("{ending}## Day 3") and not texts[2].contains("Sleep well")
  }
}

test "all that's above a change stays as it was, however its headings are mixed" (seed: u64) {
  case = draw(seed)
  var rng = random.new(seed), text = "", above = ""
  for at in 0..case.before.size {
    if case.action is :insert(:after(day), _, _, _) and at == day { above = text }
    number = (at + 1).zero_pad(1 + rng.below(3))
    date =
      ["<d> <Mon> <y>", "<Weekday>, <Month> <dth>, <y>", "<d> <Month> <y> (<Wd>)"][rng.below(3)]
    text += Sketch { ..case.before, at }.spell("Day {number}: {date}\nOvernight: Jiri\n")
  }

  expect changed(text, case.action).text.starts_with(above)
}
