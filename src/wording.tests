// The many ways in which people write the same thing, on drawn trips. What's expected is spelled
// out from a template, by none of the code that's tested.
import random
import ./request { Action }
import ./sketches { Page, Sketch, draw, pick, usual_heading }
import ./texts { changed, rest_after }

// The heading and the Overnight line of a day that's added after a Day 1 that has these.
fn Sketch.added_after(self, heading: Str, overnight: Str = "Overnight: Jiri") -> (Text, Text) {
  text = Sketch { ..self, at: 0 }.spell("{heading}\n{overnight}\n")
  lines = changed(text).text.split('\n').list()
  (lines[2], lines[3])
}

// Titles with bold or italics, written *, on a mark or on a part of them.
const uneven_titles: List<Text> = [
  "Around Jiri",
  "Around Jiri *[acclimatisation]*",
  "Around Jiri *[spare] [fixed]*",
  "*[spare]* Around Jiri",
  "Around *Jiri*",
  "Around *Jiri [spare]*",
  "*Jiri* and back",
  "*Jiri* and *Those*",
  "To *Jiri* and back",
  "Around Jiri *(1,905 m)*",
  "*Jiri* (1,905 m)",
  "Around *[Jiri](maps/old_town)*",
  "Around Jiri (*[spare]*)",
  "The 5* hotel",
]

test "an added heading is the one before with a new title, whatever was in the old one" (
  seed: u64,
) {
  sketch = Sketch { ..draw(seed).before, at: 1 }
  var rng = random.new(seed)
  for _ in 0..30 {
    sign =
      pick(edit rng, [" – ", ": ", " | ", " / ", "/", " • ", "; ", " ~ ", " → ", " ▪ ", " \\- "])
    shape = pick(edit rng, [
      "## Day <n>{sign}DATE{sign}TITLE",
      "## Day <n>{sign}TITLE{sign}DATE",
      "## Day <n>{sign}TITLE (DATE)",
      "## Day <n>{sign}TITLE (**DATE**)",
      "## Day <n> (DATE){sign}TITLE ##\r",
      "## **Day <n>**{sign}_DATE_{sign}TITLE",
      "**Day <n>: DATE{sign}TITLE**",
      "## Day <n>{sign}DATE{sign}**TITLE**",
    ]).replace("DATE", "<Wd> <d> <Mon> <y>")

    // Inside bold, a part of the title can only be in italics.
    is_in_bold = shape.ends_with("TITLE**")
    emphasis = if is_in_bold { "_" } else { pick(edit rng, ["*", "**", "***", "_", "__"]) }
    drawn = uneven_titles[rng.below(uneven_titles.size)]
    title = if drawn.count("*") > 1 { drawn.replace("*", emphasis) } else { copy drawn }
    expect sketch.added_after(shape.replace("TITLE", title)).0
      == sketch.spell(shape.replace("TITLE", "Rest day in Jiri"))
  }
}

test "a heading whose shape can't be followed gives number, date and title, with dashes" {
  sketch = Sketch { first_date: 20_913, size: 2, at: 1, later: 1 }
  (heading, added) = each(
    ("## Day 1 (Monday): Up (5 Apr 2027)", "## Day 2 – Tue 6 Apr 2027 – TITLE"),
    ("## Day 1 (easy): Up (April 5th, 2027)\r", "## Day 2 – April 6th, 2027 – TITLE\r"),
    ("## Day 1: (Optional) walk (Mon) 5 Apr 2027", "## Day 2 – Tue 6 Apr 2027 – TITLE"),
    ("## Day 1 (Monday): Up (1,905 m): 5 Apr 2027", "## Day 2 – Tue 6 Apr 2027 – TITLE"),
    ("## Day 1 of 9: 5 Apr 2027: Up", "## Day 2 – 6 Apr 2027 – TITLE"),
    ("## Day 1 ★ 5 Apr 2027 ★ Up", "## Day 2 – 6 Apr 2027 – TITLE"),
    ("Day 1 _Up_ and on, 5 Apr 2027", "Day 2 – 6 Apr 2027 – TITLE"),
    ("**Day 1: 5 Apr 2027: Up", "**Day 2 – 6 Apr 2027 – TITLE**"),
    ("## Day 1→Up→5 Apr 2027", "## Day 2 – 6 Apr 2027 – TITLE"),
    ("## Day 1: 5 Apr 2027: Up :)", "## Day 2 – 6 Apr 2027 – TITLE"),
    ("**Day 1 (Monday): Up (5 Apr 2027)**", "**Day 2 – Tue 6 Apr 2027 – TITLE**"),
    ("**Day 1: 5 Apr 2027: Up** to Jiri", "**Day 2 – 6 Apr 2027** – TITLE"),
    ("**Day 1: Up** to Jiri (5 Apr 2027)", "**Day 2** – 6 Apr 2027 – TITLE"),
  )
  expect sketch.added_after(heading).0 == added.replace("TITLE", "Rest day in Jiri")
}

test "an added night has no bold or italics that were on a mark, and keeps any other" (seed: u64) {
  sketch = draw(seed).before
  for line in [
    "Overnight: Jiri, InnMARK",
    "**Overnight:** JiriMARK, *Inn*",
    "- _Overnight: JiriMARK_",
  ] {
    for mark in [
      " *[fixed]*",
      " *[fixed] [spare]*",
      " *[spare]* *[Day 1]*",
      " *(fixed)* [fixed]",
      " *([Day 1])*",
    ] {
      for emphasis in ["", "*", "**", "***", "__"] {
        overnight = line.replace("MARK", mark.replace("*", emphasis))
        expect sketch.added_after(usual_heading, overnight).1 == line.replace("MARK", "")
      }
    }
  }
}

test "what's below a rule or a title stays last, when days are added or removed above it" (
  seed: u64,
) {
  sketch = draw(seed).before
  for prose in ["", "Sleep well.\n", "\nSleep well.\n", "\n### Meals\nTea\n"] {
    for start in ["---", "\n---", "\n* * *", "___", "\nTerms\n-----", "\nTerms\n===", "## Terms"] {
      closing = "{start.trim()}\nPay first.\n\n<!--"
      text = sketch.text(Page { ending: "Overnight: Jiri\n{prose}{start}\nPay first.\n" })
      for action in [Action.remove(sketch.size, 1), rest_after(sketch.size)] {
        saved = changed(text, action).text
        expect saved.contains(closing)
        expect saved.contains(prose) == (prose == "" or action is :insert(_, _, _, _))
      }
    }
  }
}

// The texts after each of these changes in turn: a day is added above `below`, which follows Day
// `after` of this trip, and then that day and Day `after` are removed, one at a time.
fn Sketch.changed_above(self, heading: Str, after: Int, below: Str) -> List<Text> {
  var text = ""
  for at in 0..@size {
    text += "{Sketch { ..self, at }.spell(heading)}\nOvernight: Jiri\n"
    if at + 1 == after { text += below }
  }

  added = changed(text, rest_after(after)).text
  restored = changed(added, :remove(after + 1, 1)).text
  [added, restored, changed(restored, :remove(after, 1)).text]
}

test "between days, an underlined title is treated as the Markdown heading of its size" (
  seed: u64,
) {
  sketch = draw(seed).before
  var rng = random.new(seed)
  for lead in ["", "# ", "## ", "### "] {
    for (hashes, underline) in [("#", "==="), ("##", "-----")] {
      heading = "{lead}Day <n>: <d> <Month> <y>"
      after = 2 + rng.below(sketch.size - 2)
      above = pick(edit rng, ["\n", "Sleep well.\n\n", "\n---\n\n"])
      title = pick(edit rng, ["Part two: the valley", "**Part 2**", "Down again\r"])
      below = pick(edit rng, ["", "By car.\n", "\nOn [Day 1].\n\n#### Kit\nBoots\n\n---\n"])
      underlined = sketch.changed_above(heading, after, "{above}{title}\n{underline}\n{below}")
      marked = sketch.changed_above(heading, after, "{above}{hashes} {title}\n{below}")
      for at, text in underlined {
        // Only an underlined title needs a blank line above it.
        expect text.replace("{title}\n{underline}", "{hashes} {title}").replace("\n\n#", "\n#")
          == marked[at].replace("\n\n#", "\n#")
      }
    }
  }
}

test "a section between two days outlasts the days above it, however it's spaced" (seed: u64) {
  sketch = draw(seed).before
  for above in ["", "\n", "Sleep well.\n", "\n---\n"] {
    for title in ["Part two\n===", "Part two\n---", "2. The valley, etc.\n==="] {
      section = "{title}\nBy car.\n"
      texts = sketch.changed_above(usual_heading, 2, above + section)
      expect texts.all(text => text.contains(section))
      expect texts[0].contains("{section}## Day 4")
    }
  }
}

test "a rule between days, or a title above a day's details, leaves that day whole" (seed: u64) {
  sketch = draw(seed).before
  for ending in [
    "\nSleep well.\n---\n",
    "\nSleep well.\n===\n\n",
    "Sleep well\n---\n",
    "\n- Sleep well\n---\n\n",
    "- We say\n  Sleep well\n---\nUntil noon\n",
    "\nSleep well\n\n---\nUntil noon\n",
    "\nSleep well\n===\n\nBooking: Pillow\n",
    "\nSleep well\n---\n### If need be\n[spare]\n",
  ] {
    texts = sketch.changed_above(usual_heading, 2, ending)
    expect texts[0].contains("{ending}## Day 3") and not texts[2].contains("Sleep well")
  }
}

test "all that's above a change stays as it was, however its headings are mixed" (seed: u64) {
  case = draw(seed)
  var rng = random.new(seed), text = "", above = ""
  for at in 0..case.before.size {
    if case.action is :insert(:after(day), _, _, _) and at == day { above = text }
    number = (at + 1).zero_pad(1 + rng.below(3))
    date =
      ["<d> <Mon> <y>", "<Weekday>, <Month> <dth>, <y>", "<d> <Month> <y> (<Wd>)"][rng.below(3)]
    text += Sketch { ..case.before, at }.spell("Day {number}: {date}\nOvernight: Jiri\n")
  }

  expect changed(text, case.action).text.starts_with(above)
}
