import random
import server/scenarios { write_file }
import ./main { saved, trekshift, with_example }
import ./samples { edited, everest }
import ./sketches { Sketch, draw, pick }
import ./texts { changed }

test "an added day's heading is in the style of the one before it" {
  (heading, expected) = each(
    ("## Day 1 – Mon 5 Apr 2027 – Arrive [fixed]", "## Day 2 – Tue 6 Apr 2027 – Rest day in Jiri"),
    ("**DAY 01: 05 April 2027 | Jiri (1,905 m)**", "**DAY 02: 06 April 2027 | Rest day in Jiri**"),
    ("**Day 1, 2027-04-05:** Arrive", "**Day 2, 2027-04-06:** Rest day in Jiri"),
    ("Day 1: To Jiri (1,905 m) (April 5th, 2027)", "Day 2: Rest day in Jiri (April 6th, 2027)"),
    ("Day 1 (arrive): 5 Apr 2027, 6 hours", "Day 2 (Rest day in Jiri): 6 Apr 2027"),
    ("Day 1 (Mon) 5 Apr 2027: Arrive", "Day 2 (Tue) 6 Apr 2027: Rest day in Jiri"),
    ("Day 1 – Mon – 5 Apr 2027", "Day 2 – Tue – 6 Apr 2027 – Rest day in Jiri"),
    ("Day 1 (5 Apr 2027, 6 hours)", "Day 2 (6 Apr 2027) – Rest day in Jiri"),
    ("Day 1 (5 Apr 2027): Arrive", "Day 2 (6 Apr 2027): Rest day in Jiri"),
    ("*Day 1 (5 Apr 2027)* [fixed]", "*Day 2 (6 Apr 2027) – Rest day in Jiri*"),
    ("## Day 1 ✈ Fly: 5 Apr 2027", "## Day 2 Rest day in Jiri: 6 Apr 2027"),
    ("Day 1: Arrive ****: 5 Apr 2027", "Day 2: Rest day in Jiri: 6 Apr 2027"),
    ("Day 1 | 5 Apr 2027 | [fixed] | Arrive**", "Day 2 | 6 Apr 2027 | Rest day in Jiri"),
    ("Day 1 5 Apr 2027 (arrival)", "Day 2 6 Apr 2027 – Rest day in Jiri"),
  )
  expect changed("{heading}\nOvernight: Jiri\n").text.cut_text("<!--").0
    == "{heading}\nOvernight: Jiri\n{expected}\nOvernight: Jiri\n\n"
}

// Titles with bold or italics, written *, on a mark or on a part of them.
const uneven_titles: List<Text> = [
  "Around Jiri",
  "Around Jiri *[acclimatisation]*",
  "Around Jiri *[spare] [fixed]*",
  "*[spare]* Around Jiri",
  "Around *Jiri*",
  "Around *Jiri [spare]*",
  "*Jiri* and back",
  "*Jiri* and *Those*",
  "To *Jiri* and back",
  "Around Jiri *(1,905 m)*",
  "*Jiri* (1,905 m)",
  "Around *[Jiri](maps/old_town)*",
  "Around Jiri (*[spare]*)",
  "The 5* hotel",
]

test "an added heading is the one before with a new title, whatever was in the old one" (
  seed: u64,
) {
  sketch = Sketch { ..draw(seed).before, at: 1 }
  var rng = random.new(seed)
  for _ in 0..30 {
    sign =
      pick(edit rng, [" – ", ": ", " | ", " / ", "/", " • ", "; ", " ~ ", " → ", " ▪ ", " \\- "])
    shape = pick(edit rng, [
      "## Day <n>{sign}DATE{sign}TITLE",
      "## Day <n>{sign}TITLE{sign}DATE",
      "## Day <n>{sign}TITLE (DATE)",
      "## Day <n>{sign}TITLE (**DATE**)",
      "## Day <n> (DATE){sign}TITLE ##\r",
      "## **Day <n>**{sign}_DATE_{sign}TITLE",
      "**Day <n>: DATE{sign}TITLE**",
      "## Day <n>{sign}DATE{sign}**TITLE**",
    ]).replace("DATE", "<Wd> <d> <Mon> <y>")

    // Inside bold, a part of the title can only be in italics.
    is_in_bold = shape.ends_with("TITLE**")
    emphasis = if is_in_bold { "_" } else { pick(edit rng, ["*", "**", "***", "_", "__"]) }
    drawn = uneven_titles[rng.below(uneven_titles.size)]
    title = if drawn.count("*") > 1 { drawn.replace("*", emphasis) } else { copy drawn }
    expect sketch.added_after(shape.replace("TITLE", title)).0
      == sketch.spell(shape.replace("TITLE", "Rest day in Jiri"))
  }
}

test "a heading whose shape can't be followed gives number, date and title, with dashes" {
  sketch = Sketch { first_date: 20_913, size: 2, at: 1, later: 1 }
  (heading, added) = each(
    ("## Day 1 (Monday): Up (5 Apr 2027)", "## Day 2 – Tue 6 Apr 2027 – TITLE"),
    ("## Day 1 (easy): Up (April 5th, 2027)\r", "## Day 2 – April 6th, 2027 – TITLE\r"),
    ("## Day 1: (Optional) walk (Mon) 5 Apr 2027", "## Day 2 – Tue 6 Apr 2027 – TITLE"),
    ("## Day 1 (Monday): Up (1,905 m): 5 Apr 2027", "## Day 2 – Tue 6 Apr 2027 – TITLE"),
    ("## Day 1 of 9: 5 Apr 2027: Up", "## Day 2 – 6 Apr 2027 – TITLE"),
    ("## Day 1 ★ 5 Apr 2027 ★ Up", "## Day 2 – 6 Apr 2027 – TITLE"),
    ("Day 1 _Up_ and on, 5 Apr 2027", "Day 2 – 6 Apr 2027 – TITLE"),
    ("**Day 1: 5 Apr 2027: Up", "**Day 2 – 6 Apr 2027 – TITLE**"),
    ("## Day 1→Up→5 Apr 2027", "## Day 2 – 6 Apr 2027 – TITLE"),
    ("## Day 1: 5 Apr 2027: Up :)", "## Day 2 – 6 Apr 2027 – TITLE"),
    ("**Day 1 (Monday): Up (5 Apr 2027)**", "**Day 2 – Tue 6 Apr 2027 – TITLE**"),
    ("**Day 1: 5 Apr 2027: Up** to Jiri", "**Day 2 – 6 Apr 2027** – TITLE"),
    ("**Day 1: Up** to Jiri (5 Apr 2027)", "**Day 2** – 6 Apr 2027 – TITLE"),
  )
  expect sketch.added_after(heading).0 == added.replace("TITLE", "Rest day in Jiri")
}

test "an added heading has the separators of the one before, and no stray bold" with scenarios {
  usual = "## Day 5 – Fri 9 Apr – Rest day in Namche"
  (heading, added) = each(
    ("## Day 4 – Thu 8 Apr – Around Namche **[acclimatisation]**", usual),
    ("## Day 4 – Thu 8 Apr – Around **Namche**", usual),
    ("## Day 4 – Thu 8 Apr – **Namche** and Khumjung", usual),
    ("## Day 4 / Thu 8 Apr / Around Namche", "## Day 5 / Fri 9 Apr / Rest day in Namche"),
    (
      "## Day 4 / Thu 8 Apr / Around Namche **[acclimatisation]**",
      "## Day 5 / Fri 9 Apr / Rest day in Namche",
    ),
    ("## Day 4 • Thu 8 Apr • Around Namche", "## Day 5 • Fri 9 Apr • Rest day in Namche"),
    ("## Day 4 (Thursday): Around Namche (8 Apr)", usual),
  )
  night = "- Overnight: Namche (3,440 m), Hotel Khangri"
  with_example(() => {
    text = edited(everest(), "## Day 4 – Thu 8 Apr – Around Namche [acclimatisation]", heading)
    write_file("trek.md", edited(text, "tea.\n\n{night}", "tea.\n\n{night} **[acclimatisation]**"))
    expect trekshift("insert trek.md --in Namche").exit_code == 0
    expect saved().contains("\n{added}\n\n{night}\n\n## Day 6")
  })
}
