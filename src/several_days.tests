import random
import server/scenarios { CommandResult }
import ./itinerary
import ./main { saved, trekshift, with_files }
import ./samples { agency_text, edited, everest }
import ./sketches { Page, Sketch, draw, pick, usual_heading }
import ./texts { mistaken_lines }

test "a last heading for two days is a mistake" with scenarios {
  without_flight = edited(everest(), "- Flight: Kathmandu to Doha, QR 647 [fixed]\n", "")
  text = edited(without_flight, "## Day 11", "## Day 11–12")
  with_files(text, agency_text(), () => {
    expect trekshift("{each("check", "insert --in Namche", "insert --after 1")} trek.md")
      == CommandResult {
        exit_code: 1,
        stderr: "trek.md:63: this heading is for several days, and each needs its own\n",
      }

    expect saved() == text
  })
}

test "a heading for several days is a mistake at its own line, wherever it stands" (seed: u64) {
  drawn = draw(seed).before
  var rng = random.new(seed)
  for at in [0, drawn.at, drawn.size - 1] {
    sketch = Sketch { ..drawn, at, later: at + 1 }
    link = pick(edit rng, [
      "–",
      "-",
      "—",
      "\u{2011}",
      " – ",
      "/",
      " & ",
      ", ",
      " and ",
      " to ",
      " through ",
      "+",
      "–Day ",
    ])
    date = "<Wd> <d> <Mon> <y>"
    for style in [
      "## Day <n>{link}<+n> – {date} – Home",
      "## **Day <n>**{link}**<+n>**: Home ({date})",
      "## Days <n>{link}<+n>: Home",
      "**Days <n>{link}<+n>:** {date}",
      "Day <n>–<+n> {date}",
      "Day <n>: {date} to <+Wd> <+d> <+Mon>: Home",
      "Day <n>: <Month> <d>–<+d>",
    ] {
      var text = ""
      for day in 0..sketch.size {
        heading = if day == at {
          sketch.spell(style)
        } else {
          Sketch { ..sketch, at: day }.spell(usual_heading)
        }

        is_covered = day == at + 1 and style.contains("<+n>")
        if not is_covered { text += "{heading}\nOvernight: Jiri\n" }
      }

      expect itinerary.read(text) fails Mistakes { .. }
      expect mistaken_lines(text).has(2 * at + 1)
    }
  }
}

test "a date or a number after a day's own doesn't make its heading one for several" (seed: u64) {
  case = draw(seed)
  last = Sketch { ..case.after, at: case.after.size - 1 }
  for heading in [
    "## Day <n>-<d> <Month> <y>",
    "Day <n>–<d> <Month> <y>–Walk",
    "Day <n> – <dth> of <Month> <y>",
    "Day <n> – 20 km – <d> <Month> <y>",
    "Day <n> – 24-hour bus – <d> <Month> <y>",
    "Day <n> – 4,410 m – <d> <Month> <y> – 20 km",
    "Day <n> – 23:10 flight – <d> <Month> <y>",
    "Day <n>-<d> <Month> <y>-20 km",
    "Day <n> – <d> <Month> <y> – 1 May parade",
  ] {
    expect case.run(Page { heading }).text.contains("{last.spell(heading)}\n")
  }

  // A part of the trip may have a title, so long as its days have their own headings.
  expect case.run(Page { introduction: "# Days 1–3: The approach" }) succeeds
}
