import ./itinerary
import ./sketches { Page, Sketch, draw }
import ./texts { changed, mistakes_in }

test "a heading is found in Markdown and in plain text, wherever its date is" {
  line = each(
    "## Day 4 – Thu 8 Apr – Rest",
    "**DAY 4: Thursday, 8 April 2027**",
    "Day 4 (8 Apr) Rest",
    "Day 4 8 Apr",
    "Day 4: Rest until [9 Apr] (8 Apr)",
  )
  heading = try read_heading(line)
  expect heading.number == "4"
  expect (try heading.date).in_year(2027) == (try dates.parse("2027-04-08")).date()
}

test "a sentence or a reference isn't a heading" {
  expect read_heading(each("Day 5 is hard, on 9 Apr", "[Day 5]: hard", "Daylight", "Day one"))
    is none
}

test "a weekday beside a heading's date follows it, whatever stands between them" (seed: u64) {
  case = draw(seed)

  // "May" doesn't show whether months are shortened, so here they are just if the weekday is.
  date = "<d> <Mon> <y>"
  var styles =
    ["<Wd> ({date})", "({date}) (<Wd>)", "{date} (<Wd>.)", "**<Wd>** {date}"].map(s => copy s)
  for gap in [" ", ", ", " – ", " | ", "/", " / ", "\u{a0}", ": "] {
    styles += ["<Weekday>{gap}<d> <Month> <y>", "{date}{gap}<Wd>"]
  }

  styles += styles.map(style => style.replace("<W", "<w"))
  for gap in [". ", "; ", " • ", " ~ "] { styles += ["<wd>{gap}{date}", "{date}{gap}<wd>"] }
  styles.push("<weekday> the <dth> of <Month> <y>")

  for style in styles {
    headings = case.run(Page { heading: "## Day <n> – {style} – Walk" }).text
      .lines()
      .filter(line => line.starts_with("## Day"))
      .map(line => "{line.replace("Rest day in Jiri", "Walk")}")
    expect headings == List.filled_by(
      case.after.size,
      at => Sketch { ..case.after, at }.spell("## Day <n> – {style} – Walk"),
    )
  }
}

test "a weekday in a heading's title is never edited, and is pointed out" (seed: u64) {
  case = draw(seed)
  (was, now) = (
    Sketch { ..case.before, at: case.before.size - 1 },
    Sketch { ..case.after, at: case.after.size - 1 },
  )
  for style in [
    "Good <Weekday> – DATE",
    "Market on <Weekday> (DATE)",
    "DATE, <Weekday>'s market",
    "DATE – <Weekday>’s market",
    "DATE – <Weekday> market",
  ] {
    shifted = case.run(Page { heading: "## Day <n> – {style.replace("DATE", "<d> <Month> <y>")}" })
    title = was.spell(style).replace("DATE", now.spell("<d> <Month> <y>"))
    expect shifted.text.contains("## Day {now.size} – {title}\n")
    expect shifted.report.contains(was.spell("still says \"<Weekday>\""))
  }
}

test "a last day whose heading can't be read isn't taken for part of the day before" {
  expect mistakes_in("Day 1: 5 Apr 2027\nOvernight: Jiri\nDay 2 Departure, 6 Apr\nBooking: Taxi")
    == "trek:3: this isn't read as a heading. Begin it with \"Day 2:\""
}

test "a last day is counted or is a mistake, however its heading is set" (seed: u64) {
  sketch = draw(seed).before
  last = Sketch { ..sketch, at: sketch.size }
  for lead in ["", "## ", "- ", "> ", "12. ", "\u{a0}", "✈ ", "| ", "---\n• "] {
    for rest in [
      ": <d> <Month>",
      " Departure, <Wd> <d> <Mon>",
      " | Home | <d> <Month> <y> |",
      " Departure: sun, <d> <Mon>",
    ] {
      text =
        sketch.text(Page { ending: "Overnight: Jiri\n\n" }) + last.spell("{lead}Day <n>{rest}\n")
      expect (itinerary.read(text) catch _ { continue }).trip.days.size == sketch.size + 1
    }
  }

  // Without its date, it may be about the client's own plans.
  expect itinerary.read(sketch.text(Page {}) + last.spell("Day <n> onwards is yours.")) succeeds
}

test "a heading's own weekday is corrected, and one in its title isn't" {
  (heading, expected) = each(
    ("Day 2 – Tue (6 Apr) – Walk", "Day 3 – Wed (7 Apr) – Walk"),
    ("Day 2: **Tue** 6 Apr", "Day 3: **Wed** 7 Apr"),
    ("Day 2: 6 Apr / Tue", "Day 3: 7 Apr / Wed"),
    ("Day 2: Shrove Tuesday – 6 Apr", "Day 3: Shrove Tuesday – 7 Apr"),
    ("Day 2: 6 Apr, Tuesday's market", "Day 3: 7 Apr, Tuesday's market"),
  )
  expect changed("Day 1: 5 Apr 2027\nOvernight: Jiri\n{heading}\n").text.contains("\n{expected}\n")
}
