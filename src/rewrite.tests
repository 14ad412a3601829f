import random
import ./agency { Agency }
import ./draft { DayKind, Task }
import ./sketches { Sketch, draw, usual_heading }
import ./texts { changed }

// The text after an insertion that follows the first day, up to the record of the request.
fn rewritten(text: Str, count: Int = 1, kind: DayKind = :rest, title: Text? = none) -> Text {
  before = itinerary.read(text)
  request = Request { action: :insert(:after(1), count, kind, title) }
  chosen =
    plan.make(Task { trip: before.trip, agency: Agency {}, change: request.change(before.trip) })
  apply(before, chosen, request).text.cut_text("<!--").0
}

const with_rules = """
  Day 1: 30 May 2027: Arrive

  Welcome.
  **Overnight:** Jiri, Hotel Gaurishankar [fixed]

  ---
  Day 2: 31 May: In hand [spare]
  Overnight: Jiri
  # The end
  Day 3: 01 Jun: Leave [fixed]

  """

test "an added day copies the spacing and the lodge, but not the marks" {
  expect rewritten(with_rules, 1, :acclimatisation, "Hill walk") == """
    Day 1: 30 May 2027: Arrive

    Welcome.
    **Overnight:** Jiri, Hotel Gaurishankar [fixed]

    ---
    Day 2: 31 May 2027: Hill walk [acclimatisation]

    **Overnight:** Jiri, Hotel Gaurishankar

    ---
    # The end
    Day 3: 01 Jun: Leave [fixed]


    """
}

test "dates follow the itinerary's habits into the next month" {
  text = rewritten(with_rules.replace("Leave [fixed]", "Leave"))
  expect text.contains("Day 3: 01 Jun: In hand") and text.contains("Day 4: 02 Jun: Leave")
}

test "a file from Windows keeps its line endings and its byte-order mark" {
  text = with_rules.replace("Leave [fixed]", "Leave")
  expect rewritten("\u{feff}" + text.replace("\n", "\r\n"), 2)
    == "\u{feff}" + rewritten(text, 2).replace("\n", "\r\n")
}

test "a heading keeps its own way of writing its number" {
  text = rewritten("Day 1: 5 Apr 2027\nOvernight: Jiri\nDay 02: 6 Apr\n")
  expect text.starts_with("Day 1: ") and text.contains("Day 03: 7 Apr")
}

test "an added night has no bold or italics that were on a mark, and keeps any other" (seed: u64) {
  sketch = draw(seed).before
  for line in [
    "Overnight: Jiri, InnMARK",
    "**Overnight:** JiriMARK, *Inn*",
    "- _Overnight: JiriMARK_",
  ] {
    for mark in [
      " *[fixed]*",
      " *[fixed] [spare]*",
      " *[spare]* *[Day 1]*",
      " *(fixed)* [fixed]",
      " *([Day 1])*",
    ] {
      for emphasis in ["", "*", "**", "***", "__"] {
        overnight = line.replace("MARK", mark.replace("*", emphasis))
        expect sketch.added_after(usual_heading, overnight).1 == line.replace("MARK", "")
      }
    }
  }
}

test "all that's above a change stays as it was, however its headings are mixed" (seed: u64) {
  case = draw(seed)
  var rng = random.new(seed), text = "", above = ""
  for at in 0..case.before.size {
    if case.action is :insert(:after(day), _, _, _) and at == day { above = text }
    number = (at + 1).zero_pad(1 + rng.below(3))
    date =
      ["<d> <Mon> <y>", "<Weekday>, <Month> <dth>, <y>", "<d> <Month> <y> (<Wd>)"][rng.below(3)]
    text += Sketch { ..case.before, at }.spell("Day {number}: {date}\nOvernight: Jiri\n")
  }

  expect changed(text, case.action).text.starts_with(above)
}
