import ./agency { Agency }
import ./draft { DayKind, Task }

// The text after an insertion that follows the first day, up to the record of the request.
fn rewritten(text: Str, count: Int = 1, kind: DayKind = :rest, title: Text? = none) -> Text {
  before = itinerary.read(text)
  request = Request { action: :insert(:after(1), count, kind, title) }
  chosen =
    plan.make(Task { trip: before.trip, agency: Agency {}, change: request.change(before.trip) })
  apply(before, chosen, request).text.cut_text("<!--").0
}

test "an added day's heading is in the style of the one before it" {
  (heading, expected) = each(
    ("## Day 1 – Mon 5 Apr 2027 – Arrive [fixed]", "## Day 2 – Tue 6 Apr 2027 – Rest day in Jiri"),
    ("**DAY 01: 05 April 2027 | Jiri (1,905 m)**", "**DAY 02: 06 April 2027 | Rest day in Jiri**"),
    ("**Day 1, 2027-04-05:** Arrive", "**Day 2, 2027-04-06:** Rest day in Jiri"),
    ("Day 1: To Jiri (1,905 m) (April 5th, 2027)", "Day 2: Rest day in Jiri (April 6th, 2027)"),
    ("Day 1 (arrive): 5 Apr 2027, 6 hours", "Day 2 (Rest day in Jiri): 6 Apr 2027"),
    ("Day 1 (Mon) 5 Apr 2027: Arrive", "Day 2 (Tue) 6 Apr 2027: Rest day in Jiri"),
    ("Day 1 – Mon – 5 Apr 2027", "Day 2 – Tue – 6 Apr 2027 – Rest day in Jiri"),
    ("Day 1 (5 Apr 2027, 6 hours)", "Day 2 (6 Apr 2027) – Rest day in Jiri"),
    ("Day 1 (5 Apr 2027): Arrive", "Day 2 (6 Apr 2027): Rest day in Jiri"),
    ("*Day 1 (5 Apr 2027)* [fixed]", "*Day 2 (6 Apr 2027) – Rest day in Jiri*"),
    ("## Day 1 ✈ Fly: 5 Apr 2027", "## Day 2 Rest day in Jiri: 6 Apr 2027"),
    ("Day 1: Arrive ****: 5 Apr 2027", "Day 2: Rest day in Jiri: 6 Apr 2027"),
    ("Day 1 | 5 Apr 2027 | [fixed] | Arrive**", "Day 2 | 6 Apr 2027 | Rest day in Jiri"),
    ("Day 1 5 Apr 2027 (arrival)", "Day 2 6 Apr 2027 – Rest day in Jiri"),
  )
  expect rewritten("{heading}\nOvernight: Jiri\n")
    == "{heading}\nOvernight: Jiri\n{expected}\nOvernight: Jiri\n\n"
}

const with_rules = """
  Day 1: 30 May 2027: Arrive

  Welcome.
  **Overnight:** Jiri, Hotel Gaurishankar [fixed]

  ---
  Day 2: 31 May: In hand [spare]
  Overnight: Jiri
  # The end
  Day 3: 01 Jun: Leave [fixed]

  """

test "an added day copies the spacing and the lodge, but not the marks" {
  expect rewritten(with_rules, 1, :acclimatisation, "Hill walk") == """
    Day 1: 30 May 2027: Arrive

    Welcome.
    **Overnight:** Jiri, Hotel Gaurishankar [fixed]

    ---
    Day 2: 31 May 2027: Hill walk [acclimatisation]

    **Overnight:** Jiri, Hotel Gaurishankar

    ---
    # The end
    Day 3: 01 Jun: Leave [fixed]


    """
}

test "dates follow the itinerary's habits into the next month" {
  text = rewritten(with_rules.replace("Leave [fixed]", "Leave"))
  expect text.contains("Day 3: 01 Jun: In hand") and text.contains("Day 4: 02 Jun: Leave")
}

test "a file from Windows keeps its line endings and its byte-order mark" {
  text = with_rules.replace("Leave [fixed]", "Leave")
  expect rewritten("\u{feff}" + text.replace("\n", "\r\n"), 2)
    == "\u{feff}" + rewritten(text, 2).replace("\n", "\r\n")
}

test "a heading's own weekday is corrected, and one in its title isn't" {
  (heading, expected) = each(
    ("Day 2 – Tue (6 Apr) – Walk", "Day 3 – Wed (7 Apr) – Walk"),
    ("Day 2: **Tue** 6 Apr", "Day 3: **Wed** 7 Apr"),
    ("Day 2: 6 Apr / Tue", "Day 3: 7 Apr / Wed"),
    ("Day 2: Shrove Tuesday – 6 Apr", "Day 3: Shrove Tuesday – 7 Apr"),
    ("Day 2: 6 Apr, Tuesday's market", "Day 3: 7 Apr, Tuesday's market"),
  )
  expect rewritten("Day 1: 5 Apr 2027\nOvernight: Jiri\n{heading}\n").contains("\n{expected}\n")
}

test "a heading keeps its own way of writing its number" {
  text = rewritten("Day 1: 5 Apr 2027\nOvernight: Jiri\nDay 02: 6 Apr\n")
  expect text.starts_with("Day 1: ") and text.contains("Day 03: 7 Apr")
}
