import ./agency { Agency }
import ./draft { Change, Task }

fn rewritten(text: Str, change: Change, title: Str? = none) -> Text {
  before = itinerary.read(text)
  apply(before, plan.make(Task { trip: before.trip, agency: Agency {}, change }), title)
}

test "an added day's heading is in the style of the one before it" {
  (heading, expected) = each(
    ("## Day 1 – Mon 5 Apr 2027 – Arrive [fixed]", "## Day 2 – Tue 6 Apr 2027 – Rest day in Jiri"),
    ("**DAY 01: 05 April 2027 | Jiri (1,905 m)**", "**DAY 02: 06 April 2027 | Rest day in Jiri**"),
    ("**Day 1, 2027-04-05:** Arrive", "**Day 2, 2027-04-06:** Rest day in Jiri"),
    ("Day 1: To Jiri (1,905 m) (April 5th, 2027)", "Day 2: Rest day in Jiri (April 6th, 2027)"),
    ("Day 1 (arrive): 5 Apr 2027, 6 hours", "Day 2 (Rest day in Jiri): 6 Apr 2027"),
    ("Day 1 (5 Apr 2027): Arrive", "Day 2 (6 Apr 2027): Rest day in Jiri"),
    ("*Day 1 (5 Apr 2027)* [fixed]", "*Day 2 (6 Apr 2027) – Rest day in Jiri*"),
    ("Day 1 5 Apr 2027 (arrival)", "Day 2 6 Apr 2027 – Rest day in Jiri"),
  )
  expect rewritten("{heading}\nOvernight: Jiri\n", Change { at: 1, added: 1 })
    == "{heading}\nOvernight: Jiri\n{expected}\nOvernight: Jiri\n"
}

const with_rules = """
  Day 1: 30 May 2027: Arrive

  Welcome.
  **Overnight:** Jiri, Hotel Gaurishankar [fixed]

  ---
  Day 2: 31 May: In hand [spare]
  Overnight: Jiri
  # The end
  Day 3: 01 Jun: Leave [fixed]

  """

test "an added day copies the spacing and the lodge, but not the marks" {
  change = Change { at: 1, added: 1, kind: :acclimatisation }
  expect rewritten(with_rules, change, "Hill walk") == """
    Day 1: 30 May 2027: Arrive

    Welcome.
    **Overnight:** Jiri, Hotel Gaurishankar [fixed]

    ---
    Day 2: 31 May 2027: Hill walk [acclimatisation]

    **Overnight:** Jiri, Hotel Gaurishankar

    ---
    # The end
    Day 3: 01 Jun: Leave [fixed]

    """
}

test "dates follow the itinerary's habits into the next month" {
  text = rewritten(with_rules.replace("Leave [fixed]", "Leave"), Change { at: 1, added: 1 })
  expect text.contains("Day 3: 01 Jun: In hand") and text.contains("Day 4: 02 Jun: Leave")
}

test "a file from Windows keeps its line endings and its byte-order mark" {
  change = Change { at: 1, added: 2 }
  text = with_rules.replace("Leave [fixed]", "Leave")
  expect rewritten("\u{feff}" + text.replace("\n", "\r\n"), change)
    == "\u{feff}" + rewritten(text, change).replace("\n", "\r\n")
}
