import ./samples { everest }

test "the programme is the heading's title, wherever it stands, and without its marks" {
  (heading, programme) = each(
    ("Day 1: 5 Apr 2027", ""),
    ("**Day 1, 2027-04-05: Arrive** [fixed: paid]\r", "Arrive"),
    ("Day 1 (arrive): mon 5 Apr 2027", "arrive"),
    ("Day 1: To Jiri (1,905 m) (April 5th, 2027)", "To Jiri (1,905 m)"),
    ("Day 1 – Arrive [spare] early – 5 Apr 2027 – 6 hours", "Arrive early – 6 hours"),
    ("Day 1. 5 Apr 2027. Jiri by 6 a.m.", "Jiri by 6 a.m."),
    ("## Day 1 – 5 Apr 2027 – **Jiri** or **Bhandar** ##", "**Jiri** or **Bhandar**"),
    ("**Day 1 – 5 Apr 2027 – Jiri** (1,905 m)", "**Jiri** (1,905 m)"),
    ("Day 1 – 5 Apr 2027 – (Optional) a 5* hotel", "(Optional) a 5* hotel"),
    ("Day 1 | 5 Apr 2027 | Bus | [Jiri](map.html)", "Bus \\| [Jiri](map.html)"),
    ("## Day 1 / 5 Apr 2027 • Jiri/Those **[spare]**", "Jiri/Those"),
    ("Day 1: 5 Apr 2027: All of [Day 1]", "All of [Day 1]"),
  )
  cell = if programme.is_empty() { " " } else { " {programme} " }
  expect write(itinerary.read(heading)).ends_with("|\n| 1 | Mon 5 Apr 2027 |{cell}| – |\n")
}

test "the table can be pasted in, whatever a village is called" {
  village =
    each("Lukla", "**Lukla** (2,860 m)", "Lukla – Chaurikharka", "A|B", "Camp: 2", "Bzr.", "–")
  trek = everest().cut_text("## Nights").0.replace("Overnight: Lukla", "Overnight: {village}")
  pasted = write(itinerary.read(trek))
  expect itinerary.read(pasted + trek + pasted).outline.sections
      .count(part => part.overview is not none)
    == 2
}
