import server/scenarios { CommandResult, run_command }
import ./main { saved, trekshift, with_files }
import ./overview { stale_overview }
import ./samples { edited, everest }

test "the programme is the heading's title, wherever it stands, and without its marks" {
  (heading, programme) = each(
    ("Day 1: 5 Apr 2027", ""),
    ("**Day 1, 2027-04-05: Arrive** [fixed: paid]\r", "Arrive"),
    ("Day 1 (arrive): mon 5 Apr 2027", "arrive"),
    ("Day 1: To Jiri (1,905 m) (April 5th, 2027)", "To Jiri (1,905 m)"),
    ("Day 1 – Arrive [spare] early – 5 Apr 2027 – 6 hours", "Arrive early – 6 hours"),
    ("Day 1. 5 Apr 2027. Jiri by 6 a.m.", "Jiri by 6 a.m."),
    ("## Day 1 – 5 Apr 2027 – **Jiri** or **Bhandar** ##", "**Jiri** or **Bhandar**"),
    ("**Day 1 – 5 Apr 2027 – Jiri** (1,905 m)", "**Jiri** (1,905 m)"),
    ("Day 1 – 5 Apr 2027 – (Optional) a 5* hotel", "(Optional) a 5* hotel"),
    ("Day 1 | 5 Apr 2027 | Bus | [Jiri](map.html)", "Bus \\| [Jiri](map.html)"),
    ("## Day 1 / 5 Apr 2027 • Jiri/Those **[spare]**", "Jiri/Those"),
    ("Day 1: 5 Apr 2027: All of [Day 1]", "All of [Day 1]"),
  )
  cell = if programme.is_empty() { " " } else { " {programme} " }
  expect write(itinerary.read(heading)).ends_with("|\n| 1 | Mon 5 Apr 2027 |{cell}| – |\n")
}

test "the table can be pasted in, whatever a village is called" {
  village =
    each("Lukla", "**Lukla** (2,860 m)", "Lukla – Chaurikharka", "A|B", "Camp: 2", "Bzr.", "–")
  trek = everest().cut_text("## Nights").0.replace("Overnight: Lukla", "Overnight: {village}")
  pasted = write(itinerary.read(trek))
  expect itinerary.read(pasted + trek + pasted).outline.sections
      .count(part => part.overview is not none)
    == 2
}

test "overview prints a table, whatever is wrong with the old one, and saves nothing"
    with scenarios {
  trek = edited(stale_overview, "Walk on", each("Walk on", "[fixed]", "[Day 9]", "|\n| 4–5 |"))
  with_files(trek, "", () => {
    expect run_command(each("overview trek.md", "overview trek.md --agency missing"))
      == CommandResult {
        stdout: """
          ## At a glance

          | Day | Date | Programme | Night |
          |-|-|-|-|
          | 1 | Mon 5 Apr 2027 | Up to Namche | Namche |
          | 2 | Tue 6 Apr 2027 | Around Namche | Namche |
          | 3 | Wed 7 Apr 2027 | Home | – |

          """,
      }

    expect saved() == trek
  })
}

test "overview fails as check does if there's a mistake anywhere else" with scenarios {
  (phrase, replacement) =
    each(("2 nights", "3 nights"), ("Wed 7", "Tue 7"), ("– |", "– |\n[Day 9]"))
  with_files(edited(stale_overview, phrase, replacement), "", () => {
    result = run_command("overview trek.md")
    expect result.exit_code == 1 and result == trekshift("check trek.md")
  })
}
