import server/scenarios { write_file }
import ./itinerary
import ./main { saved, trekshift, with_example }
import ./samples { agency_text, edited, everest }
import ./sketches { Page, draw }

fn example() -> Trip { itinerary.read(samples.everest()).trip }

// A row, rewritten for the example, which has three nights in Namche and one in Lukla.
fn corrected(line: Str) -> Text? { (read_row(line) else panic("not a row")).write(example()) }

test "only the number and its noun change" {
  expect corrected("- Namche: 1 night") == "- Namche: 3 nights"
  expect corrected("* **LUKLA** – 2 NIGHTS (twin room)\r") == "* **LUKLA** – 1 NIGHT (twin room)\r"
  expect corrected("Namche (3,440 m) - 2") == "Namche (3,440 m) - 3"
  expect corrected("| Namche | 3,440 m | **2** | hot showers |")
    == "| Namche | 3,440 m | **3** | hot showers |"
  expect corrected("- 2 nights in Lukla, by the airstrip") == "- 1 night in Lukla, by the airstrip"
  expect corrected("| **Total** | 9 |") == "| **Total** | 10 |"
}

test "a village that's no longer visited loses its row" {
  expect corrected("Thame: 1 night") is none
}

test "other lines aren't rows" {
  expect read_row(
    each("| Village | Nights |", "|---|---|", "3", "Bring 2 bags", "Total: [10 nights]")
  ) is none
}

test "a summary that disagrees with the days is a mistake" {
  (phrase, replacement, expected) = each(
    ("Namche: 3", "Namche: 2", "trek:71: the days have 3 nights in Namche"),
    ("Total: 10", "Total: 11", "trek:74: the days have 10 nights in all"),
    ("- Lukla: 1 night\n", "", "trek:67: the summary has no line for Lukla"),
    ("- Total", "- Monjo: 1 night\n- Total", "trek:74: the days have 0 nights in Monjo"),
  )
  _ = itinerary.read(samples.edited(samples.everest(), phrase, replacement)) catch found {
    expect found.describe("trek") == expected
    return
  }

  expect false
}

test "a number below the summary isn't taken for a row" {
  text =
    samples.edited(samples.everest(), "10 nights\n", "10 nights\nCall us: 4410151\nLukla: 550022\n")
  expect itinerary.read(text).summary.size == 6
}

test "the total may come after a note" {
  text =
    samples.edited(samples.everest(), "- Total: 10 nights", "\nAll are twin rooms.\n\nTotal: 10")
  expect itinerary.read(text).summary.size == 6
}

test "the summary counts the nights again" with scenarios {
  with_example(() => {
    expect trekshift("insert trek.md --after 5").exit_code == 0
    expect saved().contains(
      "Kathmandu: 3 nights\n- Phakding: 1 night\n- Namche: 3 nights\n- Tengboche: 2 nights\n"
    )

    expect trekshift("remove trek.md --day 5 --count 3").stderr
      .starts_with("Line 4 refers to Day 7")
    write_file("trek.md", edited(saved(), ", on [Day 7]", ""))
    expect trekshift("remove trek.md --day 5 --count 3").exit_code == 0
    expect saved()
      .contains("Kathmandu: 6 nights\n- Phakding: 1 night\n- Namche: 2 nights\n- Lukla: 1 night\n")
  })
}

test "the summary's total may be a reference" with scenarios {
  with_example(() => {
    text = edited(everest(), "Total: 10 nights", "Total: [11 days / 10 nights]")
    write_file("trek.md", edited(text, " [fixed]", ""))
    write_file("agency", agency_text() + "Flight Kathmandu to Doha: daily")
    expect trekshift("insert trek.md --after 4").exit_code == 0
    expect saved().contains("- Total: [12 days / 11 nights]\n")
  })
}

test "a summary's total is corrected wherever it is, and other numbers aren't" (seed: u64) {
  case = draw(seed)
  for note in ["", "\n", "---\n", "All are twin rooms.\n", "Deposit: 550\nTotal: 2750\n"] {
    for total in ["Total: <nights>", "| **Total** | <nights> |", "In all: <nights> nights"] {
      for rows in ["Jiri: <nights>\n{note}{total}\n", "{total}\nJiri: <nights>\n{note}"] {
        saved = case.run(Page { ending: "## Nights\n{rows}" }).text
        expect saved.contains(case.after.spell(rows))
      }
    }
  }
}
