import random
import server/scenarios { CommandResult, write_file }
import ./agency_file
import ./itinerary
import ./main { saved, trekshift, with_example, with_files }
import ./report
import ./samples { agency_text, edited, name_styles }
import ./texts { trip_with }
import ./trip { Flight, Stay }

// Day 4 is Monday 5 January 1970.
fn supplied() -> Agency {
  Agency {
    schedules: [Schedule { route: Name("A to B"), weekdays: [1, 4] }],
    permits: [Permit { name: Name("Park"), first: 10, last: 12, villages: [Name("Namche")] }],
  }
}

fn allowed_dates(day: Day) -> List<Int> {
  var allowed = List<Int>()
  for date in 4..15 {
    if supplied().conflict(day, date) is none { allowed.push(date) }
  }

  allowed
}

fn flying(route: Str, is_fixed: Bool) -> Day {
  Day { flights: [Flight { route: Name(route), ticket: Name(route) }], is_fixed }
}

test "a flight needs one of its weekdays, even if it's fixed" {
  expect allowed_dates(flying("a to b", each(false, true))) == [4, 7, 11, 14]
}

test "only a fixed flight can do without a schedule" {
  expect allowed_dates(flying("B to A", false)) == []
  expect allowed_dates(flying("B to A", true)).size == 11
}

test "a permit is needed on the way in and on the way out, and both its dates count" {
  village = Name("NAMCHE")
  expect allowed_dates(Day { start: village }) == [10, 11, 12]
  expect allowed_dates(Day { night: Stay { village, lodge: village } }) == [10, 11, 12]
  expect allowed_dates(Day { start: Name("Lukla") }).size == 11
}

test "check lists the days that the flights and permits don't allow" with scenarios {
  with_example(() => {
    write_file("agency", edited(edited(agency_text(), "Mon, Tue", "Tue"), "7 Apr", "8 Apr"))
    expect trekshift("check trek.md") == CommandResult {
      exit_code: 1,
      stderr: """
        Day 3 is on Wed 7 Apr 2027, but the Sagarmatha National Park permit runs from Thu 8 Apr 2027 to Fri 16 Apr 2027.
        Day 8 is on Mon 12 Apr 2027, but Lukla to Kathmandu is only flown on Tue, Thu, Sat.

        """,
    }
  })
}

test "check points out a permit's village that may be misspelled" with scenarios {
  with_example(() => {
    write_file("agency", edited(agency_text(), "Tengboche", "Thyangboche"))
    expect trekshift("check trek.md").stdout
      .ends_with("Thyangboche, where this trip spends no night\n")
  })
}

test "a permit holds for a village that's in a list, or has a note" with scenarios {
  villages = each("Namche and Tengboche", "Namche (Khumbu)", "Tengboche, Namche.")
  with_example(() => {
    write_file(
      "agency",
      edited(agency_text(), "16 Apr 2027 for Namche, Tengboche", "11 Apr 2027 for {villages}"),
    )
    expect trekshift("insert trek.md --after 4").stderr
      .starts_with("Day 7 would move to Mon 12 Apr 2027, but the Sagarmatha National Park permit")
  })
}

const two_spellings = """
  ## Day 1 – Mon 5 Apr 2027 – Up
  Start: Lukla
  Overnight: Namche, Hotel Khangri

  ## Day 2 – Tue 6 Apr 2027 – On
  Overnight: Tengboche, Tashi Delek

  ## Day 3 – Wed 7 Apr 2027 – Back
  Overnight: Namche Bazaar, Hotel Khangri

  ## Day 4 – Thu 8 Apr 2027 – Down
  Overnight: Lukla, Paradise Lodge

  ## Nights
  - Namche: 1 night
  - Tengboche: 1 night
  - Namche Bazaar: 1 night
  - Lukla: 1 night

  """

const sagarmatha = "Permit Sagarmatha: 5 Apr 2027 to 8 Apr 2027 for Namche, Tengboche\n"

test "a permit holds under a longer spelling of its village" with scenarios {
  with_files(two_spellings, sagarmatha, () => {
    expect trekshift("insert trek.md --after 3 --count 2") == CommandResult {
      exit_code: 1,
      stderr: """
        An added day would be on Fri 9 Apr 2027, but the Sagarmatha permit runs from Mon 5 Apr 2027 to Thu 8 Apr 2027.
        Nothing was changed.

        """,
    }

    expect saved() == two_spellings
  })
}

test "a permit's village isn't pointed out if the trip has a shorter spelling" with scenarios {
  trek =
    two_spellings.replace(" Bazaar", "").replace("- Namche: 1 night\n", "") + "- Namche: 2 nights\n"
  with_files(trek, edited(sagarmatha, "Namche", "Namche Bazaar"), () => {
    expect trekshift("check trek.md") == CommandResult {
      stdout: "4 days, from Mon 5 Apr 2027 to Thu 8 Apr 2027. Its flights and permits are in order.\n",
    }
  })
}

test "a spare day is used to keep a longer spelling within its permit" with scenarios {
  trek = two_spellings
    .replace("Day 4 – Thu 8", "Day 5 – Fri 9")
    .replace("Bazaar: 1 night", "Bazaar: 2 nights")
    .replace(
      "## Day 5",
      "## Day 4 – Thu 8 Apr 2027 – In hand [spare]\nOvernight: Namche Bazaar, Hotel Khangri\n\n## Day 5",
    )
  with_files(trek, edited(sagarmatha, "8 Apr", "9 Apr"), () => {
    expect trekshift("insert trek.md --after 1").stdout == """
      The trip now has 5 days, from Mon 5 Apr 2027 to Fri 9 Apr 2027. It had 5.

      Added:
        Day 2, Tue 6 Apr 2027, in Namche, as requested

      Taken out:
        Day 4 – Thu 8 Apr 2027 – In hand [spare]
          Overnight: Namche Bazaar, Hotel Khangri

      Moved:
        Days 2–3 to Days 3–4, 1 day later

      Reservations to change:
        Lodge: Tengboche, Tashi Delek
          cancel Tue 6 Apr 2027
          book   Wed 7 Apr 2027
        Lodge: Namche, Hotel Khangri
          book   Tue 6 Apr 2027
        Lodge: Namche Bazaar, Hotel Khangri
          cancel Wed 7 Apr 2027

      """
    expect saved().contains("Namche: 2 nights\n- Tengboche: 1 night\n- Namche Bazaar: 1 night\n")
  })
}

test "a permit isn't needed where only a part of a word or of a name is the same" with scenarios {
  trek = """
    ## Day 1 – Mon 5 Apr 2027 – Up
    Overnight: Thame, Valley View

    ## Day 2 – Tue 6 Apr 2027 – Across
    Overnight: Upper Pisang, Royal Mountain

    ## Day 3 – Wed 7 Apr 2027 – Down
    Overnight: Lower Pisang, Eco Lodge

    ## Day 4 – Thu 8 Apr 2027 – To town
    Overnight: Thamel, Hotel Mandap
    """
  with_files(trek, "Permit Valley: 5 Apr 2027 to 7 Apr 2027 for Thame, Upper Pisang", () => {
    expect trekshift("insert trek.md --after 3").stdout
      .contains("Day 4, Thu 8 Apr 2027, in Lower Pisang, as requested")
  })
}

test "a place in a note on a permit's village doesn't need the permit" with scenarios {
  permit = "Permit Park: 6 Apr 2027 to 7 Apr 2027 for Tengboche (sold in Monjo and Lukla town)"
  with_files(two_spellings, permit, () => {
    expect trekshift("check trek.md") == CommandResult {
      stdout: "4 days, from Mon 5 Apr 2027 to Thu 8 Apr 2027. Its flights and permits are in order.\n",
    }
  })
}

test "a permit covers its village, however each file writes it" {
  styles = name_styles + ["Lo Manthang (Mustang)", "Lo Manthang."]
  for written in styles {
    trip = trip_with("Overnight: {written}\n## Nights\n{written.trim_suffix(".")}: 1 night")
    for village in styles {
      for list in ["{village}", "A and {village}", "A, B, and {village}", "{village}; A & B"] {
        agency = agency_file.read("Permit P: 6 Apr 2027 to 7 Apr 2027 for {list}")
        expect agency.conflict(trip.days[0], trip.first_date) is some(:not_permitted(_))
      }
    }
  }
}

// A name is drawn as a few of these letters, each of which stands for a word.
const name_words: List<(Text, Text)> = [
  ("a", "Thame"),
  ("b", "Thamel"),
  ("c", "Upper"),
  ("d", "नाम्चे"),
]

// Returns the letters, and the name as somebody might write it.
fn draw_name(edit rng: random.Rng) -> (Text, Text) {
  var letters = "", name = ""
  for at in 0..1 + rng.below(3) {
    (letter, word) = name_words[rng.below(name_words.size)]
    if at > 0 {
      name += [" ", "  ", "\u{a0}", "-", " - ", "\u{2010}", "\u{2011}"][rng.below(7)]
    }

    letters += letter
    name += if rng.below(4) == 0 { word.upper_ascii() } else { copy word }
  }

  link = [" ", ", ", " and ", " & ", "; ", " (old), "][rng.below(6)]
  note = "(Thame{link}Upper{link}Thamel side)"
  (letters, [name, "**{name}**", "[{name}](wiki/Upper)", "{name} {note}"][rng.below(4)])
}

test "a permit is needed just where the words of one name are a run of the other's" (seed: u64) {
  var rng = random.new(seed)
  for _ in 0..20 {
    (ours, written) = draw_name(edit rng)
    (theirs, village) = draw_name(edit rng)
    is_needed = ours.contains(theirs) or theirs.contains(ours)
    agency = agency_file.read("Permit P: 6 Apr 2027 to 7 Apr 2027 for {village}")
    for label in ["Start", "Overnight"] {
      trek = itinerary.read("Day 1: 5 Apr 2027\n{label}: {written}\n")
      expect report.conflicts(trek.trip, agency).is_empty() != is_needed
      expect report.doubts(trek, trek.trip, agency).any(line => line.contains("spends no night"))
        != is_needed
    }
  }
}

test "a route's flight days apply, however each file writes it" {
  var routes = name_styles.map(name => "{name} to Jomsom")
  routes += ["Lo Manthang (LO) – Jomsom (JMO)", "Lo Manthang to Jomsom (Tara Air)"]
  for written in routes {
    trip = trip_with("Flight: {written}")
    for route in routes {
      agency = agency_file.read("Flight {route}: Tue")
      expect agency.conflict(trip.days[0], trip.first_date) is some(:not_flown(_))
    }
  }
}
