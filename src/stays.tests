import server/scenarios { CommandResult, run_command, write_file }
import ./itinerary
import ./main { saved, trekshift, with_files }
import ./samples { agency_text, daily_flights, edited, everest, two_lodges, two_pisangs }

// A trip with these Overnight lines, which starts in Kathmandu and has a last day with no night.
fn trip_with(nights: [Str]) -> Trip {
  var text = "Day 1: 1 Apr 2027\nStart: Kathmandu\n"
  for at, night in nights { text += "Overnight: {night}\nDay {at + 2}: {at + 2} Apr\n" }
  itinerary.read(text).trip
}

fn last_day(name: Str, nights: [Str]) -> Int { find(trip_with(nights), read_name(name)).last_day }

// The villages that a name leaves to choose from, or none if it finds a stay.
fn choices(name: Str, nights: [Str]) -> List<Text>? {
  _ = find(trip_with(nights), read_name(name)) catch Unclear(unclear) {
    return unclear.villages.map(village => copy village.text)
  }

  none
}

test "the first stay runs on through other lodges, and ends at another village" {
  expect last_day("Namche", ["Monjo", "Namche, Inn", "NAMCHE (3,440 m), Camp", "Thame", "Namche"])
    == 3
  expect last_day("Namche", ["Namche", "Namche Bazaar", "Namche"]) == 1
}

test "a stay may end with the trip" {
  trip = itinerary.read("Day 1: 1 Apr 2027\nOvernight: Jiri\nDay 2: 2 Apr\nOvernight: Jiri").trip
  expect find(trip, read_name("Jiri")).last_day == 2
}

test "case, spacing, bold, a link, a height and a lodge don't matter" {
  name =
    each(" upper  PISANG ", "**Upper Pisang**", "[Upper Pisang](a)", "Upper Pisang (3,300 m), Inn")
  expect last_day(name, ["Pisang", "Upper Pisang (3,310 m)", "Upper Pisang Camp"]) == 2
}

test "a village with the same name comes before one that has its words" {
  expect last_day("Pisang", ["Upper Pisang", "Pisang", "Lower Pisang"]) == 2
}

test "whole words find a longer or a shorter name" {
  name = each("Namche", "bazaar", "Namche-Bazaar", "Old Namche Bazaar")
  expect last_day(name, ["Monjo", "Namche Bazaar", "Thame", "namche bazaar"]) == 2
}

test "several villages are each named once, as they're first spelled" {
  expect choices("Pisang", ["Upper Pisang", "Chame", "Lower Pisang", "UPPER PISANG", "Pisang Camp"])
    == ["Upper Pisang", "Lower Pisang", "Pisang Camp"]
}

test "a part of a word, a lodge, a starting place or a name with no words finds nothing" {
  name = each("Thame", "Moonlight", "Kathmandu", "(1,400 m)", "**", "\u{2010}")
  expect choices(name, ["Thamel, Moonlight"]) is some([])
  expect choices("Thame", ["\u{2010}"]) is some([])
  expect choices("Kathmandu", []) is some([])
}

const namche_twice = """
  # Namche and Tengboche

  ## Day 1 – Mon 5 Apr 2027 – Fly to Lukla, and walk to Phakding
  Start: Kathmandu
  Flight: Kathmandu to Lukla
  Overnight: Phakding, Sherpa Guide Lodge

  ## Day 2 – Tue 6 Apr 2027 – Walk to Namche
  Overnight: Namche (3,440 m), Hotel Khangri

  ## Day 3 – Wed 7 Apr 2027 – Around Namche [acclimatisation]
  Overnight: Namche (3,440 m), Hotel Khangri

  ## Day 4 – Thu 8 Apr 2027 – Walk to Tengboche
  Overnight: Tengboche, Tashi Delek

  ## Day 5 – Fri 9 Apr 2027 – Back to Namche
  Overnight: Namche (3,440 m), Hotel Khangri

  ## Day 6 – Sat 10 Apr 2027 – Down to Lukla
  Overnight: Lukla, Paradise Lodge

  ## Day 7 – Sun 11 Apr 2027 – In hand [spare]
  Overnight: Lukla, Paradise Lodge

  ## Day 8 – Mon 12 Apr 2027 – Fly out [fixed]
  Flight: Lukla to Kathmandu

  ## Nights

  - Phakding: 1 night
  - Namche: 3 nights
  - Tengboche: 1 night
  - Lukla: 2 nights

  """

test "a day that's asked for in a village follows the first stay there" with scenarios {
  with_files(namche_twice, daily_flights, () => {
    expect trekshift("insert trek.md --in Namche") == CommandResult {
      stdout: """
        The trip now has 8 days, from Mon 5 Apr 2027 to Mon 12 Apr 2027. It had 8.

        Added:
          Day 4, Thu 8 Apr 2027, in Namche, as requested

        Taken out:
          Day 7 – Sun 11 Apr 2027 – In hand [spare]
            Overnight: Lukla, Paradise Lodge

        Moved:
          Days 4–6 to Days 5–7, 1 day later

        Reservations to change:
          Lodge: Tengboche, Tashi Delek
            cancel Thu 8 Apr 2027
            book   Fri 9 Apr 2027
          Lodge: Namche, Hotel Khangri
            book   Thu 8 Apr 2027
            cancel Fri 9 Apr 2027
            book   Sat 10 Apr 2027
          Lodge: Lukla, Paradise Lodge
            cancel Sat 10 Apr 2027

        """,
    }

    expect run_command("overview trek.md") == CommandResult {
      stdout: """
        ## At a glance

        | Day | Date | Programme | Night |
        |-|-|-|-|
        | 1 | Mon 5 Apr 2027 | Fly to Lukla, and walk to Phakding | Phakding |
        | 2 | Tue 6 Apr 2027 | Walk to Namche | Namche |
        | 3 | Wed 7 Apr 2027 | Around Namche | Namche |
        | 4 | Thu 8 Apr 2027 | Rest day in Namche | Namche |
        | 5 | Fri 9 Apr 2027 | Walk to Tengboche | Tengboche |
        | 6 | Sat 10 Apr 2027 | Back to Namche | Namche |
        | 7 | Sun 11 Apr 2027 | Down to Lukla | Lukla |
        | 8 | Mon 12 Apr 2027 | Fly out | – |

        """,
    }
  })
}

test "a shorter name finds a stay, and the days are added at its last lodge" with scenarios {
  with_files(two_lodges, daily_flights, () => {
    expect trekshift("insert trek.md --in namche --count 2 --as acclimatisation") == CommandResult {
      stdout: """
        The trip now has 6 days, from Mon 5 Apr 2027 to Sat 10 Apr 2027. It had 4.

        Added:
          Day 3, Wed 7 Apr 2027, in Namche Bazaar, as requested
          Day 4, Thu 8 Apr 2027, in Namche Bazaar, as requested

        Moved:
          Days 3–4 to Days 5–6, 2 days later

        Reservations to change:
          Lodge: Thame, Valley View
            cancel Wed 7 Apr 2027
            book   Fri 9 Apr 2027
          Lodge: Namche Bazaar, Panorama Lodge
            book   Wed 7 Apr 2027
            book   Thu 8 Apr 2027

        """,
    }
  })
}

test "a village with just that name comes before a longer one" with scenarios {
  with_files(two_pisangs, daily_flights, () => {
    expect trekshift("insert trek.md --in Pisang") == CommandResult {
      stdout: """
        The trip now has 4 days, from Mon 4 Oct 2027 to Thu 7 Oct 2027. It had 3.

        Added:
          Day 3, Wed 6 Oct 2027, in Pisang, as requested

        Moved:
          Day 3 to Day 4, 1 day later

        Reservations to change:
          Lodge: Pisang, Eco Cottage
            book   Wed 6 Oct 2027

        """,
    }
  })
}

const thamel = """
  ## Day 1 – Mon 4 Oct 2027 – Arrive
  Overnight: Thamel, Hotel Moonlight

  ## Day 2 – Tue 5 Oct 2027 – Leave

  """

test "a name that fits several villages, or none, is refused" with scenarios {
  upper_and_lower =
    edited(edited(two_pisangs, ": Pisang", ": Lower Pisang"), "- Pisang", "- Lower Pisang")
  (trek, name, reason) = each(
    (
      upper_and_lower,
      "Pisang",
      "\"Pisang\" fits several villages: Upper Pisang, Lower Pisang. Give the whole name of one.",
    ),
    (copy thamel, "Thame", "This trip spends no night in \"Thame\"."),
    (copy thamel, "**THAME** (3,820 m)", "This trip spends no night in \"**THAME** (3,820 m)\"."),
  )
  with_files(trek, daily_flights, () => {
    expect trekshift("insert trek.md --in '{name}'")
      == CommandResult { exit_code: 1, stderr: "{reason}\nNothing was changed.\n" }
    expect saved() == trek
  })
}

test "every other option works with a village, as it does with a day's number" with scenarios {
  option = each(
    "--dry-run",
    "--count 2",
    "--count 2 --wait-for-flights",
    "--as spare --title Tea --label b",
  )
  trek = edited(everest(), " [fixed]", "")
  with_files(trek, agency_text() + "Flight Kathmandu to Doha: daily", () => {
    by_number = trekshift("insert trek.md --after 4 {option}")
    expected = saved().replace("after day 4", "in [namche]")
    write_file("trek.md", trek)
    expect trekshift("insert trek.md --in Namche {option}") == CommandResult {
      ..by_number,
      stdout: by_number.stdout.replace("after day 4", "in [namche]"),
    }

    expect saved() == expected
  })
}
