// The command line, and saving. These tests run the real main on a simulated machine, and other
// modules' tests do so through the helpers here.
import server/scenarios {
  CommandResult, check_all_or_nothing, check_concurrent, read_file, run_command, start_command,
  write_file,
}
import ./samples { agency_text, daily_flights, edited, everest, two_lodges }

// Runs a test's commands on a machine that has this itinerary and this agency's file.
pub fn with_files(trek: Str, supplied: Str, scene: fn()) {
  scenarios.run(main, autostart: false, files: [("trek.md", trek), ("agency", supplied)], scene)
}

pub fn with_example(scene: fn()) { with_files(everest(), agency_text(), scene) }

pub fn trekshift(arguments: Str) -> CommandResult { run_command("{arguments} --agency agency") }

pub fn saved() -> Text { read_file("trek.md") else panic("the itinerary has gone") }

test "check describes a sound itinerary" with scenarios {
  with_example(() => {
    expect trekshift("check trek.md") == CommandResult {
      stdout: "11 days, from Mon 5 Apr 2027 to Thu 15 Apr 2027. Its flights and permits are in order.\n",
    }
  })
}

test "check lists every mistake" with scenarios {
  with_example(() => {
    write_file("trek.md", edited(edited(everest(), "Wed 7", "Tue 7"), "Start: Kathmandu", "Start:"))
    expect trekshift("check trek.md") == CommandResult {
      exit_code: 1,
      stderr: """
        trek.md:12: Day 2 should start in Kathmandu, where the night was spent
        trek.md:14: a name is missing after the colon
        trek.md:18: Day 3 should be dated Wed 7 Apr 2027

        """,
    }
  })
}

test "a missing file is reported" with scenarios {
  with_example(() => {
    expect trekshift("check x")
      == CommandResult { exit_code: 2, stderr: "trekshift: \"x\": no such file or folder\n" }
  })
}

test "a rest day is added, and the spare day absorbs it" with scenarios {
  with_example(() => {
    result = trekshift("insert trek.md --after 4")
    expect result.exit_code == 0 and result.stderr == ""
    expect result.stdout == """
      The trip now has 11 days, from Mon 5 Apr 2027 to Thu 15 Apr 2027. It had 11.

      Added:
        Day 5, Fri 9 Apr 2027, in Namche, as requested

      Taken out:
        Day 9 – Tue 13 Apr – In hand for bad weather [spare]
          If the flight has gone on time, the day is your own.
          - Overnight: Kathmandu, Hotel Shanker

      Moved:
        Days 5–8 to Days 6–9, 1 day later

      Reservations to change:
        Lodge: Tengboche, Tashi Delek Lodge
          cancel Fri 9 Apr 2027
          book   Sat 10 Apr 2027
        Lodge: Namche, Hotel Khangri
          book   Fri 9 Apr 2027
          cancel Sat 10 Apr 2027
          book   Sun 11 Apr 2027
        Booking: Monastery guide
          cancel Sat 10 Apr 2027
          book   Sun 11 Apr 2027
        Lodge: Lukla, Paradise Lodge
          cancel Sun 11 Apr 2027
          book   Mon 12 Apr 2027
        Lodge: Kathmandu, Hotel Shanker
          cancel Mon 12 Apr 2027
        Flight: Lukla to Kathmandu
          cancel Mon 12 Apr 2027
          book   Tue 13 Apr 2027

      Check by hand:
        line 42 still says "Saturday"

      """
    expect saved().contains("## Day 5 – Fri 9 Apr – Rest day in Namche\n")
    expect saved().contains("## Day 9 – Tue 13 Apr – Fly to Kathmandu\n")
    expect trekshift("check trek.md").exit_code == 0
  })
}

test "a day is removed, and a spare day fills the gap" with scenarios {
  with_example(() => {
    expect trekshift("remove trek.md --day 10").stdout
      .contains("Day 10, Wed 14 Apr 2027, in Kathmandu, as a spare")
    expect saved().contains("## Day 10 – Wed 14 Apr – Spare day in Kathmandu [spare]\n")
    expect not saved().contains("Bhaktapur")
  })
}

test "a refusal says why, and leaves the file alone" with scenarios {
  (arguments, reason) = each(
    ("insert --after 12", "The trip ends on Day 11."),
    ("insert --after 11", "Day 11 ends the trip, so it can't be removed or followed by another."),
    (
      "insert --after 9",
      "Day 11 would move to Fri 16 Apr 2027, but it has a fixed booking on Thu 15 Apr 2027. Spare days can't absorb the shift.",
    ),
    (
      "insert --after 4 --count 2",
      "Day 8 would move to Wed 14 Apr 2027, but Lukla to Kathmandu is only flown on Mon, Tue, Thu, Sat. Spare days can't absorb the shift.",
    ),
    (
      "insert --after 4 --count 9",
      "An added day would be on Sat 17 Apr 2027, but the Sagarmatha National Park permit runs from Wed 7 Apr 2027 to Fri 16 Apr 2027.",
    ),
    ("insert --after 1 --count 3652425", "The trip would run past the end of the calendar."),
    ("remove --day 4", "Day 4 is for adjusting to altitude, so it can't be removed."),
    ("remove --day 5", "Days can only be removed if they end in the village where they start."),
  )
  with_example(() => {
    expect trekshift("{arguments} trek.md")
      == CommandResult { exit_code: 1, stderr: "{reason}\nNothing was changed.\n" }
    expect saved() == everest()
  })
}

test "a text that wouldn't read back isn't saved" with scenarios {
  with_example(() => {
    text = "Day 1: 5 Apr 2027\nStart: Jiri\nOvernight: Jiri\nDay 2: 6 Apr\n"
    write_file("trek.md", text)
    expect trekshift("remove trek.md --day 1").stderr
      .starts_with("The changed itinerary would have a")
    expect saved() == text
  })
}

test "a wrong option is rejected" with scenarios {
  option = each("--after 0", "--after 4 --count 0", "--after 4 --title [fixed]", "--after 4 --as x")
  with_example(() => { expect trekshift("insert trek.md {option}").exit_code == 2 })
}

test "a dry run shows the edits, and saves nothing" with scenarios {
  with_example(() => {
    expect trekshift("insert trek.md --after 4 --dry-run").stdout
      .contains("\n+## Day 5 – Fri 9 Apr – Rest")
    expect saved() == everest()
  })
}

test "nothing is saved if the report can't be printed" with scenarios {
  with_example(() => {
    process = start_command("insert trek.md --after 4 --agency agency")
    process.close_output()
    expect process.wait_for_exit(1m) == 3
    expect saved() == everest()
  })
}

test "whatever fails, running the request again leaves it done once" with scenarios {
  place = each("--after 4", "--in Namche")
  with_example(() => check_all_or_nothing("insert trek.md {place} --agency agency"))
}

table Concurrent | arguments: Str {
  insert         | "insert trek.md --after 4 --agency agency"
  insert_in      | "insert trek.md --in Namche --agency agency"
  remove         | "remove trek.md --day 10 --agency agency"
  check          | "check trek.md --agency agency"
}

test "two commands at once act as if one ran after the other" (
  first: Concurrent,
  second: Concurrent,
) with scenarios {
  with_example(() => check_concurrent(first.arguments, second.arguments, busy: ["Run it again"]))
}

test "a refusal suggests waiting for the flight when that would work" with scenarios {
  with_example(() => {
    write_file("trek.md", edited(everest(), " [fixed]", ""))
    write_file("agency", agency_text() + "Flight Kathmandu to Doha: daily")
    request = "insert trek.md --after 4 --count 2"
    expect trekshift(request).stderr
      .ends_with("It would work with --wait-for-flights.\nNothing was changed.\n")
    expect trekshift("{request} --wait-for-flights").stdout
      .contains("in Lukla, as a spare day, to wait for a flight")
    expect saved().contains("## Day 11 – Thu 15 Apr – Fly to Kathmandu")
    expect saved().contains("[14 days], from [Monday 5 April] to [Sunday 18 April 2027]")
    expect trekshift(request).stdout.starts_with("Already done")
  })
}

test "the other commands still need the agency's file" with scenarios {
  with_example(() => {
    expect run_command("{each("check", "insert --after 4", "remove --day 10")} trek.md")
      == CommandResult { exit_code: 2, stderr: "trekshift: --agency is needed (see --help)\n" }
  })
}

test "insert needs exactly one of --after and --in, and remove takes no village" with scenarios {
  arguments = each(
    "insert --in Thame --after 3",
    "insert",
    "insert --in ''",
    "insert --in ' \u{a0}'",
    "remove --in Thame",
    "remove --day 2 --in Thame",
  )
  with_files(two_lodges, daily_flights, () => {
    result = trekshift("{arguments} trek.md")
    expect result.exit_code == 2 and result.stdout == ""
    expect saved() == two_lodges
  })
}
