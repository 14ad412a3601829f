// These tests run the real main on a simulated machine.
import server/scenarios { CommandResult, run_command, write_file }
import ./samples { agency_text, edited, everest }

// Runs a test's commands on a machine that has the example.
fn with_example(scene: fn()) {
  scenarios.run(
    main,
    autostart: false,
    files: [("trek.md", everest()), ("agency", agency_text())],
    scene,
  )
}

fn shift(arguments: Str) -> CommandResult { run_command("{arguments} --agency agency") }

test "check describes a sound itinerary" with scenarios {
  with_example(() => {
    expect shift("check trek.md") == CommandResult {
      stdout: "11 days, from Mon 5 Apr 2027 to Thu 15 Apr 2027. Its flights and permits are in order.\n",
    }
  })
}

test "check lists every mistake" with scenarios {
  with_example(() => {
    write_file("trek.md", edited(edited(everest(), "Wed 7", "Tue 7"), "Start: Kathmandu", "Start:"))
    expect shift("check trek.md") == CommandResult {
      exit_code: 1,
      stderr: """
        trek.md:12: Day 2 should start in Kathmandu, where the night was spent
        trek.md:14: a name is missing after the colon
        trek.md:18: Day 3 should be dated Wed 7 Apr 2027

        """,
    }
  })
}

test "check lists the days that the flights and permits don't allow" with scenarios {
  with_example(() => {
    write_file("agency", edited(edited(agency_text(), "Mon, Tue", "Tue"), "7 Apr", "8 Apr"))
    expect shift("check trek.md") == CommandResult {
      exit_code: 1,
      stderr: """
        Day 3 is on Wed 7 Apr 2027, but the Sagarmatha National Park permit runs from Thu 8 Apr 2027 to Fri 16 Apr 2027.
        Day 8 is on Mon 12 Apr 2027, but Lukla to Kathmandu is only flown on Tue, Thu, Sat.

        """,
    }
  })
}

test "check points out a permit's village that may be misspelled" with scenarios {
  with_example(() => {
    write_file("agency", edited(agency_text(), "Tengboche", "Thyangboche"))
    expect shift("check trek.md").stdout.ends_with("Thyangboche, where this trip spends no night\n")
  })
}

test "a missing file is reported" with scenarios {
  with_example(() => {
    expect shift("check x")
      == CommandResult { exit_code: 2, stderr: "trekshift: \"x\": no such file or folder\n" }
  })
}
