// These tests run the real main on a simulated machine.
import server/scenarios { CommandResult, run_command, write_file }
import ./samples { edited, everest }

// Runs a test's commands on a machine that has the example.
fn with_example(scene: fn()) {
  scenarios.run(main, autostart: false, files: [("trek.md", everest())], scene)
}

test "check describes a sound itinerary" with scenarios {
  with_example(() => {
    expect run_command("check trek.md")
      == CommandResult { stdout: "11 days, from Mon 5 Apr 2027 to Thu 15 Apr 2027.\n" }
  })
}

test "check lists every mistake" with scenarios {
  with_example(() => {
    write_file("trek.md", edited(edited(everest(), "Wed 7", "Tue 7"), "Start: Kathmandu", "Start:"))
    expect run_command("check trek.md") == CommandResult {
      exit_code: 1,
      stderr: """
        trek.md:12: Day 2 should start in Kathmandu, where the night was spent
        trek.md:14: a name is missing after the colon
        trek.md:18: Day 3 should be dated Wed 7 Apr 2027

        """,
    }
  })
}

test "a missing file is reported" with scenarios {
  with_example(() => {
    expect run_command("check x")
      == CommandResult { exit_code: 2, stderr: "trekshift: \"x\": no such file or folder\n" }
  })
}
