import server/scenarios { CommandResult, write_file }
import ./main { saved, trekshift, with_example, with_files }
import ./samples { daily_flights, two_lodges, two_pisangs }

// A saved itinerary has these words. If they changed, its requests would be carried out again.
test "a record's words never change, and tell one request from another" {
  (request, words) = each(
    (Request { action: :insert(:after(4), 1, :rest, none) }, "insert 1 rest after day 4"),
    (
      Request { action: :insert(:after(4), 1, :rest, none), may_wait: true },
      "insert 1 rest after day 4",
    ),
    (Request { action: :insert(:after(1000), 2, :spare, none) }, "insert 2 spare after day 1000"),
    (
      Request { action: :insert(:after(4), 1, :acclimatisation, "Hill walk"), label: "2nd" },
      "insert 1 acclimatisation after day 4, title [Hill walk], label [2nd]",
    ),
    (
      Request {
        action: :insert(
          :in_village(stays.read_name("**Namche**  Bazaar (3,440 m)")),
          2,
          :spare,
          "Tea",
        ),
      },
      "insert 2 spare in [namche bazaar], title [Tea]",
    ),
    (
      Request { action: :insert(:in_village(stays.read_name("A --> B")), 1, :rest, none) },
      "insert 1 rest in [a --&gt; b]",
    ),
    (Request { action: :remove(9, 3), label: "2nd" }, "remove 3 from day 9, label [2nd]"),
  )
  expect request.record() == words
}

test "a title that would break its heading or its record is rejected" {
  expect not is_title(each("", " ", "a\nb", "a\rb", "a], label [b", "a --> b"))
}

test "repeating a request changes nothing, even after other changes" with scenarios {
  with_example(() => {
    expect trekshift("insert trek.md --after 4").exit_code == 0
    expect trekshift("remove trek.md --day 10").exit_code == 0
    once = saved()
    expect once.ends_with("""

      <!-- trekshift: insert 1 rest after day 4 -->
      <!-- trekshift: remove 1 from day 10 -->

      """)

    expect trekshift("insert trek.md --count 1 --as rest --after 04") == CommandResult {
      stdout: """
        Already done: insert 1 rest after day 4. Nothing was changed.
        To make the same change once more, give it a new --label.

        """,
    }

    expect trekshift("remove trek.md --day 10").stdout.starts_with("Already done")
    expect saved() == once
  })
}

test "a label makes a new request, which can be repeated in its turn" with scenarios {
  with_example(() => {
    write_file("trek.md", "Day 1: 5 Apr 2027\nOvernight: Jiri\nDay 2: 6 Apr")
    for label in ["", "", "--label second", "--label second"] {
      expect trekshift("insert trek.md --after 1 {label}").exit_code == 0
    }

    expect saved().count("Rest day") == 2
  })
}

test "a request for a village is made once, under any name that finds it" with scenarios {
  names = ["Namche", "NAMCHE (3,440 m)", "Namche Bazaar", "bazaar"]
  (first, second) = (each(names), each(names))
  with_files(two_lodges, daily_flights, () => {
    expect trekshift("insert trek.md --in '{first}'").exit_code == 0
    once = saved()
    result = trekshift("insert trek.md --in '{second}'")
    expect result.exit_code == 0 and result.stdout.starts_with("Already done: insert 1 rest in [")
    expect saved() == once and once.count("Rest day") == 1
  })
}

test "it's still a repeat once its village has moved, been renamed or gone" with scenarios {
  (phrase, replacement) =
    each(("Bazaar", "Bazaar"), ("Bazaar", "Bajar"), ("Namche Bazaar", "Monjo"))
  with_files(two_lodges, daily_flights, () => {
    expect trekshift("insert trek.md --in Namche").exit_code == 0
    expect trekshift("insert trek.md --after 1").exit_code == 0
    changed = saved().replace(phrase, replacement)
    write_file("trek.md", changed)
    expect trekshift("insert trek.md --in Namche").stdout.starts_with("Already done")
    expect saved() == changed
  })
}

test "another village, count, kind, title or label makes a new request" with scenarios {
  option =
    each("Upper", "Pisang --count 2", "Pisang --as spare", "Pisang --title Tea", "Pisang --label b")
  with_files(two_pisangs, daily_flights, () => {
    expect trekshift("insert trek.md --in Pisang").exit_code == 0
    expect trekshift("insert trek.md --in {option}").stdout.contains("as requested")
    expect trekshift("insert trek.md --in {option}").stdout.starts_with("Already done")
  })
}

test "an earlier request with the stay's day number doesn't stand in for it" with scenarios {
  with_files(two_lodges, daily_flights, () => {
    expect trekshift("insert trek.md --after 3").stdout.contains("in Thame, as requested")
    expect trekshift("insert trek.md --after 1").exit_code == 0
    expect trekshift("insert trek.md --in Namche").stdout
      .contains("Day 4, Thu 8 Apr 2027, in Namche Bazaar, as requested")
  })
}

test "a record under the village's own name makes a shorter name a repeat" with scenarios {
  trek = """
    ## Day 1 – Mon 5 Apr 2027 – Up
    - Overnight: Namche Bazaar, Hotel Khangri

    ## Day 2 – Tue 6 Apr 2027 – Rest day in Namche Bazaar
    - Overnight: Namche Bazaar, Hotel Khangri

    ## Day 3 – Wed 7 Apr – Home

    ## Nights
    - Namche Bazaar: 2 nights

    <!-- trekshift: insert 1 rest in [namche bazaar] -->

    """
  with_files(trek, "# No flights or permits\n", () => {
    expect trekshift("insert trek.md --in namche") == CommandResult {
      stdout: """
        Already done: insert 1 rest in [namche]. Nothing was changed.
        To make the same change once more, give it a new --label.

        """,
    }

    expect saved() == trek
    expect trekshift("insert trek.md --in namche --label second") == CommandResult {
      stdout: """
        The trip now has 4 days, from Mon 5 Apr 2027 to Thu 8 Apr 2027. It had 3.

        Added:
          Day 3, Wed 7 Apr 2027, in Namche Bazaar, as requested

        Moved:
          Day 3 to Day 4, 1 day later

        Reservations to change:
          Lodge: Namche Bazaar, Hotel Khangri
            book   Wed 7 Apr 2027

        """,
    }
  })
}
