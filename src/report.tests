import time
import server/scenarios { CommandResult, write_file }
import ./main { trekshift, with_example, with_files }
import ./samples { edited, everest }
import ./sketches { Page, draw, weekdays }

test "a flight that's only in a heading is pointed out" with scenarios {
  with_example(() => {
    write_file("trek.md", edited(everest(), "- Flight: Lukla to Kathmandu\n", ""))
    doubt = "\"Day 8 – Mon 12 Apr – Fly to Kathmandu\" has no Flight line"
    expect trekshift(each("check trek.md", "insert trek.md --after 4")).stdout.contains(doubt)
  })
}

test "a flight with its airline in the label, or a second leg, is pointed out" with scenarios {
  line = each(
    "Flight (Tara Air): Lukla to Kathmandu",
    "Flight – Lukla to Kathmandu",
    "Flight: Kathmandu to Lukla, then Lukla to Kathmandu",
  )
  with_example(() => {
    write_file("trek.md", edited(everest(), "Flight: Lukla to Kathmandu", line))
    expect trekshift(each("check trek.md", "insert trek.md --after 4")).stdout
      .contains("\"{line}\"")
  })
}

test "a day that names a listed route has its flight checked, or is pointed out" (seed: u64) {
  case = draw(seed)
  never_on_day_1 = weekdays[time.Date.from_day_number(case.before.first_date + 1).weekday() - 1]
  for route in ["Jiri to Phaplu", "JIRI – PHAPLU", "**Jiri** (1,905 m) → **Phaplu**"] {
    for line in [
      "Flight: {route}",
      "Flight TA 141: {route}",
      "| Flight | {route} |",
      "We take the plane from {route}.",
      "Flight: A to Jiri, and on from {route}",
    ] {
      agency = "Flight Jiri to Phaplu: {never_on_day_1}\nFlight A to Jiri: daily"
      printed = case.run(Page { first_day: line }, agency).report catch _ { continue }
      expect printed.contains("Jiri to Phaplu, which wasn't checked")
    }
  }
}

test "a flight or a booking that isn't read as one is pointed out" with scenarios {
  line = each("Flights: A to B", "1. Flight: A to B", "Return flight: A to B", "Booking 2: Yaks")
  with_example(() => {
    write_file("trek.md", edited(everest(), "- Start: Namche", "Flight time: an hour\n- {line}"))
    expect trekshift(each("check trek.md", "insert trek.md --after 4")).stdout
      .ends_with("\n  \"{line}\" isn't read as a Flight or Booking line\n")
    expect not trekshift("check trek.md").stdout.contains("Flight time")
  })
}

test "a booking is read or is pointed out, however its label is written" (seed: u64) {
  for label in ["Booking", "Bookings", "**Booking** (paid)", "Booking [Day 1]", "Lodge booking"] {
    for sign in [":", " –", " -", " —"] {
      page = Page { first_day: "- {label}{sign} Guide" }
      case = draw(seed)
      is_read = not itinerary.read(case.before.text(page)).trip.days[0].bookings.is_empty()
      expect is_read != case.run(page).report.contains("isn't read as a Flight or Booking line")
    }
  }
}

test "a booking whose own day stays put is pointed out if its references change" with scenarios {
  with_example(() => {
    bookings = "- Booking: Porters until [Day 7]\n- Booking: Yaks until [Day 3]"
    write_file("trek.md", edited(everest(), "- Start: Kathmandu", bookings))
    expect trekshift("insert trek.md --after 4").stdout.ends_with("""
      Check by hand:
        line 14 now says "Booking: Porters until [Day 8]", so it may need rebooking
        line 43 still says "Saturday"

      """)
  })
}

test "reworded bookings are listed first, then stale wording, and then doubts" with scenarios {
  trek = """
    Carry water on Days 1, 2 and 3 of this 3-day trek.

    ## Day 1 – Mon 5 Apr 2027 – Up
    - Booking: Porters until [Day 2]
    - Overnight: Namche, Hotel Khangri

    ## Day 2 – Tue 6 Apr – Down
    - Overnight: Lukla, Paradise Lodge

    ## Day 3 – Wed 7 Apr – Home
    - Return flight: Lukla to Kathmandu

    ## Nights
    - Namche: 1 night
    - Lukla: 1 night

    """
  with_files(trek, "Flight Lukla to Kathmandu: daily\n", () => {
    expect trekshift("insert trek.md --after 1") == CommandResult {
      stdout: """
        The trip now has 4 days, from Mon 5 Apr 2027 to Thu 8 Apr 2027. It had 3.

        Added:
          Day 2, Tue 6 Apr 2027, in Namche, as requested

        Moved:
          Days 2–3 to Days 3–4, 1 day later

        Reservations to change:
          Lodge: Lukla, Paradise Lodge
            cancel Tue 6 Apr 2027
            book   Wed 7 Apr 2027
          Lodge: Namche, Hotel Khangri
            book   Tue 6 Apr 2027

        Check by hand:
          line 4 now says "Booking: Porters until [Day 3]", so it may need rebooking
          line 1 still says "Days 1, 2 and 3"
          line 1 still says "3-day"
          "Return flight: Lukla to Kathmandu" names Lukla to Kathmandu, which wasn't checked
          "Return flight: Lukla to Kathmandu" isn't read as a Flight or Booking line

        """,
    }
  })
}
