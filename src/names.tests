import random
import server/scenarios { CommandResult, write_file }
import ./itinerary
import ./main { trekshift, with_example, with_files }
import ./request
import ./reservations
import ./samples { edited, everest, name_styles }
import ./shift { Shifted }
import ./sketches { pick }
import ./texts { changed, rest_after, trip_with }
import ./trip { Stay }

// Adds a day after Day `after` of four, whose second and third days have these lines.
fn insert_among(second: Str, third: Str, after: request.Positive = 1) -> Shifted {
  text = "Day 1: 5 Apr 2027\nOvernight: Lukla\nDay 2: 6 Apr\n{second}\nDay 3: 7 Apr\n{third}\nDay 4: 8 Apr\n"
  changed(text, rest_after(after), "Flight A to B: daily")
}

// Whether a report says to rebook 7 April, which passes from the third day to the second.
fn rebooks(shifted: Shifted, was: Str, now: Str) -> Bool {
  shifted.report.contains(": {was}\n    cancel Wed 7 Apr 2027\n")
    and shifted.report.contains(": {now}\n    cancel Tue 6 Apr 2027\n    book   Wed 7 Apr 2027\n")
}

test "a reservation is the same one, however its name is set" {
  for label in ["Overnight: Tsarang,", "Booking:", "Flight: Tsarang to"] {
    plain = trip_with("{label} Lo Manthang, twin")
    for name in name_styles + ["Lo Manthang [Day 1](#start)", "Lo Manthang "] {
      expect reservations.between(plain, trip_with("{label} {name}, twin")).cancel.is_empty()
    }

    expect reservations.between(plain, trip_with("{label} [Lo Gekar](wiki/Lo), twin")).cancel.size
      == 1
  }
}

test "a lodge isn't cancelled and booked again because its name is bold or a link" with scenarios {
  lodge = each("**Hotel Shanker**", "[Hotel Shanker](shanker.html)", "Hotel\u{a0}Shanker")
  with_example(() => {
    night = "your own.\n\n- Overnight: Kathmandu,"
    write_file("trek.md", edited(everest(), "{night} Hotel Shanker", "{night} {lodge}"))
    expect trekshift("insert trek.md --after 8").stdout
      .ends_with("\nNo reservations need changing.\n")
  })
}

test "a height is ignored wherever it is in a name" {
  day = itinerary.read("""
    Day 1: 5 Apr 2027
    Flight: Kathmandu (1,400 m) to Lukla (2,860 m), early
    Overnight: Lukla, Paradise Lodge (twin) (2,860 m)
    """).trip.days[0].value
  expect day.flights[0].route.key == "kathmandu to lukla"
  expect day.flights[0].ticket.text == "Kathmandu to Lukla, early"
  expect day.night == Stay { village: Name("Lukla"), lodge: Name("Lukla, Paradise Lodge (twin)") }
}

test "words after a height aren't part of the village or the route" {
  day = itinerary.read(
    "Day 1: 5 Apr 2027\nFlight: A to B (900 m) early\nOvernight: B (900 m) in tents"
  ).trip.days[0].value
  expect day.flights[0].route.key == "a to b" and day.night?.village == Name("B")
}

test "a bracket is no part of a village or a route, and a height no part of a lodge or a flight" {
  (line, plain) = each(
    ("Overnight: Jiri [1,905 m], Inn", "Overnight: Jiri, Inn"),
    ("Overnight: Jiri [1], Inn [1,905 m]", "Overnight: Jiri, Inn"),
    ("Flight: A [900 m] to B", "Flight: A to B"),
    ("Start: Jiri [1]", "Start: Jiri"),
  )
  expect trip_with(line) == trip_with(plain)
}

test "a bracket is part of a reservation's name, unless it's a mark or a reference" (seed: u64) {
  var rng = random.new(seed)
  for (line, name) in [
    ("Overnight: Jiri\nBooking:", "Porters"),
    ("Overnight: Jiri\nFlight:", "A to B"),
    ("Overnight:", "Jiri, Inn"),
  ] {
    var asides: List<Str> = ["", " [x2]", " [x4]", " [2] [A]"]
    if name == "Porters" {
      asides += [" [large]", " [2 men, 1 yak]", " [50 m]", " [paid: cash]"]
    }

    others = [
      "", " [acclimatisation]", " [Day 4]", " [8 April](#a)", " [4 days]", " [Day 1] [spare]",
    ]

    (second, third) = (name + pick(edit rng, asides), name + pick(edit rng, asides))
    shifted = insert_among(
      "{line} {second}{pick(edit rng, others)}",
      "{line} {third}{pick(edit rng, others)}",
    )
    if second == third {
      expect not shifted.report.contains("    cancel Wed 7 Apr") and shifted.report.contains(second)
    } else {
      expect rebooks(shifted, third, second)
    }
  }
}

test "bookings that differ in their brackets are listed apart" with scenarios {
  trek = """
    ## Day 1 – Mon 5 Apr 2027 – Up
    - Overnight: Namche, Hotel Khangri

    ## Day 2 – Tue 6 Apr – Khumjung
    - Booking: Porters [x2]
    - Overnight: Namche, Hotel Khangri

    ## Day 3 – Wed 7 Apr – Home
    - Booking: Porters [x4]

    ## Nights
    - Namche: 2 nights

    """
  with_files(trek, "# No flights or permits\n", () => {
    expect trekshift("insert trek.md --after 1") == CommandResult {
      stdout: """
        The trip now has 4 days, from Mon 5 Apr 2027 to Thu 8 Apr 2027. It had 3.

        Added:
          Day 2, Tue 6 Apr 2027, in Namche, as requested

        Moved:
          Days 2–3 to Days 3–4, 1 day later

        Reservations to change:
          Booking: Porters [x2]
            cancel Tue 6 Apr 2027
            book   Wed 7 Apr 2027
          Booking: Porters [x4]
            cancel Wed 7 Apr 2027
            book   Thu 8 Apr 2027
          Lodge: Namche, Hotel Khangri
            book   Wed 7 Apr 2027

        """,
    }
  })
}

test "an added day repeats the brackets in its lodge's name, and no others" {
  shifted = insert_among("Overnight: Jiri, Inn [x2] [Day 4] [spare]", "Overnight: Jiri", 2)
  expect shifted.text.contains("Rest day in Jiri\nOvernight: Jiri, Inn [x2]\n")
}

test "two nights are one reservation just if they have the same village and lodge" (seed: u64) {
  var rng = random.new(seed)
  notes = [
    "",
    " (Thamel)",
    "(1,400 metres)",
    "\u{a0}(old town, by the stupa (north))",
    " (Thamel) (1,400 m)",
    " *(Thamel)*",
    " ([map](a_(b)))",
    " [1,400 m] (Thamel) [1]",
  ]
  for _ in 0..10 {
    lodges = List.filled_by(2, _ => pick(edit rng, ["", ", Inn", ", Inn (annex)", ", Inn (B, D)"]))
    lines = lodges.map(lodge => "Overnight: Jiri{pick(edit rng, notes)}{lodge}")
    shifted = insert_among(lines[0], lines[1])
    if lodges[0] == lodges[1] {
      expect shifted.report.contains(
        ": Jiri{lodges[0]}\n    cancel Tue 6 Apr 2027\n    book   Thu 8 Apr 2027\n"
      )
    } else {
      expect rebooks(shifted, "Jiri{lodges[1]}", "Jiri{lodges[0]}")
    }
  }
}

test "a stay is one reservation, whatever notes its village has" with scenarios {
  note = each("(Thamel)", "(1,400 metres)", "(1,400 m / 4,600 ft)")
  trek = """
    ## Day 1 – Mon 5 Apr 2027 – Arrive
    - Overnight: Kathmandu, Hotel Shanker

    ## Day 2 – Tue 6 Apr – The hills
    - Overnight: Nagarkot, Peaceful Cottage

    ## Day 3 – Wed 7 Apr – Back to town
    - Overnight: Kathmandu {note}, Hotel Shanker

    ## Day 4 – Thu 8 Apr – Patan
    - Overnight: Kathmandu (1,400 m / 4,600 ft), Hotel Shanker

    ## Day 5 – Fri 9 Apr – Home

    ## Nights
    - Kathmandu: 3 nights
    - Nagarkot: 1 night

    """
  with_files(trek, "# No flights or permits\n", () => {
    expect trekshift("insert trek.md --in Nagarkot") == CommandResult {
      stdout: """
        The trip now has 6 days, from Mon 5 Apr 2027 to Sat 10 Apr 2027. It had 5.

        Added:
          Day 3, Wed 7 Apr 2027, in Nagarkot, as requested

        Moved:
          Days 3–5 to Days 4–6, 1 day later

        Reservations to change:
          Lodge: Kathmandu, Hotel Shanker
            cancel Wed 7 Apr 2027
            book   Fri 9 Apr 2027
          Lodge: Nagarkot, Peaceful Cottage
            book   Wed 7 Apr 2027

        """,
    }
  })
}
