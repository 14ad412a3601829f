import ./samples

test "flights and permits are read" {
  supplied = read("""
    # Spring
    flight Pokhara – Jomsom: mon tues, Friday, Mon

    Permit Visa: 1970-01-02 to Sat 3 January 1970
    Permit Mustang: 2 Jan 1970 to 2 Jan 1970 for Lo  Manthang, Ghami
    """)
  expect supplied.schedules.size == 1
  expect supplied.schedules[0].route.key == "pokhara to jomsom"
  expect supplied.schedules[0].weekdays == [1, 2, 5]
  expect supplied.permits[0] == Permit { name: Name("Visa"), first: 1, last: 2, villages: [] }
  expect supplied.permits[1].villages.map(village => copy village.key) == ["lo manthang", "ghami"]
}

test "a line that can't be read is never skipped" {
  (line, error) = each(
    ("Fligt A to B: daily", LineError.unknown),
    ("Flight: daily", LineError.unknown),
    ("Flight A to B:", LineError.weekdays),
    ("Flight A to B: Mon-Fri", LineError.weekdays),
    ("Flight kathmandu - lukla: Mon", LineError.repeated),
    ("Permit P: 7 Apr to 9 Apr 2027", LineError.dates),
    ("Permit P: Mon 7 Apr 2027 to 9 Apr 2027", LineError.dates),
    ("Permit P: 7 Apr 2027 to 9 Apr 2027 in Namche", LineError.dates),
    ("Permit P: 9 Apr 2027 to 7 Apr 2027", LineError.reversed),
    ("Permit P: 7 Apr 2027 to 9 Apr 2027 for A,,B", LineError.villages),
    ("Permit Sagarmatha National Park: 7 Apr 2027 to 9 Apr 2027", LineError.repeated),
  )
  _ = read(samples.agency_text() + line) catch found {
    expect found.describe("agency") == "agency:7: {error.message}"
    return
  }

  expect false
}

test "a height doesn't keep a name from matching the itinerary's" {
  supplied = read("""
    Flight Lukla (2,860 m) to Kathmandu (1,400 m): daily
    Permit Park: 7 Apr 2027 to 9 Apr 2027 for Namche (3,440 m), Tengboche (12,687 ft)
    """)
  expect supplied.schedules[0].route.key == "lukla to kathmandu"
  expect supplied.permits[0].villages == [Name("Namche"), Name("Tengboche")]
}

test "a note that's never closed hides no village" {
  supplied = read("Permit Park: 7 Apr 2027 to 9 Apr 2027 for Namche (Khumbu, Tengboche (high)")
  expect supplied.permits[0].villages == [Name("Namche"), Name("Tengboche")]
}
