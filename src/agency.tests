import ./trip { Flight, Stay }

// Day 4 is Monday 5 January 1970.
fn supplied() -> Agency {
  Agency {
    schedules: [Schedule { route: Name("A to B"), weekdays: [1, 4] }],
    permits: [Permit { name: Name("Park"), first: 10, last: 12, villages: [Name("Namche")] }],
  }
}

fn allowed_dates(day: Day) -> List<Int> {
  var allowed = List<Int>()
  for date in 4..15 {
    if supplied().conflict(day, date) is none { allowed.push(date) }
  }

  allowed
}

fn flying(route: Str, is_fixed: Bool) -> Day {
  Day { flights: [Flight { route: Name(route), ticket: Name(route) }], is_fixed }
}

test "a flight needs one of its weekdays, even if it's fixed" {
  expect allowed_dates(flying("a to b", each(false, true))) == [4, 7, 11, 14]
}

test "only a fixed flight can do without a schedule" {
  expect allowed_dates(flying("B to A", false)) == []
  expect allowed_dates(flying("B to A", true)).size == 11
}

test "a permit is needed on the way in and on the way out, and both its dates count" {
  village = Name("NAMCHE")
  expect allowed_dates(Day { start: village }) == [10, 11, 12]
  expect allowed_dates(Day { night: Stay { village, lodge: village } }) == [10, 11, 12]
  expect allowed_dates(Day { start: Name("Lukla") }).size == 11
}
