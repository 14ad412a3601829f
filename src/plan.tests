import ./agency { Agency, Permit, Schedule }
import ./dates
import ./draft { Change }
import ./trip { Day, Flight, Name, Stay }

// Monday 5 January 1970.
const monday = 4

// A trip that has a letter for each day, and ends with a day for leaving. On w the party walks to
// a new village, and on b it walks back. r is a day of rest, s is spare, a is for acclimatisation,
// A is both, F is fixed, S is fixed and spare, W is a spare day's walk, and f has a flight.
fn trip_of(letters: Str) -> Trip {
  var days = List<Frozen<Day>>(), village = 0
  for letter in letters.bytes {
    start = Name("{village}")
    if letter is 'w' | 'W' { village += 1 }
    if letter == 'b' { village -= 1 }
    days.push(Frozen.of(Day {
      start,
      night: Stay { village: Name("{village}"), lodge: Name("{village}") },
      flights: if letter == 'f' {
        [Flight { route: Name("hop"), ticket: Name("hop") }]
      } else {
        []
      },
      is_fixed: letter is 'F' | 'S',
      is_spare: letter is 's' | 'A' | 'S' | 'W',
      is_acclimatisation: letter is 'a' | 'A',
    }))
  }

  days.push(Frozen.of(Day { start: Name("{village}") }))
  Trip.of(monday, days) else panic("each day starts where the last one ended")
}

fn flying_on(take weekdays: List<dates.Weekday>) -> Agency {
  Agency { schedules: [Schedule { route: Name("hop"), weekdays }] }
}

// The changed trip's letters, with + for a requested day ~ for a new spare one, and . for a
// day of waiting.
fn changed(
  letters: Str,
  change: Change,
  agency: Agency = Agency {},
  may_wait: Bool = false,
) -> Text {
  plan = make(Task { trip: trip_of(letters), agency, change, may_wait })
  plan.origins[..plan.origins.size - 1]
    .map(origin => match origin {
      :written(at) => "{Char(letters[at])}"
      :requested => "+"
      :absorbing => "~"
      :waiting => "."
    })
    .join("")
}

fn insert(after: Size, count: Size = 1) -> Change { Change { at: after, added: count } }
fn remove(day: Size, count: Size = 1) -> Change { Change { at: day - 1, removed: count } }

test "with nothing in the way, the trip changes length and keeps its spare days" {
  expect changed("wws", insert(1, 2)) == "w++ws"
  expect changed("wrws", remove(2)) == "wws"
  expect changed("Fwws", insert(1)) == "F+wws"
}

test "the first spare days ahead of a fixed booking absorb an insertion" {
  expect changed("swsrsF", insert(2)) == "sw+rsF"
  expect changed("wsrsFs", insert(1, 2)) == "w++rFs"
  expect changed("wsrFs", insert(1, 2)) fails :blocked(some(3), some(8), :fixed)
}

test "a spare day before the change is never used, even if nothing else will do" {
  expect changed("wswF", insert(each(2, 3))) fails :blocked(some(3), _, :fixed)
  expect changed("wswf", insert(3), flying_on([4])) fails :blocked(some(3), _, :not_allowed(_))
}

test "a day that's for acclimatisation, is fixed or goes somewhere isn't slack" {
  expect changed(each("waF", "wAF", "wSF", "wWF", "wrF"), insert(1)) fails :blocked(_, _, :fixed)
}

test "a removal ahead of a fixed booking leaves a spare day just before it" {
  expect changed("wrwwFw", remove(2)) == "www~Fw"
  expect changed("wwbwF", remove(2, 2)) == "ww~~F"
  expect changed("wswF", remove(2)) == "ww~F"
  expect changed("wsF", remove(2)) fails :spare_comes_back
}

test "some days can't be removed" {
  expect changed("wawF", remove(2)) fails :is_acclimatisation(1)
  expect changed("wrFw", remove(2, 2)) fails :is_fixed(2)
  expect changed("wwb", remove(2)) fails :breaks_route
  expect changed("wr", remove(3)) fails :no_night(2)
  expect changed("wr", each(remove(3, 2), remove(4), insert(4))) fails :past_the_end
  expect changed("wr", insert(3)) fails :no_night(2)
}

test "a spare day keeps a flight on a day when it's flown" {
  expect changed("wsf", insert(1), flying_on([3, 4])) == "w+sf"
  expect changed("wsf", insert(1), flying_on([3])) == "w+f"
  expect changed("wrwf", remove(2), flying_on([4])) == "ww~f"
  expect changed("wrf", insert(1), flying_on([3])) fails :blocked(some(2), some(7), :not_allowed(_))
}

test "later spare days are used when the first would strand a flight" {
  expect changed("wsfssF", insert(1, 2), flying_on([3, 5])) == "w++sfF"
}

test "if it's allowed, the party waits for the next flight, but only as a last resort" {
  expect changed("wfw", insert(1), flying_on([2]), may_wait: true) == "w+......fw"
  expect changed("wfwf", insert(1), flying_on([2, 4, 7]), may_wait: true) == "w+.fw.f"
  expect changed("wsf", insert(1), flying_on([3, 5]), may_wait: true) == "w+f"
}

test "later spare days absorb a wait, which never moves a fixed booking" {
  expect changed("wfssF", insert(1), flying_on([2, 4]), may_wait: true) == "w+.fF"
  expect changed("wfsF", insert(1), flying_on([2, 4]), may_wait: true) fails :blocked(_, _, :fixed)
}

test "a permit holds for added days too" {
  permit = Permit { name: Name("Park"), first: monday, last: monday + 2, villages: [Name("1")] }
  agency = Agency { permits: [permit] }
  expect changed("wsbr", insert(1), agency) == "w+br"
  expect changed("wrb", insert(2, 2), agency) fails :blocked(none, some(7), :not_allowed(_))
}

// What follows is a slow model, written from the spec. It tries every way to use and add spare
// days.

table Letter      | text: Str {
  walk            | "w"
  back            | "b"
  rest            | "r"
  spare           | "s"
  flight          | "f"
  fixed           | "F"
  acclimatisation | "a"
  both            | "A"
  spare_walk      | "W"
}

type Letters = List<Letter> where 1 <= it.size <= 9
type Position = Int where 0 <= it <= 8
type Count = Int where 1 <= it <= 3

// Every acceptable ending of a trip that has `done` so far, and `letters[next..]` to come.
fn endings(letters: Str, next: Int, done: Str, weekdays: [dates.Weekday]) -> List<Text> {
  var found = List<Text>()
  if done.size < next and not done.is_empty() {
    found += endings(letters, next, "{done}~", weekdays)
  }

  if next == letters.size { return found + ["{done}"] }

  letter = letters[next]
  if letter == 's' and done.size > next { found += endings(letters, next + 1, done, weekdays) }
  if (letter != 'F' or done.size == next) and (letter != 'f' or weekdays.has(done.size % 7 + 1)) {
    found += endings(letters, next + 1, "{done}{Char(letter)}", weekdays)
  }

  found
}

test "a plan is found whenever there is one, and it touches the fewest spare days" (
  days: Letters,
  position: Position,
  count: Count,
  is_removal: Bool,
  extra_weekdays: List<dates.Weekday>,
) {
  // The days to remove are put in here, so that they can always go.
  others = days.map(letter => letter.text).join("")
  at = position % others.size + 1
  letters = "{others[..at]}{"r".repeat(if is_removal { count } else { 0 })}{others[at..]}"
  var weekdays = extra_weekdays
  for day, letter in letters.bytes {
    if letter == 'f' { weekdays.push(day % 7 + 1) }
  }

  (change, options) = if is_removal {
    (remove(at + 1, count), endings(letters, at + count, letters[..at], weekdays))
  } else {
    (insert(at, count), endings(letters, at, "{letters[..at]}{"+".repeat(count)}", weekdays))
  }

  if options.is_empty() {
    expect changed(letters, change, flying_on(weekdays)) fails :blocked(_, _, _)
    return
  }

  found = changed(letters, change, flying_on(weekdays))
  expect options.has(found)
  expect options.all(
    other => (found.size - letters.size).abs() >= (other.size - letters.size).abs()
  )
}
