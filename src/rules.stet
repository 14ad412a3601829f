// The terms that the claims on drafts, plans, stays and overviews use. They call none of the code
// that they judge, so that one slip can't change both.
import ./agency { counts_as }
import ./dates { Date }
import ./draft { Change, Origin, Task }
import ./outline { Section }
import ./rows { Row }
import ./trip { Day, Name, Trip }

// Whether `next` starts in the village where the night of `day` is spent.
pub spec fn starts_after(day: Day, next: Day) -> Bool {
  day.night is some(stay) and next.start is some(village) and village.key == stay.village.key
}

// Whether the original day at `was` may be left out: it was named, or it's a spare day that ends
// where it starts. A fixed day never may, and nor may one for acclimatisation.
pub spec fn may_go(task: Task, was: Int) -> Bool {
  day = task.trip.days.get(was) else return false
  is_named = task.change.at <= was < task.change.at + task.change.removed
  not day.is_fixed
    and not day.is_acclimatisation
    and (is_named or (day.is_spare and starts_after(day, day)))
}

// Whether `day` is spent at the lodge of the night before, with no flights or bookings.
pub spec fn stays_put(previous: Day, day: Day) -> Bool {
  previous.night is some(stay)
    and day.start == stay.village
    and day.night == stay
    and day.flights.is_empty()
    and day.bookings.is_empty()
}

// Whether an added day is of the kind that was requested, or is spare if it wasn't requested.
pub spec fn has_its_marks(task: Task, origin: Origin, day: Day) -> Bool {
  is_requested = origin == :requested
  not day.is_fixed
    and day.is_spare == (not is_requested or task.change.kind == :spare)
    and day.is_acclimatisation == (is_requested and task.change.kind == :acclimatisation)
}

// Whether the days that come before the change are all where they were.
pub spec fn keeps_earlier_days(change: Change, origins: [Origin]) -> Bool {
  change.at <= origins.size and every at in 0..change.at { origins[at] == :written(at) }
}

// Whether the requested days are just where they were asked for, and the named ones have gone.
pub spec fn carries_out(change: Change, origins: [Origin]) -> Bool {
  change.at + change.added <= origins.size and every at, origin in origins {
    (origin == :requested) == (change.at <= at < change.at + change.added)
      and if origin is :written(was) { was < change.at or was >= change.at + change.removed }
  }
}

// Whether a day may end up `shift` days later: no further than the change itself would take it,
// and not the other way. Only waiting for flights can make it later than that.
pub spec fn may_move(task: Task, shift: Int) -> Bool {
  -task.change.removed <= shift and (task.may_wait or shift <= task.change.added)
}

// Whether every day has moved within those limits, and any waiting was asked for.
pub spec fn moves_gently(task: Task, origins: [Origin]) -> Bool {
  every at, origin in origins {
    match origin {
      :written(was) => may_move(task, at - was)
      :waiting => task.may_wait
      :requested | :absorbing => true
    }
  }
}

// Whether the night of the day at `at` is spent in this village.
pub spec fn is_night_in(trip: Trip, at: Int, village: Name) -> Bool {
  trip.days.get(at) is some(day) and day.night is some(stay) and stay.village.key == village.key
}

// Whether a request's name may mean `village`: it's the same, or else no night's village is, and
// one of the two has all of the other's words.
pub spec fn may_mean(trip: Trip, name: Name, village: Name) -> Bool {
  if any at in 0..trip.days.size { is_night_in(trip, at, name) } {
    village.key == name.key
  } else {
    name.words.size > 0 and village.words.size > 0 and counts_as(village, name)
  }
}

// Whether a name may mean `village`, and no other where a night is spent.
pub spec fn means_only(trip: Trip, name: Name, village: Name) -> Bool {
  may_mean(trip, name, village) and every day in trip.days {
    if day.night is some(stay) and may_mean(trip, name, stay.village) {
      stay.village.key == village.key
    }
  }
}

// Whether the day with this number has the last night of the first stay in a village. The next
// night is elsewhere, and the trip hasn't left that village before.
pub spec fn ends_first_stay(trip: Trip, village: Name, number: Int) -> Bool {
  is_night_in(trip, number - 1, village)
    and not is_night_in(trip, number, village)
    and every at in 1..number {
      if is_night_in(trip, at - 1, village) { is_night_in(trip, at, village) }
    }
}

// The same, for the one village that a name means.
pub spec fn ends_named_stay(trip: Trip, name: Name, number: Int) -> Bool {
  any day in trip.days {
    day.night is some(stay)
      and means_only(trip, name, stay.village)
      and ends_first_stay(trip, stay.village, number)
  }
}

// Whether a row is for just the day at `at`, and any date or village that it has is that day's.
pub spec fn is_row_for(row: Row, trip: Trip, at: Int) -> Bool {
  day = trip.days.get(at) else return false
  date = Date.of(trip.first_date + at) else return false
  row.parts.number.to_int() == at + 1
    and not row.is_for_several_days
    and (if row.parts.date is some(written) { written.names(date) } else { not row.needs_date })
    and every night in row.nights {
      if day.night is some(stay) {
        any name in night.villages { name.key == stay.village.key }
      } else {
        night.is_blank
      }
    }
}

pub spec fn has_row_for_each_day(rows: [Row], trip: Trip) -> Bool {
  rows.size == trip.days.size and every at, row in rows { is_row_for(row, trip, at) }
}

// Whether each overview has exactly one row for each day, in order, with its date and village.
pub spec fn overviews_match(sections: [Section], trip: Trip) -> Bool {
  every section in sections {
    if section.overview is some(overview) { has_row_for_each_day(overview.rows, trip) }
  }
}
