// The agency's flight days and permit dates, and whether they allow a day to fall on a date.
import ./dates { Date, Weekday }
import ./trip { Day, Name }

pub data Schedule { route: Name, weekdays: List<Weekday> }

// A permit with no villages is needed on every day of the trip.
pub data Permit { name: Name, first: Date, last: Date, villages: List<Name> }

pub data Agency { schedules: List<Schedule> = [], permits: List<Permit> = [] }

pub type Conflict = unlisted(route: Name) | not_flown(Schedule) | not_permitted(Permit)

pub fn Permit.is_needed(self, day: Day) -> Bool {
  @villages.is_empty() or @villages.any(village => may_visit(day, village))
}

// Whether `day` starts or ends in a permit's village, under any spelling.
pub fn may_visit(day: Day, village: Name) -> Bool {
  (day.start is some(start) and may_be_one_village(start, village))
    or (day.night is some(stay) and may_be_one_village(stay.village, village))
}

// "Namche Bazaar" may be "Namche". This errs towards a match, so it's only for permits, and for a
// name in a request that no village has.
pub fn may_be_one_village(a: Name, b: Name) -> Bool {
  claim result == counts_as(a, b)

  has_run(a.words, b.words) or has_run(b.words, a.words)
}

fn has_run(words: [Text], run: [Text]) -> Bool {
  claim result == stands_in(run, words)

  for at in 0..=words.size {
    invariant every earlier in 0..at {
      earlier + run.size > words.size or words[earlier..earlier + run.size] != run
    }

    if words[at..].starts_with(run) { return true }
  }

  false
}

// Whether all the words of `part` stand in `whole`, in order and side by side.
spec fn stands_in(part: [Text], whole: [Text]) -> Bool {
  any at in 0..=whole.size - part.size { whole[at..at + part.size] == part }
}

pub spec fn counts_as(place: Name, village: Name) -> Bool {
  stands_in(place.words, village.words) or stands_in(village.words, place.words)
}

spec fn needs_permit(day: Day, permit: Permit) -> Bool {
  permit.villages.is_empty() or any village in permit.villages {
    (day.start is some(start) and counts_as(start, village))
      or (day.night is some(stay) and counts_as(stay.village, village))
  }
}

// The rule for a day's date. A fixed flight is already ticketed, so it needn't be listed.
pub spec fn allows(agency: Agency, day: Day, date: Date) -> Bool {
  (every flight in day.flights {
    (day.is_fixed or any schedule in agency.schedules { schedule.route.key == flight.route.key })
      and every schedule in agency.schedules {
        if schedule.route.key == flight.route.key { schedule.weekdays.has(dates.weekday_of(date)) }
      }
  })
    and every permit in agency.permits {
      if needs_permit(day, permit) { permit.first <= date <= permit.last }
    }
}

// The first reason why `day` can't fall on `date`.
pub fn Agency.conflict(self, day: Day, date: Date) -> Conflict? {
  claim (result is none) == allows(self, day, date)

  for flight in day.flights {
    if not day.is_fixed and not @schedules.any(schedule => schedule.route.key == flight.route.key) {
      return :unlisted(flight.route)
    }

    for schedule in @schedules {
      if schedule.route.key == flight.route.key
          and not schedule.weekdays.has(dates.weekday_of(date)) {
        return :not_flown(schedule)
      }
    }
  }

  for permit in @permits {
    if not (permit.first <= date <= permit.last) and permit.is_needed(day) {
      return :not_permitted(permit)
    }
  }

  none
}

pub fn Conflict.describe(self) -> Text {
  match self {
    :unlisted(route) => "the agency's file has no flight days for {route.text}"
    :not_flown(schedule) => {
      weekdays = schedule.weekdays.map(weekday => dates.weekday_name(weekday)[..3]).join(", ")
      "{schedule.route.text} is only flown on {weekdays}"
    }
    :not_permitted(permit) => "the {permit.name.text} permit runs from {dates.show(permit.first)} to {dates.show(permit.last)}"
  }
}
