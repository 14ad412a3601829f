// A changed trip, built a day at a time from the original one. The claims on Draft hold whichever
// steps are taken, so the search in plan.stet is free to try any of them.
import ./agency { Agency, Conflict, allows }
import ./dates { Date }
import ./rules { has_its_marks, may_go, starts_after, stays_put }
import ./trip { Day, Trip }

pub type DayKind = rest | acclimatisation | spare

// At position `at`, takes out `removed` days, and puts in `added` days of one kind.
pub data Change { at: Size, removed: Size = 0, added: Size = 0, kind: DayKind = :rest }

pub fn Change.removes(self, at: Size) -> Bool { @at <= at < @at + @removed }

// With `may_wait`, days may be added to wait for a flight.
pub data Task { trip: Trip, agency: Agency, change: Change, may_wait: Bool = false }

// Why a day is in the changed trip. `written` holds its position in the original one.
pub type Origin = written(Size) | requested | absorbing | waiting

// Why a day can't come next.
pub type Obstacle = fixed | elsewhere | outside_calendar | not_allowed(Conflict)

pub type Draft {
  pub readonly task: Frozen<Task>,
  pub readonly next: Size = 0,  // The original days before this one have been kept or dropped.
  pub readonly days: List<Frozen<Day>> = [],
  pub readonly origins: List<Origin> = [],
}
  claim @next <= @task.trip.days.size and @origins.size == @days.size
  claim @days.is_empty() or Date.of(@task.trip.first_date + @days.size - 1) is not none

  // The original days that remain are unchanged, and in their order.
  claim every at, origin in @origins {
    if origin is :written(was) { was < @next and @days[at] == @task.trip.days[was] }
  }
  claim every at, origin in @origins {
    every earlier in 0..at {
      if origin is :written(was) and @origins[earlier] is :written(other) { other < was }
    }
  }

  // An added day stays at the lodge of the night before.
  claim every at, origin in @origins {
    if origin is not :written(_) {
      at > 0 and stays_put(@days[at - 1], @days[at]) and has_its_marks(@task, origin, @days[at])
    }
  }

  // A fixed booking is at the position that it had, and so on the same date.
  claim every was in 0..@next {
    if @task.trip.days[was].is_fixed { was < @origins.size and @origins[was] == :written(was) }
  }

  // A day is only lost if it was named, or is slack.
  claim every was in 0..@next { @origins.has(:written(was)) or may_go(@task, was) }

  // Each day starts where the previous night was spent.
  claim every at in 1..@days.size { starts_after(@days[at - 1], @days[at]) }

  // Every flight runs on its day, and every day is within its permits.
  claim every at, day in @days { allows(@task.agency, day, @task.trip.first_date + at) }

pub fn Draft.new(task: Frozen<Task>) -> Draft { Draft { task } }

// How many days later than before the next original day would fall.
pub fn Draft.shift(self) -> Int { @days.size - @next }

// The date of the day that comes next, unless the calendar has run out.
pub fn Draft.next_date(self) -> Date? { Date.of(@task.trip.first_date + @days.size) }

fn Draft.obstacle(self, day: Day) -> Obstacle? {
  date = @next_date() else return :outside_calendar
  if @days.last() is some(previous) and not previous.leads_to(day) { return :elsewhere }
  :not_allowed(try @task.agency.conflict(day, date))
}

// Whether the next original day has a flight that isn't flown on the date that it would get.
pub fn Draft.is_grounded(self) -> Bool {
  @task.trip.days.get(@next) is some(day) and @obstacle(day) is some(:not_allowed(:not_flown(_)))
}

// Puts the next original day in the changed trip.
pub fn Draft.keep(edit self) {
  require @next < @task.trip.days.size

  day = @task.trip.days[@next]
  if day.is_fixed and @shift() != 0 { fail Obstacle.fixed }
  if @obstacle(day) is some(obstacle) { fail obstacle }

  @days.push(day)
  @origins.push(:written(@next))
  @next += 1
}

// Leaves out the next original day. Returns false if it has to stay.
pub fn Draft.drop(edit self) -> Bool {
  require @next < @task.trip.days.size

  day = @task.trip.days[@next]
  if day.is_fixed or day.is_acclimatisation { return false }
  if not @task.change.removes(@next) and not day.is_slack() { return false }

  @next += 1
  true
}

// Adds a day at the lodge where the last night was spent.
pub fn Draft.add(edit self, origin: Origin) {
  proved require origin is not :written(_)

  stay = @days.last()?.night else fail Obstacle.elsewhere
  kind = if origin == :requested { @task.change.kind } else { DayKind.spare }
  day = Day {
    start: stay.village,
    night: stay,
    is_spare: kind == :spare,
    is_acclimatisation: kind == :acclimatisation,
  }

  if @obstacle(day) is some(obstacle) { fail obstacle }

  @days.push(Frozen.of(day))
  @origins.push(origin)
}
