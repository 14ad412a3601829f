// Finds the gentlest way to carry a change through a trip.
import ./agency { allows }
import ./dates { Date }
import ./draft { Draft, Obstacle, Origin, Task }
import ./rules {
  carries_out, has_its_marks, keeps_earlier_days, may_go, may_move, moves_gently, stays_put,
}
import ./trip { Trip }

// The changed trip, and where each of its days came from.
pub data Plan { trip: Trip, origins: List<Origin> }

// Where each of the `count` original days is now, or none if it has gone.
pub fn Plan.positions(self, count: Size) -> List<Size?> {
  var positions = List<Size?>.filled(count, none)
  for at, origin in @origins {
    if origin is :written(was) { positions[was] = at }
  }

  positions
}

// Days are given by their positions in the original trip.
pub type Refusal =
  | past_the_end
  | no_night(at: Size)
  | is_fixed(at: Size)
  | is_acclimatisation(at: Size)
  | breaks_route
  | spare_comes_back
  | blocked(at: Size?, date: Date?, obstacle: Obstacle)  // An added day has no position.

// The lowest wins. `lateness` adds up how far each day has moved, so it prefers to use the first
// spare day that will do, and to put a new one as late as it can go.
data Cost { waits: Int = 0, adjustments: Int = 0, lateness: Int = 0 }
Cost is Ordered

data Candidate { draft: Draft, cost: Cost }

// What can follow a draft depends only on its shift, so the cheapest for each shift is enough.
type Candidates = Map<Int, Candidate>

// Whether a draft is for this task, and has got past the change itself.
spec fn is_under_way(draft: Draft, task: Task) -> Bool {
  identical(draft.task.value, task)
    and draft.next >= task.change.at + task.change.removed
    and keeps_earlier_days(task.change, draft.origins)
    and carries_out(task.change, draft.origins)
    and moves_gently(task, draft.origins)
    and may_move(task, draft.origins.size - draft.next)
}

// Every draft is under way, and has reached the same day.
spec fn all_reach(candidates: Candidates, task: Task, next: Int) -> Bool {
  every shift, candidate in candidates {
    is_under_way(candidate.draft, task)
      and candidate.draft.next == next
      and shift == candidate.draft.origins.size - next
  }
}

pub fn make(task: Task) -> Plan {
  claim if succeeds {
    result.trip.first_date == task.trip.first_date and result.origins.size == result.trip.days.size
  }

  // The request is carried out.
  claim if succeeds { carries_out(task.change, result.origins) }

  // The days before the change never move, and a spare day among them is never used.
  claim if succeeds { keeps_earlier_days(task.change, result.origins) }

  // Unless the client may wait for flights, neither a day nor the end of the trip moves further
  // than the change itself, or the other way.
  claim if succeeds {
    moves_gently(task, result.origins) and may_move(task, result.origins.size - task.trip.days.size)
  }

  // The original days that remain are unchanged, and in their order.
  claim if succeeds {
    every at, origin in result.origins {
      if origin is :written(was) {
        was < task.trip.days.size
          and result.trip.days[at] == task.trip.days[was]
          and every earlier in 0..at {
            if result.origins[earlier] is :written(other) { other < was }
          }
      }
    }
  }

  // An added day stays at the lodge of the night before, and has no flights or bookings.
  claim if succeeds {
    every at, origin in result.origins {
      if origin is not :written(_) {
        at > 0
          and stays_put(result.trip.days[at - 1], result.trip.days[at])
          and has_its_marks(task, origin, result.trip.days[at])
      }
    }
  }

  // A fixed booking keeps its date.
  claim if succeeds {
    every was, day in task.trip.days {
      if day.is_fixed {
        was < result.origins.size and result.origins[was] == :written(was)
      }
    }
  }

  // No acclimatisation day is lost, and nor is any other, unless it was named, or is spare and ends
  // where it starts.
  claim if succeeds {
    every was in 0..task.trip.days.size { result.origins.has(:written(was)) or may_go(task, was) }
  }

  // Every flight runs on its day, and every day is within its permits.
  claim if succeeds {
    every at, day in result.trip.days { allows(task.agency, day, task.trip.first_date + at) }
  }

  first = make_requested_change(task)
  var candidates = Candidates()
  candidates[first.shift()] = Candidate { draft: first, cost: Cost {} }
  for next in first.next..task.trip.days.size {
    invariant all_reach(candidates, task, next)

    add_spare_days(edit candidates, task, next)
    candidates = pass_day(candidates, task, next)
  }

  best = (candidates.values().min_by(candidate => candidate.cost) else panic("one is left")).draft
  if only_swaps_spare_days(task, best.origins) { fail Refusal.spare_comes_back }

  changed = Trip.of(task.trip.first_date, best.days) else panic("a draft's days make a trip")
  Plan { trip: changed, origins: best.origins }
}

// Returns a draft that has got as far as the end of the change itself.
fn make_requested_change(task: Task) -> Draft {
  claim if succeeds { is_under_way(result, task) }

  change = task.change
  days = task.trip.days
  if change.at + change.removed > days.size { fail Refusal.past_the_end }

  end = change.at + change.removed
  if end > 0 and days[end - 1].night is none { fail Refusal.no_night(end - 1) }

  var draft = Draft(Frozen.of(task))
  for kept in 0..change.at {
    invariant draft.next == kept and draft.origins.size == kept
    invariant every at, origin in draft.origins { origin == :written(at) }

    draft.keep() catch obstacle { fail blocked(draft, obstacle) }
  }

  for at in change.at..end {
    if not draft.drop() {
      fail if days[at].is_fixed { Refusal.is_fixed(at) } else { Refusal.is_acclimatisation(at) }
    }
  }

  // The days that are removed have to end where they began.
  if change.removed > 0
      and (change.removed == days.size or not days[end - 1].leads_to(days[change.at])) {
    fail Refusal.breaks_route
  }

  if Date.of(task.trip.first_date + change.at + change.added - 1) is none and change.added > 0 {
    fail Refusal.blocked(none, none, :outside_calendar)
  }

  for added in 0..change.added {
    invariant draft.next == end and draft.origins.size == change.at + added
    invariant every at, origin in draft.origins {
      if at < change.at { origin == :written(at) } else { origin == :requested }
    }

    draft.add(:requested) catch obstacle { fail Refusal.blocked(none, draft.next_date(), obstacle) }
  }

  draft
}

fn blocked(draft: Draft, obstacle: Obstacle) -> Refusal {
  :blocked(draft.next, draft.next_date(), obstacle)
}

fn offer(edit candidates: Candidates, take candidate: Candidate) {
  shift = candidate.draft.shift()
  if candidates.get(shift) is some(rival) and rival.cost <= candidate.cost { return }
  candidates[shift] = candidate
}

// A draft that's running early may wait here, a day at a time, until it's back on its old dates.
// If the task allows it, any draft may also wait for a flight, which comes within a week.
fn add_spare_days(edit candidates: Candidates, task: Task, next: Size) {
  proved require all_reach(candidates, task, next)
  claim all_reach(candidates, task, next)

  shifts = candidates.keys()
  (some(earliest), some(latest)) = (shifts.min(), shifts.max()) else return
  for shift in earliest..latest + 6 {
    candidate = candidates.get(shift) else continue
    is_wait = shift >= 0
    if is_wait and not (task.may_wait and candidate.draft.is_grounded()) { continue }

    var longer = copy candidate
    longer.draft.add(if is_wait { :waiting } else { :absorbing }) catch _ { continue }
    if is_wait { longer.cost.waits += 1 } else { longer.cost.adjustments += 1 }
    offer(edit candidates, longer)
  }
}

// Each draft keeps the next day if it can. One that's running late also tries using it as slack.
// If none gets past the day, this fails with what stopped the draft that was closest to its date.
fn pass_day(take candidates: Candidates, task: Task, next: Size) -> Candidates {
  proved require next < task.trip.days.size and all_reach(candidates, task, next)
  claim if succeeds { all_reach(result, task, next + 1) }

  var passed = Candidates(), refusals = List<(Int, Refusal)>()
  for shift, candidate in take candidates {
    invariant all_reach(passed, task, next + 1)

    var keeping = candidate
    if shift > 0 and task.trip.days[next].is_slack() {
      var dropping = copy keeping
      dropping.cost.adjustments += 1
      if dropping.draft.drop() { offer(edit passed, dropping) }
    }

    keeping.draft.keep() catch obstacle {
      refusals.push((shift.abs(), blocked(keeping.draft, obstacle)))
      continue
    }

    keeping.cost.lateness += shift
    offer(edit passed, keeping)
  }

  if passed.is_empty() and refusals.min_by(refusal => refusal.0) is some((_, closest)) {
    fail closest
  }

  passed
}

// Whether the spare days that were removed have only been put back where they were.
fn only_swaps_spare_days(task: Task, origins: [Origin]) -> Bool {
  at = task.change.at
  end = at + task.change.removed
  at < end <= origins.size
    and task.trip.days[at..end].all(day => day.is_spare)
    and origins[at..end].all(origin => origin == :absorbing)
}
