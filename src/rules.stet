// The terms that the claims on drafts and plans use. They call none of the code that they judge,
// so that one slip can't change both.
import ./draft { Task }
import ./trip { Day }

// Whether `next` starts in the village where the night of `day` is spent.
pub spec fn starts_after(day: Day, next: Day) -> Bool {
  day.night is some(stay) and next.start is some(village) and village.key == stay.village.key
}

// Whether the original day at `was` may be left out: it was named, or it's a spare day that ends
// where it starts. A fixed day never may, and nor may one for acclimatisation.
pub spec fn may_go(task: Task, was: Int) -> Bool {
  day = task.trip.days.get(was) else return false
  is_named = task.change.at <= was < task.change.at + task.change.removed
  not day.is_fixed
    and not day.is_acclimatisation
    and (is_named or (day.is_spare and starts_after(day, day)))
}
