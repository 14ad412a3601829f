// Carries out a request on an itinerary's text.
import ./agency { Agency }
import ./draft { Task }
import ./itinerary { Itinerary }
import ./plan
import ./report
import ./request { Request }
import ./rewrite
import ./trip { Day, Trip }

pub data Shifted { text: Text, report: Text }

// The request can't be carried out, for this reason.
pub data Refused { reason: Text }

// Returns none if the request has already been carried out.
pub fn apply(before: Itinerary, agency: Agency, request: Request) -> Shifted? {
  claim (succeeds and result is none) == before.outline.records.has(request.record())

  if before.outline.records.has(request.record()) { return none }

  task = Task { trip: before.trip, agency, change: request.change(), may_wait: request.may_wait }
  chosen = plan.make(task) catch refusal {
    hint = if would_work_by_waiting(task) { "\nIt would work with --wait-for-flights." } else { "" }
    fail Refused { reason: report.refusal(refusal, before.trip) + hint }
  }

  rewritten = rewrite.apply(before, chosen, request) catch stranded {
    day = "Day {stranded.day + 1}, which this change takes out"
    fail Refused { reason: "Line {stranded.line} refers to {day}. Reword it first." }
  }

  check_reads_back(rewritten.text, chosen.trip, request)
  Shifted {
    text: rewritten.text,
    report: report.changes(before, chosen, agency, rewritten.line_numbers),
  }
}

fn would_work_by_waiting(task: Task) -> Bool {
  _ = plan.make(Task { ..task, may_wait: true }) catch _ { return false }
  true
}

// What's proved is about the plan, so the text that's saved has to say the same. It may not if,
// say, the only heading with a year was removed, or a new title has a date in it.
fn check_reads_back(text: Str, planned: Trip, request: Request) {
  written = itinerary.read(text) catch found {
    fail Refused { reason: "The changed itinerary would have a mistake: {found.list[0].message}." }
  }

  if not written.outline.records.has(request.record()) { panic("the request wasn't recorded") }
  if not is_same_trip(written.trip, planned) {
    fail Refused {
      reason: "The changed itinerary wouldn't read back as the trip that was planned.",
    }
  }
}

// Starts are left out, since each follows from the night before, and may be spelled another way.
fn is_same_trip(a: Trip, b: Trip) -> Bool {
  a.first_date == b.first_date
    and a.days.map(day => Day { ..day.value, start: none })
      == b.days.map(day => Day { ..day.value, start: none })
}
