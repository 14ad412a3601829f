// Carries out a request on an itinerary's text.
import ./agency { Agency }
import ./draft { Task }
import ./errands
import ./itinerary { Itinerary }
import ./plan
import ./report
import ./request { Request }
import ./rewrite
import ./rules { ends_named_stay, overviews_match }
import ./trip { Day, Trip }

pub data Shifted { text: Text, report: Text }

// The request can't be carried out, for this reason.
pub data Refused { reason: Text }

// Whether two trips have the same dates, and the same nights, flights, bookings and marks on each.
// A start follows from the night before. The first day's may go unsaid, but can't be another.
spec fn describes(written: Trip, planned: Trip) -> Bool {
  written.first_date == planned.first_date
    and written.days.size == planned.days.size
    and (written.days[0].start is none or written.days[0].start?.key == planned.days[0].start?.key)
    and every at, day in written.days {
      identical(Day { ..day.value, start: none }, Day { ..planned.days[at].value, start: none })
    }
}

// Returns none if the request has already been carried out.
pub fn apply(before: Itinerary, agency: Agency, request: Request) -> Shifted? {
  claim (succeeds and result is none)
    == any record in request.records(before.trip) { before.outline.records.has(record) }

  // The new text reads as the trip that plan.make's claims are about, and so do its overviews. It
  // keeps the record of every earlier request, and adds this one's. The report lists that trip's
  // reservations to change.
  claim if succeeds and result is some(shifted) {
    request.change(before.trip) returns change
      and plan.make(Task {
        trip: before.trip,
        agency,
        change,
        may_wait: request.may_wait,
      }) returns chosen
      and itinerary.read(shifted.text) returns written
      and describes(written.trip, chosen.trip)
      and overviews_match(written.outline.sections, written.trip)
      and written.outline.records == before.outline.records + request.records(before.trip)
      and shifted.report.bytes.contains(errands.listing(errands.entries(before.trip, chosen.trip)))
  }

  // In the new text, each day that was asked for in a village is spent there, straight after the
  // first stay. So a name that fits no village, or leaves a choice, gives no new text.
  claim if succeeds
      and result is some(shifted)
      and request.action is :insert(:in_village(name), count, _, _) {
    request.change(before.trip) returns change
      and ends_named_stay(before.trip, name, change.at)
      and itinerary.read(shifted.text) returns written
      and change.at + count <= written.trip.days.size
      and (every at in 0..change.at { written.trip.days[at].night == before.trip.days[at].night })
      and every at in change.at..change.at + count {
        written.trip.days[at].night == before.trip.days[change.at - 1].night
      }
  }

  records = request.records(before.trip)
  if records.any(record => before.outline.records.has(record)) { return none }

  change = request.change(before.trip) catch unclear {
    fail Refused { reason: report.unclear_name(unclear) }
  }

  task = Task { trip: before.trip, agency, change, may_wait: request.may_wait }
  chosen = plan.make(task) catch refusal {
    hint = if would_work_by_waiting(task) { "\nIt would work with --wait-for-flights." } else { "" }
    fail Refused { reason: report.refusal(refusal, before.trip) + hint }
  }

  rewritten = rewrite.apply(before, chosen, request) catch stuck {
    fail Refused { reason: report.stuck_reference(stuck) }
  }

  check_reads_back(rewritten.text, chosen.trip, before.outline.records + records)
  Shifted { text: rewritten.text, report: report.changes(before, chosen, agency, rewritten) }
}

fn would_work_by_waiting(task: Task) -> Bool {
  _ = plan.make(Task { ..task, may_wait: true }) catch _ { return false }
  true
}

// What's proved is about the plan, so the text that's saved has to say the same. It may not if,
// say, the only heading with a year was removed, or a new title has a date in it.
fn check_reads_back(text: Str, planned: Trip, records: [Text]) {
  written = itinerary.read(text) catch found {
    fail Refused { reason: "The changed itinerary would have a mistake: {found.list[0].message}." }
  }

  if written.outline.records != records or not is_same_trip(written.trip, planned) {
    fail Refused {
      reason: "The changed itinerary wouldn't read back as the trip that was planned.",
    }
  }
}

// Later starts are left out, since each follows from the night before, and may be spelled another
// way. The first is only known if its day has a Start line.
fn is_same_trip(written: Trip, planned: Trip) -> Bool {
  claim result == describes(written, planned)

  if written.days[0].start is some(start) and start.key != planned.days[0].start?.key {
    return false
  }

  written.first_date == planned.first_date
    and written.days.map(day => Day { ..day.value, start: none })
      == planned.days.map(day => Day { ..day.value, start: none })
}
