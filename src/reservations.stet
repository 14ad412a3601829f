// Which reservations to cancel and to make, so that those held for one trip will suit another.
import ./trip { Day, Name, Trip }

pub table Kind | title: Str {
  lodge        | "Lodge"
  flight       | "Flight"
  booking      | "Booking"
}

// `key` is that of its Name. A lodge's date is the evening of the night.
pub data Reservation { kind: Kind, key: Text, date: Int }

pub data Rebooking { cancel: List<Reservation>, book: List<Reservation> }

spec fn day_needs(day: Day, kind: Kind, key: Str) -> Bool {
  match kind {
    :lodge => day.night is some(stay) and stay.lodge.key == key
    :flight => any flight in day.flights { flight.ticket.key == key }
    :booking => any booking in day.bookings { booking.key == key }
  }
}

spec fn needs(trip: Trip, wanted: Reservation) -> Bool {
  at = wanted.date - trip.first_date
  0 <= at < trip.days.size and day_needs(trip.days[at], wanted.kind, wanted.key)
}

// Nights are compared by lodge and date, so a longer stay only changes at its ends.
pub fn between(before: Trip, after: Trip) -> Rebooking {
  claim every each_one: Reservation {
    result.cancel.has(each_one) == (needs(before, each_one) and not needs(after, each_one))
      and result.book.has(each_one) == (needs(after, each_one) and not needs(before, each_one))
  }

  held = needed_for(before)
  wanted = needed_for(after)
  Rebooking { cancel: held.difference(wanted).keys(), book: wanted.difference(held).keys() }
}

fn needed_for(trip: Trip) -> Set<Reservation> {
  claim every wanted: Reservation { result.has(wanted) == needs(trip, wanted) }

  var needed = Set<Reservation>()
  for at, day in trip.days { add_day(edit needed, day, trip.date(at)) }

  needed
}

fn add_day(edit needed: Set<Reservation>, day: Day, date: Int) {
  claim every wanted: Reservation {
    needed.has(wanted)
      == ((old needed).has(wanted)
        or (wanted.date == date and day_needs(day, wanted.kind, wanted.key)))
  }

  if day.night is some(stay) {
    needed.add(Reservation { kind: :lodge, key: stay.lodge.key, date })
  }

  for flight in day.flights {
    needed.add(Reservation { kind: :flight, key: flight.ticket.key, date })
  }

  for booking in day.bookings {
    needed.add(Reservation { kind: :booking, key: booking.key, date })
  }
}

// How the trip writes the name that has each key.
pub fn spellings(trip: Trip) -> Map<Text, Text> {
  var names = List<Name>()
  for day in trip.days {
    if day.night is some(stay) { names.push(stay.lodge) }
    for flight in day.flights { names.push(flight.ticket) }
    names.extend(day.bookings)
  }

  Map.of(names, name => (copy name.key, copy name.text))
}
