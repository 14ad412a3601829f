// Which reservations to cancel and to make, so that those held for one trip will suit another.
import ./dates { Date }
import ./trip { Day, Name, Trip }

pub table Kind | title: Str {
  lodge        | "Lodge"
  flight       | "Flight"
  booking      | "Booking"
}

// `key` is that of its Name. A lodge's date is the evening of the night. A day may need several
// that are alike, such as two porters, and `number` tells them apart, from 0 up.
pub data Reservation { kind: Kind, key: Text, date: Date, number: Int = 0 }

pub data Rebooking { cancel: List<Reservation>, book: List<Reservation> }

spec fn day_needs(day: Day, wanted: Reservation) -> Bool {
  how_many = match wanted.kind {
    :lodge => if day.night?.lodge.key == wanted.key { 1 } else { 0 }
    :flight => day.flights.count(flight => flight.ticket.key == wanted.key)
    :booking => day.bookings.count(booking => booking.key == wanted.key)
  }

  0 <= wanted.number < how_many
}

pub spec fn needs(trip: Trip, wanted: Reservation) -> Bool {
  at = wanted.date - trip.first_date
  0 <= at < trip.days.size and day_needs(trip.days[at], wanted)
}

// Nights are compared by lodge and date, so a longer stay only changes at its ends.
pub fn between(before: Trip, after: Trip) -> Rebooking {
  claim every each_one: Reservation {
    result.cancel.has(each_one) == (needs(before, each_one) and not needs(after, each_one))
      and result.book.has(each_one) == (needs(after, each_one) and not needs(before, each_one))
  }

  claim every each_one: Reservation {
    result.cancel.count_of(each_one) <= 1 and result.book.count_of(each_one) <= 1
  }

  held = needed_for(before)
  wanted = needed_for(after)
  Rebooking { cancel: held.difference(wanted).keys(), book: wanted.difference(held).keys() }
}

fn needed_for(trip: Trip) -> Set<Reservation> {
  claim every wanted: Reservation { result.has(wanted) == needs(trip, wanted) }

  var needed = Set<Reservation>()
  for at, day in trip.days { add_day(edit needed, day, trip.date(at)) }

  needed
}

fn add_day(edit needed: Set<Reservation>, day: Day, date: Date) {
  claim every wanted: Reservation {
    needed.has(wanted)
      == ((old needed).has(wanted) or (wanted.date == date and day_needs(day, wanted)))
  }

  if day.night is some(stay) {
    needed.add(Reservation { kind: :lodge, key: stay.lodge.key, date })
  }

  add_each(edit needed, :flight, day.flights.map(flight => copy flight.ticket), date)
  add_each(edit needed, :booking, day.bookings, date)
}

fn add_each(edit needed: Set<Reservation>, kind: Kind, names: [Name], date: Date) {
  claim every wanted: Reservation {
    needed.has(wanted) == ((old needed).has(wanted) or is_among(wanted, kind, names, date))
  }

  for at, name in names {
    number = names[..at].count(earlier => earlier.key == name.key)
    needed.add(Reservation { kind, key: name.key, date, number })
  }
}

spec fn is_among(wanted: Reservation, kind: Kind, names: [Name], date: Date) -> Bool {
  wanted.kind == kind
    and wanted.date == date
    and 0 <= wanted.number < names.count(name => name.key == wanted.key)
}
