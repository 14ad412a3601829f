// The list of reservations to change, as it's printed.
import ./dates
import ./reservations { Kind, Reservation, needs }
import ./trip { Day, Name, Trip }

pub table Verb | text: Str {
  cancel       | "cancel"
  book         | "book  "
}

pub data Errand { verb: Verb, reservation: Reservation }

// All that has to be done about one lodge, flight or booking.
pub data Entry { kind: Kind, name: Name, errands: List<Errand> }

spec fn is_due(errand: Errand, before: Trip, after: Trip) -> Bool {
  match errand.verb {
    :cancel => needs(before, errand.reservation) and not needs(after, errand.reservation)
    :book => needs(after, errand.reservation) and not needs(before, errand.reservation)
  }
}

spec fn is_named_in(day: Day, name: Name) -> Bool {
  day.night?.lodge == name
    or day.bookings.has(name)
    or any flight in day.flights { flight.ticket == name }
}

// Returns the entries in the order in which they're first affected.
pub fn entries(before: Trip, after: Trip) -> List<Entry> {
  // Every errand that's due is listed.
  claim every errand: Errand {
    if is_due(errand, before, after) {
      any entry in result { entry.errands.has(errand) }
    }
  }

  // No other is, and each is listed once, under its own name.
  claim every entry in result {
    every errand in entry.errands {
      is_due(errand, before, after)
        and entry.errands.count_of(errand) == 1
        and errand.reservation.kind == entry.kind
        and errand.reservation.key == entry.name.key
    }
  }

  claim every at, entry in result {
    every other in result[..at] { other.kind != entry.kind or other.name.key != entry.name.key }
  }

  // That name is spelled as it is on one of the original days.
  claim every entry in result {
    any day in before.days { is_named_in(day, entry.name) }
  }

  // An added day only repeats a lodge, so the original trip has every name.
  names = names_in(before)
  groups = in_date_order(before, after)
    .group_by(errand => (errand.reservation.kind, copy errand.reservation.key))
  groups.map(((kind, key), errands) => Entry { kind, name: names[key], errands })
}

fn in_date_order(before: Trip, after: Trip) -> List<Errand> {
  claim every errand: Errand {
    result.count_of(errand) == if is_due(errand, before, after) { 1 } else { 0 }
  }

  rebooking = reservations.between(before, after)
  errands = rebooking.cancel.map(reservation => Errand { verb: :cancel, reservation })
    + rebooking.book.map(reservation => Errand { verb: :book, reservation })
  errands.sorted_by(errand => errand.reservation.date)
}

// How the trip writes the name that has each key.
fn names_in(trip: Trip) -> Map<Text, Name> {
  claim every key, name in result {
    name.key == key and any day in trip.days { is_named_in(day, name) }
  }

  var names = List<Name>()
  for day in trip.days {
    if day.night is some(stay) { names.push(stay.lodge) }
    for flight in day.flights { names.push(flight.ticket) }
    names.extend(day.bookings)
  }

  Map.of(names, name => (copy name.key, copy name))
}

spec fn errand_line(errand: Errand) -> [u8] {
  date = dates.show(errand.reservation.date)
  if errand.verb == :cancel { "    cancel {date}\n" } else { "    book   {date}\n" }
}

spec fn entry_lines(entry: Entry) -> [u8] {
  "  {entry.kind.title}: {entry.name.text}\n".bytes
    + entry.errands.flat_map(errand => errand_line(errand))
}

pub spec fn listing(listed: [Entry]) -> [u8] {
  if listed.is_empty() { return "\nNo reservations need changing.\n" }
  "\nReservations to change:\n".bytes + listed.flat_map(entry => entry_lines(entry))
}

pub fn write(listed: [Entry]) -> Text {
  claim result.bytes == listing(listed)

  if listed.is_empty() { return "\nNo reservations need changing.\n" }

  var text = "\nReservations to change:\n"
  for entry in listed {
    text += "  {entry.kind.title}: {entry.name.text}\n"
    for errand in entry.errands {
      text += "    {errand.verb.text} {dates.show(errand.reservation.date)}\n"
    }
  }

  text
}
