// An overview of the trip, which has one row for each day.
import ./dates
import ./mistakes { Mistakes }
import ./rows { Form, Row }
import ./rules { has_row_for_each_day, is_row_for }
import ./trip { Trip }

pub data Overview { form: Form, rows: List<Row> }

// Lists what isn't true of the trip. `title` is the number of the title's line.
pub fn Overview.check(self, title: Int, trip: Trip, edit found: Mistakes) {
  claim found.list.size >= (old found).list.size
  claim if found.list.is_empty() { has_row_for_each_day(@rows, trip) }

  listed = Set.of(@rows.filter_map(row => day_of(row, trip)))
  var seen = Set<Size>(), due = 0
  for done, row in @rows {
    invariant if found.list.is_empty() {
      due == done
        and due <= trip.days.size
        and every at in 0..done { is_row_for(@rows[at], trip, at) }
    }

    // One missing row doesn't make all those below it misplaced.
    while due < trip.days.size and not listed.has(due) {
      add_missing(due, title, edit found)
      due += 1
    }

    line = row.line.number
    at = day_of(row, trip) else {
      found.add(line, "this row isn't for a day of this trip")
      continue
    }

    if not seen.add(at) {
      found.add(line, "the overview already has a row for Day {at + 1}")
      continue
    }

    if at != due { found.add(line, "expected the row for Day {due + 1} here") }
    check_row(row, at, trip, edit found)
    due += 1
  }

  for at in due..trip.days.size { add_missing(at, title, edit found) }
}

// The position of the day whose number a row has.
fn day_of(row: Row, trip: Trip) -> Size? {
  number = try row.parts.number.to_int()
  if 1 <= number <= trip.days.size { number - 1 } else { none }
}

fn add_missing(at: Int, title: Int, edit found: Mistakes) {
  found.add(title, "the overview has no row for Day {at + 1}")
}

fn check_row(row: Row, at: Size, trip: Trip, edit found: Mistakes) {
  line = row.line.number
  if row.is_for_several_days {
    return found.add(line, "this row is for several days, and each needs its own")
  }

  date = trip.date(at)
  is_misdated = if row.parts.date is some(written) {
    not written.names(date)
  } else {
    row.needs_date
  }

  if is_misdated {
    found.add(line, "Day {at + 1} should be dated {dates.show(date)}")
  }

  if trip.days[at].night is some(stay) {
    if not row.nights.all(night => night.villages.any(name => name.key == stay.village.key)) {
      found.add(line, "the night of Day {at + 1} is in {stay.village.text}")
    }
  } else if not row.nights.all(night => night.is_blank) {
    found.add(line, "Day {at + 1} has no night, so its cell should be empty or a dash")
  }
}
