// The summary of nights in each village, which is a list or a table under its own title.
import scan
import ./brackets
import ./counts { Count }
import ./details
import ./markup
import ./mistakes { Mistakes }
import ./outline { Outline, Section }
import ./trip { Name, Trip }
import ./words

// A line in parts: "- Namche: ", "3 nights" and "". The row for the total has no village.
pub data Row { village: Name?, before: Text, count: Count, after: Text }

// Returns the rows by their line numbers, and checks that they're true of the trip.
pub fn read(parts: Outline, trip: Trip, edit found: Mistakes) -> Map<Int, Row> {
  var all_rows = Map<Int, Row>()
  for section in parts.sections {
    if not markup.is_summary_title(section.lines[0].text) { continue }

    var listed = Set<Text>()
    for line, row in rows_of(section, trip) {
      nights = row.nights(trip)
      if row.count.number() != nights {
        place = if row.village is some(village) { village.text[..] } else { "all" }
        found.add(line, "the days have {nights.with_noun("night", "nights")} in {place}")
      }

      if row.village is some(village) { listed.add(village.key) }
      all_rows[line] = row
    }

    for day in trip.days {
      if day.night is some(stay) and listed.add(stay.village.key) {
        found.add(section.lines[0].number, "the summary has no line for {stay.village.text}")
      }
    }
  }

  all_rows
}

// The rows may follow an introduction or a table's head, and end at the next other text. After
// that, a total is only taken for one of nights if it's right, since it may be a price.
fn rows_of(section: Section, trip: Trip) -> Map<Int, Row> {
  var rows = Map<Int, Row>(), has_ended = false
  for line in section.lines[1..] {
    if read_row(line.text) is some(row) and row.is_about_nights(trip) {
      is_right_total = row.village is none and row.count.number() == trip.nights()
      if is_right_total or not has_ended { rows[line.number] = row }
    } else if not rows.is_empty() and not line.text.is_blank() and not markup.is_rule(line.text) {
      has_ended = true
    }
  }

  rows
}

// "Namche: 3" is, but "Call us: 4410151" isn't.
fn Row.is_about_nights(self, trip: Trip) -> Bool {
  @count.unit() is not none or @before.has('|') or @nights(trip) > 0
}

// Reads "- Namche: 3 nights", "| Namche | Hotel Khangri | 3 |" or "3 nights in Namche". A number in
// square brackets belongs to its reference.
fn read_row(line: Str) -> Row? {
  var scanner = scan.new(line)
  while not scanner.is_at_end() {
    before = line[..scanner.offset()]
    count = counts.read(edit scanner) else {
      words.skip_with_brackets(edit scanner)
      continue
    }

    after = scanner.rest
    is_alone = before.bytes.last() is none | some(' ' | '\t' | ':' | '|' | '*' | '_')
      and (count.unit() == :night or (count.unit() is none and first_cell(after).is_empty()))
    name = village_in(before) else village_in(after.trim_start().strip_prefix("in ") else "")
    if is_alone and name is some(village) {
      is_total = village.key is "total" | "total nights" | "in all"
      return Row { village: if is_total { none } else { village }, before, count, after }
    }
  }

  none
}

fn first_cell(text: Str) -> Str { markup.undecorated(text.cut('|').0) }

pub fn village_in(text: Str) -> Name? {
  plain = brackets.unlinked(text)
  cell = first_cell(plain.trim_start().trim_prefix("|")).cut(':').0
  place = details.place_in(cell.cut_text("–").0.cut_text("—").0)
  if place.is_empty() { none } else { Name(place) }
}

pub fn Row.nights(self, trip: Trip) -> Int {
  if @village is some(village) { trip.nights_in(village) } else { trip.nights() }
}

// The row's line for a changed trip, or none if the trip no longer stays in its village.
pub fn Row.write(self, trip: Trip) -> Text? {
  nights = @nights(trip)
  if nights == 0 and @count.number() != 0 and @village is not none { return none }
  "{@before}{@count.write(nights)}{@after}"
}
