// Whole texts, compared with a model that's written from the spec and calls none of the code.
import time
import ./agency_file
import ./draft { DayKind }
import ./samples

table Village | text: Str {
  jiri        | "Jiri"
  bhandar     | "Bhandar"
  junbesi     | "Junbesi"
}

table Sort        | mark: Str {
  plain           | ""
  spare           | " [spare]"
  acclimatisation | " [acclimatisation]"
  fixed           | " [fixed]"
}

data Entry { title: Text, village: Village, sort: Sort }

const weekdays: List<Text> = ["Mon", "Tue", "Wed", "Thu", "Fri", "Sat", "Sun"]

fn date_text(first: time.Date, at: Int) -> Text {
  date = first.plus_days(at) else panic("it's far from the year 9999")
  "{weekdays[date.weekday() - 1]} {date.day} {time.month_names[date.month - 1][..3]} {date.year}"
}

fn text_of(first: time.Date, entries: [Entry]) -> Text {
  count = entries.size
  var text = "You leave on [Day {count + 1}, {date_text(first, count)}], after [{count.with_noun("night", "nights")}].\n\n"
  for at, entry in entries {
    text += "Day {at + 1}: {date_text(first, at)}: {entry.title}{entry.sort.mark}\n"
    text += "Overnight: {entry.village.text}\n\n"
  }

  text += "Day {count + 1}: {date_text(first, count)}: Leave\n\nNights:\n"
  for village in Village.all {
    nights = entries.count(entry => entry.village == village)
    if nights > 0 {
      text += "{village.text}: {nights.with_noun("night", "nights")}\n"
    }
  }

  text
}

fn new_entry(kind: Str, village: Village, sort: Sort) -> Entry {
  Entry { title: "{kind} day in {village.text}", village, sort }
}

// Adds a rest day at `at`. If a fixed booking lies ahead, the first spare day before it has to go.
fn model_insert(edit entries: List<Entry>, at: Int) -> Bool {
  if entries[at..].find_where(entry => entry.sort == :fixed) is some(distance) {
    spare = range_of(at, at + distance).first_where(
      i => entries[i].sort == :spare and entries[i].village == entries[i - 1].village
    ) else return false
    _ = entries.remove(spare)
  }

  entries.insert(at, new_entry("Rest", entries[at - 1].village, :plain))
  true
}

fn range_of(from: Int, to: Int) -> List<Int> { List.filled_by(to - from, i => from + i) }

// Removes the day at `at`. If a fixed booking lies ahead, a spare day is put just before it.
fn model_remove(edit entries: List<Entry>, at: Int) -> Bool {
  if at == 0 or entries[at].sort is :fixed | :acclimatisation { return false }
  if entries[at].village != entries[at - 1].village { return false }
  if entries[at].sort == :spare and entries.get(at + 1)?.sort == :fixed { return false }

  _ = entries.remove(at)
  if entries[at..].find_where(entry => entry.sort == :fixed) is some(distance) {
    entries.insert(at + distance, new_entry("Spare", entries[at + distance - 1].village, :spare))
  }

  true
}

type Days = List<(Village, Sort)> where 1 <= it.size <= 12
type Steps = List<(Bool, u8)> where it.size <= 6

test "a run of requests gives the model's text, and each can be repeated" (
  days: Days,
  steps: Steps,
  start: u16,
) {
  first = time.Date.from_day_number(20_000 + start)
  var entries = List<Entry>()
  for at, (village, sort) in days { entries.push(Entry { title: "Stage {at}", village, sort }) }

  var text = text_of(first, entries), done = List<Request>()
  for step, (is_insert, choice) in steps {
    day = Int(choice) % entries.size + 1
    request = Request {
      action: if is_insert { :insert(:after(day), 1, :rest, none) } else { :remove(day, 1) },
      label: "{step}",
    }

    is_possible = if is_insert {
      model_insert(edit entries, day)
    } else {
      model_remove(edit entries, day - 1)
    }

    if not is_possible {
      expect apply(itinerary.read(text), Agency {}, request) fails Refused { .. }
      continue
    }

    text = (try apply(itinerary.read(text), Agency {}, request)).text
    expect text.cut_text("\n<!--").0 == text_of(first, entries)

    done.push(request)
    for earlier in done {
      expect apply(itinerary.read(text), Agency {}, earlier) is none
    }
  }
}

test "removing an added day gives back the same text" {
  original = samples.edited(samples.everest(), " [fixed]", "")
  daily = agency_file.read(
    "Flight Kathmandu to Lukla: daily\nFlight Lukla to Kathmandu: daily\nFlight Kathmandu to Doha: daily"
  )
  (after, count) = (each(1..=10), each(1, 2, 30, 400))
  longer = apply(itinerary.read(original), daily, Request {
    action: :insert(:after(after), count, :spare, none),
  }) catch Refused(e) {
    // Over a year, the example's first date has to be given a year.
    expect count == 400 and e.reason.contains("[Monday 5 April] needs its year")
    return
  }

  shorter = try apply(itinerary.read((try longer).text), daily, Request {
    action: :remove(after + 1, count),
  })

  expect shorter.text.cut_text("\n<!--").0 == original
}

table Scrap   | text: Str {
  nothing     | ""
  newline     | "\n"
  open        | "["
  close       | "]"
  parenthesis | "("
  colon       | ":"
  dash        | "–"
  digit       | "9"
  bold        | "**"
  rule        | "\n\n---\n"
  heading     | "\n# "
  day         | "Day 3"
  date        | " 6 Apr "
  weekday     | "Tue"
  spare       | "[spare]"
  nights      | "\nNights\n"
  nepali      | "नाम्चे"
  record      | "\n<!-- trekshift: x -->\n"
}

test "a damaged itinerary is changed or refused, loses no wording, and nothing panics" (
  damage: [(u16, u8, Scrap); 2],
  day: u8,
  is_insert: Bool,
  kind: DayKind,
  title: request.Title?,
) {
  var bytes = copy samples.everest().bytes
  for (position, length, scrap) in damage {
    // Small numbers are drawn most often, so they're spread over the text.
    at = Int(position) * 97 % bytes.size
    bytes = concat([bytes[..at], scrap.text, bytes[min(at + length % 8, bytes.size)..]])
  }

  before = itinerary.read(bytes.utf8_lossy()) catch _ { return }
  number = Int(day) % 12 + 1
  action: request.Action = if is_insert {
    :insert(:after(number), 1, kind, title)
  } else {
    :remove(number, 1)
  }

  shifted = try (apply(before, samples.supplied(), Request { action }) catch Refused(_) { return })
  expect report.conflicts(itinerary.read(shifted.text).trip, samples.supplied()) == []

  // A line with no number and no brackets has nothing to bring up to date. It's either kept as it
  // was, or quoted in the report with the day that was taken out.
  for line in bytes.utf8_lossy().split('\n') {
    if line.bytes.any(byte => byte.is_digit() or byte == '[') { continue }
    expect shifted.text.split('\n').has(line) or shifted.report.contains("    {line.trim()}\n")
  }
}

test "a text that says anything other than the plan is refused" {
  (phrase, replacement) = each(
    ("Apr", "May"),
    ("Start: Jiri", "Start: Salleri"),
    ("Jiri, Inn", "Jiri, Camp"),
    ("Booking: Guide\n", ""),
    ("Guide", "Guide\nFlight: A to B"),
    ("Guide", "Guide [spare]"),
    (" [fixed]", ""),
    ("Guide", "Guide\nOvernight: Jiri\nDay 3: 7 Apr"),
  )
  text =
    "Day 1: 5 Apr 2027 [fixed]\nStart: Jiri\nOvernight: Jiri, Inn\nDay 2: 6 Apr\nBooking: Guide\n"
  planned = itinerary.read(text).trip
  expect check_reads_back(text, planned, []) succeeds

  expect check_reads_back(text.replace(phrase, replacement), planned, []) fails Refused {
    reason: "The changed itinerary wouldn't read back as the trip that was planned.",
  }
}

test "a text that has lost or gained a record is refused" {
  text = "Day 1: 5 Apr 2027\n<!-- trekshift: a -->\n"
  records: List<Text> = each([], ["b"], ["b", "a"])
  expect check_reads_back(text, itinerary.read(text).trip, records) fails Refused { .. }
}
