// Drawn trips with flights, bookings and permits, compared with a slow model. The model is written
// from SPEC.md and NOTES.md, calls none of the code, and tries every way to carry a change through.
import random { Rng }
import time
import ./agency_file
import ./draft { DayKind }
import ./itinerary
import ./mistakes { Mistakes }
import ./request { Request }
import ./shift
import ./stays

const villages: List<Text> = ["Jiri", "Bhandar", "Junbesi", "Upper Jiri", "Lower Jiri"]
const routes: List<Text> = ["A to B", "B to A"]
const weekdays: List<Text> = ["Mon", "Tue", "Wed", "Thu", "Fri", "Sat", "Sun"]

// The names that a permit or a request may give, each with the villages that share its words.
const permit_names: Map<Text, List<Text>> = Map.of_pairs([
  ("Jiri", ["Jiri", "Upper Jiri", "Lower Jiri"]),
  ("Upper Jiri", ["Jiri", "Upper Jiri"]),
  ("Bhandar", ["Bhandar"]),
  ("Junbesi", ["Junbesi"]),
  ("Junbesi-Bhandar Ridge", ["Junbesi", "Bhandar"]),
  ("Bhandara", []),
])

type Source = original(Int) | requested | absorbing | waiting

data Stage {
  source: Source,
  title: Text,
  start: Text? = none,
  says_start: Bool = false,
  village: Text? = none,
  lodge: Text = "Inn",
  flights: List<Text> = [],
  porters: Int = 0,
  marks: List<Text> = [],
  refers_to: Int? = none,  // The original position of a day that its text mentions.
}

// Its first and last dates are counted from the trip's. With no village, it's for every day.
data Pass { first: Int, last: Int, village: Text? }

data Case {
  first_date: Int,
  stages: List<Stage>,
  flown: List<(Text, Int)> = [],  // A route, and a weekday from 0 to 6.
  passes: List<Pass> = [],
  at: Int = 0,
  name: Text? = none,  // What's given with --in. Then `at` is the end of the stay that it means.
  removed: Int = 0,
  added: Int = 0,
  kind: DayKind = :rest,
  may_wait: Bool = false,
  has_table: Bool = false,  // An overview before the days.
  has_list: Bool = false,   // An overview after them.
}

fn Case.weekday(self, at: Int) -> Int { time.Date.from_day_number(@first_date + at).weekday() - 1 }

fn Case.date(self, at: Int) -> Text {
  date = time.Date.from_day_number(@first_date + at)
  "{weekdays[@weekday(at)]} {date.day} {time.month_names[date.month - 1][..3]} {date.year}"
}

fn Pass.is_for(self, stage: Stage) -> Bool {
  name = @village else return true
  permit_names[name].any(village => village == stage.start or village == stage.village)
}

// Drawing a case.

fn one_in(edit rng: Rng, odds: Int) -> Bool { rng.below(odds) == 0 }
fn pick(edit rng: Rng, choices: [Text]) -> Text { choices[rng.below(choices.size)] }

fn draw_stages(edit rng: Rng) -> List<Stage> {
  count = 2 + rng.below(9)
  var stages = List<Stage>(), here = pick(edit rng, villages)
  for at in 0..count {
    var stage = Stage { source: :original(at), title: "Stage {at}" }
    stage.says_start = one_in(edit rng, 2)
    if at > 0 or stage.says_start { stage.start = here }
    if one_in(edit rng, 2) { here = pick(edit rng, villages) }
    if at < count - 1 or one_in(edit rng, 4) { stage.village = here }
    if one_in(edit rng, 4) { stage.lodge = "Camp" }
    for route in routes {
      if one_in(edit rng, 7) { stage.flights.push(route) }
    }

    if one_in(edit rng, 3) { stage.porters = 1 + rng.below(2) }
    if one_in(edit rng, 2) { stage.marks.push("spare") }
    if one_in(edit rng, 8) { stage.marks.push("acclimatisation") }
    if one_in(edit rng, if at == count - 1 { 3 } else { 16 }) { stage.marks.push("fixed") }
    if one_in(edit rng, 10) { stage.refers_to = rng.below(count) }
    stages.push(stage)
  }

  stages
}

// The agency nearly always allows the original trip, with a little room on each side.
fn draw_agency(edit rng: Rng, edit case: Case) {
  for route in routes {
    for _ in 0..rng.below(3) { case.flown.push((route, rng.below(7))) }
    for at, stage in case.stages {
      if stage.flights.has(route) and not one_in(edit rng, 20) {
        case.flown.push((route, case.weekday(at)))
      }
    }
  }

  for _ in 0..rng.below(3) {
    var pass = Pass { first: 0, last: 0, village: none }
    if not one_in(edit rng, 4) { pass.village = pick(edit rng, permit_names.keys()) }
    pass.first = (case.stages.find_where(stage => pass.is_for(stage)) else 0) - rng.below(3)
    pass.last = (case.stages.find_last_where(stage => pass.is_for(stage)) else 0) + rng.below(6)
    if one_in(edit rng, 20) { pass.last = pass.first }
    case.passes.push(pass)
  }
}

fn draw(edit rng: Rng) -> Case {
  var case = Case { first_date: 20_000 + rng.below(2_000), stages: draw_stages(edit rng) }
  draw_agency(edit rng, edit case)
  case.at = min(rng.below(case.stages.size + 1), rng.below(case.stages.size + 1))
  case.may_wait = one_in(edit rng, 2)
  case.has_table = one_in(edit rng, 2)
  case.has_list = one_in(edit rng, 2)
  if one_in(edit rng, 2) {
    case.removed = if one_in(edit rng, 4) { 2 } else { 1 }
  } else {
    case.at += 1
    case.added = 1 + rng.below(3)
    case.kind = DayKind.all[rng.below(3)]
    if one_in(edit rng, 3) {
      case.name = pick(edit rng, permit_names.keys())
      case.at = if case.villages_meant() is [village] { case.end_of_first_stay(village) } else { 0 }
    }
  }

  case
}

// The model.

// A request's name is compared as a permit's is, unless a night is spent under just that name.
fn Case.villages_meant(self) -> List<Text> {
  name = @name else return []
  slept_in = villages.filter(village => @stages.any(stage => stage.village == village))
  slept_in.filter(village => if slept_in.has(name) {
    village == name
  } else {
    permit_names[name].has(village)
  })
}

fn Case.end_of_first_stay(self, village: Str) -> Int {
  var end = 0
  for run in @stages.chunks_by(stage => stage.village == village) {
    end += run.size
    if run[0].village == village { break }
  }

  end
}

fn Case.is_listed(self, route: Str) -> Bool { @flown.any(flight => flight.0 == route) }

fn Case.is_grounded(self, stage: Stage, at: Int) -> Bool {
  stage.flights.any(route => @is_listed(route) and not @flown.has((route, @weekday(at))))
}

fn Case.fits(self, stage: Stage, at: Int) -> Bool {
  is_placed = if stage.marks.has("fixed") {
    stage.source == :original(at)
  } else {
    stage.flights.all(route => @is_listed(route))
  }

  is_placed
    and not @is_grounded(stage, at)
    and @passes.all(pass => not pass.is_for(stage) or pass.first <= at <= pass.last)
}

fn is_protected(stage: Stage) -> Bool { stage.marks.any(mark => mark != "spare") }

fn ends_where_it_starts(first: Stage, last: Stage) -> Bool {
  first.start is not none and first.start == last.village
}

// Returns none if there's no night to follow.
fn new_stage(done: [Stage], source: Source, kind: DayKind) -> Stage? {
  previous = try done.last()
  village = try previous.village
  Stage {
    source,
    title: "{kind.name[..1].upper_ascii()}{kind.name[1..]} day in {village}",
    start: village,
    village,
    lodge: previous.lodge,
    marks: if kind == :rest { [] } else { [kind.name] },
  }
}

// Every acceptable trip that starts with `done`, and has the original days from `next` to come.
fn Case.endings(self, done: [Stage], next: Int) -> List<List<Stage>> {
  if done.last() is some(last) and not @fits(last, done.size - 1) { return [] }
  stage = @stages.get(next) else return [done]

  var found = @endings(done + [stage], next + 1)
  is_slack = stage.marks == ["spare"] and ends_where_it_starts(stage, stage)
  if done.size > next and is_slack { found += @endings(done, next + 1) }

  // A flight that hasn't come within a week never will.
  is_hopeless = done.last_items(6).count(day => day.source == :waiting) == 6
  is_early = done.size < next
  if is_early or (@may_wait and @is_grounded(stage, done.size) and not is_hopeless) {
    source = if is_early { Source.absorbing } else { Source.waiting }
    if new_stage(done, source, :spare) is some(spare) { found += @endings(done + [spare], next) }
  }

  found
}

fn position_in(stages: [Stage], was: Int) -> Int? {
  stages.find_where(stage => stage.source == :original(was))
}

// The fewest waits, then the fewest spare days used or added, and then the earliest dates.
fn Case.rank(self, stages: [Stage]) -> (Int, Int, List<Int>) {
  positions = List.filled_by(@stages.size, was => position_in(stages, was) else -1)
  (
    stages.count(stage => stage.source == :waiting),
    stages.count(stage => stage.source == :absorbing) + positions.count(at => at == -1),
    positions,
  )
}

// The changed trip, or none if the change can't be made.
fn Case.best(self) -> List<Stage>? {
  if @name is not none and @villages_meant().size != 1 { return none }

  end = @at + @removed
  if end > @stages.size or @removed == @stages.size { return none }

  named = @stages[@at..end]
  if named.any(stage => is_protected(stage)) { return none }
  if @removed > 0 and not ends_where_it_starts(named[0], named[@removed - 1]) { return none }

  var done = copy @stages[..@at]
  for _ in 0..@added { done.push(try new_stage(done, :requested, @kind)) }
  for at, stage in done {
    if not @fits(stage, at) { return none }
  }

  best = copy try @endings(done, end).min_by(stages => @rank(stages))
  comes_back = @removed > 0
    and named.all(stage => stage.marks.has("spare"))
    and best[@at..].first_items(@removed).count(stage => stage.source == :absorbing) == @removed
  if comes_back { none } else { best }
}

// The texts.

fn details(stage: Stage) -> List<Text> {
  stage.flights.map(route => "Flight: {route}")
    + List.filled_by(stage.porters, _ => "Booking: Porter")
}

// An original day's row is padded, and has wording that no other has.
fn Case.table_row(self, stage: Stage, at: Int) -> Text {
  start = "| {(at + 1).zero_pad(2)} | {@date(at)} | {stage.title}"
  night = stage.village else "–"
  if stage.source is :original(was) {
    "{start}   | {night} | Note {was} |"
  } else {
    "{start} | {night} | |"
  }
}

fn Case.list_row(self, stage: Stage, at: Int) -> Text { "Day {at + 1}: {@date(at)}: {stage.title}" }

// The lines of a report that are about the overviews.
fn Case.overview_lines(self, stages: [Stage]) -> List<Text> {
  var lines = List<Text>()
  for was, stage in @stages {
    if position_in(stages, was) is not none { continue }
    if @has_table { lines.push("    Overview: {@table_row(stage, was)}") }
    if @has_list { lines.push("    Overview: {@list_row(stage, was)}") }
  }

  for at, stage in stages {
    if @has_table and stage.source is not :original(_) {
      lines.push("  line {at + 6} has cells to fill in")
    }
  }

  lines
}

// Returns none if a day that's mentioned has gone.
fn Case.text(self, stages: [Stage]) -> Text? {
  var text = "A trek of [{stages.size.with_noun("day", "days")}].\n\n"
  if @has_table {
    text += "At a glance\n| Day | Date | Programme | Night | Notes |\n|-|-|-|-|-|\n"
    for at, stage in stages { text += "{@table_row(stage, at)}\n" }
  }

  for at, stage in stages {
    marks = stage.marks.map(mark => " [{mark}]").join("")
    text += "## Day {at + 1} – {@date(at)} – {stage.title}{marks}\n"
    if stage.refers_to is some(was) {
      now = try position_in(stages, was)
      text += "See [Day {now + 1}, {weekdays[@weekday(now)]}], on [{@date(now)}].\n"
    }

    if stage.says_start { text += "Start: {try stage.start}\n" }
    for line in details(stage) { text += "{line}\n" }
    if stage.village is some(village) { text += "Overnight: {village}, {stage.lodge}\n" }
    text += "\n"
  }

  if @has_list {
    text += "Outline itinerary\n"
    for at, stage in stages { text += "{@list_row(stage, at)}\n" }
  }

  text += "## Nights\n"
  for village in villages {
    nights = stages.count(stage => stage.village == village)
    if nights > 0 { text += "{village}: {nights.with_noun("night", "nights")}\n" }
  }

  text
}

fn Case.agency_text(self) -> Text {
  var text = ""
  for route, flights in @flown.group_by(flight => copy flight.0) {
    text += "Flight {route}: {flights.map(flight => copy weekdays[flight.1]).join(", ")}\n"
  }

  for at, pass in @passes {
    places = if pass.village is some(village) { " for {village}" } else { "" }
    text += "Permit {at}: {@date(pass.first)} to {@date(pass.last)}{places}\n"
  }

  text
}

// What a trip holds, as a name and a date for each reservation.
fn Case.held(self, stages: [Stage]) -> List<(Text, Text)> {
  var held = List<(Text, Text)>()
  for at, stage in stages {
    for name in details(stage) { held.push((name, @date(at))) }
    if stage.village is some(village) { held.push(("Lodge: {village}, {stage.lodge}", @date(at))) }
  }

  held
}

// What's held after doing just what a report says. Nothing may be cancelled and booked again.
fn after_errands(take held: List<(Text, Text)>, report: Str) -> List<(Text, Text)> {
  listing = (report.cut_text("\nReservations to change:\n").1 else "").cut_text("\n\n").0
  var name = "", cancelled = List<(Text, Text)>(), booked = List<(Text, Text)>()
  for line in listing.lines() {
    if line.strip_prefix("    cancel ") is some(date) {
      cancelled.push((name, date))
    } else if line.strip_prefix("    book   ") is some(date) {
      booked.push((name, date))
    } else {
      name = line.trim()
    }
  }

  for reservation in cancelled {
    if booked.has(reservation) { panic("it's cancelled and booked again") }
    _ = held.remove(held.find(reservation) else panic("it's cancelled, but was never held"))
  }

  held + booked
}

fn Case.run(self) -> shift.Shifted {
  request = Request {
    action: if @name is some(name) {
      :insert(:in_village(stays.read_name(name)), @added, @kind, none)
    } else if @added > 0 {
      :insert(:after(@at), @added, @kind, none)
    } else {
      :remove(@at + 1, @removed)
    },
    may_wait: @may_wait,
  }

  before = itinerary.read(@text(@stages) else panic("no day has gone yet"))
  shift.apply(before, agency_file.read(@agency_text()), request) else panic("it's a new request")
}

test "the saved text, the printed reservations and the refusals are the model's" (seed: u64) {
  var rng = random.new(seed)
  for _ in 0..100 {
    case = draw(edit rng)
    best = case.best()
    expected = best.map(stages => case.text(stages)) else none
    shifted = case.run() catch shift.Refused(refusal) {
      expect expected is none
      expect refusal.reason.contains("Reword it first") == (best is not none)
      expect refusal.reason.contains("--wait-for-flights")
        == (best is none and Case { ..case, may_wait: true }.best() is not none)
      if case.villages_meant().size > 1 {
        expect case.villages_meant().all(village => refusal.reason.contains(village))
      }

      continue
    }

    expect shifted.text.cut_text("\n<!--").0 == expected
    expect after_errands(case.held(case.stages), shifted.report).sorted()
      == case.held(try best).sorted()
    expect shifted.report.lines()
        .filter(line => ["Overview", "fill in", "still says"].any(words => line.contains(words)))
        .map(line => copy line)
      == case.overview_lines(try best)
  }
}

// The report and the text above the records, or the reason for a refusal.
fn Case.answer(self) -> Text {
  shifted = @run() catch shift.Refused(refusal) { return refusal.reason }
  shifted.report + shifted.text.cut_text("\n<!--").0
}

test "a name gets the same answer as the number of its stay's last day" (seed: u64) {
  var rng = random.new(seed)
  for _ in 0..100 {
    case = draw(edit rng)
    if case.villages_meant().size == 1 {
      expect case.answer() == Case { ..case, name: none }.answer()
    }
  }
}

test "an overview passes only if it has each day's row once, in order and unspoiled" (seed: u64) {
  var rng = random.new(seed)
  case = Case { ..draw(edit rng), has_table: true, has_list: true }
  text = try case.text(case.stages)
  count = case.stages.size
  original = text.lines().map(line => copy line)
  is_table = one_in(edit rng, 2)
  first = if is_table { 5 } else { (try original.find("Outline itinerary")) + 1 }

  var lines = copy original
  at = rng.below(count)
  other = (at + 1 + rng.below(count - 1)) % count
  row = original[first + at]
  match each(0..5) {
    0 => _ = lines.remove(first + at)
    1 => lines.insert(first + rng.below(count + 1), row)
    2 => lines.swap(first + at, first + other)
    3 => lines[first + at] = row.replace(case.date(at), case.date(other))
    else => lines[first + at] = original[first + other]
  }

  damaged = lines.join("\n")
  expect itinerary.read(damaged) fails Mistakes { .. }
  expect itinerary.read_around_overviews(damaged)?.trip == itinerary.read(text).trip
}

// What makes a case worth drawing.
fn Case.features(self) -> List<Text> {
  if @villages_meant().size > 1 { return ["a name leaves a choice"] }

  without_permits = Case { ..self, passes: [] }.best()
  best = @best() else return if without_permits is none { [] } else { ["a permit refuses"] }
  used = @stages.size - @removed - best.count(stage => stage.source is :original(_))
  waits = best.any(stage => stage.source == :waiting)

  var found = List<Text>()
  if without_permits != best { found.push("a permit changes the plan") }
  if @villages_meant() is [village] {
    if village != @name { found.push("a village is found by its words") }
    if @stages[@at..].any(stage => stage.village == village) { found.push("a second stay") }
  }

  if used > 0 { found.push("a spare day is used") }
  if waits { found.push("a wait") }
  if waits and used > 0 { found.push("a wait, and a spare day is used") }
  if best.any(stage => stage.source == :absorbing) { found.push("a spare day is added") }
  if @text(best) is none { found.push("a day that's mentioned goes") }
  found
}

test "the drawn cases reach permits, waiting, spare days and names" {
  var rng = random.new(1), seen = Map<Text, Int>()
  for _ in 0..5_000 {
    for feature in draw(edit rng).features() { seen.increment(feature) }
  }

  expect seen.size == 10 and seen.all((_, times) => times >= 10)
}
