import random
import server/scenarios { CommandResult }
import ./itinerary
import ./main { saved, trekshift, with_files }
import ./samples { edited }
import ./shift { Refused }
import ./texts { changed, mistakes_in, rest_after }

pub const three_days = """
  ## Day 1 – Mon 5 Apr 2027 – Up to Namche
  Overnight: Namche (3,440 m), Hotel Khangri

  ## Day 2 – Around Namche [acclimatisation] – 6 April
  Overnight: Namche (3,440 m), Hotel Khangri

  ## Day 3 – Wed 7 Apr – Home

  """

pub const day_table = """
  ## At a glance
  | Day | Date | Programme | Night |
  |-|-|-|-|
  | 1 | 5 Apr | Climb | Namche |
  | 2 | 6 Apr | Walk on | Namche |
  | 3 | 7 Apr | Leave | – |

  """

pub const day_list = "Outline itinerary\nDay 1: Climb\nDay 2: Walk on\nDay 3: Leave\n"

// The mistakes in the table, after one edit.
pub fn table_mistakes(phrase: Str, replacement: Str) -> Text {
  mistakes_in(edited(day_table, phrase, replacement) + three_days)
}

// How many rows each overview has.
pub fn sizes_in(text: Str) -> List<Int> {
  itinerary.read(text).outline.sections.filter_map(section => section.overview?.rows.size)
}

test "a number, a date and a night may each be written in many ways" {
  (phrase, replacement) = each(
    ("| 2 |", "| **Day 02** |"),
    ("| 2 |", "|DAY _2_ (rest)|"),
    ("| 2 |", "2. |"),
    ("6 Apr", "**Tuesday**, April 6th, 2027"),
    ("6 Apr", "2027-04-06 (tue)"),
    ("6 Apr", "Founder's day, 6 Apr"),
    ("on | Namche", "on | **NAMCHE** (3,440 m), any lodge"),
    ("on | Namche", "on | [Namche](map.html) – Hotel Khangri"),
    ("Walk on", "Khumjung \\| Khunde, and home on 7 Apr"),
    ("| – |", "| - |"),
    ("| – |", "| |"),
    ("| – |", ""),
    ("| Night |\n|-|", "| **Overnight** |\n| :-: |"),
  )
  expect sizes_in(edited(day_table, phrase, replacement) + three_days) == [3]
}

test "a missing row is listed at the title, and no other row is blamed" {
  expect table_mistakes("| 2 | 6 Apr | Walk on | Namche |\n", "")
    == "trek:1: the overview has no row for Day 2"
  expect table_mistakes("| 3 |", "\n| 3 |") == "trek:1: the overview has no row for Day 3"
}

test "an extra row is a mistake" {
  expect table_mistakes("– |", "– |\n| {each("4", "Day 4", "0", "Total", "3rd", "")} | 8 Apr |")
    == "trek:7: this row isn't for a day of this trip"
  expect table_mistakes("| 3 |", "| 2 | 6 Apr | Again | Namche |\n| 3 |")
    == "trek:6: the overview already has a row for Day 2"
}

test "a misplaced row is a mistake" {
  expect mistakes_in("At a glance\n| Day |\n|-|\n| 1 |\n| 3 |\n| 2 |\n{three_days}")
    == "trek:5: expected the row for Day 2 here\ntrek:6: expected the row for Day 3 here"
}

test "one row for several days is a mistake" {
  cell = each("2–3", "2 - 3", "Days 2-3", "**2** & **3**", "2, 3", "2/3", "Day 2 to Day 3")
  expect table_mistakes("| 2 |", "| {cell} |")
    == "trek:5: this row is for several days, and each needs its own"
}

test "a wrong date, weekday or village is a mistake" {
  expect table_mistakes("6 Apr", each("7 Apr", "Wed 6 Apr", "wed 6 Apr", "6 Apr 2028", "Tue", ""))
    == "trek:5: Day 2 should be dated Tue 6 Apr 2027"
  expect table_mistakes("on | Namche", "on | {each("Tengboche", "Namche Bazaar", "–", "")}")
    == "trek:5: the night of Day 2 is in Namche"
  expect table_mistakes("–", "Namche")
    == "trek:6: Day 3 has no night, so its cell should be empty or a dash"
}

test "a mark in a row is a mistake" {
  expect table_mistakes("Walk on", "Walk on [spare]")
    == "trek:5: this belongs in a day, but it's outside them all"
}

test "a list's mistakes are listed with their lines" {
  (phrase, replacement, mistake) = each(
    ("Day 1: Climb\n", "", "1: the overview has no row for Day 1"),
    ("Day 2: Walk on\nDay 3: Leave\n", "", "1: the overview has no row for Day 2"),
    ("Leave", "Leave\nDay 4: 8 Apr", "5: this row isn't for a day of this trip"),
    ("Leave", "Leave\nDay 1: Again", "5: the overview already has a row for Day 1"),
    ("Walk on", "Wed 6 Apr", "3: Day 2 should be dated Tue 6 Apr 2027"),
    ("Day 2:", "Days 2–3:", "3: this row is for several days"),
    ("Day 2:", "Day 2 - 3:", "3: this row is for several days"),
    ("Day 2:", "- Day 2 and 3", "3: this row is for several days"),
    ("Walk on", "Walk on [fixed]", "3: this belongs in a day"),
    ("Walk on", "Walk on [fxed]", "3: [fxed] should be"),
  )
  stale = edited(day_list, phrase, replacement)
  expect mistakes_in(stale + three_days).starts_with("trek:{mistake}")
  expect mistakes_in(three_days + stale).count("\n") == mistakes_in(stale + three_days).count("\n")
}

test "a number or an aside in a list's wording is no mistake" {
  wording = each(" – 3 hours", " - 4,410 m", " – 06:10 flight", ", 5-6 hours", ": Walk [optional]")
  expect sizes_in(edited(day_list, ": Walk on", wording) + three_days) == [3]
}

test "a wrong date in square brackets is a mistake, unless it's a reference in the wording" {
  expect table_mistakes("6 Apr", each("[7 Apr]", "[Wed 6 Apr]", "Wed [6 Apr]", "[6 May]"))
    == "trek:5: Day 2 should be dated Tue 6 Apr 2027"
  expect mistakes_in(
    edited(day_list, "Walk on", each("[7 Apr] Walk", "Walk – [7 Apr]")) + three_days
  ) == "trek:3: Day 2 should be dated Tue 6 Apr 2027"
  expect after_a_rest(edited(day_list, "Climb", "Climb, and back on [7 Apr]"))
    .contains("Day 1: Climb, and back on [8 Apr]\nDay 2: Rest day in Namche\n")
}

const scraps: List<Text> = [
  "", "\n", "|", "\\", "[", "]", "](é)", "(", "**", "–", "2", " 6 Apr ", "tue ", "Day 1", "[Day 2]",
  "नाम्चे",
]

const sample = """
  At a glance
  | Day | Date | Programme | Night |
  |-|-|-|-|
  | [Day 1] | [Mon 5 Apr] | Climb | Namche |
  | **2** | Tue [6 Apr](a) | Walk on | Namche, for [Day 3] |
  | 3 | 7 Apr | Leave | – |
  Outline itinerary
  - [Day 1, Monday]: Climb
  Day 2 – [6 Apr] – Walk on
  Day 3: Leave

  """

expect sizes_in(sample + three_days) == [3, 3]

test "a damaged overview is changed or refused, keeps its wording, and nothing panics" (seed: u64) {
  var rng = random.new(seed)
  for _ in 0..50 {
    var bytes = copy sample.bytes
    for _ in 0..=rng.below(2) {
      at = rng.below(bytes.size)
      scrap = try rng.choice(scraps)
      bytes = concat([bytes[..at], scrap, bytes[min(at + rng.below(3), bytes.size)..]])
    }

    text = "{bytes.utf8_lossy()}\n{three_days}"
    _ = itinerary.read(text) catch _ { continue }
    shifted = changed(text, rest_after(1 + rng.below(2))) catch Refused(_) { continue }

    for words in ["Climb", "Walk on", "Leave"] {
      expect shifted.text.count(words) >= text.count(words)
    }
  }
}

pub const stale_overview = """
  ## At a glance
  | Day | Date | Programme | Night |
  |-|-|-|-|
  | 1 | 5 Apr | Climb | Namche |
  | 2 | 6 Apr | Walk on | Tengboche |
  | 3 | 7 Apr | Leave | – |

  ## Day 1 – Mon 5 Apr 2027 – Up to Namche
  Overnight: Namche (3,440 m), Hotel Khangri

  ## Day 2 – Around Namche [acclimatisation] – 6 April
  Overnight: Namche (3,440 m), Hotel Khangri

  ## Day 3 – Wed 7 Apr – Home

  ## Nights
  - Namche: 2 nights

  """

test "check fails if an overview has a wrong village" with scenarios {
  with_files(stale_overview, "", () => {
    expect trekshift("check trek.md")
      == CommandResult { exit_code: 1, stderr: "trek.md:5: the night of Day 2 is in Namche\n" }
    expect saved() == stale_overview
  })
}

test "nothing is changed if an overview has no row for a day" with scenarios {
  trek = """
    # A short trek

    **Outline itinerary**
    - Day 1: Climb
    - Day 2: Around Namche

    ## Day 1 – Mon 5 Apr 2027 – Up to Namche
    Overnight: Namche (3,440 m), Hotel Khangri

    ## Day 2 – Around Namche [acclimatisation] – 6 April
    Overnight: Namche (3,440 m), Hotel Khangri

    ## Day 3 – Wed 7 Apr – Home

    ## Nights
    - Namche: 2 nights

    """
  with_files(trek, "", () => {
    expect trekshift("insert trek.md --after 1")
      == CommandResult { exit_code: 1, stderr: "trek.md:3: the overview has no row for Day 3\n" }
    expect saved() == trek
  })
}

// The text above the days, after a rest day is added to follow Day 1.
pub fn after_a_rest(opening: Str) -> Text {
  changed(opening + three_days).text.cut_text("## Day 1").0
}
