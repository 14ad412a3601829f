// Drawn trips, for trying the many ways in which people write the same thing. What's expected is
// spelled out from a template, by none of the code that's tested.
import random
import time
import ./request { Action }
import ./shift { Shifted }
import ./texts { changed }

pub const weekdays: List<Text> = [
  "Monday",
  "Tuesday",
  "Wednesday",
  "Thursday",
  "Friday",
  "Saturday",
  "Sunday",
]

// A trip with every night in Jiri, and the positions of two of its days that a template can
// mention.
pub data Sketch { first_date: Int, size: Int, at: Int, later: Int }

// Fills in a template. <n> is the number of the day at `at`, and <+n> that of the later one.
pub fn Sketch.spell(self, template: Str) -> Text {
  var text = template.replace("<days>", "{@size}").replace("<nights>", "{@size - 1}")
  for (opening, at) in [("<", @at), ("<+", @later)] {
    date = time.Date.from_day_number(@first_date + at)
    month = time.month_names[date.month - 1]
    weekday = weekdays[date.weekday() - 1]
    suffix = match date.day {
      1 | 21 | 31 => "st"
      2 | 22 => "nd"
      3 | 23 => "rd"
      else => "th"
    }

    fields: List<(Text, Text)> = [
      ("n", "{at + 1}"),
      ("Weekday", weekday),
      ("Wd", weekday[..3]),
      ("weekday", weekday.lower_ascii()),
      ("wd", weekday[..3].lower_ascii()),
      ("d", "{date.day}"),
      ("dth", "{date.day}{suffix}"),
      ("Month", month),
      ("Mon", month[..3]),
      ("month", month.lower_ascii()),
      ("m", "{date.month}"),
      ("y", "{date.year}"),
    ]
    for (name, value) in fields { text = text.replace("{opening}{name}>", value) }
  }

  text
}

pub const usual_heading = "## Day <n> – <Weekday> <d> <Month> <y> – Walk"

// The templates that an itinerary is made from. `first_day` is in the text of Day 1.
pub data Page {
  introduction: Text = "",
  heading: Text = usual_heading,
  first_day: Text = "",
  ending: Text = "",
}

pub fn Sketch.text(self, page: Page) -> Text {
  var text = "{@spell(page.introduction)}\n\n"
  for at in 0..@size {
    text += "{Sketch { ..self, at }.spell(page.heading)}\n"
    if at == 0 { text += "{@spell(page.first_day)}\n" }
    if at < @size - 1 { text += "Overnight: Jiri\n\n" }
  }

  text + @spell(page.ending)
}

// A trip, and what it is once `action` has added rest days to it.
pub data Case { before: Sketch, action: Action, after: Sketch }

pub fn draw(seed: u64) -> Case {
  var rng = random.new(seed)
  size = 4 + rng.below(14)
  at = rng.below(size - 1)
  later = at + 1 + rng.below(size - 1 - at)
  before = Sketch { first_date: 20_000 + rng.below(2_000), size, at, later }

  (place, count) = (1 + rng.below(size - 1), 1 + rng.below(3))
  after = Sketch {
    ..before,
    size: size + count,
    at: if at < place { at } else { at + count },
    later: if later < place { later } else { later + count },
  }

  Case { before, action: :insert(:after(place), count, :rest, none), after }
}

pub fn Case.run(self, page: Page, agency: Str = "") -> Shifted {
  changed(@before.text(page), @action, agency)
}

pub fn pick(edit rng: random.Rng, choices: [Str]) -> Text { choices[rng.below(choices.size)] }

// Joins words into a line that starts with `margin` and `bullet`, and may wrap after any of them.
pub fn draw_line(edit rng: random.Rng, margin: Str, bullet: Str, words: [Text]) -> Text {
  var line = "{margin}{bullet}{words[0]}"
  for word in words[1..] {
    line += pick(edit rng, [" ", " ", "\n{margin}  ", "\r\n{margin}    ", "\n{margin}\t"]) + word
  }

  line
}

// The heading and the Overnight line of a day that's added after a Day 1 that has these.
pub fn Sketch.added_after(self, heading: Str, overnight: Str = "Overnight: Jiri") -> (Text, Text) {
  text = Sketch { ..self, at: 0 }.spell("{heading}\n{overnight}\n")
  lines = changed(text).text.split('\n').list()
  (lines[2], lines[3])
}
