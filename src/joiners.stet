// The signs and words that join two days, as in "Days 2–7" and "Days 3 and 6". Three kinds of text
// have them, and one that's missed has another result in each. So each has its own list, and adding
// to one changes what the program answers.

// In a heading or a row, one that's missed would let several days pass for one, so every kind of
// dash counts. A comma, a "/" or a spaced dash also parts a title, and several_days looks at what
// follows those.
pub fn is_heading_dash(text: Str) -> Bool { text is "-" | "–" | "—" | "\u{2010}" | "\u{2011}" }

pub fn is_heading_word(text: Str) -> Bool { text is "and" | "&" | "+" | "to" | "through" }

// In a reference, one that isn't listed makes a mistake, which the author can reword. So these are
// just the ones that are followed. `link` has no spaces, and `days` is how many come before it.
pub fn joins_in_reference(link: Str, days: Size) -> Bool {
  // A "/" only joins a pair, since more numbers than that may be a date.
  if link == "/" { return days == 1 }

  sign = link.trim_prefix(",")
  days > 0 and (link == "," or sign is "-" | "–" | "—" | "&" or is_reference_word(sign))
}

pub fn is_reference_word(word: Str) -> Bool { word is "to" | "and" | "or" | "until" }

// Prose is never edited, so one that's missed only costs a line of the report. These are matched
// with their spaces, and README.md gives the others as a known limit.
pub const in_prose: [Str; 5] = ["-", "–", ", ", " and ", " to "]
