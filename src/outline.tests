// Each section's day number, or "-", and how many lines it has.
fn shape(text: Str) -> Text {
  read(text).sections
    .map(section => "{section.heading?.number else "-"}:{section.lines.size}")
    .join(" ")
}

test "a day keeps its smaller headings, and ends at a larger one" {
  expect shape("Title\n## Day 1\n### Meals\nTea\n# Week two\n## Day 2\n## Prices\n")
    == "-:1 1:3 -:1 2:1 -:1"
}

test "a rule ends only the last day, and an underline doesn't" {
  expect shape("Day 1\n\n---\nDay 2\n-----\nFly home\n\n---\nTerms") == "1:3 2:4 -:2"
}

fn is_record(line: Str) -> Bool {
  line.trim().strip_prefix("<!-- trekshift: ") is some(rest) and rest.ends_with(" -->")
}

test "no line is lost or changed, and records are set aside" (pieces: List<Text>) {
  text = (["\u{feff}Day 1\r"] + pieces).join("\n") + "\n"
  outline = read(text)
  lines = text.trim_suffix("\n").split('\n').list()
  kept = outline.sections.flat_map(section => section.lines.map(line => copy line.text))
  expect outline.opening + kept.join("\n") == lines.filter(line => not is_record(line)).join("\n")
  expect outline.records.map(record => record_line(record))
    == lines.filter(line => is_record(line)).map(line => "{line.trim()}")
}

test "an empty record is still a record" {
  expect read("Day 1\n<!-- trekshift:  -->\n").records == [""]
  expect shape("Day 1\n<!-- trekshift:  -->\nTea") == "1:2"
}

test "the last day keeps a smaller underlined title, and the summary keeps its rule" {
  expect shape("Day 1\n=====\n\nMeals\n-----\nTea\n\nTerms\n=====\n") == "1:7 -:2"
  expect shape("Day 1\nNights\n\n---\nJiri: 1\n") == "1:1 -:4"
}

test "an underline doesn't cut the last day off from its details" {
  expect shape("Day 1\nFly home\n---\n\nTicket\n---\nFlight: A to B\n---\nTerms") == "1:7 -:2"
}
