// Each section's day number, or "-", and how many lines it has.
pub fn shape(text: Str) -> Text {
  read(text).sections
    .map(section => "{section.heading?.number else "-"}:{section.lines.size}")
    .join(" ")
}

fn is_record(line: Str) -> Bool {
  line.trim().strip_prefix("<!-- trekshift: ") is some(rest) and rest.ends_with(" -->")
}

test "no line is lost or changed, and records are set aside" (pieces: List<Text>) {
  text = (["\u{feff}Day 1\r"] + pieces).join("\n") + "\n"
  outline = read(text)
  lines = text.trim_suffix("\n").split('\n').list()
  kept = outline.sections.flat_map(section => section.lines.map(line => copy line.text))
  expect outline.opening + kept.join("\n") == lines.filter(line => not is_record(line)).join("\n")
  expect outline.records.map(record => record_line(record))
    == lines.filter(line => is_record(line)).map(line => "{line.trim()}")
}

test "an empty record is still a record" {
  expect read("Day 1\n<!-- trekshift:  -->\n").records == [""]
  expect shape("Day 1\n<!-- trekshift:  -->\nTea") == "1:2"
}
