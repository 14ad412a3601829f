// Each section's day number, or "-", and how many lines it has.
fn shape(text: Str) -> Text {
  read(text).sections
    .map(section => "{section.heading?.number else "-"}:{section.lines.size}")
    .join(" ")
}

test "a day keeps its smaller headings, and ends at a larger one" {
  expect shape("Title\n## Day 1\n### Meals\nTea\n# Week two\n## Day 2\n## Prices\n")
    == "-:1 1:3 -:1 2:1 -:1"
}

test "a rule ends only the last day, and an underline doesn't" {
  expect shape("Day 1\n\n---\nDay 2\n-----\nFly home\n\n---\nTerms") == "1:3 2:4 -:2"
}

test "no line is lost or changed" (lines: List<Text>) {
  text = (["\u{feff}Day 1\r"] + lines).join("\n") + "\n"
  outline = read(text)
  kept = outline.sections.flat_map(section => section.lines.map(line => line.text + "\n"))
  expect outline.opening + kept.join("") == text
}
