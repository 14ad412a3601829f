test "a heading is found in Markdown and in plain text, wherever its date is" {
  line = each(
    "## Day 4 – Thu 8 Apr – Rest",
    "**DAY 4: Thursday, 8 April 2027**",
    "Day 4 (8 Apr) Rest",
    "Day 4 8 Apr",
    "Day 4: Rest until [9 Apr] (8 Apr)",
  )
  heading = try read_heading(line)
  expect heading.number == "4"
  expect (try heading.date).in_year(2027) == (try dates.parse("2027-04-08")).date()
}

test "a sentence or a reference isn't a heading" {
  expect read_heading(each("Day 5 is hard, on 9 Apr", "[Day 5]: hard", "Daylight", "Day one"))
    is none
}

test "a detail is read without its decoration and its marks" {
  line = each(
    "Overnight: Namche, Hotel Sherpa",
    "- **Overnight:** Namche, Hotel Sherpa.",
    "• overnight: Namche, Hotel Sherpa [fixed]\r",
    "*Overnight: Namche, Hotel Sherpa*",
  )
  expect read_detail(line) == Detail { label: :overnight, value: "Namche, Hotel Sherpa" }
}

expect without_brackets("Rest [spare] at [the lodge](x) [fixed]") == "Rest at [the lodge](x)"
