test "a detail is read without its decoration and its marks" {
  line = each(
    "Overnight: Namche, Hotel Sherpa",
    "- **Overnight:** Namche, Hotel Sherpa.",
    "• overnight: Namche, Hotel Sherpa [fixed]\r",
    "*Overnight: Namche, Hotel Sherpa*",
  )
  expect read(line) == Detail { label: :overnight, value: "Namche, Hotel Sherpa" }
}
