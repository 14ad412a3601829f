import random
import server/scenarios { CommandResult }
import ./itinerary
import ./main { saved, trekshift, with_files }
import ./samples { agency_text, edited, everest }
import ./sketches { draw_line, pick }
import ./texts { mistaken_lines, trip_with }
import ./trip { Day }

test "a wrapped detail, or a night that ends in a comma, is a mistake at its first line"
    with scenarios {
  night = "- Overnight: Namche (3,440 m),"
  lines = each(
    "{night}\n  Hotel Khangri",
    "{night} Hotel\n  Khangri",
    "{night}\nHotel Khangri",
    "- Booking: Porters from Lukla,\n  for the whole walk\n{night} Hotel Khangri",
  )
  text = edited(everest(), "tea.\n\n{night} Hotel Khangri", "tea.\n\n{lines}")
  with_files(text, agency_text(), () => {
    result = trekshift("{each("check", "insert --in Namche", "insert --after 1")} trek.md")
    expect result.exit_code == 1 and result.stderr.starts_with("trek.md:29: ")
    expect result.stderr.lines().size == 1 and result.stdout == "" and saved() == text
  })
}

test "a detail is read to its last word, or is a mistake at its first line" (seed: u64) {
  var rng = random.new(seed)
  for detail in [
    "Overnight: Lo Manthang, Mystique Hotel",
    "**Start:** Lo Manthang (3,840 m)",
    "Flight: Jomsom to Pokhara, at 06:10",
    "Booking: Two porters [fixed: paid]",
  ] {
    words = detail.replace(": paid", ":_paid").words().map(word => word.replace("_", " "))
    margin = pick(edit rng, ["", "  ", "> "])
    bullet = pick(edit rng, ["", "- ", if margin == "> " { "* " } else { "• " }])
    line = draw_line(edit rng, margin, bullet, words)
    start = pick(edit rng, ["", "  - ", "  1. ", "  Meals: ", "  [spare] Booking: ", "\n  "])
    text = "Booking: Only in\n  the introduction\nDay 1: 5 Apr 2027\n{line}\n{margin}{start}Tea\n"
    if line.has('\n') {
      expect Set.of(mistaken_lines(text)) == Set.of([some(4)])
    } else {
      expect itinerary.read(text).trip.days[0].value
        == Day { ..trip_with(detail).days[0].value, is_spare: start.contains("spare") }
    }
  }
}

test "a night whose lodge is missing after the comma is a mistake, however the line ends" {
  night = each("Jiri,", "Jiri (1,905 m), Inn,", "**Jiri,**", "*Jiri*,")
  ending = each("", " \r", " [fixed]", " **[fixed]**", " (fixed)", "\nInn")
  expect mistaken_lines("Day 1: 5 Apr 2027 [fixed]\nOvernight: {night}{ending}") == [2]
}

test "indented lines below a heading, and a sub-item, aren't wrapped" with scenarios {
  trek = """
    ## Day 1 – Mon 5 Apr 2027 – Up [fixed]
      Porters come with us until [Day 2].
      Overnight: Namche, Hotel Khangri
      The lodge has hot showers.

    ## Day 2-6 Apr – Down
    - Overnight: Lukla, Paradise Lodge
      - Twin rooms

    ## Day 3 – Wed 7 Apr – Home

    ## Nights
    - Namche: 1 night
    - Lukla: 1 night

    """
  with_files(trek, "# No flights or permits\n", () => {
    expect trekshift("insert trek.md --after 1 --dry-run") == CommandResult {
      stdout: """
        The trip now has 4 days, from Mon 5 Apr 2027 to Thu 8 Apr 2027. It had 3.

        Added:
          Day 2, Tue 6 Apr 2027, in Namche, as requested

        Moved:
          Days 2–3 to Days 3–4, 1 day later

        Reservations to change:
          Lodge: Lukla, Paradise Lodge
            cancel Tue 6 Apr 2027
            book   Wed 7 Apr 2027
          Lodge: Namche, Hotel Khangri
            book   Tue 6 Apr 2027

        @@ -1,3 +1,3 @@
         ## Day 1 – Mon 5 Apr 2027 – Up [fixed]
        -  Porters come with us until [Day 2].
        +  Porters come with us until [Day 3].
           Overnight: Namche, Hotel Khangri
        @@ -5,3 +5,6 @@
        {" "}
        -## Day 2-6 Apr – Down
        +## Day 2 – Tue 6 Apr 2027 – Rest day in Namche
        +  Overnight: Namche, Hotel Khangri
        +
        +## Day 3-7 Apr – Down
         - Overnight: Lukla, Paradise Lodge
        @@ -9,6 +12,8 @@
        {" "}
        -## Day 3 – Wed 7 Apr – Home
        +## Day 4 – Thu 8 Apr – Home
        {" "}
         ## Nights
        -- Namche: 1 night
        +- Namche: 2 nights
         - Lukla: 1 night
        +
        +<!-- trekshift: insert 1 rest after day 1 -->

        This was a dry run, so nothing was changed.

        """,
    }
  })
}
