# Notes

## Open questions

- Is `Meals:` a "label of its own", which keeps an indented line from being part of the one above?
  For now it is, as well as the four that are read. So `Return: [11 April]`, indented below a
  `[fixed]` line, follows its day unless it has a `[fixed]` too.
- Should the fallback for `Day 4 (Thursday): Around Namche (8 Apr)` give "Fri 9 Apr", or just "9 Apr"
  in the style of its date? For now it gives "Fri 9 Apr", since that heading has a weekday.

## Rules that must always hold

1. A fixed booking never moves, and is never dropped. No date in it changes, however its line is
   written. A day that I called fixed, in either kind of bracket, never moves.
2. A day for adjusting to altitude is never taken away. No day is, unless I asked, or it's spare and
   ends where it starts.
3. The days run on without a gap, and each starts where the client slept the night before.
4. A changed itinerary has no flight on a day when it doesn't run, and no day outside a permit that
   it needs, under either spelling of its village.
5. Asking twice for the same change makes it once.
6. I'm told of every reservation that has to change, and of no other.
7. My wording stays as I wrote it, and a change that's refused leaves the file alone.
8. A change that's accepted adds or removes the days that I asked for, where I asked.
9. The days before a change never move, and a spare day among them is never used.
10. No change is saved, and `check` never passes, unless each overview has exactly one row for each
    day, in order, with the right date and village.
11. My wording in an overview's row stays with its day, as I wrote it.
12. In a file with no overview, a title such as "At a glance" is prose like any other, unless it
    stands between two days with a table of days under it. That's a mistake.
13. A day that I ask for with `--in` is spent in that village, straight after the trip's first stay
    there.
14. A name that fits no village, or leaves a choice, never changes the file.
15. A section between two days is never deleted with a day.

## Other rules that a user would notice

- The trip's first date never changes, and no day can be added before Day 1.
- An itinerary that already contradicts itself isn't corrected. Its mistakes are listed, and nothing
  is changed.
- Two requests are the same if they have the same command, day number or village, count, kind, title
  and label, however much has changed since. So a copy of a file for another client still has its
  records, until they're deleted by hand.
- `--in` and `--after` are different requests, so asking once in each way adds two days.
- A request with `--in` is recorded under the name that I gave, and under its village's if that's
  different. So it's a repeat under any name that finds that village, and under the same name even
  if the village has since been renamed or removed.
- The name after `--in` ends at a comma or a parenthesis, as in an `Overnight:` line. One with no
  words, such as "(3,440 m)", fits no village. Nor does a place where the trip only starts.
- An acclimatisation day can't be removed even by name, until its mark is taken off.
- If a flight wouldn't run, or a permit wouldn't cover a day, spare days are used to avoid it.
  Otherwise the change is refused, even if that day was already wrong. Days are only added to wait
  for a flight with `--wait-for-flights`.
- A flight that may have been missed doesn't stop a change, and nor does a permit's village that the
  trip never visits. They're listed under "Check by hand", as is a flight that's only in a heading.
- An added day stays at the lodge of the night before it, and has no flights or bookings.
- Days can only be removed if, taken together, they end in the village where they start. So Day 1
  needs a `Start:` line to be removed, and a last day with no night can't be.
- A spare day is only slack if it ends where it starts, and isn't also fixed or for acclimatisation.
  Its flights and bookings are cancelled with it.
- A spare day isn't used up when nothing forces it, and the trip gets longer instead.
- When a day is removed ahead of a fixed booking, a new spare day fills the gap.
- The fewest spare days are used, and the earliest that will do. A new one goes as late as it can.
- Waiting for a flight is the last resort, and later spare days absorb the wait where they have to.
- Removing a spare day is refused if it would only be put back in the same place.
- A change is refused while a reference outside a day points at that day, and the change takes it
  out. That includes either end of a range, but not a reference in that day's own row of an
  overview. A spare day that's referred to isn't passed over for a later one, even if that would
  have done.
- A change is refused if its text wouldn't read back, as when the only year would be removed.
- A village loses its row in the summary when its last night goes. The rows end at the first other
  text, but a total below that is still corrected if it's the number of nights.
- Names are compared without regard to case, spacing, bold, italics or links. A height such as
  "(3,440 m)" is ignored in both files, and so is any note in parentheses after a village. When a
  route is looked up in the agency's file, its notes are ignored, and a dash or an arrow means "to".
  Any other difference makes another lodge or flight.
- Words in square brackets are no part of a village or a route. Nor is a height in them part of a
  lodge or a flight. An added day repeats those that are in its lodge's name.
- "Namche" and "Namche Bazaar" are two villages in where a day starts, in the summary, in a stay and
  in the reservations.
- A permit's villages are parted by commas, semicolons, "and" or "&", unless those are inside a note.
- Two `Booking:` or `Flight:` lines in a day are two reservations, even if they have the same words.
- A line such as `Return flight:` or `Bookings:` is prose, and the report points it out.
- The report also points out one of the agency's routes that a day names without a `Flight:` line
  for it, unless the day is fixed or spare.
- A reservation is for the date of its own day. If a reference in its line changes, as in
  `Booking: Porters until [Day 7]`, the report lists that line under "Check by hand".
- Only a day's own heading is let off the rule for `[fixed]` lines. A smaller heading inside a day
  isn't. No heading is ever wrapped, and a tab indents to the next multiple of four.
- A route or a permit can have only one line in the agency's file.
- A heading's weekday is corrected if only punctuation parts it from the date. One that goes with a
  word of the title, as in `Good Friday – 26 Mar`, is left alone. A date has only one weekday, which
  is the one before it if there are two.
- A weekday in lower case stays in lower case. It's prose if it's part of a longer word, as in
  `sun-baked` or `sun's`, or is next to a number of the title, as in `sat 2 hours`. An added heading
  gets a dash where its title would otherwise be next to such a weekday.
- An added heading or row that falls back on dashes keeps the style of its date. It gets a short
  weekday if the line before had one apart from its date. Bold that opened that line ends after the
  number, the date or the title, as it did there.
- A month needs its capital everywhere, and so does a weekday in a reference. An overview row's own
  date isn't a reference, even in square brackets.
- If only "May" shows how months are written, the next month is shortened just if the weekday is.
- An unmarked weekday is pointed out if any day that moved fell on it. In the text of a day that's
  on that weekday, it's taken to mean that day.
- Dates such as 05/04/2027 aren't read, since they're ambiguous. Unmarked, they aren't pointed out
  either, and nor is a month without its capital, or the length of one stay, as in "3 nights here".
- A reference with both day numbers and dates needs a whole date for each number. So
  `[Days 6–7, 10–11 Apr]` is a mistake, and so is a time of day in a reference.
- A mark outside every day is a mistake. So is a `Start:`, `Overnight:`, `Flight:` or `Booking:`
  line there, except before Day 1, and a bracket that looks like a misspelled mark or reference.
- `(fixed)` is found in capitals or bold, and with a reason that runs on into the next line.
  `(fixed, paid)` is prose, and so is `(fixed)` outside every day.
- A `(fixed)` in an `Overnight:` line isn't part of the lodge's name, and an added day leaves it out.
- Closing words with no rule or heading above them are the last day's. They're removed with it, and
  quoted in the report, and a day that's added after it goes below them.
- In the last day, an underlined title or a rule with no blank line above only ends the day if none
  of its details or marks are below.
- An underlined title between days keeps the blank line above it when the day above is taken out.
- `## Days 5–8` is the title of a part if Day 5 has a heading of its own. A line that starts so but
  has no `#` and no date is always prose.
- A line that starts with the number of the day after the last, and has its date, is a mistake,
  whatever weekday it gives.
- A mark or a reference that's wrapped over two lines is a mistake too. So is a mark that has
  brackets inside it, or is followed at once by `(`.
- A link's text is updated if it's a correct reference. Its address never is.
- An overview's rows have to come before the next Markdown heading, underlined title, day, summary
  or overview. A line that's only bold is part of its introduction. So is a lone sentence such as
  "Day 6 is the hardest".
- Only the first table of days or list under an overview's title is its rows. A numbered list, as in
  "1. Day 1", is prose.
- Under an overview's title inside a day, a line for a later day is that day's heading.
- Between two days, a list under an overview's title is prose, and a table of days below that list
  is still a mistake. The rows of such a table aren't checked, and `overview` overlooks them.
- Every row of an overview's table has to be for a day, so one for a total is a mistake. So is an
  empty `Date` cell. A second `Date` column is my wording, and so is the lodge in a night's cell.
- In an overview's list, a date in square brackets is the row's own if it comes straight after the
  number, or no word is next to it. Otherwise it's a reference, as in "back on [7 Apr]".
- An added row doesn't repeat a link from the number or the date of the row above, nor other words
  in their cells. In a list, bold or italics that were on only a part of the title are paired up or
  left out.
- `overview` overlooks any mistake from an overview's title to its last row. If a heading has words
  on both sides of its date, the programme has both, with a dash between.
