# Notes

There are no open questions. These are the rules that must always hold, and then the others that
neither SPEC.md nor README.md gives. README.md's known limits say where the program falls short.

## Rules that must always hold

1. A fixed booking never moves, and is never dropped. No date in it changes, however its line is
   written. A day that I called fixed, in either kind of bracket, never moves.
2. A day for adjusting to altitude is never taken away. No day is, unless I asked, or it's spare and
   ends where it starts.
3. The days run on without a gap, and each starts where the client slept the night before.
4. A changed itinerary has no flight on a day when it doesn't run, and no day outside a permit that
   it needs, under either spelling of its village.
5. Asking twice for the same change makes it once.
6. I'm told of every reservation that has to change, and of no other.
7. My wording stays as I wrote it. In an overview's row it stays with its day, and a section between
   two days is never deleted with a day.
8. A change that's refused leaves the file alone. A name that fits no village, or leaves a choice,
   never changes it.
9. A change that's accepted adds or removes the days that I asked for, where I asked. With `--in`,
   that's in that village, straight after the trip's first stay there.
10. The days before a change never move, and a spare day among them is never used.
11. No change is saved, and `check` never passes, unless each overview has exactly one row for each
    day, in order, with the right date and village. A table of days under an overview's title
    between two days stops both.

## Other rules that a user would notice

### Requests

- The trip's first date never changes, and no day can be added before Day 1.
- Two requests are the same if they have the same command, day number or village, count, kind, title
  and label, however much has changed since. So asking once with `--in` and once with `--after` adds
  two days, and a copy of a file for another client keeps its records until they're deleted by hand.
- A request with `--in` is a repeat under any name that finds its village, and under the name that I
  gave even if the village has since been renamed or removed.
- The name after `--in` ends at a comma or a parenthesis, as in an `Overnight:` line. One with no
  words, such as "(3,440 m)", fits no village. Nor does a place where the trip only starts.
- Days can only be removed if, taken together, they end in the village where they start. So Day 1
  needs a `Start:` line to be removed, and a last day with no night can't be.

### Spare days

- A spare day is only used up for the sake of a fixed booking, a flight or a permit. Otherwise the
  trip gets longer. Its own flights and bookings are cancelled with it.
- If spare days can't put every flight and permit right, the change is refused, even if that day was
  already wrong.
- When a day is removed ahead of a fixed booking, a new spare day fills the gap, as late as it can.
  Removing a spare day is refused if it would only be put back in the same place.
- Later spare days absorb a wait for a flight where they have to.

### Names and reservations

- Names are compared without regard to case, spacing, bold, italics or links. A height such as
  "(3,440 m)" is ignored in both files, and so is any note in parentheses after a village. When a
  route is looked up in the agency's file, its notes are ignored, and a dash or an arrow means "to".
  Any other difference makes another lodge or flight.
- Words in square brackets are no part of a village or a route. Nor is a height in them part of a
  lodge or a flight, or a `(fixed)` part of a lodge. An added day repeats only the brackets that are
  in its lodge's name, and no `(fixed)`.
- "Namche" and "Namche Bazaar" are two villages in where a day starts, in the summary, in a stay and
  in the reservations.
- Two `Booking:` or `Flight:` lines in a day are two reservations, even if they have the same words.
  Each is for the date of its own day, whatever dates its line mentions.
- A route or a permit can have only one line in the agency's file. A permit's villages are parted by
  commas, semicolons, "and" or "&", unless those are inside a note.

### Marks and references

- A mark outside every day is a mistake. So is a `Start:`, `Overnight:`, `Flight:` or `Booking:`
  line there, except before Day 1, and a bracket that looks like a misspelled mark or reference.
- A mark or a reference that's wrapped over two lines is a mistake. So is a mark that has brackets
  inside it, or is followed at once by `(`.
- `(fixed)` is found in capitals or bold, and with a reason that runs on into the next line.
  `(fixed, paid)` is prose, and so is `(fixed)` outside every day.
- A smaller heading inside a day that has `[fixed]` is a fixed booking like any other line. No
  heading is ever wrapped, and a tab indents to the next multiple of four.
- A change is refused while a reference outside a day points at that day, and the change takes it
  out. That includes either end of a range. A spare day that's referred to isn't passed over for a
  later one, even if that would have done.
- A reference with both day numbers and dates needs a whole date for each number. So
  `[Days 6–7, 10–11 Apr]` is a mistake, and so is a time of day in a reference.
- A link's text is updated if it's a correct reference. Its address never is.

### Headings and dates

- A heading's weekday is corrected if only punctuation parts it from the date. One that goes with a
  word of the title, as in `Good Friday – 26 Mar`, is left alone. A date has only one weekday, which
  is the one before it if there are two.
- A weekday in lower case stays in lower case. It's prose if it's part of a longer word, as in
  `sun-baked` or `sun's`, or is next to a number of the title, as in `sat 2 hours`. An added heading
  gets a dash where its title would otherwise be next to such a weekday.
- A month needs its capital everywhere, and so does a weekday in a reference. Dates such as
  05/04/2027 aren't read, since they're ambiguous.
- If only "May" shows how months are written, the next month is shortened just if the weekday is.
- An added heading or row that falls back on dashes keeps the style of its date. It gets a short
  weekday if the line before had one apart from its date. Bold that opened that line ends after the
  number, the date or the title, as it did there.
- `## Days 5–8` is the title of a part if Day 5 has a heading of its own. A line that starts so but
  has no `#` and no date is always prose.
- A line that starts with the number of the day after the last, and has its date, is a mistake,
  whatever weekday it gives.

### Where a day ends

- A day that's added after the last goes below any closing words that are part of that day.
- In the last day, an underlined title or a rule with no blank line above only ends the day if none
  of its details or marks are below.
- An underlined title between days keeps the blank line above it when the day above is taken out.

### The summary and overviews

- A village loses its row in the summary when its last night goes. The rows end at the first other
  text, but a total below that is still corrected if it's the number of nights.
- An overview's rows are the first table of days or list under its title, and have to come before
  the next Markdown heading, underlined title, day, summary or overview. A line that's only bold, a
  numbered list such as "1. Day 1" and a lone sentence such as "Day 6 is the hardest" are part of its
  introduction. With no rows, its title is prose.
- Under an overview's title inside a day, a line for a later day is that day's heading.
- Between two days, a list under an overview's title is prose, and a table of days below that list
  is still a mistake. The rows of such a table aren't checked.
- Every row of an overview's table has to be for a day, so one for a total is a mistake. So is an
  empty `Date` cell. A second `Date` column is my wording, and so is the lodge in a night's cell.
- A row's own date isn't a reference, even in square brackets. In a list, a date in them is the row's
  own if it comes straight after the number, or no word is next to it. Otherwise it's a reference,
  as in "back on [7 Apr]".
- An added row doesn't repeat a link from the number or the date of the row above, nor other words
  in their cells. In a list, bold or italics that were on only a part of the title are paired up or
  left out.
- `overview` overlooks any mistake from an overview's title to its last row. If a heading has words
  on both sides of its date, the programme has both, with a dash between.

### What's listed under "Check by hand"

None of these stops a change.

- A flight that may have been missed is listed. That's one that's only in a heading, or one of the
  agency's routes that a day names without a `Flight:` line for it, unless the day is fixed or spare.
- So is a line such as `Return flight:` or `Bookings:`, which is prose, and a permit's village that
  the trip never visits.
- So is a reservation's line whose reference has changed, as in `Booking: Porters until [Day 7]`.
- An unmarked weekday is listed if any day that moved fell on it. In the text of a day that's on
  that weekday, it's taken to mean that day.
- An unmarked 05/04/2027 isn't listed, and nor is a month without its capital, or the length of one
  stay, as in "3 nights here".
