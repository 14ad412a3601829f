# Reviews

## 2027-01-07, of 7bdff25

I read all the code and ran the built program. I tried 26 names after `--in`, each twice; misplaced
tables; many ways to write a reference, a fixed booking, a total and an overview; and links, pipes, a
full disk, a file cut short or doubled, and six runs at once. I also ran 30,000 requests on slightly
damaged files. None panicked, changed a file on a refusal or a repeat, or gave `--in` another report
than `--after`. I found no bug in `--in` itself, in the planning or in the list of reservations.

### Bugs, worst first

Each starts from a copy of examples/everest.md, edited as it says, and then runs

    trekshift insert trek.md --in Namche --agency examples/agency.txt

That adds Day 5, moves Days 5–8 a day later, and uses up the spare Day 9. Each run exits with 0.

**1. A reference to days a week apart is saved with a false weekday.**

- Input: put `[Days 1–8, Monday to Monday]` or `[5 April – Monday 12 April]` in the introduction.
  Both are true.
- Right: `[Days 1–9, Monday to Tuesday]` and `[5 April – Tuesday 13 April]`, since references follow
  their days. Or list them as mistakes, as `[Days 2–7, Tuesday to Sunday]` is.
- Got: `[Days 1–9, Tuesday to Tuesday]`, though Day 1 is still a Monday, and
  `[5 April – Monday 13 April]`, though that's a Tuesday. There's no warning, and `check` passes.

**2. The date in a fixed booking is changed, if its line is wrapped or starts with the mark.**

- Input: add this to Day 2.

      - Booking: Porters from Lukla, for the whole walk
        until [Day 7] [fixed]

- Right: a refusal, as when it's all on one line. Rule 1 in NOTES.md says that a fixed booking
  never moves, "nor does a date in its own line change". Here the mark and the date share a line.
- Got: `until [Day 8] [fixed]` is saved, and the report has no word of the porters.
- `- Helicopter back on [11 April] [fixed: paid]` becomes `[12 April]`, also without a word.
  `- [fixed] Booking: Porters until [Day 7]` becomes `[Day 8]`, and the report quotes the old words
  and says only that they aren't read as a Booking line. README.md lets marks go anywhere in a day.

**3. An underlined heading between two days, and the text under it, are deleted with a spare day.**

- Input: put this, and a blank line, above Day 10's heading.

      Part two: the valley
      ====================

      The rest is by car. Bring your passport.

- Right: it stays (rule 7). It's a Markdown heading larger than the day's, and the same one written
  as `# Part two: the valley` does stay. The docs warn of such a loss only for the last day's closing
  words, where an underlined title protects them.
- Got: all of it is gone from the file, after a request that only adds a day. The report quotes it as
  part of Day 9. Put above Day 5 instead, it's kept, but the rest day lands in part two, with a stray
  `====================` under its Overnight line.

**4. Unmarked day numbers and dates go stale, and the report doesn't point them out.**

- Input: put one of these in the introduction: `Days 3, 4, and 6`, `Days 3 & 6`, `Days 3 or 6`,
  `Days 2 – 7`, `Days 2 through 7`, `April 7–10`, `Day **6**`, or `Day 6` or `10 April` with a line
  break in place of its space, as in any wrapped paragraph.
- Right: a line under "Check by hand", as `Days 3, 4 and 6` and `Days 2–7` get. README.md says that
  the report points out day numbers and dates that may now be wrong, and NOTES.md excepts none of
  these.
- Got: no word of any, though Days 6 and 7 (10 and 11 April) have moved.

**5. The trip's total or length goes stale without a word.**

- Input: delete the `[fixed]` flight's line, so that the trip grows to 12 days and 11 nights. Write
  the total as `- Total number of nights: 10` or `- Grand total: 10`, or write the summary as a table
  whose last row is `| | **10** |`.
- Right: 11, a mistake, or a line under "Check by hand".
- Got: Namche goes from 3 nights to 4 and the total stays at 10, so the summary doesn't add up.
- Likewise, with headings such as `## Day 3 of 11 – …`, the last becomes `## Day 12 of 11`.

**6. A photo embedded below the summary makes a run take over a minute.**

- Input: end the file with a 3 MB picture, in the form that a word processor exports:

      printf '\n[image1]: <data:image/png;base64,%s>\n' \
        "$(head -c 3000000 /dev/urandom | base64 -w0)" >> trek.md

- Right: well under a second. With a `## Map` heading above that line, the insertion takes 0.14 s.
- Got: 82 s for the insertion, and 40 s for `check`. A picture of 0.5 MB takes 2 s to insert.

**7. A height without parentheses puts half a number in the added day's title.**

- Input: write each Namche night as `Overnight: Namche 3,440 m, Hotel Khangri`, and delete the summary
  and the `Start: Namche` line.
- Right: `Rest day in Namche`, or a mistake at those lines.
- Got: `## Day 5 – Fri 9 Apr – Rest day in Namche 3`, in the client's text.

### For the owner to decide

README.md or NOTES.md allows each of these. I saw each happen, and each could hurt.

- **Should "Already done" outlast the change?** Add a day with `--in Namche`, remove it, and ask
  again: it exits with 0 and adds nothing. So does a copy of the file for another client. The other
  way round, `--after 4` and then `--in Namche` add two days, which is NOTES.md's open question.
- **Should a permit cover `Overnight: Namche/Khumjung`?** Only spaces and hyphens part words. With
  Day 6 written so, and a Namche permit that ends on 10 April, that night moves to 11 April, with no
  warning.
- **Should `Booking: Farewell dinner (fixed, paid)` be a mistake, as `(fixed: paid)` is?** It's
  prose, so the dinner moves.
- **Should a sentence that mentions `[spare]` make its day spare?** With "If the [spare] day was not
  needed, we start early" in Day 10, and no other spare day, Bhaktapur and its dinner are taken out.
- **Should a bold title end the last day?** `**Terms**` and the text under it are deleted when that
  day is removed. They're only quoted in the report.
- **Should a table of days under another title be pointed out?** Under `## Trip at a glance`, or
  under a subheading of `## At a glance`, a table with no dates goes stale without a word. A list
  between two days goes stale too, but its rows are pointed out.
- **Should `Overnight in Kathmandu, Hotel Yak` on the last day be pointed out?** It's prose, so the
  night moves and the hotel isn't among the reservations. On any other day it's a mistake.
- **Should `10/04/2027` and "3 nights here" be pointed out?** Both go stale without a word.
- **Should a day's `[fixed]` protect its bookings' dates?** With the mark in Day 2's heading,
  `Booking: Porters until [Day 7]` becomes `[Day 8]`. The report does say so.
- **Should `--in` refuse words that it ignores?** "Namche (way down)" adds the day on the way up, and
  "Namche, Tengboche" adds it in Namche alone.

## 2027-01-07, second review, of 1238831

The code is as it was above, so those bugs still stand. I read it all, and looked where that review
didn't: the names in the list of reservations, wrapped and commented-out details, subheadings inside
a day, the headings of added days, reasons in marks, links, pictures inside a day, huge counts, and
`overview` appended to its own file. I also ran 4,000 drawn requests in six styles of date, across
the ends of months, a year and a leap day, and compared each insertion with a brute-force search.
I found no bug in the planning or in those dates, and no panic.

### Bugs, worst first

The numbers run on from those above. Each starts from a copy of examples/everest.md, edited as it
says, and runs the same `insert --in Namche` and exits with 0, unless it says otherwise.

**8. A wrapped `Overnight:` line loses its lodge, so reservations are missed without a word.**

- Input: write Day 3's night as below, and Day 4's in the same way with `Panorama Lodge`. Run
  `insert --in Phakding`.

      - Overnight: Namche (3,440 m),
        Hotel Khangri

- Right: for 8 April, cancel Panorama Lodge and book Hotel Khangri (rule 6), as the report says when
  each is on one line. Or list the lines as mistakes, as a wrapped mark or reference is.
- Got: one entry, `Lodge: Namche,`, that cancels 7 April and books 9 April. It has nothing for
  8 April, so the client has no room at the lodge that the itinerary names.
- With `--in Namche`, the added day is saved as `- Overnight: Namche (3,440 m),` with no lodge, though
  it has to stay at the lodge of the night before.
- A change is also missed with `Booking: Porters [x2]` on Day 5 and `Booking: Porters [x4]` on Day 6.
  10 April goes from four porters to two, and the report has nothing about them for that date.

**9. The report says to cancel a night that the client still needs, and to book it again.**

- Input: write Day 8's night as `Overnight: Kathmandu (Thamel), Hotel Shanker`. The same happens with
  `(1,400 metres)` or `(1,400 m / 4,600 ft)`.
- Right: only cancel 12 April, as with `(1,400 m)`. NOTES.md says that a height is ignored, "and so is
  any note in parentheses after a village", and rule 6 allows no other entry.
- Got: `book Tue 13 Apr` under "Kathmandu (Thamel), Hotel Shanker", and further down
  `cancel Tue 13 Apr` under "Kathmandu, Hotel Shanker". It's the same hotel on the same night.

**10. Under an underlined day's heading, a smaller subheading ends up in another day.**

- Input: take the `## ` off Day 4's heading and put `-----` under it, which is the same size of
  heading in Markdown. Below that day's Overnight line, add:

      ### Optional

      A hike to the Everest View Hotel.

- Right: it stays in Day 4, as it does under `## Day 4`.
- Got: the rest day is put above `### Optional`, so the hike is now on Day 5. With the same edit to
  Day 9, the spare day goes, and its subsection is left under "Fly to Kathmandu". The report has no
  word of either. Days with bold headings get the added day above their subheadings too.

**11. An added day's heading is garbled after some ordinary headings.**

- Input: give Day 4 one of these headings.
- Right: `## Day 5 – Fri 9 Apr – Rest day in Namche`, with that heading's separators.
- Got, in the client's text:

  | Day 4 | The added day |
  |-|-|
  | `… – Around Namche **[acclimatisation]**` | `… – Rest day in Namche ****` |
  | `… – Around **Namche**` | `… – Rest day in Namche**` |
  | `… – **Namche** and Khumjung` | `… – **Rest day in Namche` |
  | `## Day 4 / Thu 8 Apr / Around Namche`, or with `•` | `## Day 5 Rest day in Namche Fri 9 Apr` |
  | `## Day 4 (Thursday): Around Namche (8 Apr)` | `## Day 5 (Rest day in Namche (9 Apr)` |

  A bold mark at the end of the Overnight line likewise gives `Hotel Khangri ****`.

**12. A last heading for two days is saved as "Day 12–12".**

- Input: delete the `[fixed]` flight's line, and make the last heading
  `## Day 11–12 – Thu 15 Apr – Home`, as for an overnight flight.
- Right: a mistake, as an overview's row for several days is, or else `Day 12–13`.
- Got: `## Day 12–12 – Fri 16 Apr – Home`, with no warning, and `check` passes.

**13. A word of a heading's title is rewritten as a weekday.**

- Input: `## Day 7 – 11 Apr – Sun & snow`, `## Day 6 – 10 Apr – Saturday-market day` or
  `## Day 5 – Good Friday, 9 Apr`.
- Right: the title stays (rule 7). NOTES.md leaves alone a weekday that goes with a word of the title.
- Got: `Mon & snow`, `Sunday-market day` and `Good Saturday, 10 Apr`, with no warning.

**14. A day or a date in a mark's reason goes stale, and isn't pointed out.** This is like bug 4.

- Input: add `- Booking: Porters [fixed: paid until Day 7]` to Day 2.
- Right: a line under "Check by hand", as `Porters, paid until Day 7 [fixed]` gets.
- Got: no word of it, though that day is now Day 8. Nor is there any for
  `[acclimatisation: before the climb on Day 5, 9 April]`, or for `Day [6]` and `Days [2–7]`.

**15. A true summary table is refused if a place's name ends in a number.**

- Input: spend Day 5's night at `Camp 1`, and write the summary as a table with `| Camp 1 | 1 |`.
  Run `check`.
- Right: it passes, as it does with `- Camp 1: 1 night`.
- Got: exit 1, with "the summary has no line for Camp 1" and "the days have 0 nights in Camp".

### For the owner to decide

README.md or NOTES.md allows each of these, or doesn't say. I saw each happen, and each could hurt.

- **Should a table under `At a glance` be a mistake if its first column is `Days` or `Day no.`?** It
  isn't found, so with no dates in it, it goes stale without a word.
- **Should meals after a lodge make another lodge?** `Hotel Shanker (B, D)` on Day 8 gives the same
  cancelling and booking of one night as in bug 9.
- **Should `Base Camp (Machhapuchhre)` and `Base Camp (Annapurna)` be one village?** With a night at
  each in turn, `--in "Base Camp (Machhapuchhre)"` adds the day at Annapurna's.
- **Should adding a spare day be refused if it only replaces one?** `insert --after 8 --as spare`
  deletes Day 9, with its wording and any booking, and puts a bare spare day on the same date. The
  client gains nothing. The mirror case for `remove` is refused.
- **Should a spare day be added wherever the night before was spent?** With `Overnight: On the plane`
  on Day 10, `remove --day 9` adds "Spare day in On the plane". Nothing can mark a place as unfit.
- **Should a link's address be pointed out?** `[Day 6](#day-6)` becomes `[Day 7](#day-6)`, which leads
  to the wrong day. And a line `[hotel]: https://…` in the spare day is deleted with it, though
  Day 1 links to it.
- **Should a comment hide a booking?** A `Booking:` line between `<!--` and `-->` lines is read, and
  the report says to book it on its new date.
- **Should a date just after the trip be pointed out when the end moves earlier?** With no fixed
  flight, `remove --day 10` leaves "You land in Oslo on 16 April" a day out, without a word. It can't
  be marked as a reference either.
