# Reviews

## 2027-01-07, of 7bdff25

I read all the code and ran the built program. I tried 26 names after `--in`, each twice; misplaced
tables; many ways to write a reference, a fixed booking, a total and an overview; and links, pipes, a
full disk, a file cut short or doubled, and six runs at once. I also ran 30,000 requests on slightly
damaged files. None panicked, changed a file on a refusal or a repeat, or gave `--in` another report
than `--after`. I found no bug in `--in` itself, in the planning or in the list of reservations.

### Bugs, worst first

Each starts from a copy of examples/everest.md, edited as it says, and then runs

    trekshift insert trek.md --in Namche --agency examples/agency.txt

That adds Day 5, moves Days 5–8 a day later, and uses up the spare Day 9. Each run exits with 0.

**1. A reference to days a week apart is saved with a false weekday.**

- Input: put `[Days 1–8, Monday to Monday]` or `[5 April – Monday 12 April]` in the introduction.
  Both are true.
- Right: `[Days 1–9, Monday to Tuesday]` and `[5 April – Tuesday 13 April]`, since references follow
  their days. Or list them as mistakes, as `[Days 2–7, Tuesday to Sunday]` is.
- Got: `[Days 1–9, Tuesday to Tuesday]`, though Day 1 is still a Monday, and
  `[5 April – Monday 13 April]`, though that's a Tuesday. There's no warning, and `check` passes.

**2. The date in a fixed booking is changed, if its line is wrapped or starts with the mark.**

- Input: add this to Day 2.

      - Booking: Porters from Lukla, for the whole walk
        until [Day 7] [fixed]

- Right: a refusal, as when it's all on one line. Rule 1 in NOTES.md says that a fixed booking
  never moves, "nor does a date in its own line change". Here the mark and the date share a line.
- Got: `until [Day 8] [fixed]` is saved, and the report has no word of the porters.
- `- Helicopter back on [11 April] [fixed: paid]` becomes `[12 April]`, also without a word.
  `- [fixed] Booking: Porters until [Day 7]` becomes `[Day 8]`, and the report quotes the old words
  and says only that they aren't read as a Booking line. README.md lets marks go anywhere in a day.

**3. An underlined heading between two days, and the text under it, are deleted with a spare day.**

- Input: put this, and a blank line, above Day 10's heading.

      Part two: the valley
      ====================

      The rest is by car. Bring your passport.

- Right: it stays (rule 7). It's a Markdown heading larger than the day's, and the same one written
  as `# Part two: the valley` does stay. The docs warn of such a loss only for the last day's closing
  words, where an underlined title protects them.
- Got: all of it is gone from the file, after a request that only adds a day. The report quotes it as
  part of Day 9. Put above Day 5 instead, it's kept, but the rest day lands in part two, with a stray
  `====================` under its Overnight line.

**4. Unmarked day numbers and dates go stale, and the report doesn't point them out.**

- Input: put one of these in the introduction: `Days 3, 4, and 6`, `Days 3 & 6`, `Days 3 or 6`,
  `Days 2 – 7`, `Days 2 through 7`, `April 7–10`, `Day **6**`, or `Day 6` or `10 April` with a line
  break in place of its space, as in any wrapped paragraph.
- Right: a line under "Check by hand", as `Days 3, 4 and 6` and `Days 2–7` get. README.md says that
  the report points out day numbers and dates that may now be wrong, and NOTES.md excepts none of
  these.
- Got: no word of any, though Days 6 and 7 (10 and 11 April) have moved.

**5. The trip's total or length goes stale without a word.**

- Input: delete the `[fixed]` flight's line, so that the trip grows to 12 days and 11 nights. Write
  the total as `- Total number of nights: 10` or `- Grand total: 10`, or write the summary as a table
  whose last row is `| | **10** |`.
- Right: 11, a mistake, or a line under "Check by hand".
- Got: Namche goes from 3 nights to 4 and the total stays at 10, so the summary doesn't add up.
- Likewise, with headings such as `## Day 3 of 11 – …`, the last becomes `## Day 12 of 11`.

**6. A photo embedded below the summary makes a run take over a minute.**

- Input: end the file with a 3 MB picture, in the form that a word processor exports:

      printf '\n[image1]: <data:image/png;base64,%s>\n' \
        "$(head -c 3000000 /dev/urandom | base64 -w0)" >> trek.md

- Right: well under a second. With a `## Map` heading above that line, the insertion takes 0.14 s.
- Got: 82 s for the insertion, and 40 s for `check`. A picture of 0.5 MB takes 2 s to insert.

**7. A height without parentheses puts half a number in the added day's title.**

- Input: write each Namche night as `Overnight: Namche 3,440 m, Hotel Khangri`, and delete the summary
  and the `Start: Namche` line.
- Right: `Rest day in Namche`, or a mistake at those lines.
- Got: `## Day 5 – Fri 9 Apr – Rest day in Namche 3`, in the client's text.

### For the owner to decide

README.md or NOTES.md allows each of these. I saw each happen, and each could hurt.

- **Should "Already done" outlast the change?** Add a day with `--in Namche`, remove it, and ask
  again: it exits with 0 and adds nothing. So does a copy of the file for another client. The other
  way round, `--after 4` and then `--in Namche` add two days, which is NOTES.md's open question.
- **Should a permit cover `Overnight: Namche/Khumjung`?** Only spaces and hyphens part words. With
  Day 6 written so, and a Namche permit that ends on 10 April, that night moves to 11 April, with no
  warning.
- **Should `Booking: Farewell dinner (fixed, paid)` be a mistake, as `(fixed: paid)` is?** It's
  prose, so the dinner moves.
- **Should a sentence that mentions `[spare]` make its day spare?** With "If the [spare] day was not
  needed, we start early" in Day 10, and no other spare day, Bhaktapur and its dinner are taken out.
- **Should a bold title end the last day?** `**Terms**` and the text under it are deleted when that
  day is removed. They're only quoted in the report.
- **Should a table of days under another title be pointed out?** Under `## Trip at a glance`, or
  under a subheading of `## At a glance`, a table with no dates goes stale without a word. A list
  between two days goes stale too, but its rows are pointed out.
- **Should `Overnight in Kathmandu, Hotel Yak` on the last day be pointed out?** It's prose, so the
  night moves and the hotel isn't among the reservations. On any other day it's a mistake.
- **Should `10/04/2027` and "3 nights here" be pointed out?** Both go stale without a word.
- **Should a day's `[fixed]` protect its bookings' dates?** With the mark in Day 2's heading,
  `Booking: Porters until [Day 7]` becomes `[Day 8]`. The report does say so.
- **Should `--in` refuse words that it ignores?** "Namche (way down)" adds the day on the way up, and
  "Namche, Tengboche" adds it in Namche alone.
