# Notes

## Open questions about the spec

- **May a request remove an acclimatisation day by name?** The spec only says that such a day is
  never slack. We refuse that too, so the agency has to take the mark off first.
- **What if a flight wouldn't run, or a permit wouldn't cover a day?** The spec only says "checks".
  We use spare days to avoid it, and otherwise refuse and leave the text alone.
- **Is a spare day used up when nothing forces it?** We keep it, since it's the client's margin for
  weather, and the trip gets longer.
- **What fills the gap when a day is removed ahead of a fixed booking?** A new spare day.
- **Does an itinerary that already contradicts itself get corrected?** No. We can't tell whether
  the date or the weekday is the wrong one, so we list the mistakes and change nothing.

## Rules that must always hold

1. A fixed booking never moves, and is never dropped.
2. A day for adjusting to altitude is never taken away. No day is, unless it's spare or I asked.
3. The days run on without a gap, and each starts where the client slept the night before.
4. A changed itinerary has no flight on a day when it doesn't run, and no day outside its permit.
5. Asking twice for the same change makes it once.
6. I'm told of every reservation that has to change, and of no other.
7. My wording stays as I wrote it, and a change that's refused leaves the file alone.
