#!/bin/sh
# Changes a trek of 1,000 days, which is several times as long as any real one.
set -eu

# Every fifth day is spare, there's a flight every four weeks, and the last day is fixed.
awk 'BEGIN {
  split("31 28 31 30 31 30 31 31 30 31 30 31", length_of); year = 2029; month = 1; day = 1
  for (n = 1; n <= 1000; n++) {
    mark = n == 1000 ? " [fixed]" : n % 5 == 0 ? " [spare]" : ""
    printf "## Day %d: %d-%02d-%02d: Onward%s\nSee [Day 1000].\n", n, year, month, day, mark
    if (n % 28 == 1) print "Flight: A to B"
    printf "Overnight: Village %d\n\n", (n - 1) / 5
    if (++day > length_of[month]) { day = 1; if (++month > 12) { month = 1; year++ } }
  }
}' > trek.md
echo 'Flight A to B: Mon, Thu' > agency.txt

"$PROGRAM" insert trek.md --after 2 --count 30 --wait-for-flights --agency agency.txt > out
grep -q '^The trip now has 1,000 days' out
"$PROGRAM" remove trek.md --day 3 --count 30 --agency agency.txt > out
grep -q '^The trip now has 1,000 days' out
grep -q '^## Day 1000: 2031-09-27: Onward \[fixed\]$' trek.md

# Give it an overview in each form. After a change, its table is still the one that's printed.
"$PROGRAM" overview trek.md > table
awk -F ' [|] ' 'BEGIN { print "Outline itinerary" } NR > 4 { print "Day " NR - 4 ": " $2 ": " $3 }' table > list
cat table trek.md list > both.md
"$PROGRAM" insert both.md --after 3 --count 30 --wait-for-flights --agency agency.txt > out
grep -q '^    Overview: Day ' out
"$PROGRAM" overview both.md > table
head -n 1004 both.md | cmp - table
grep -q '^Day 1000: Sat 27 Sep 2031: Onward$' both.md

# One name finds a stay near the end, and another could be any of the 200 villages.
next=$(awk '/Village 198 [|]$/ { last = $2 } END { print last + 1 }' table)
"$PROGRAM" insert both.md --in 'village 198' --agency agency.txt > out
grep -q "^  Day $next, .*, in Village 198, as requested" out
code=0
"$PROGRAM" insert both.md --in Village --agency agency.txt 2> err || code=$?
test "$code" = 1
grep -q 'Village 0, Village 1, .*, Village 199\.' err
