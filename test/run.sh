#!/bin/sh
# Runs the built program, $PROGRAM, on the example. It starts in an empty folder.
set -eu
cp "$(dirname "$0")"/../examples/* .

"$PROGRAM" check everest.md --agency agency.txt > out
grep -q '^11 days' out

# Eight people make the same request at once. Any who lose the race are told to run it again.
for run in 1 2 3 4 5 6 7 8; do
  "$PROGRAM" insert everest.md --after 4 --agency agency.txt > "out$run" 2>&1 \
    || grep -q 'Run it again' "out$run" || touch failed &
done
wait
test ! -e failed
test "$(grep -c '^## Day . – .* – Rest day in Namche$' everest.md)" = 1
grep -q '^- Namche: 4 nights$' everest.md

"$PROGRAM" insert everest.md --after 4 --agency agency.txt > out
grep -q '^Already done' out

# The only spare day has gone, so another rest day would move the flight home.
cp everest.md before.md
code=0
"$PROGRAM" insert everest.md --after 9 --agency agency.txt 2> err || code=$?
test "$code" = 1
grep -q 'fixed booking' err
cmp before.md everest.md
