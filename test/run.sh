#!/bin/sh
# Runs the built program, $PROGRAM, on the example. It starts in an empty folder.
set -eu
cp "$(dirname "$0")"/../examples/* .

"$PROGRAM" check everest.md --agency agency.txt > out
grep -q '^11 days' out

"$PROGRAM" insert everest.md --after 4 --agency agency.txt > out
grep -q '^## Day 5 – Fri 9 Apr – Rest day in Namche$' everest.md
"$PROGRAM" --agency agency.txt check everest.md > out
