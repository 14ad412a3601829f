#!/bin/sh
# Runs the built program, $PROGRAM, on the example. It starts in an empty folder.
set -eu
cp "$(dirname "$0")"/../examples/* .

"$PROGRAM" check everest.md --agency agency.txt > out
grep -q '^11 days' out
