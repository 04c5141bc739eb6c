#!/bin/sh
# Runs the built program, $PROGRAM, in an empty folder.
set -eu

"$PROGRAM" --help | grep -q usage

# A search of 510 orders, whose fractions have over a hundred digits.
"$PROGRAM" --turns 60 --length 8 > out
grep -qF 'Best of 510 orders' out
grep -qF 'yet repeating ABABB wins' out
