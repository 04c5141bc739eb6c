#!/bin/sh
# Runs the built program, $PROGRAM, in an empty folder: its help, and then the largest inputs.
set -eu

"$PROGRAM" --help | grep -q usage
"$PROGRAM" --help | grep -qF -- '--duck RESULTS'

# A search of 510 orders, whose fractions have over a hundred digits.
"$PROGRAM" --turns 60 --length 8 > out
grep -qF 'Best of 510 orders' out
grep -qF 'yet repeating ABABB wins' out

# The longest search that two games allow, and a long run.
"$PROGRAM" --turns 2 --length 18 | grep -qF 'Best of 524,286 orders'
"$PROGRAM" --turns 300 --length 3 --out long.svg > out
grep -qF 'Turn 300 of 300' long.svg

# Nearly as many letters as one argument can hold on Linux.
printf 'game A\nalways: win 1000000000\n' > sure
letters=$(head -c 131000 /dev/zero | tr '\0' W)
"$PROGRAM" sure --turns 131000 --length 1 --duck "$letters" --out /dev/stdout 2> errors |
  grep -qF 'with 131,000 turns given.'

# The long run for the longest search, and for every remainder and last result that's allowed.
"$PROGRAM" --turns 2 --length 18 --long-run | grep -qF 'the leader is ABABB, which wins'
cat > sixty <<'END'
game A
  if fortune mod 4 = 0 and just lost: win 2 at 2/5, stay at 1/5, else lose 1
  if fortune mod 15 = 7: lose 2
  if just won: win 1 at 49.5%, stay at 1%, else lose 1
  otherwise: win 1 at 1/2, else lose 1
game B
  if fortune mod 60 = 0: win 1 at 9.5%, else lose 1
  if just won: win 1 at 74.5%, stay at 3%, else lose 2
  if just lost: win 2 at 33.3%, stay at 10%, else lose 1
  otherwise: win 1 at 74.5%, else lose 1
END
"$PROGRAM" sixty --long-run | grep -qF 'Leaders of 62 orders'
