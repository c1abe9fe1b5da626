#!/bin/sh
# Plays the built program, $PROGRAM, in an empty folder.
set -eu

# The longest game: a turn in every second, with the computer thinking in each.
yes 'wait 1' | head -n 200 > waits
"$PROGRAM" --seed 1 < waits > out
tail -n 1 out | grep -qxF 'Remy wins. You do the dishes.'
awk 'length > 80 { print "too wide: " $0; exit 1 }' out

# A huge line and bytes that aren't text are refused, and the game goes on.
{ head -c 10000000 /dev/zero | tr '\0' x; printf '\n\377\376\nclaim 1 a\r\n'; } > junk
"$PROGRAM" --seed 1 < junk > out
test "$(grep -c "I don't know that command" out)" = 2
grep -qF 'You claim #1 and lay it on A.' out
