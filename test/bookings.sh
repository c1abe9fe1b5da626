#!/bin/sh
# Plays the built program, $PROGRAM, with four steaks booked at once.
set -eu

# Every order is tried with fit after every command. All 200 replies take well under a second, so
# the limit only catches a search that has blown up.
for command in 'book 12 e d' 'book 10 d' 'book 9 c a' 'book 8 b a' go go go go go go go go \
    'book 7 b' go go go go; do
  echo "$command"
  seq -f 'fit %g' 12
done > commands
timeout 10 "$PROGRAM" --seed 93415 < commands > out
awk '/^== Second/ { n = 0 } /> booked:/ && ++n == 4 { four = 1 } END { exit !four }' out
awk 'length > 80 { print "too wide: " $0; exit 1 }' out

# A whole evening in which book chooses every patch, and is tried on every order before each go.
for _ in $(seq 60); do
  seq -f 'book %g' 12
  echo go
done > commands
echo 'wait 999' >> commands  # With nothing booked, go lets no time pass.
timeout 10 "$PROGRAM" --seed 93415 < commands > out
grep -qxF '== The kitchen is closed ==' out
grep -q 'You rest #.*perfect!' out
awk 'length > 80 { print "too wide: " $0; exit 1 }' out
