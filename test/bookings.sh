#!/bin/sh
# Plays the built program, $PROGRAM, with four steaks booked at once.
set -eu

# Every order is tried with fit after every command. All 200 replies take well under a second, so
# the limit only catches a search that has blown up.
for command in 'book 12 e d' 'book 10 d' 'book 9 c a' 'book 8 b a' go go go go go go go \
    'book 7 b' go go go go; do
  echo "$command"
  seq -f 'fit %g' 12
done > commands
timeout 10 "$PROGRAM" --seed 93415 < commands > out
awk '/^== Second/ { n = 0 } /> booked:/ && ++n == 4 { four = 1 } END { exit !four }' out
awk 'length > 80 { print "too wide: " $0; exit 1 }' out
