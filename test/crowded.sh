#!/bin/sh
# Plays the built program, $PROGRAM, on the crowded grills whose schedules are the hardest to find.
set -eu

# Each reply has to come within a second, and here a whole list of commands shares one. It's processor
# time, so that a busy machine doesn't fail the test.
play() {
  echo "$2" | tr ',' '\n' > commands
  (ulimit -t 1 && exec "$PROGRAM" --seed "$1" < commands > out) || {
    echo "too slow, or failed: --seed $1: $2"
    exit 1
  }
}

full='claim 12 e, claim 11 d, claim 5 c, claim 7 b, turn 5, wait, claim 8 a'
play 80458 "$full, book 5 c, book 7 c, book 11 b, book 12 d, wait"
grep -qF '> booked: turn at 42, move to D at 66, rest at 74' out
play 80458 "$full, book 5 c, book 11 c, book 12 d, book 8, fit 7"
grep -qxF "#7 doesn't fit." out

# The slowest that a search of crowded grills found.
four='claim 9 e, claim 12 d, claim 10 c, wait 1, wait 1, wait 1, wait 1, claim 11 a'
play 12298 "$four, book 10 b, book 9 c, book 11 c, book 12 a, wait 1, book 12 e, book 9, fit 9, go"
four='claim 10 e, claim 9 d, claim 11 c, claim 12 a'
play 85711 "$four, book 9 b, turn 12, book 10 d, book 12 b, book 11, fit 11, wait, drop 12"

# The slowest reply of all, in which Remy plays a whole evening.
play 39229 'wait 999'
