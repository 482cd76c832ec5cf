#!/bin/sh
# Checks the farthest published places that take minutes and not hours. PROGRAM is the game.
set -e
test "$("$PROGRAM" digits 100000000 -n 14)" = ECB840E21926EC
test "$("$PROGRAM" digits 1000000000 -n 14)" = 85895585A0428B
test "$("$PROGRAM" digits 10000000000 -n 14)" = 921C73C6838FB2
test "$("$PROGRAM" digits 100000000000 -n 14)" = C9C381872D2759

# The first of these is the last pace that src/far_primes.stet helps with.
before=$("$PROGRAM" digits 137438953473 -n 33)
after=$("$PROGRAM" digits 137438953474 -n 32)
test "${#after}" = 32
test "${before#?}" = "$after"

# The plain sum, just past where the sieve takes its widest stride.
stet run "$(dirname "$0")/../test/plain_sum.stet" -- 134217729

# These take about an hour each, so they're only run with FARTHEST=1.
if [ -n "$FARTHEST" ]; then
  test "$("$PROGRAM" digits 1000000000000 -n 25)" = 5B4466E8D215388C4E014CEC5
  test "$("$PROGRAM" digits 1250000000000 -n 20)" = 07E45733CC790B5B5979
fi
