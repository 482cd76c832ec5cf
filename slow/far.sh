#!/bin/sh
# Checks the farthest published places that take minutes and not hours. PROGRAM is the game.
set -e
test "$("$PROGRAM" digits 100000000 -n 14)" = ECB840E21926EC
test "$("$PROGRAM" digits 1000000000 -n 14)" = 85895585A0428B
test "$("$PROGRAM" digits 10000000000 -n 14)" = 921C73C6838FB2
