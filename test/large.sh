#!/bin/sh
# Plays 40,000 dialogues that are all open at once. Their frames outnumber the frame counter's range.
set -eu

awk 'BEGIN {
  for (n = 0; n < 40000; n++) print "0:00 controller", n, "CLIMB TO FL350"
  for (n = 0; n < 40000; n += 4) print "0:30 pilot", n, "STANDBY\n0:30 pilot", n + 1, "UNABLE"
  for (n = 0; n < 40000; n += 2) print "2:00 pilot", n, "WILCO"
}' > scenario

"$PROGRAM" scenario > out
test "$(tail -n 1 out)" = "The aircraft carried out 10,000 of 40,000 clearances."
test "$(grep -c 'TIMED OUT' out)" = 20000
