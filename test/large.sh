#!/bin/sh
# Plays 40,000 dialogues that are all open at once. Their frames outnumber the frame counter's range.
set -eu

awk 'BEGIN {
  for (n = 0; n < 40000; n++) print "0:00 controller", n, "CLIMB TO FL350"
  for (n = 0; n < 40000; n += 4) print "0:30 pilot", n, "STANDBY\n0:30 pilot", n + 1, "UNABLE"
  for (n = 0; n < 40000; n += 2) print "2:00 pilot", n, "WILCO"
}' > scenario

"$PROGRAM" scenario > out
test "$(tail -n 1 out)" = "The aircraft carried out 10,000 of 40,000 clearances."
test "$(grep -c 'TIMED OUT' out)" = 20000

# 200,000 messages with an aircraft. Each level clearance replaces the one before, while 50,000 others
# stay open, so looking through the open dialogues for each would take minutes.
awk 'BEGIN {
  print "aircraft FL310 090 280"
  for (n = 0; n < 50000; n++) print "0:00 controller", n, "SQUAWK 7000"
  for (n = 50000; n < 150000; n++) printf "0:10 controller %d MAINTAIN FL%03d\n", n, n % 1000
  for (n = 0; n < 25000; n++) print "0:20 controller", n, "DISREGARD"
  for (n = 149999; n >= 125000; n--) print "0:30 pilot", n, "WILCO"
}' > scenario

timeout 60 "$PROGRAM" scenario > out
test "$(tail -n 2 out)" = "The aircraft carried out 1 of 150,000 clearances.
It ends at FL999, HEADING 090, 280 KT."
test "$(grep -c 'REPLACED BY' out)" = 99999
test "$(grep -c '(withdrawn)' out)" = 25000
test "$(grep -c 'TIMED OUT' out)" = 25000

# A clearance that sets nothing doesn't pay for the waypoint that's being flown, however long it is.
awk 'BEGIN {
  for (waypoint = "A"; length(waypoint) < 8000000;) waypoint = waypoint waypoint
  print "aircraft FL310 090 280\n0:00 controller 0 PROCEED DIRECT TO " waypoint "\n0:00 pilot 0 WILCO"
  for (n = 1; n < 100000; n++) print "0:00 controller", n, "SQUAWK 7000\n0:00 pilot", n, "WILCO"
}' > scenario

timeout 60 "$PROGRAM" scenario > out
grep -qx 'The aircraft carried out 100,000 of 100,000 clearances.' out

# 200,000 messages that keep two dialogues open by resending them, one of them many times a second.
awk 'BEGIN {
  print "0:00 controller 1 CLIMB TO FL350\n0:00 controller 2 SQUAWK 7000\n0:00 pilot 2 STANDBY"
  for (n = 0; n < 199996; n++) {
    at = int(n / 4)
    printf "%d:%02d controller %d RESEND\n", at / 60, at % 60, n % 4 ? 1 : 2
  }
  print "834:17 pilot 1 WILCO"
}' > scenario

timeout 60 "$PROGRAM" scenario > out
test "$(grep -c 'RESEND (reply before' out)" = 199996
test "$(grep 'TIMED OUT' out)" = "834:18  #2   clock       TIMED OUT"
test "$(tail -n 1 out)" = "The aircraft carried out 1 of 2 clearances."

# A RESEND that's ignored doesn't pay for its clearance, however long that is.
awk 'BEGIN {
  for (text = "A"; length(text) < 8000000;) text = text text
  print "0:00 controller 1 " text "\n0:00 pilot 1 UNABLE"
  for (n = 2; n < 200000; n++) print "0:00 controller 1 RESEND"
}' > scenario

timeout 60 "$PROGRAM" scenario > out
test "$(grep -c 'RESEND (ignored: already refused)' out)" = 199998
