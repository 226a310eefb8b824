#!/bin/sh
# Runs the built program, $PROGRAM, on a real file.
set -eu

cat > scenario <<END
windows 0:30 2:00
0:00 controller 1 CLIMB
0:10 pilot 1 STANDBY
0:20 controller 2 TURN
1:59 pilot 1 WILCO
END

cat > expected <<END
  0:00  #1   controller  CLIMB (reply before 0:30)
  0:10  #1   pilot       STANDBY (reply before 2:00)
  0:20  #2   controller  TURN (reply before 0:50)
  0:50  #2   clock       TIMED OUT
  1:59  #1   pilot       WILCO (accepted)
  1:59  #1   aircraft    CARRIES OUT CLIMB

[x] #1   accepted    CLIMB
[ ] #2   timed out   TURN
The aircraft carried out 1 of 2 clearances.
END

"$PROGRAM" scenario > out
diff expected out
