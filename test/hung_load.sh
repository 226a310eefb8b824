#!/bin/sh
# Runs a copy of the built program whose encoding library hangs as it's loaded.
set -eu

cp -RL "$PROGRAM" faulty
cp -RL "$PROGRAM.foreign" faulty.foreign
library=$(ls faulty.foreign/*/project/datalink_codec.py)
folder=$(dirname "$library")
rm -rf "$folder/__pycache__"
cat >> "$library" <<'END'


import os
import time
from pathlib import Path

# A process learns its place from what the program has reported so far.
_reports = Path(__file__).with_name("stderr").read_text()
_has_crashed = "code 70" in _reports
if "killed" not in _reports and (_has_crashed or Path(__file__).with_name("at_start").exists()):
    time.sleep(600)


class Session(Session):
    def pack_clearance(self, number, text):
        if text == "ODD" and not _has_crashed:
            os._exit(70)
        return super().pack_clearance(number, text)
END

cat > scenario <<END
0:00 controller 1 CLIMB
0:01 controller 2 ODD
0:02 pilot 1 WILCO
END

cat > expected <<END
  0:00  #1   controller  CLIMB (reply before 1:00)
  0:01  #2   controller  ODD (reply before 1:01)
  0:02  #1   pilot       WILCO (accepted)
  0:02  #1   aircraft    CARRIES OUT CLIMB
  1:01  #2   clock       TIMED OUT

[x] #1   accepted    CLIMB
[ ] #2   timed out   ODD
The aircraft carried out 1 of 2 clearances.
END

# After a crash, the hang falls on the restart, and the message still gets its second try.
timeout 45 ./faulty scenario > out 2> "$folder/stderr"
diff expected out
grep -q killed "$folder/stderr"

# At the start, it's a library that can't be loaded.
touch "$folder/at_start"
code=0
timeout 45 ./faulty scenario > out 2> "$folder/stderr" || code=$?
test ! -s out
test "$code" = 2
