#!/bin/sh
# Runs a copy of the built program whose encoding library hangs, in the two ways that could cost
# more than one message.
set -eu

cp -RL "$PROGRAM" faulty
cp -RL "$PROGRAM.foreign" faulty.foreign
library=$(ls faulty.foreign/*/project/datalink_codec.py)
rm -rf "$(dirname "$library")/__pycache__"
cat >> "$library" <<'END'


import time
from pathlib import Path

# The program has reported nothing until its first process ends.
_is_first_process = not Path(__file__).with_name("stderr").read_text()


class Session(Session):
    def __init__(self):
        if _is_first_process:
            time.sleep(600)
        super().__init__()

    def pack_clearance(self, number, text):
        # A runaway match holds the interpreter's lock, so no other call can start.
        if text == "STUCK":
            re.match("(a*)*b", "a" * 40)
        return super().pack_clearance(number, text)
END

cat > scenario <<END
0:00 controller 1 CLIMB
0:01 controller 2 STUCK
0:02 pilot 1 WILCO
END

cat > expected <<END
  0:00  #1   controller  CLIMB (reply before 1:00)
  0:01  #2   controller  STUCK (not sent: the encoder didn't answer)
  0:02  #1   pilot       WILCO (accepted)
  0:02  #1   aircraft    CARRIES OUT CLIMB

[x] #1   accepted    CLIMB
[ ] #2   not sent    STUCK
The aircraft carried out 1 of 2 clearances.
END

code=0
./faulty scenario > out 2> "$(dirname "$library")/stderr" || code=$?
diff expected out
test "$code" = 1
