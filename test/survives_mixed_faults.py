#!/usr/bin/env python3
"""Crashes, garbling and slow answers in one session each cost their own message at most."""

from faulty_library import CRASH_REPORT, play

FAULTS = """
_frames_packed = 0


class Session(Session):
    def _pack(self, kind, number, payload):
        global _frames_packed
        _frames_packed += 1
        # A process dies on its fourth frame, whatever that is, and on any frame with odd text.
        if _frames_packed == 4 or b"ODD" in payload:
            crash()
        if b"SLOW" in payload:
            time.sleep(6)
        return super()._pack(kind, number, payload)

    def unpack_reply(self, frame):
        number, response = super().unpack_reply(frame)
        return number, "WILCO" if number == 4 else response
"""

SCENARIO = """\
0:00 controller 1 CLIMB
0:01 controller 2 TURN
0:02 pilot 1 STANDBY
0:03 pilot 2 UNABLE
0:04 controller 3 ODD
0:05 pilot 2 WILCO
0:06 pilot 3 WILCO
0:07 controller 4 DESCEND
0:08 pilot 4 UNABLE
0:09 controller 5 SLOW
2:00 pilot 1 WILCO
"""

TRANSCRIPT = """\
  0:00  #1   controller  CLIMB (reply before 1:00)
  0:01  #2   controller  TURN (reply before 1:01)
  0:02  #1   pilot       STANDBY (reply before 3:00)
  0:03  #2   pilot       UNABLE (refused)
  0:04  #3   controller  ODD (not sent: the encoder crashed)
  0:05  #2   pilot       WILCO (ignored: already refused)
  0:06  #3   pilot       WILCO (ignored: the clearance wasn't sent)
  0:07  #4   controller  DESCEND (reply before 1:07)
  0:08  #4   pilot       UNABLE (refused, though lost: the encoder garbled it)
  0:09  #5   controller  SLOW (not sent: the encoder didn't answer)
  2:00  #1   pilot       WILCO (accepted)
  2:00  #1   aircraft    CARRIES OUT CLIMB

[x] #1   accepted    CLIMB
[ ] #2   refused     TURN
[ ] #3   not sent    ODD
[ ] #4   refused     DESCEND
[ ] #5   not sent    SLOW
The aircraft carried out 1 of 5 clearances.
"""

run = play(SCENARIO, FAULTS)
assert (run.code, run.output) == (1, TRANSCRIPT), run
assert run.log.splitlines()[-1] == "datalink: messages lost in the encoder: 3", run

# Message 3 crashed it twice, and a fourth frame did at 0:03 and 0:08.
assert run.log.count(CRASH_REPORT) == 4, run
