#!/usr/bin/env python3
"""Has libraries that are hard to start again refuse one clearance, which restarts them.

Each has to work as well afterwards as at the program's start, so only that clearance is lost.
"""

from faulty_library import play

SCENARIO = """\
0:00 controller 1 CLIMB TO FL350
0:01 controller 2 RING\a
0:02 pilot 1 WILCO
0:03 controller 3 SQUAWK 7000
0:04 pilot 3 WILCO
"""

TRANSCRIPT = """\
  0:00  #1   controller  CLIMB TO FL350 (reply before 1:00)
  0:01  #2   controller  RING\ufffd (not sent: the encoder raised ValueError: a cockpit display can't show U+0007)
  0:02  #1   pilot       WILCO (accepted)
  0:02  #1   aircraft    CARRIES OUT CLIMB TO FL350
  0:03  #3   controller  SQUAWK 7000 (reply before 1:03)
  0:04  #3   pilot       WILCO (accepted)
  0:04  #3   aircraft    CARRIES OUT SQUAWK 7000

[x] #1   accepted    CLIMB TO FL350
[ ] #2   not sent    RING\ufffd
[x] #3   accepted    SQUAWK 7000
The aircraft carried out 2 of 3 clearances.
"""


def set_up_by(statement):
    """Returns code that runs the statement partway through filling a table."""
    return f"""
_RESPONSE_KINDS = {{}}
{statement}
_RESPONSE_KINDS.update(WILCO=1, UNABLE=2, STANDBY=3)
"""


def with_flag_in(place):
    """Returns code that has a refused clearance leave a flag set in that dictionary."""
    return f"""
class Session(Session):
    def pack_clearance(self, number, text):
        if "busy" in {place}:
            raise RuntimeError("still busy")
        {place}["busy"] = "yes"
        frame = super().pack_clearance(number, text)
        del {place}["busy"]
        return frame
"""


LIBRARIES = {
    "signal handler": set_up_by("import signal; signal.signal(signal.SIGINT, signal.SIG_IGN)"),
    "event loop": set_up_by("import asyncio; asyncio.get_event_loop()"),
    "start method": set_up_by("import multiprocessing; multiprocessing.set_start_method('spawn')"),
    # That's longer than a message may take, but within the limit for loading.
    "slow load": set_up_by("time.sleep(5.5)"),
    "own flag": with_flag_in("globals()"),
    "imported flag": with_flag_in("vars(zlib)"),
}

problems = []
for name, code in LIBRARIES.items():
    run = play(SCENARIO, code, timeout=90)
    if (run.code, run.output) != (1, TRANSCRIPT):
        problems.append(f"{name}: {run}")

assert not problems, "\n".join(problems)

# The working library starts afresh too, which shows in its count of frames.
FRAMES_SCENARIO = """\
0:00 controller 1 CLIMB
0:01 pilot 1 STANDBY
0:02 controller 2 RING\a
0:03 pilot 1 WILCO
"""

FRAMES_TRANSCRIPT = """\
  0:00  #1   radio       00000000000001434c494d42dc56776d
  0:00  #1   controller  CLIMB (reply before 1:00)
  0:01  #1   radio       03000100000001e6e3dcc5
  0:01  #1   pilot       STANDBY (reply before 3:00)
  0:02  #2   controller  RING\ufffd (not sent: the encoder raised ValueError: a cockpit display can't show U+0007)
  0:03  #1   radio       010000000000014c1ce45c
  0:03  #1   pilot       WILCO (accepted)
  0:03  #1   aircraft    CARRIES OUT CLIMB

[x] #1   accepted    CLIMB
[ ] #2   not sent    RING\ufffd
The aircraft carried out 1 of 2 clearances.
"""

run = play(FRAMES_SCENARIO, options=["--frames"])
assert (run.code, run.output) == (1, FRAMES_TRANSCRIPT), run
assert run.log.endswith("datalink: messages lost in the encoder: 1\n"), run
