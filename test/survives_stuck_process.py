#!/usr/bin/env python3
"""A hang that could hold up every later message, such as one in loading, is ended in time."""

from faulty_library import KILL_REPORT, play


def check_hangs_in_opening_and_in_the_interpreter():
    faults = """
class Session(Session):
    def __init__(self):
        if faults_so_far() == 0:
            hang()
        super().__init__()

    def pack_clearance(self, number, text):
        # A runaway match holds the interpreter's lock, so no other call can start.
        if text == "STUCK":
            re.match("(a*)*b", "a" * 40)
        return super().pack_clearance(number, text)
"""
    scenario = """\
0:00 controller 1 CLIMB
0:01 controller 2 STUCK
0:02 pilot 1 WILCO
"""
    transcript = """\
  0:00  #1   controller  CLIMB (reply before 1:00)
  0:01  #2   controller  STUCK (not sent: the encoder didn't answer)
  0:02  #1   pilot       WILCO (accepted)
  0:02  #1   aircraft    CARRIES OUT CLIMB

[x] #1   accepted    CLIMB
[ ] #2   not sent    STUCK
The aircraft carried out 1 of 2 clearances.
"""
    run = play(scenario, faults)
    assert (run.code, run.output) == (1, transcript), run


def check_hang_in_loading_after_a_crash():
    """The hang falls on the restart, so the message still gets its second try."""
    faults = """
if faults_so_far() == 1:
    hang()


class Session(Session):
    def pack_clearance(self, number, text):
        if text == "ODD" and faults_so_far() == 0:
            crash()
        return super().pack_clearance(number, text)
"""
    scenario = """\
0:00 controller 1 CLIMB
0:01 controller 2 ODD
0:02 pilot 1 WILCO
"""
    transcript = """\
  0:00  #1   controller  CLIMB (reply before 1:00)
  0:01  #2   controller  ODD (reply before 1:01)
  0:02  #1   pilot       WILCO (accepted)
  0:02  #1   aircraft    CARRIES OUT CLIMB
  1:01  #2   clock       TIMED OUT

[x] #1   accepted    CLIMB
[ ] #2   timed out   ODD
The aircraft carried out 1 of 2 clearances.
"""
    run = play(scenario, faults, timeout=45)
    assert (run.code, run.output) == (0, transcript), run
    assert KILL_REPORT in run.log, run


def check_hang_in_loading_at_the_start():
    """That's a library that can't be loaded, so nothing is played."""
    faults = """
if faults_so_far() == 0:
    hang()
"""
    run = play("0:00 controller 1 CLIMB\n", faults, timeout=45)
    assert (run.code, run.output) == (2, ""), run


check_hangs_in_opening_and_in_the_interpreter()
check_hang_in_loading_after_a_crash()
check_hang_in_loading_at_the_start()
