#!/usr/bin/env python3
"""Has each kind of fault, at each call of the library, leave it broken for good.

That may cost the message that caused it, and no other. The damage is the process's, so it stands for
any that a fault could leave there.
"""

import re
from concurrent.futures import ThreadPoolExecutor

from faulty_library import play

# What the transcript says of each fault.
FAULTS = {
    "raise": "raised ValueError: odd",
    "exit": "crashed",
    "wrong_type": "crashed",
    "garble": "garbled it",
    "slow": "didn't answer",
    "hang": "didn't answer",
}

# The line of the scenario that meets the fault, and how its note then begins.
CALLS = {
    "pack_clearance": (1, "not sent"),
    "pack_reply": (2, "lost"),
    "unpack_reply": (2, "lost"),
}

# Each has a call, a fault, and whether that comes only on the first try. Nothing unpacks a
# clearance, so a garbled one isn't noticed.
CASES = [
    (call, fault, is_once)
    for call in CALLS
    for fault in FAULTS
    for is_once in (False, True)
    if (call, fault) != ("pack_clearance", "garble")
]

# Message 10 meets the fault that CASE gives.
BREAKAGE = """
class Session(Session):
    def _answer(self, call, number, right, garbled):
        if "IS_BROKEN" in os.environ:
            raise RuntimeError("an earlier fault broke the library")
        faulty_call, fault, is_once = CASE
        if (call, number) != (faulty_call, 10) or (is_once and faults_so_far() > 0):
            return right

        count_fault()
        os.environ["IS_BROKEN"] = "yes"
        match fault:
            case "raise":
                raise ValueError("odd")
            case "exit":
                sys.exit(70)
            case "wrong_type":
                return (None, "WILCO") if call == "unpack_reply" else None
            case "garble":
                return garbled
            case "slow" | "hang":
                time.sleep(6 if fault == "slow" else 600)
                return right

    def pack_clearance(self, number, text):
        return self._answer("pack_clearance", number, super().pack_clearance(number, text), None)

    def pack_reply(self, number, response):
        right, garbled = super().pack_reply(number, response), super().pack_reply(1, "WILCO")
        return self._answer("pack_reply", number, right, garbled)

    def unpack_reply(self, frame):
        right = super().unpack_reply(frame)
        return self._answer("unpack_reply", right[0], right, (1, "WILCO"))
"""

# Stet's runtime logs this if main returns while a call of the library is still running. Today main
# quits without waiting, so this can only be seen if that changes.
LEFT_RUNNING_REPORT = "still busy"


def problem_with(case):
    call, fault, is_once = case
    scenario = [
        "0:00 controller 1 CLIMB",
        "0:01 controller 10 TURN",
        "0:02 pilot 10 STANDBY",
        "0:03 pilot 1 WILCO",
        "0:04 controller 2 DESCEND",
    ]

    notes = [
        "reply before 1:00",
        "reply before 1:01",
        "reply before 3:01",
        "accepted",
        "reply before 1:04",
    ]
    if not is_once:
        line, start = CALLS[call]
        notes[line] = f"{start}: the encoder {FAULTS[fault]}"
        if call == "pack_clearance":
            notes[2] = "ignored: the clearance wasn't sent"
        if (call, fault) == ("pack_reply", "garble"):
            # The same try goes on to unpack the frame, with the library broken.
            notes[2] = "lost: the encoder raised RuntimeError: an earlier fault broke the library"

    run = play("\n".join(scenario), f"CASE = {case!r}\n{BREAKAGE}")
    shown = re.findall(r"\((.*)\)$", run.output, re.MULTILINE)
    if (run.code, shown) != (0 if is_once else 1, notes):
        return f"{case} {run}"
    if LEFT_RUNNING_REPORT in run.log:
        return f"{case} left a call running"
    return None


with ThreadPoolExecutor(len(CASES)) as pool:
    problems = [problem for problem in pool.map(problem_with, CASES) if problem]
assert not problems, f"{problems[0]}\n{len(problems)} of {len(CASES)} cases failed"
