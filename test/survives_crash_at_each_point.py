#!/usr/bin/env python3
"""Really ends the library's process at each point of each message.

One crash has to leave the session as it is without any. Two in a row may cost that message, and
nothing else.
"""

from concurrent.futures import ThreadPoolExecutor

import faulty_library

# Each kind of dialogue is open at some crash. A message is named by its number and its words.
SCENARIO = [
    "0:00 controller 1 CLIMB",
    "0:01 controller 2 TURN",
    "0:02 controller 3 DESCEND",
    "0:10 pilot 1 STANDBY",
    "0:20 pilot 2 UNABLE",
    "0:30 pilot 2 WILCO",
    "0:40 controller 4 HOLD",
    "0:50 pilot 4 WILCO",
    "0:51 controller 5 SQUAWK",
    "0:52 controller 5 DISREGARD",
    "0:53 pilot 5 WILCO",
    "0:54 controller 4 DISREGARD",
    "0:55 controller 3 RESEND",
    "2:00 pilot 1 WILCO",
]

# The run's nth crash comes at the nth point of PLAN.
FAULTS = """
_crashes = faults_so_far()


def _reach(point):
    if point in PLAN[_crashes:][:1]:
        crash()


_reach("load")


class Session(Session):
    def __init__(self):
        _reach("open")
        super().__init__()
        self._packed = set()

    def pack_clearance(self, number, text):
        _reach(f"pack {number} {text}")
        # A RESEND looks like its clearance, which an earlier process may have packed.
        if number in self._packed or _crashes:
            _reach(f"pack {number} RESEND")
        self._packed.add(number)
        return super().pack_clearance(number, text)

    def pack_reply(self, number, response):
        _reach(f"pack {number} {response}")
        return super().pack_reply(number, response)

    def unpack_reply(self, frame):
        number, response = super().unpack_reply(frame)
        _reach(f"unpack {number} {response}")
        return number, response
"""


def play(lines, plan=()):
    """Returns the exit code and the output, and checks that each planned crash happened."""
    run = faulty_library.play("\n".join(lines), f"PLAN = {plan!r}\n{FAULTS}")
    assert run.log.count(faulty_library.CRASH_REPORT) == len(plan), f"{plan} {run}"
    return run.code, run.output


def points_of(line):
    _, speaker, message = line.split(maxsplit=2)
    return [f"pack {message}", f"unpack {message}"] if speaker == "pilot" else [f"pack {message}"]


def with_loss_of(index):
    """Returns what a session should give if one message is lost, from a run with no crash."""
    at, speaker, number, words = SCENARIO[index].split()
    lines = list(SCENARIO)
    if words == "DISREGARD":
        # It closes an open dialogue all the same, so only its own line differs.
        start = f"#{number}   controller  DISREGARD"
        was, note = {
            "5": ("withdrawn", "withdrawn, though lost"),
            "4": ("ignored: already accepted", "lost"),
        }[number]
        return 1, play(lines)[1].replace(f"{start} ({was})", f"{start} ({note}: the encoder crashed)")

    if speaker == "controller" and words != "RESEND":
        # The library refuses a control character, which loses the clearance another way.
        lines[index] += "\a"
        refusal = "raised ValueError: a cockpit display can't show U+0007"
        return 1, play(lines)[1].replace("\ufffd", "").replace(refusal, "crashed")

    if words == "UNABLE":
        # It closes its dialogue all the same, so only its own line differs.
        return 1, play(lines)[1].replace("(refused)", "(refused, though lost: the encoder crashed)")

    # A reply or a RESEND for an unknown number holds the line's place, and changes no dialogue.
    lines[index] = f"{at} {speaker} 9 {words}"
    stray = f"#9   {speaker:10}  {words} (ignored: no clearance has this number)"
    lost = f"#{number}   {speaker:10}  {words} (lost: the encoder crashed)"
    return 1, play(lines)[1].replace(stray, lost)


def check(plan, expected):
    code, output = play(SCENARIO, plan)
    assert (code, output) == expected, f"{plan} exited with {code}:\n{output}\nnot:\n{expected[1]}"


undisturbed = play(SCENARIO)
assert undisturbed[0] == 0 and undisturbed[1].endswith("carried out 2 of 5 clearances.\n")


def check_crashes_on(index):
    points, lost = points_of(SCENARIO[index]), with_loss_of(index)
    # The session is opened for the first message, and again after each crash.
    for first in points + (["open"] if index == 0 else []):
        check([first], undisturbed)
        for second in points + ["open"]:
            check([first, second], lost)

        # Each of the restart's three calls loads the library, and then the second try does.
        for loads in range(1, 4):
            check([first] + ["load"] * loads, undisturbed)
        check([first] + ["load"] * 4, lost)


with ThreadPoolExecutor(2) as pool:
    list(pool.map(check_crashes_on, range(len(SCENARIO))))

# Crashes don't add up: each message gets its own second try.
check([points_of(line)[-1] for line in SCENARIO], undisturbed)

# If the library can never be opened, every message is lost, and the session still ends. The RESEND
# then has no open dialogue, so it isn't packed.
packed = len(SCENARIO) - 1
code, output = play(SCENARIO, ["open"] * 2 * packed)
assert code == 1 and output.count("the encoder crashed") == packed, output
assert "RESEND (ignored: the clearance wasn't sent)" in output, output
assert output.endswith("carried out 0 of 5 clearances.\n"), output
