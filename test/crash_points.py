#!/usr/bin/env python3
"""Really ends the library's process at each point of each message, in a copy of the built program.

One crash has to leave the session as it is without any. Two in a row may cost that message, and
nothing else.
"""

import os
import shutil
import subprocess
from pathlib import Path

# Each kind of dialogue is open at some crash. A message is named by its number and its words.
SCENARIO = [
    "0:00 controller 1 CLIMB",
    "0:01 controller 2 TURN",
    "0:02 controller 3 DESCEND",
    "0:10 pilot 1 STANDBY",
    "0:20 pilot 2 UNABLE",
    "0:30 pilot 2 WILCO",
    "0:40 controller 4 HOLD",
    "0:50 pilot 4 WILCO",
    "0:51 controller 5 SQUAWK",
    "0:52 controller 5 DISREGARD",
    "0:53 pilot 5 WILCO",
    "0:54 controller 4 DISREGARD",
    "0:55 controller 3 RESEND",
    "2:00 pilot 1 WILCO",
]

CRASH_REPORT = "exited with code 70"

# This goes at the end of the library. The sandbox lets it save nothing, so a process learns its
# place in the plan by counting the crashes that the program has reported.
FAULTS = f"""

import os
from pathlib import Path

_here = Path(__file__).parent
_crashes = (_here / "stderr").read_text().count({CRASH_REPORT!r})
_fatal_points = (_here / "plan").read_text().splitlines()[_crashes:][:1]


def _reach(point):
    if point in _fatal_points:
        os._exit(70)


_reach("load")


class Session(Session):
    def __init__(self):
        _reach("open")
        super().__init__()
        self._packed = set()

    def pack_clearance(self, number, text):
        _reach(f"pack {{number}} {{text}}")
        # A RESEND looks like its clearance, which an earlier process may have packed.
        if number in self._packed or _crashes:
            _reach(f"pack {{number}} RESEND")
        self._packed.add(number)
        return super().pack_clearance(number, text)

    def pack_reply(self, number, response):
        _reach(f"pack {{number}} {{response}}")
        return super().pack_reply(number, response)

    def unpack_reply(self, frame):
        number, response = super().unpack_reply(frame)
        _reach(f"unpack {{number}} {{response}}")
        return number, response
"""

shutil.copy(os.environ["PROGRAM"], "faulty")
shutil.copytree(os.environ["PROGRAM"] + ".foreign", "faulty.foreign")
[library] = Path("faulty.foreign").glob("*/project/datalink_codec.py")
shutil.rmtree(library.with_name("__pycache__"), ignore_errors=True)
library.write_text(library.read_text() + FAULTS)


def play(lines, plan=()):
    """Returns the exit code and the output. The nth process dies at the plan's nth point."""
    library.with_name("plan").write_text("\n".join(plan))
    log = library.with_name("stderr")
    with log.open("w") as stderr:
        run = subprocess.run(
            ["./faulty", "-"],
            input="\n".join(lines),
            stdout=subprocess.PIPE,
            stderr=stderr,
            text=True,
            timeout=60,
        )
    assert log.read_text().count(CRASH_REPORT) == len(plan), f"{plan}:\n{log.read_text()}"
    return run.returncode, run.stdout


def points_of(line):
    _, speaker, message = line.split(maxsplit=2)
    return [f"pack {message}", f"unpack {message}"] if speaker == "pilot" else [f"pack {message}"]


def with_loss_of(index):
    """Returns what a session should give if one message is lost, from a run with no crash."""
    at, speaker, number, words = SCENARIO[index].split()
    lines = list(SCENARIO)
    if words == "DISREGARD":
        # It closes an open dialogue all the same, so only its own line differs.
        start = f"#{number}   controller  DISREGARD"
        was, note = {
            "5": ("withdrawn", "withdrawn, though lost"),
            "4": ("ignored: already accepted", "lost"),
        }[number]
        return 1, play(lines)[1].replace(f"{start} ({was})", f"{start} ({note}: the encoder crashed)")

    if speaker == "controller" and words != "RESEND":
        # The library refuses a control character, which loses the clearance another way.
        lines[index] += "\a"
        refusal = "raised ValueError: a cockpit display can't show U+0007"
        return 1, play(lines)[1].replace("\ufffd", "").replace(refusal, "crashed")

    if words == "UNABLE":
        # It closes its dialogue all the same, so only its own line differs.
        return 1, play(lines)[1].replace("(refused)", "(refused, though lost: the encoder crashed)")

    # A reply or a RESEND for an unknown number holds the line's place, and changes no dialogue.
    lines[index] = f"{at} {speaker} 9 {words}"
    stray = f"#9   {speaker:10}  {words} (ignored: no clearance has this number)"
    lost = f"#{number}   {speaker:10}  {words} (lost: the encoder crashed)"
    return 1, play(lines)[1].replace(stray, lost)


def check(plan, expected):
    code, output = play(SCENARIO, plan)
    assert (code, output) == expected, f"{plan} exited with {code}:\n{output}\nnot:\n{expected[1]}"


undisturbed = play(SCENARIO)
assert undisturbed[0] == 0 and undisturbed[1].endswith("carried out 2 of 5 clearances.\n")

for index, line in enumerate(SCENARIO):
    lost = with_loss_of(index)
    # The session is opened for the first message, and again after each crash.
    for first in points_of(line) + (["open"] if index == 0 else []):
        check([first], undisturbed)
        for second in points_of(line) + ["open"]:
            check([first, second], lost)

        # Each of the restart's three calls loads the library, and then the second try does.
        for loads in range(1, 4):
            check([first] + ["load"] * loads, undisturbed)
        check([first] + ["load"] * 4, lost)

# Crashes don't add up: each message gets its own second try.
check([points_of(line)[-1] for line in SCENARIO], undisturbed)

# If the library can never be opened, every message is lost, and the session still ends. The RESEND
# then has no open dialogue, so it isn't packed.
packed = len(SCENARIO) - 1
code, output = play(SCENARIO, ["open"] * 2 * packed)
assert code == 1 and output.count("the encoder crashed") == packed, output
assert "RESEND (ignored: the clearance wasn't sent)" in output, output
assert output.endswith("carried out 0 of 5 clearances.\n"), output
