#!/usr/bin/env python3
"""Has the library's process fail while it has no message.

No message is lost, so each run has to give the whole transcript and exit with 0.
"""

import contextlib
import os
import signal
import subprocess
import time
from pathlib import Path
from subprocess import PIPE

from faulty_library import faulty_copy

SCENARIO = b"0:00 controller 1 CLIMB\n0:10 pilot 1 WILCO\n"

# Each of these is a library that misbehaves as its process ends.
BAD_ENDINGS = {
    "hangs": "Session.__del__ = lambda self, sleep=time.sleep: sleep(600)",
    "spins": "atexit.register(re.match, '(a*)*b', 'a' * 40)",
    "crashes": "atexit.register(os._exit, 70)",
    "leaves_thread": "threading.Thread(target=time.sleep, args=[600]).start()",
}


def start(program=os.environ["PROGRAM"]):
    """Returns the running program and its library's process id, once it's reading its scenario."""
    run = subprocess.Popen([program, "-"], stdin=PIPE, stdout=PIPE, stderr=PIPE, bufsize=0)
    run.stdin.write(b"#" * 200_000 + b"\n")  # This is more than a pipe holds.
    [library] = [pid for pid in descendants(run.pid) if "python" in proc(pid, "comm")]
    return run, library


def proc(pid, name):
    return Path(f"/proc/{pid}/{name}").read_text()


def descendants(pid):
    for children in Path(f"/proc/{pid}/task").glob("*/children"):
        for child in children.read_text().split():
            yield int(child)
            yield from descendants(child)


def is_running(pid):
    with contextlib.suppress(FileNotFoundError, ProcessLookupError):
        return "zombie" not in proc(pid, "status")
    return False


def kill(pid):
    with contextlib.suppress(ProcessLookupError):
        os.kill(pid, signal.SIGKILL)


def give(run, scenario):
    run.stdin.write(scenario)
    run.stdin.close()
    run.stdin = None


def transcript_of(scenario):
    program = os.environ["PROGRAM"]
    return subprocess.run([program, "-"], input=scenario, capture_output=True, check=True).stdout


problems = []


def finish(case, run, expected, read_so_far=b""):
    output, errors = run.communicate(timeout=60)
    if (run.returncode, read_so_far + output) != (0, expected):
        problems.append(f"{case}: exited with {run.returncode}: {errors.decode()[-200:]}")


transcript = transcript_of(SCENARIO)

# It's killed at each moment of the first 1.5 ms after the scenario is given.
for microseconds in range(0, 1500, 10):
    run, library = start()
    give(run, SCENARIO)
    until = time.perf_counter() + microseconds / 1e6
    while time.perf_counter() < until:
        pass
    kill(library)
    finish(f"killed after {microseconds} us", run, transcript)

# It's killed as the summary's first line arrives, or its last.
many = b"".join(b"0:00 controller %d CLIMB TO FL350\n" % number for number in range(1000))
long_transcript = transcript_of(many)
for line in [b"[ ] #0", b"The aircraft carried out"] * 5:
    run, library = start()
    give(run, many)
    output = b""
    while line not in output:
        piece = run.stdout.read(65536)
        assert piece, f"the output ended before {line}"
        output += piece
    kill(library)
    finish(f"killed at {line}", run, long_transcript, output)

for name, ending in BAD_ENDINGS.items():
    with faulty_copy(f"import atexit, threading\n{ending}\n") as (program, _log):
        run, library = start(program)
        give(run, SCENARIO)
        finish(name, run, transcript)

        give_up = time.monotonic() + 15
        while is_running(library):
            assert time.monotonic() < give_up, f"{name}: the library's process was left running"
            time.sleep(0.01)

assert not problems, "\n".join(problems)
