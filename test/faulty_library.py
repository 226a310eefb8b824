"""Runs copies of the built program whose encoding library has faults. The other scripts import this.

A Stet test fails if the library's process ends during a call, so real faults are tried by scripts.
Between them they guard the rule that a fault costs at most its own message. A new one belongs in:

    survives_each_fault_in_each_call.py   if it's a new way for packing or unpacking to go wrong
    survives_crash_at_each_point.py       if it's a new place to crash, or a new kind of message
    survives_stuck_process.py             if it's a hang in loading, or one that blocks other calls
    survives_restarting_the_library.py    if it's a library that's hard to start a second time
    survives_faults_outside_messages.py   if it comes before the first message or after the last
    survives_mixed_faults.py              if it only shows when several faults share a session
"""

import contextlib
import os
import shutil
import subprocess
import tempfile
from dataclasses import dataclass
from pathlib import Path

# Stet's runtime logs how each process of the library ends. These are for `crash` and for a hang.
CRASH_REPORT = "exited with code 70"
KILL_REPORT = "killed"

# This goes between the working library and its faults, which can use all that it defines.
_TOOLS = '''

import os
import sys
import time
from pathlib import Path


def faults_so_far():
    """Counts the calls of `count_fault` in this run, by this process and by all earlier ones."""
    return Path(__file__).with_name("log").read_text().count("A FAULT BEGINS")


def count_fault():
    """The sandbox lets a process save nothing, so it leaves a line in the program's log."""
    earlier = faults_so_far()
    print("A FAULT BEGINS", file=sys.stderr, flush=True)
    while faults_so_far() == earlier:
        time.sleep(0.001)


def crash():
    count_fault()
    os._exit(70)


def hang():
    count_fault()
    time.sleep(600)

'''

# Each copy is a link to this one. A file that one thread has just written can't always be run.
_PROGRAM = shutil.copy(os.environ["PROGRAM"], "program")


@dataclass
class Run:
    code: int
    output: str
    log: str  # its standard error

    def __str__(self):
        return f"exited with {self.code}:\n{self.output}\nand logged:\n{self.log}"


@contextlib.contextmanager
def faulty_copy(faults):
    """Gives the paths of a program whose library ends with the code in `faults`, and of its log.

    The faults can only be counted if the program's standard error goes to that log.
    """
    with tempfile.TemporaryDirectory(dir=Path.cwd()) as folder:
        program = Path(folder, "faulty")
        os.link(_PROGRAM, program)
        foreign = Path(folder, "faulty.foreign")
        foreign.mkdir()
        for part in Path(os.environ["PROGRAM"] + ".foreign").resolve().iterdir():
            if part.name.startswith("src.encoder"):
                # Python would load the working library from its cache.
                no_cache = shutil.ignore_patterns("datalink_codec.*.pyc")
                shutil.copytree(part, foreign / part.name, ignore=no_cache)
            else:
                (foreign / part.name).symlink_to(part)  # The interpreter is too large to copy.

        [library] = foreign.glob("*/project/datalink_codec.py")
        library.write_text(library.read_text() + _TOOLS + faults)
        yield program, library.with_name("log")


def play(scenario, faults="", options=(), timeout=60):
    """Plays a scenario with those faults, and returns the Run. Several threads may call this."""
    with faulty_copy(faults) as (program, log), log.open("w") as stderr:
        run = subprocess.run(
            [program, *options, "-"],
            input=scenario,
            stdout=subprocess.PIPE,
            stderr=stderr,
            encoding="utf-8",
            timeout=timeout,
        )
        return Run(run.returncode, run.stdout, log.read_text())
