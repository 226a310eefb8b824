#!/usr/bin/env python3
"""Has a fault leave the library broken, in a copy of the built program.

That may cost the message that caused it, and no other.
"""

import os
import shutil
import subprocess
from pathlib import Path

# This goes at the end of the library.
FAULTS = """

class Session(Session):
    _unsent = b""

    def _pack(self, kind, number, payload):
        self._unsent += payload
        if b"ODD" in self._unsent:
            raise ValueError("odd")
        payload, self._unsent = self._unsent, b""
        return super()._pack(kind, number, payload)
"""

shutil.copy(os.environ["PROGRAM"], "faulty")
shutil.copytree(os.environ["PROGRAM"] + ".foreign", "faulty.foreign")
[library] = Path("faulty.foreign").glob("*/project/datalink_codec.py")
shutil.rmtree(library.with_name("__pycache__"), ignore_errors=True)
library.write_text(library.read_text() + FAULTS)

scenario = "0:00 controller 1 CLIMB\n0:01 controller 2 ODD\n0:02 pilot 1 WILCO"
run = subprocess.run(["./faulty", "-"], input=scenario, capture_output=True, text=True, timeout=60)
assert run.stderr == "datalink: messages lost in the encoder: 1\n", run.stdout
assert "CARRIES OUT CLIMB" in run.stdout, run.stdout
