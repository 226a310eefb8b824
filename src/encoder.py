"""The Python side of encoder.stet, which passes each call on to the encoding library."""

import signal
import threading
import time

import datalink_codec
from stet import Clearance, Reply, Response

# This is after encoder.stet gives up on a call, and before it gives up on the second try.
_STUCK_SECONDS = 8


def _put_off_alarm():
    """Has the kernel end the process if a call hangs while it holds the interpreter's lock.

    Such a hang would block every later call. As a crash, it leaves them a new process.
    """
    while True:
        signal.alarm(_STUCK_SECONDS)
        time.sleep(1)


threading.Thread(target=_put_off_alarm, daemon=True).start()


class Session:
    def __init__(self):
        self._codec = None

    @staticmethod
    def open() -> "Session":
        return Session()

    @property
    def codec(self) -> datalink_codec.Session:
        # A fault in `open` would end the program, and it has no time limit. So the library's own
        # session is opened by the first message that needs it, and a fault is that message's.
        if self._codec is None:
            self._codec = datalink_codec.Session()
        return self._codec


def pack_clearance(session: Session, clearance: Clearance) -> bytes:
    return session.codec.pack_clearance(clearance.number, clearance.text)


def pack_reply(session: Session, reply: Reply) -> bytes:
    return session.codec.pack_reply(reply.number, reply.response.upper())


def unpack_reply(session: Session, frame: bytes, _sent: Reply) -> Reply:
    number, word = session.codec.unpack_reply(frame)
    return Reply(number, Response(word.lower()))
