"""The Python side of encoder.stet, which passes each call on to the encoding library."""

import datalink_codec
from stet import Clearance, Reply, Response


class Session:
    def __init__(self):
        self._codec = None

    @staticmethod
    def open() -> "Session":
        return Session()

    @property
    def codec(self) -> datalink_codec.Session:
        # A fault in `open` would end the program, and it has no time limit. So the library's own
        # session is opened by the first message that needs it, and a fault is that message's.
        if self._codec is None:
            self._codec = datalink_codec.Session()
        return self._codec


def pack_clearance(session: Session, clearance: Clearance) -> bytes:
    return session.codec.pack_clearance(clearance.number, clearance.text)


def pack_reply(session: Session, reply: Reply) -> bytes:
    return session.codec.pack_reply(reply.number, reply.response.upper())


def unpack_reply(session: Session, frame: bytes, _sent: Reply) -> Reply:
    number, word = session.codec.unpack_reply(frame)
    return Reply(number, Response(word.lower()))
