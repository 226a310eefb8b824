"""The Python side of encoder.stet, which passes each call on to the encoding library."""

import datalink_codec
from stet import Clearance, Reply, Response


class Session:
    def __init__(self):
        self.codec = datalink_codec.Session()

    @staticmethod
    def open() -> "Session":
        return Session()


def pack_clearance(session: Session, clearance: Clearance) -> bytes:
    return session.codec.pack_clearance(clearance.number, clearance.text)


def pack_reply(session: Session, reply: Reply) -> bytes:
    return session.codec.pack_reply(reply.number, reply.response.upper())


def unpack_reply(session: Session, frame: bytes, _sent: Reply) -> Reply:
    number, word = session.codec.unpack_reply(frame)
    return Reply(number, Response(word.lower()))
