"""Packs datalink messages into radio frames, and unpacks replies.

A frame has these fields, with its numbers in big-endian order.

    1 byte    kind: 0 for a clearance, 1 for WILCO, 2 for UNABLE, 3 for STANDBY
    2 bytes   how many frames the session packed before this one, modulo 65536
    4 bytes   message number
    any       a clearance's text, in UTF-8
    4 bytes   CRC-32 of all the above
"""

import itertools
import re
import struct
import zlib

_HEADER = struct.Struct(">BHI")
_CHECKSUM = struct.Struct(">I")
_CONTROL_CHARACTER = re.compile(r"[\x00-\x1f\x7f-\x9f]")

_CLEARANCE_KIND = 0
_RESPONSE_KINDS = {"WILCO": 1, "UNABLE": 2, "STANDBY": 3}
_RESPONSES = {kind: response for response, kind in _RESPONSE_KINDS.items()}


class Session:
    """Numbers the frames of one session. Odd input raises a ValueError."""

    def __init__(self):
        self._frame_numbers = itertools.count()

    def pack_clearance(self, number, text):
        if found := _CONTROL_CHARACTER.search(text):
            raise ValueError(f"a cockpit display can't show U+{ord(found[0]):04X}")
        return self._pack(_CLEARANCE_KIND, number, text.encode())

    def pack_reply(self, number, response):
        if response not in _RESPONSE_KINDS:
            raise ValueError(f"{response!r} isn't a response")
        return self._pack(_RESPONSE_KINDS[response], number, b"")

    def unpack_reply(self, frame):
        """Returns the message number and the response."""
        if len(frame) != _HEADER.size + _CHECKSUM.size:
            raise ValueError("the frame isn't the size of a reply")
        header, checksum = frame[: _HEADER.size], frame[_HEADER.size :]
        if checksum != _checksum(header):
            raise ValueError("the frame's checksum is wrong")
        kind, _, number = _HEADER.unpack(header)
        if kind not in _RESPONSES:
            raise ValueError("the frame isn't a reply")
        return number, _RESPONSES[kind]

    def _pack(self, kind, number, payload):
        body = _HEADER.pack(kind, next(self._frame_numbers) % 65536, number) + payload
        return body + _checksum(body)


def _checksum(body):
    return _CHECKSUM.pack(zlib.crc32(body))
