"""The Python side of encoder.stet, which passes each call on to the encoding library.

Nothing else calls that library.
"""

import functools
import os
import signal
import threading
import time

from stet import Reply, Response, Sender

# encoder.stet explains these two, along with its own times that they have to fit between.
_ANSWER_SECONDS = 0.002
_STUCK_SECONDS = 8

_stopped = threading.Event()


class _Turn:
    """Lets one call at a time into the library, and has the kernel end the process if it hangs.

    Nothing else can end a hang in loading, or one that holds the interpreter's lock.
    """

    _lock = threading.Lock()

    def __enter__(self):
        self._lock.acquire()
        signal.alarm(_STUCK_SECONDS)

    def __exit__(self, *_error):
        self._lock.release()


def _put_off_alarm():
    """Takes an empty turn each second, so that the alarm only rings if the library is stuck."""
    while True:
        with _Turn():
            pass
        time.sleep(1)


threading.Thread(target=_put_off_alarm, daemon=True).start()

# Loading the library runs its code, which may hang too.
with _Turn():
    import datalink_codec


@functools.cache
def _session() -> datalink_codec.Session:
    """Opens the library's session for the first message, so that a fault here is that message's."""
    return datalink_codec.Session()


def stop() -> None:
    # Only a new process is sure to have nothing left over. Reloading the library would keep its
    # globals and its imports, and would set it up twice, off the main thread.
    _stopped.set()
    threading.Timer(_ANSWER_SECONDS, os._exit, [0]).start()


def load() -> None:
    # A process loads the library before it takes any call.
    if _stopped.is_set():
        os._exit(0)


def pack(sender: Sender, number: int, words: str) -> bytes:
    with _Turn():
        if sender is Sender.pilot:
            return _session().pack_reply(number, words)
        return _session().pack_clearance(number, words)


def unpack_reply(frame: bytes, _sent: Reply) -> Reply:
    with _Turn():
        number, word = _session().unpack_reply(frame)
    return Reply(number, Response(word.lower()))
