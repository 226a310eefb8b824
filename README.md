# Datalink Clearance Dialogue

Plays a scripted exchange of text clearances between a controller and a pilot. It prints a transcript, and marks which clearances the simulated aircraft carried out. The clock is simulated, so a session takes no real time.

Build it with `stet build`, which needs Python 3.11 or later. Keep tmp/main.foreign beside the program. Then try:

    tmp/main scenarios/lesson.txt

`--frames` also shows each radio frame in hex, and `-` reads the scenario from standard input.

## Scenarios

    # Optional: the response window, and the longer one that a STANDBY gives.
    windows 1:00 3:00

    0:00 controller 1 CLIMB TO FL350
    0:20 controller 2 TURN LEFT HEADING 270
    0:45 pilot 1 STANDBY
    2:30 pilot 1 WILCO

Each message has a time in minutes and seconds, a speaker and a message number. The controller then gives the clearance, and the pilot gives WILCO, UNABLE or STANDBY. For silence, write no reply. Times can't go backward, and a line that starts with `#` is a comment. That scenario prints:

      0:00  #1   controller  CLIMB TO FL350 (reply before 1:00)
      0:20  #2   controller  TURN LEFT HEADING 270 (reply before 1:20)
      0:45  #1   pilot       STANDBY (reply before 3:00)
      1:20  #2   clock       TIMED OUT
      2:30  #1   pilot       WILCO (accepted)
      2:30  #1   aircraft    CARRIES OUT CLIMB TO FL350

    [x] #1   accepted    CLIMB TO FL350
    [ ] #2   timed out   TURN LEFT HEADING 270
    The aircraft carried out 1 of 2 clearances.

## The encoder
Every message goes through python/datalink_codec.py, which runs in a process of its own. If that crashes, raises an error, garbles a reply or takes over 5 seconds, the message is tried once more. If that fails too, the transcript shows the message as lost or not sent, and the session goes on. The details of a crash go to standard error.

The exit code is 0 for a whole session, 1 if the encoder lost a message, and 2 if the scenario can't be read or has a mistake, in which case nothing is played.

## What's proved, and what isn't
**Proved,** for any scenario once it's been read, and whatever the encoder answers:
- The aircraft carries out a clearance only on a WILCO for that number while its window is open, and never twice. By the end, it has carried out the accepted clearances and no others, and every dialogue is closed.
- When an open dialogue is given a reply in time, WILCO accepts it, UNABLE refuses it, and STANDBY keeps it open until the longer deadline, counted from the send. A STANDBY never costs time, and a second one changes nothing.
- A closed dialogue never changes, a message number never gets a second clearance, and a reply changes no dialogue but its own.
- No dialogue times out before its deadline, and none is left open once the clock has been run to it.

**Checked on every call:** a decoded reply has the message number and the response that the pilot sent.

**Only tested:**
- Reading scenarios, the Python library, and the transcript's wording and marks.
- That the clock follows the script and each message is delivered at its time, and that the transcript is in order, with a WILCO before its clearance is carried out. Generated sessions are compared with a separate model.
- That a session goes on after the encoder crashes or hangs. One test really ends the library's process.
