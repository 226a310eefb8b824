# Reviews

## 2027-01-07, of 45d6df2 (after RESEND)
One minor bug, in the exit code. I found no wrong transcript.

### What I tried
- 2,000 generated scenarios of up to 400 messages, against a model written for this review. They mix RESEND, STANDBY, DISREGARD, replacing, reused numbers and lost clearances, with many ties at deadlines. Every line, frame and exit code matched.
- Odd text, the largest times and numbers, a file cut at every byte, doubled, replaced while playing or reached through a link, a full disk, and the program's output as its input.
- Four files of 200,000 messages, with RESENDs, awkward numbers or an 8 MB clearance. Each took under 3 seconds.
- Killing the library's process during a session and after it, and suspending or stalling the program for 10 seconds.
- In a copy of the build, over 30 faults and oddities of the library, such as crashes, hangs, odd errors and wrong answers, and 300 crashing messages in one session. Each cost at most its own message, apart from bug 1 and question 3.

### Bugs
**1. A whole session exits with 101 if the library's process dies as the session ends.**
- Input: 1,000 lines `0:00 controller N CLIMB TO FL350`, for N from 0 to 999. Read the output through a pipe. As soon as `The aircraft carried out` arrives, send SIGKILL to the program's `python3` process.
- Right answer: exit 0. The transcript is complete and no message was lost. README.md gives 0 for a whole session, and 101 for a transcript that can't be written. By rule 6, a crash costs at most a message. The same kill a moment earlier does give 0.
- What it did: it printed the whole transcript and exited with 101, in 75 runs of 75. Standard error ends with `stopped: main returned, but some of its foreign handles weren't closed`.
- A faulty library does this with no outside kill. One that exits a millisecond after it packs a message gave 101 in 11 runs of 13, on a scenario of five messages. One whose `Session.__del__` hangs gave 101 after 20 seconds.

### For the owner to decide
I saw each of these. They're documented, deliberate or far-fetched, but could hurt a user.

1. **Should a near miss of DISREGARD or RESEND be a mistake?** After `0:00 controller 1 CLIMB TO FL350`, the line `0:10 controller 1 DISREGARD # changed my mind` is taken for a clearance that reuses a number. So is `DISREGARD.`, or the word with a no-break space after it. A WILCO at 0:20 then climbs the aircraft. `RESEND # slow` likewise lets the dialogue time out. The only sign is `not sent: its number is already used`, and the exit code is 0.
2. **Should more misspelled parts be mistakes?** With an `aircraft` line, `DESCENT TO FL200`, `PROCEED TO KONAN` and `REDUCE TO 250 KT` are shown as carried out, but set and replace nothing. After CLIMB TO FL350, then DESCENT TO FL200, and a WILCO for each in reverse order, the aircraft ends at FL350 with no warning. Without an `aircraft` line nothing is replaced either, so the older clearance is carried out last even when both are spelled correctly.
3. **Does the school's library keep state in modules that it imports, or use SIGALRM?** NOTES.md names both limits, and either breaks rule 6. When one odd clearance left an imported module broken, every later message was lost, including a WILCO in time. The same happened when a library that ignores SIGALRM hung on one message.
4. **Should a RESEND cut a STANDBY short?** This is the open question in NOTES.md, and the program does what that says.
5. **Is a wrongly packed clearance still acceptable?** An empty frame, or one with another clearance's text, is shown as sent, with exit 0. An earlier ticket accepted this, and it now applies to a RESEND too.
6. **Does "200,000 messages in seconds" cover lost ones?** 200,000 clearances that each have a control character took 93 seconds, against about 2 without. Separately, 1,000 RESENDs of a 1 MB clearance took 15 seconds.
7. **Does a session have to outlive the runtime's helper process?** The program has a second child, which starts the Python process. Killing both ended the session partway, with exit 101 and no summary. No fault of the library that I tried did that.

## 2027-01-07, of f7ed811 (a second look at the same code)
Two bugs, both in recovering from the library's faults. Neither can be caused by a scenario alone: the first needs another library in place of the stand-in, and the second a badly timed crash. The bug and the questions in the review above are still open.

### What I tried
- 1,000 generated sessions against a new model, with a library that raises errors, garbles replies or really crashes on chosen messages. They lose WILCOs, UNABLEs, STANDBYs, DISREGARDs and RESENDs, where the last review's lost only clearances. Every line and exit code matched, as did the 14 given cases.
- 5,000 slightly damaged scenarios against a separate reader. It agreed on which have a mistake, and on which line.
- About 30 ways to start the program: odd options and file names, pipes, closed streams, a link on the PATH, an empty environment, and Python files in the current folder.
- Ctrl-Z for 10 seconds while it waits for input or for a pager, and signals that end it, which left no process behind. Killing the library's process as it loads and as the session opens.
- About 40 other libraries, such as ones that print, read input, use SQLite or threads, load slowly, or can only be set up once.
- 200,000 messages that all name one 8 MB clearance (under 6 seconds), a 100 MB clearance (3), and 2,000,000 messages (42). An ordinary 200,000 took 3 seconds, 7 on one core and 15 with every core busy.

### Bugs
**1. After one refused clearance, a working library can stay broken for the rest of the session.**
- Input: in python/datalink_codec.py, replace the line that sets `_RESPONSE_KINDS` with these three, and build. That library plays scenarios/lesson.txt correctly, leaves SIGALRM alone and keeps no state in the modules that it imports.

      _RESPONSE_KINDS = {}
      import signal; signal.signal(signal.SIGINT, signal.SIG_IGN)
      _RESPONSE_KINDS.update(WILCO=1, UNABLE=2, STANDBY=3)

  Then play this, where `\a` is the character U+0007:

      0:00 controller 1 CLIMB TO FL350
      0:01 controller 2 RING\a
      0:02 pilot 1 WILCO
      0:03 controller 3 SQUAWK 7000
      0:04 pilot 3 WILCO

- Right answer: only #2 is lost, and #1 and #3 are carried out. By rule 6 a fault costs at most its own message, and README.md says that the library is then "loaded afresh".
- What it did: both WILCOs were `lost: the encoder raised ValueError: 'WILCO' isn't a response`, both dialogues timed out, and the aircraft carried out 0 of 3. The exit code was 1. Standard error has `reset failed: ValueError: signal only works in main thread of the main interpreter` after each try.
- With `asyncio.get_event_loop()` or `multiprocessing.set_start_method("spawn")` as the middle line, a later WILCO was lost in the same way. With no middle line, only #2 was lost.
- A library's own global also outlasts a fault, if it's only ever set inside a function. One whose `_busy` flag was left set by #2 lost clearance #3 too. NOTES.md's limit covers only the modules that it imports.

**2. The program panics and plays nothing if the library's process dies as the session opens.**
- Input: start the committed build with `-`, and wait a quarter of a second. Write scenarios/lesson.txt to it and close its input. Send SIGKILL to its `python3` process at a random moment in the next 1.5 ms.
- Right answer: the whole transcript and exit 0, as the same kill gives just before or after. By rule 6 a crash costs at most a message, and README.md keeps 101 for a transcript that can't be written.
- What it did: in 48 runs of 600 it printed nothing and exited with 101, after `Session.open failed: the library's process ended` and a panic. The other 552 were right. It's minor, since the moment is so brief and a second run works.

### For the owner to decide
These add to questions 1 to 3 above.

1. **Should a `#` after a clearance be a mistake, or a comment?** With an `aircraft` line, `SQUAWK 7000 # later, DESCEND TO FL200` replaces an open climb, and on a WILCO descends the aircraft. The exit code is 0.
2. **Should an invisible character in a clearance be a mistake?** `DESCEND TO FL200` with a soft hyphen (U+00AD) inside DESCEND, as may be pasted from a document, is shown as carried out but sets and replaces nothing. A later WILCO for an older climb then leaves the aircraft at FL350, with exit 0.
3. **Does the school's library write a file, or leave a thread running?** One that opens a log file as it loads is refused by the sandbox, so nothing is played and the exit code is 2. README.md and NOTES.md don't mention the sandbox. One that leaves a non-daemon thread running makes the program take 10 seconds to end.
4. **Does a session have to outlive a library process that's been stopped?** After SIGSTOP to that process alone, every later message was lost, at 20 seconds each. The 8-second limit in NOTES.md didn't end it.
