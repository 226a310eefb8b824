# Reviews

## 2027-01-07, of 45d6df2 (after RESEND)
One minor bug, in the exit code. I found no wrong transcript.

### What I tried
- 2,000 generated scenarios of up to 400 messages, against a model written for this review. They mix RESEND, STANDBY, DISREGARD, replacing, reused numbers and lost clearances, with many ties at deadlines. Every line, frame and exit code matched.
- Odd text, the largest times and numbers, a file cut at every byte, doubled, replaced while playing or reached through a link, a full disk, and the program's output as its input.
- Four files of 200,000 messages, with RESENDs, awkward numbers or an 8 MB clearance. Each took under 3 seconds.
- Killing the library's process during a session and after it, and suspending or stalling the program for 10 seconds.
- In a copy of the build, over 30 faults and oddities of the library, such as crashes, hangs, odd errors and wrong answers, and 300 crashing messages in one session. Each cost at most its own message, apart from bug 1 and question 3.

### Bugs
**1. A whole session exits with 101 if the library's process dies as the session ends.**
- Input: 1,000 lines `0:00 controller N CLIMB TO FL350`, for N from 0 to 999. Read the output through a pipe. As soon as `The aircraft carried out` arrives, send SIGKILL to the program's `python3` process.
- Right answer: exit 0. The transcript is complete and no message was lost. README.md gives 0 for a whole session, and 101 for a transcript that can't be written. By rule 6, a crash costs at most a message. The same kill a moment earlier does give 0.
- What it did: it printed the whole transcript and exited with 101, in 75 runs of 75. Standard error ends with `stopped: main returned, but some of its foreign handles weren't closed`.
- A faulty library does this with no outside kill. One that exits a millisecond after it packs a message gave 101 in 11 runs of 13, on a scenario of five messages. One whose `Session.__del__` hangs gave 101 after 20 seconds.

### For the owner to decide
I saw each of these. They're documented, deliberate or far-fetched, but could hurt a user.

1. **Should a near miss of DISREGARD or RESEND be a mistake?** After `0:00 controller 1 CLIMB TO FL350`, the line `0:10 controller 1 DISREGARD # changed my mind` is taken for a clearance that reuses a number. So is `DISREGARD.`, or the word with a no-break space after it. A WILCO at 0:20 then climbs the aircraft. `RESEND # slow` likewise lets the dialogue time out. The only sign is `not sent: its number is already used`, and the exit code is 0.
2. **Should more misspelled parts be mistakes?** With an `aircraft` line, `DESCENT TO FL200`, `PROCEED TO KONAN` and `REDUCE TO 250 KT` are shown as carried out, but set and replace nothing. After CLIMB TO FL350, then DESCENT TO FL200, and a WILCO for each in reverse order, the aircraft ends at FL350 with no warning. Without an `aircraft` line nothing is replaced either, so the older clearance is carried out last even when both are spelled correctly.
3. **Does the school's library keep state in modules that it imports, or use SIGALRM?** NOTES.md names both limits, and either breaks rule 6. When one odd clearance left an imported module broken, every later message was lost, including a WILCO in time. The same happened when a library that ignores SIGALRM hung on one message.
4. **Should a RESEND cut a STANDBY short?** This is the open question in NOTES.md, and the program does what that says.
5. **Is a wrongly packed clearance still acceptable?** An empty frame, or one with another clearance's text, is shown as sent, with exit 0. An earlier ticket accepted this, and it now applies to a RESEND too.
6. **Does "200,000 messages in seconds" cover lost ones?** 200,000 clearances that each have a control character took 93 seconds, against about 2 without. Separately, 1,000 RESENDs of a 1 MB clearance took 15 seconds.
7. **Does a session have to outlive the runtime's helper process?** The program has a second child, which starts the Python process. Killing both ended the session partway, with exit 101 and no summary. No fault of the library that I tried did that.
