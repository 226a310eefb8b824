# Notes

## Open questions
None.

## Rules that must always hold
1. The aircraft carries out a clearance only after a WILCO for it that arrived while its window was open, and then exactly once, however often it's resent. The transcript shows the WILCO first.
2. A clearance that's been refused, withdrawn or replaced is never carried out, even if the encoder loses the UNABLE or the DISREGARD. No closed dialogue ever changes, so a RESEND never reopens one.
3. The pilot's first STANDBY keeps a dialogue from timing out before the longer deadline, counted from when the clearance was first sent. It never costs time, and a second one changes nothing, even after a RESEND.
4. A dialogue that isn't accepted, refused, replaced or withdrawn in time times out at its deadline, and not before.
5. A message number names one clearance for the whole session, and a reply, a DISREGARD or a RESEND affects only the open dialogue that it names.
6. An encoder that crashes, hangs or garbles a message costs at most that message. The session goes on with its dialogues intact, and the encoder works as it did at the program's start.
7. An older clearance never overrides a newer one. Each item that the aircraft flies comes from the last-sent clearance that set it and was carried out, or else from the start.

## Other rules

### Reading a scenario
- A scenario is UTF-8. Its keywords may be in any case, and runs of spaces or tabs count as one space.
- A line ends with LF, CR LF, CR, a vertical tab, a form feed, U+0085, U+2028 or U+2029.
- No time may pass 71582788:15.
- `windows` comes at most once. The first window is at least 0:01, and the second is longer.
- With an `aircraft` line, every clearance's parts are checked as the scenario is read, even if it won't be sent. An empty part sets nothing.
- In looking for mistakes, a word is a run of letters and digits, of any script. So the parts `CLIMB/MAINTAIN FL350` and `HIGH-SPEED EXIT` are mistakes, while `RETURN`, `SPEEDBIRD` and `RESENDING` never are.
- The word after a TO may have punctuation before it, but not a comma, which starts another part. `TO FL5` and `TO: FL200` are mistakes, while `TO FL 200` and `TO FL200A` aren't.
- The earlier clearance that makes DISREGARD or RESEND with other text a mistake may be closed, or never have been sent.

### Message numbers
- Only a clearance uses up a number, and only clearances are in the summary. Numbers run from 0 to 4294967295, in any order.
- A clearance that the encoder loses still uses up its number, so a reply meant for it can't carry out another.
- The transcript shows every message that's ignored or reuses a number, and none of them changes the exit code.

### Time
- Within one second, timeouts come first, by message number, and then messages in the scenario's order. So a reply, a DISREGARD or a RESEND at the very second of the deadline is late, and a clearance sent then doesn't replace that dialogue.
- Messages take no time to arrive. After the last one, the clock runs on until every dialogue is closed.
- A first STANDBY is still taken if RESENDs have already moved the deadline past the longer one. Its line shows that deadline, which it leaves alone.

### Replacing
- A clearance that replaces several does so lowest number first.
- A RESEND replaces nothing, and nor does a clearance that isn't sent.

### The encoder
- A DISREGARD is always packed, as a clearance with that number and the text DISREGARD, even if it's then ignored.
- A RESEND is packed as the clearance that it names, and only if that's open, so one that's ignored can't be lost.
- A lost UNABLE or DISREGARD that had no open dialogue to close is just shown as lost.
- The library refuses a clearance that has a control character, which the transcript shows as U+FFFD.
- A fault in opening the library's session counts as a fault on the message that needed it.
- Loading the library may take up to 8 seconds, after a fault as at the start, and that isn't counted against a message's 5. The limit uses SIGALRM, so it needs a Unix.
- The library isn't closed when the program ends. Its process just stops, so its exit handlers and threads can't hold the program up.
- The library's frame counter starts again after any fault. Nothing depends on it, and only `--frames` shows it.
