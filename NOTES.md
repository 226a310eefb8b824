# Notes

## Open questions
- **Where is the school's encoding library?** It wasn't supplied, so python/datalink_codec.py stands in for it, with a frame layout of its own. Only src/encoder.py calls it.
- **How long are the windows?** The spec gives no lengths. They are 1:00, and 3:00 after a STANDBY, unless the scenario sets others.
- **Is a reply at the very second of the deadline in time?** Here it's late, since that's the choice that carries nothing out.
- **What becomes of a message that the encoder can't handle?** Here it's lost, as if the radio had dropped it. But a lost UNABLE still closes its dialogue as refused, since the spec says that a refused clearance is never carried out. The alternative is to leave the dialogue open, as a real controller would see it, and then a later WILCO could have it carried out.
- **Should a clearance's frame be checked too?** The spec has the library unpack only replies. So a clearance that's packed wrongly, even as an empty frame, is shown as sent, and the aircraft carries out the scenario's text. Checking it would need the library to unpack clearances.

## Rules that must always hold
1. The aircraft carries out a clearance only after a WILCO for it that arrived while its window was open, and then exactly once. The transcript shows the WILCO first.
2. Once I've answered UNABLE, that clearance isn't carried out, even if the encoder loses my reply. No closed dialogue ever changes.
3. My first STANDBY gives me until the longer deadline, counted from when the clearance was sent. It never costs me time, and a second one changes nothing.
4. If I don't close a dialogue in time, it times out at its deadline, and not before.
5. A message number names one clearance for the whole session, and my reply affects only the open dialogue that it names.
6. An encoder that crashes, hangs or garbles a message costs at most that message. The session goes on with its dialogues intact.

## Other rules
- Only clearances have message numbers of their own, from 0 to 4294967295, in any order.
- A clearance that reuses a number isn't sent. A reply to an unknown or closed dialogue is ignored. The transcript shows both, and neither changes the exit code.
- A clearance that the encoder loses still uses up its number, so a reply meant for it can't carry out another.
- Within one second, timeouts come first, by message number, and then messages in the scenario's order. Messages take no time to arrive.
- After the last message, the clock runs on until every dialogue is closed.
- `windows` comes at most once, before the first message. The first window is at least 0:01, and the second is longer.
- A scenario is UTF-8. Its keywords may be in any case, and runs of spaces or tabs count as one space. No time may pass 71582788:15.
- A line ends with LF, CR LF, CR, a vertical tab, a form feed, U+0085, U+2028 or U+2029.
- The library refuses a clearance that has a control character, which the transcript shows as U+FFFD.
- After any fault, datalink_codec.py is loaded again, and the next try opens a new session of it. A fault in opening it counts as a fault on that message. Modules that it imports aren't loaded again unless the process has ended.
- The library's process is ended if one call, or loading it, takes 8 seconds. That uses SIGALRM, so it needs a Unix, and the library has to leave that signal alone.
- The library's frame counter starts again after any fault. Nothing depends on it, and only `--frames` shows it.
