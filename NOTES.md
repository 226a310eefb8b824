# Notes

## Open questions
- **Where is the school's encoding library?** It wasn't supplied, so python/datalink_codec.py stands in for it, with a frame layout of its own. Only src/encoder.py calls it.
- **How long are the windows?** The spec gives no lengths. They are 1:00, and 3:00 after a STANDBY, unless the scenario sets others.
- **Is a reply at the very second of the deadline in time?** Here it's late, since that's the choice that carries nothing out.
- **What becomes of a message that the encoder can't handle?** Here it's lost, as if the radio had dropped it. So if an UNABLE is lost, its dialogue stays open, and a later WILCO can still be in time.

## Rules that must always hold
1. The aircraft carries out a clearance only after a WILCO for it that arrived while its window was open, and then exactly once. The transcript shows the WILCO first.
2. Once my UNABLE has arrived, that clearance is never carried out. No closed dialogue ever changes.
3. My first STANDBY gives me until the longer deadline, counted from when the clearance was sent. It never costs me time, and a second one changes nothing.
4. If I don't close a dialogue in time, it times out at its deadline, and not before.
5. A message number names one clearance for the whole session, and my reply affects only the open dialogue that it names.
6. An encoder that crashes or garbles a message costs at most that message. The session goes on with its dialogues intact.
