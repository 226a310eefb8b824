# Datalink Clearance Dialogue

Plays a scripted exchange of text clearances between a controller and a pilot. It prints a transcript, and marks which clearances the simulated aircraft carried out. The clock is simulated, so a session takes no real time.

Build it with `stet build`, which needs Python 3.11 or later. Keep tmp/main.foreign beside the program. Then try:

    tmp/main scenarios/lesson.txt

`--frames` also shows each radio frame in hex, and `-` reads the scenario from standard input.

## Scenarios

    # Optional: the response window, and the longer one that a STANDBY gives.
    windows 1:00 3:00

    0:00 controller 1 CLIMB TO FL350
    0:20 controller 2 TURN LEFT HEADING 270
    0:45 pilot 1 STANDBY
    2:30 pilot 1 WILCO

Each message has a time in minutes and seconds, a speaker and a message number. The controller then gives the clearance, and the pilot gives WILCO, UNABLE or STANDBY. For silence, write no reply. Times can't go backward, and a line that starts with `#` is a comment. That scenario prints:

      0:00  #1   controller  CLIMB TO FL350 (reply before 1:00)
      0:20  #2   controller  TURN LEFT HEADING 270 (reply before 1:20)
      0:45  #1   pilot       STANDBY (reply before 3:00)
      1:20  #2   clock       TIMED OUT
      2:30  #1   pilot       WILCO (accepted)
      2:30  #1   aircraft    CARRIES OUT CLIMB TO FL350

    [x] #1   accepted    CLIMB TO FL350
    [ ] #2   timed out   TURN LEFT HEADING 270
    The aircraft carried out 1 of 2 clearances.

Comments need their own lines, so a `#` in a controller's message is a mistake unless a digit from 0 to 9 comes straight after it, as in `#2 IN SEQUENCE`.

### Withdrawing
`0:40 controller 1 DISREGARD`, with that word alone, isn't a clearance. It closes dialogue 1 as withdrawn, and is ignored if that's unknown or closed.

If an earlier clearance has the same number, DISREGARD with any other text is a mistake, even `DISREGARD.` with a full stop. Under a new number, `DISREGARD THE ATIS` is a clearance.

### Resending
`0:50 controller 1 RESEND`, with that word alone, isn't a clearance either. It sends the clearance of open dialogue 1 again, and gives the pilot a fresh response window:

      0:50  #1   controller  RESEND (reply before 1:50)

- It's still the same dialogue, and can be resent any number of times. A RESEND is ignored if the dialogue is unknown or closed.
- A STANDBY's longer window still counts from the first send. With both a STANDBY and a RESEND, the later deadline counts, so neither costs the pilot time.
- As with DISREGARD, RESEND with any other text is a mistake if an earlier clearance has the same number.

### The aircraft
A line such as `aircraft FL310 090 280` gives the starting level, heading and speed. It's optional, and comes at most once, before the first message. The rest of this section only applies to scenarios that have it.

A clearance has parts, separated by commas. A whole part in one of these forms, in any case, sets an item:

| Item | Forms |
|-|-|
| Level | `CLIMB TO FL350`, `DESCEND TO FL350`, `MAINTAIN FL350` |
| Course | `TURN LEFT HEADING 270`, `TURN RIGHT HEADING 270`, `FLY HEADING 270`, `PROCEED DIRECT TO KONAN` |
| Speed | `REDUCE SPEED TO 250 KT`, `INCREASE SPEED TO 250 KT`, `MAINTAIN 250 KT` |

- Levels, headings and speeds have exactly three digits, and headings run from 001 to 360. A waypoint is one word of ASCII letters and digits. The verb isn't checked against what the aircraft is flying.
- Any other part, such as `SQUAWK 7000` or `EXPECT FL200`, sets nothing. But it's a mistake if it has any of the words CLIMB, DESCEND, MAINTAIN, TURN, HEADING, DIRECT, SPEED, PROCEED, REDUCE or INCREASE, even next to punctuation. It's also a mistake if the word after a TO is FL with digits, as in `DESCENT TO FL200`.
- **Other misspellings get through,** such as `MAINTIAN FL350`, `FLY HEDING 270` or `DESCENT FL200`. Such a part sets and replaces nothing, though the transcript says that it's carried out. To tell, look for a NOW line straight after CARRIES OUT. There's none if the clearance set nothing, and if only its other parts did, NOW still shows the old value. An older clearance that it should have replaced has no REPLACED BY line.
- Two parts of a clearance that set the same item are a mistake too, and so is a bad or misplaced `aircraft` line.

Sending a clearance replaces every open one that sets any of the same items, along with its other parts. So this scenario:

    aircraft FL310 090 280
    0:00 controller 1 CLIMB TO FL350, MAINTAIN 250 KT
    0:20 controller 2 DESCEND TO FL200
    0:30 pilot 2 WILCO
    0:40 pilot 1 WILCO

prints:

      0:00  #1   controller  CLIMB TO FL350, MAINTAIN 250 KT (reply before 1:00)
      0:20  #2   controller  DESCEND TO FL200 (reply before 1:20)
      0:20  #1   controller  REPLACED BY #2
      0:30  #2   pilot       WILCO (accepted)
      0:30  #2   aircraft    CARRIES OUT DESCEND TO FL200
      0:30  #2   aircraft    NOW FL200, HEADING 090, 280 KT
      0:40  #1   pilot       WILCO (ignored: already replaced)

    [ ] #1   replaced    CLIMB TO FL350, MAINTAIN 250 KT
    [x] #2   accepted    DESCEND TO FL200
    The aircraft carried out 1 of 2 clearances.
    It ends at FL200, HEADING 090, 280 KT.

## The encoder
Every message goes through python/datalink_codec.py, which runs in a process of its own. If that crashes, raises an error, garbles a reply or takes over 5 seconds, its process is replaced by a new one, with nothing left over, and the message is tried once more. If that fails too, the transcript shows the message as lost or not sent, and the session goes on. A lost UNABLE or DISREGARD still closes its dialogue, and a lost RESEND leaves its dialogue as it was. The details of a crash go to standard error, as does a line for each process that's replaced. That takes a moment, so a lost message costs about a tenth of a second, or more if the library is slow to load.

The library runs in a sandbox, where it can't write files, not even a log. It also has to leave SIGALRM alone, since that's what ends it if it's stuck. A session may not outlive a library process that's suspended, or the killing of the helper process that starts it.

The exit code is 0 for a whole session, 1 if the encoder lost a message, and 2 if the scenario can't be read or has a mistake, in which case nothing is played. It's also 2 if the library can't be loaded at the start, and 101 if the transcript can't be written. A crash between messages, or after the last, loses none and doesn't change the exit code.

## What's proved, and what isn't
These words have a narrow meaning here, and src/rules.stet has the exact rules.
- A message is *lost* if the transcript says that the encoder failed on it. A lost UNABLE or DISREGARD still counts, and a lost WILCO, STANDBY or RESEND doesn't.
- A clearance is *sent* if it's the first with its number and isn't lost.
- A message is *in time* if it comes after its clearance is sent and before the deadline. Only a STANDBY or a RESEND that's itself in time moves the deadline.
- Two clearances *clash* if both set the level, both set the course or both set the speed. That takes an `aircraft` line, and parts in the forms above. Otherwise nothing stops an older clearance from being carried out after a newer one.

**Proved,** for any scenario once it's been read, and whatever the encoder answers:
- The aircraft carries out a clearance if, and only if, it was sent and gets a WILCO in time, before it's refused, withdrawn or replaced. The transcript is given that WILCO first.
- A clearance is never carried out twice, however often it's resent.
- Once the scenario has answered a clearance with UNABLE, or withdrawn it with DISREGARD, the aircraft doesn't carry it out.
- Sending a clearance replaces every open one that it clashes with. Clearances that clash are only carried out in the order that they were sent.
- Carrying out a clearance changes the level, course or speed that it sets, and leaves the rest alone.
- A dialogue ends as accepted, refused, withdrawn or replaced, by whichever comes first in time. Otherwise it times out, exactly at its deadline. If its clearance was lost, it ends as not sent.
- A STANDBY in time gives the longer window, counted from the first send, and never costs time. A second one changes nothing.
- A RESEND in time gives a fresh window, and never costs time. The radio is given that dialogue's clearance, and nothing for a RESEND that's ignored.
- A closed dialogue never changes, so a RESEND never reopens one.
- A message number keeps its first clearance. A reply, a DISREGARD or a RESEND changes no dialogue but its own.
- The transcript is given each of the scenario's messages once, in order of time. One is only lost if the radio has failed.

The proofs cover the dialogues, what the aircraft is told to do, and which messages the transcript is given. They don't cover what's printed. It isn't proved that a session reaches its end, or that the radio ever gets a message through.

**Checked on every call:** a decoded reply has the message number and the response that the pilot sent. Nothing unpacks a clearance's frame, so a wrong one would go unnoticed.

**Only tested:**
- Reading scenarios, including which lines are mistakes, what each clearance's parts set, and that the aircraft starts from the `aircraft` line.
- All that's printed: the notes and their deadlines, the CARRIES OUT, REPLACED BY and NOW lines, and the summary with its marks.
- The exit code.
- The Python library, and that it's given the right number and text to pack.
- That each timeout is shown once, and in order among the messages. Generated sessions are compared with a separate model.
- That a message is lost only if both tries fail.
- That a session goes on after the encoder crashes or hangs. A script really ends the library's process on each message of a scenario, once and then twice in a row: as it's packed or unpacked, as the session is opened, and as the library is loaded again. Others make it hang, have each kind of fault leave its process broken, use libraries that can only be set up once, and end it outside any message.
