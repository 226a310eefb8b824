# Datalink Clearance Dialogue

This program is for instructors at a flight-training school. It rehearses the text clearances that a controller sends to a pilot, so that trainees can see what happens when a reply is slow, negative or missing.

You write both sides of the exchange in a scenario. The program plays it, prints a transcript, and marks which clearances the simulated aircraft carried out. The clock is simulated too, so a session takes no real time.

## Running a scenario
Build the program with `stet build`, which needs Python 3.11 or later. That writes tmp/main and the folder tmp/main.foreign, which has to stay beside it. Then run this:

    tmp/main - <<END
    0:00 controller 1 CLIMB TO FL350
    0:20 controller 2 TURN LEFT HEADING 270
    0:45 pilot 1 STANDBY
    2:30 pilot 1 WILCO
    END

It prints:

      0:00  #1   controller  CLIMB TO FL350 (reply before 1:00)
      0:20  #2   controller  TURN LEFT HEADING 270 (reply before 1:20)
      0:45  #1   pilot       STANDBY (reply before 3:00)
      1:20  #2   clock       TIMED OUT
      2:30  #1   pilot       WILCO (accepted)
      2:30  #1   aircraft    CARRIES OUT CLIMB TO FL350

    [x] #1   accepted    CLIMB TO FL350
    [ ] #2   timed out   TURN LEFT HEADING 270
    The aircraft carried out 1 of 2 clearances.

The pilot asked for more time on the first clearance, and then accepted it. The second got no reply, so it timed out.

The `-` reads the scenario from standard input. To play a file, name it instead, as in `tmp/main scenarios/lesson.txt`. Add `--frames` to see each radio frame in hex.

### Exit codes
| Code | Meaning |
|-|-|
| 0 | The whole session was played, and no message was lost. |
| 1 | The whole session was played, but the encoder lost a message. |
| 2 | Nothing was played. The command line or the scenario has a mistake, the scenario can't be read, or the encoding library can't be loaded. |
| 101 | The transcript couldn't be written. If that's because a pipe was closed, as by `head`, the code is 141. |

## Writing a scenario
Each message is a line that starts with a time in minutes and seconds, a speaker and a message number. Times can't go backward. The controller then gives a clearance, which opens a dialogue under that number. The pilot answers with one of these words, or you can write no reply for silence.

| Reply | What it does |
|-|-|
| WILCO | It accepts the clearance, and the aircraft carries it out. |
| UNABLE | It refuses the clearance. |
| STANDBY | It asks for more time, which only works once. |

The pilot has a response window of 1:00, or 3:00 after a STANDBY, counted from when the clearance was sent. Then the dialogue times out. A reply is ignored if its dialogue is unknown or already closed. To set other windows, put a line such as `windows 0:30 2:00` before the first message.

A line that starts with `#` is a comment. Comments need their own lines, so a `#` in a controller's message is a mistake unless a digit from 0 to 9 comes straight after it, as in `#2 IN SEQUENCE`.

### Withdrawing a clearance
The line `0:40 controller 1 DISREGARD`, with that word alone, isn't a clearance. It closes dialogue 1 as withdrawn, and is ignored if that's unknown or closed.

If an earlier clearance has the same number, DISREGARD with any other text is a mistake, even `DISREGARD.` with a full stop. Under a new number, `DISREGARD THE ATIS` is a clearance.

### Resending a clearance
The line `0:50 controller 1 RESEND`, with that word alone, isn't a clearance either. It sends the clearance of open dialogue 1 again, and gives the pilot a fresh response window from that moment:

      0:50  #1   controller  RESEND (reply before 1:50)

- It's still the same dialogue, and can be resent any number of times. A RESEND is ignored if the dialogue is unknown or closed.
- A STANDBY's longer window still counts from the first send. With both a STANDBY and a RESEND, the later deadline counts, so neither costs the pilot time.
- As with DISREGARD, RESEND with any other text is a mistake if an earlier clearance has the same number.

### Showing what the aircraft flies
A line such as `aircraft FL310 090 280` gives the starting level, heading and speed. It's optional, and comes at most once, before the first message. The rest of this section only applies to scenarios that have it.

A clearance has parts, separated by commas. A whole part in one of these forms, in any case, sets an item:

| Item | Forms |
|-|-|
| Level | `CLIMB TO FL350`, `DESCEND TO FL350`, `MAINTAIN FL350` |
| Course | `TURN LEFT HEADING 270`, `TURN RIGHT HEADING 270`, `FLY HEADING 270`, `PROCEED DIRECT TO KONAN` |
| Speed | `REDUCE SPEED TO 250 KT`, `INCREASE SPEED TO 250 KT`, `MAINTAIN 250 KT` |

- Levels, headings and speeds have exactly three digits, and headings run from 001 to 360. A waypoint is one word of ASCII letters and digits. The verb isn't checked against what the aircraft is flying.
- Any other part, such as `SQUAWK 7000` or `EXPECT FL200`, sets nothing. But it's a mistake if it has any of the words CLIMB, DESCEND, MAINTAIN, TURN, HEADING, DIRECT, SPEED, PROCEED, REDUCE or INCREASE, even next to punctuation. It's also a mistake if the word after a TO is FL with digits, as in `DESCENT TO FL200`.
- **Other misspellings get through,** such as `MAINTIAN FL350`, `FLY HEDING 270` or `DESCENT FL200`. Such a part sets and replaces nothing, though the transcript says that it's carried out. To tell, look for a NOW line straight after CARRIES OUT. There's none if the clearance set nothing, and if only its other parts did, NOW still shows the old value. An older clearance that it should have replaced has no REPLACED BY line.
- Two parts of a clearance that set the same item are a mistake too, and so is a bad or misplaced `aircraft` line.

Sending a clearance replaces every open one that sets any of the same items, along with its other parts. So this scenario:

    aircraft FL310 090 280
    0:00 controller 1 CLIMB TO FL350, MAINTAIN 250 KT
    0:20 controller 2 DESCEND TO FL200
    0:30 pilot 2 WILCO
    0:40 pilot 1 WILCO

prints:

      0:00  #1   controller  CLIMB TO FL350, MAINTAIN 250 KT (reply before 1:00)
      0:20  #2   controller  DESCEND TO FL200 (reply before 1:20)
      0:20  #1   controller  REPLACED BY #2
      0:30  #2   pilot       WILCO (accepted)
      0:30  #2   aircraft    CARRIES OUT DESCEND TO FL200
      0:30  #2   aircraft    NOW FL200, HEADING 090, 280 KT
      0:40  #1   pilot       WILCO (ignored: already replaced)

    [ ] #1   replaced    CLIMB TO FL350, MAINTAIN 250 KT
    [x] #2   accepted    DESCEND TO FL200
    The aircraft carried out 1 of 2 clearances.
    It ends at FL200, HEADING 090, 280 KT.

## When the encoder fails
Every message goes through the encoder, a Python library that packs it into a radio frame. The one in python/datalink_codec.py stands in for the school's own, and has its own frame layout.

The library runs in a process of its own. If it crashes, raises an error, garbles a reply or takes over 5 seconds, that process is replaced by a new one, with nothing left over, and the message is tried once more. If that fails too, the transcript shows the message as lost or not sent, and the session goes on. A lost UNABLE or DISREGARD still closes its dialogue, while a lost WILCO, STANDBY or RESEND leaves its dialogue as it was. A crash between messages, or after the last, loses none and doesn't change the exit code.

The details of a crash go to standard error, as does a line for each process that's replaced.

The encoder has these limits:
- Replacing the process takes a moment, so a lost message costs about a tenth of a second, or more if the library is slow to load.
- The library runs in a sandbox, where it can't write files, not even a log.
- It has to leave SIGALRM alone, since that's what ends it if it's stuck.
- A session may not outlive a library process that's suspended, or the killing of the helper process that starts it.
- Nothing unpacks the frame of a clearance, a RESEND or a DISREGARD. One that's packed wrongly goes unnoticed, and the aircraft acts on the scenario's text.

## What's proved, and what's only tested
The rules that decide what the aircraft does are proved. Reading the scenario, printing the transcript and recovering from the encoder's faults are only tested.

### Proved
These hold for any scenario once it's been read, and whatever the encoder answers:
- The aircraft carries out a clearance if, and only if, it was sent and gets a WILCO before its deadline, and before it's refused, withdrawn or replaced. The transcript is given that WILCO first.
- A clearance is never carried out twice, however often it's resent.
- Once the scenario has answered a clearance with UNABLE, or withdrawn it with DISREGARD, the aircraft doesn't carry it out, even if that message is lost. A lost WILCO, STANDBY or RESEND counts for nothing.
- A message number keeps its first clearance, so a later one with that number isn't sent. A reply, a DISREGARD or a RESEND changes no dialogue but its own, and none if it comes before its clearance.
- A dialogue ends as accepted, refused, withdrawn or replaced, by whichever comes first before its deadline. Otherwise it times out, exactly at its deadline. If its clearance was lost, it ends as not sent.
- A STANDBY before the deadline gives the longer window, counted from the first send, and never costs time. A second one changes nothing.
- A RESEND before the deadline gives a fresh window, and never costs time. The radio is given that dialogue's clearance, and nothing for a RESEND that's ignored.
- Nothing else moves a deadline. A closed dialogue never changes, so a RESEND never reopens one.
- Sending a clearance replaces every open one that sets any of the same items, which are the level, the course and the speed. Two clearances that set the same item are only carried out in the order that they were sent. **That takes an `aircraft` line, and parts in the forms above.** Otherwise nothing stops an older clearance from being carried out after a newer one.
- Carrying out a clearance changes the items that it sets, and leaves the rest alone.
- The transcript is given each of the scenario's messages once, in order of time. It's only told that one was lost if the radio has failed.

The proofs cover the dialogues, what the aircraft is told to do, and which messages the transcript is given. They don't cover what's printed. It isn't proved that a session reaches its end, or that the radio ever gets a message through. The exact statements are the claims in src/rehearsal.stet, which use the rules in src/rules.stet.

### Checked on every call
A decoded reply has the message number and the response that the pilot sent, or else it counts as garbled.

### Only tested
- Tests check how scenarios are read, including which lines are mistakes, what each clearance's parts set, and that the aircraft starts from the `aircraft` line.
- They check the exit code and all that's printed: the notes and their deadlines, the CARRIES OUT, REPLACED BY and NOW lines, and the summary with its marks.
- They check the Python library, that it's given the right number and text to pack, and that a message is lost only if both tries fail.
- Generated sessions are compared with a separate model, which also checks that each timeout is shown once, and in order among the messages.
- Scripts check that a session goes on after the encoder fails. They really end the library's process at each point of each message, and outside any message. They also make it hang, have each kind of fault leave it broken, and use libraries that can only be set up once.

## Changing the program
Run `stet prove --thorough` and `stet test --thorough --scripts` to check a change. NOTES.md has the rules that must always hold, and the finer ones that this page leaves out.

Each module's tests are beside it in src/, and those of the whole command are in src/main.tests and src/command/. The scripts in test/ run the built program, and test/faulty_library.py says which of them a new fault of the encoder belongs in.
