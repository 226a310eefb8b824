// The whole command, on scenarios that have a mistake, or only seem to.
import server/scenarios { CommandResult }
import ../encoder { Encoder }
import ../encoder_helpers { KeepsProcess }
import ../main { play, played }

with scenarios
with Encoder = KeepsProcess {}

const unclear_part: Str =
  "a part of this clearance looks like a level, a course or a speed, but fits none of their forms"

const keyword_not_alone: Str =
  "an earlier clearance has this number, so DISREGARD or RESEND has to be the whole message"

const note_in_message: Str =
  "a `#` in a message needs a digit straight after it, and a comment needs its own line"

test "nothing is played if the scenario has a mistake" {
  (script, complaint) = each(
    (
      """
        0:10 controller 1 CLIMB
        0:05 pilot 1 WILCO
        """,
      "line 2: this time is earlier than the one before it",
    ),
    (
      "0:10 controller 1 CLIMB TO FL350\r\n\r\n0:09 pilot 1 WILCO\r\n0:20 pilot 1 ROGER\r",
      "line 3: this time is earlier than the one before it",
    ),
    (
      """
        # Lesson
        windows 1:00 1:00
        0:00 controller 1 CLIMB TO FL350
        """,
      "line 2: the STANDBY window has to be longer than the response window",
    ),
    (
      """
        aircraft FL310 361 280
        0:00 controller 1 CLIMB TO FL350
        """,
      "line 1: expected a level, a heading from 001 to 360 and a speed, as in `aircraft FL310 090 280`",
    ),
    (
      """
        aircraft FL310 090 280
        0:00 controller 1 FLY HEADING 270, PROCEED DIRECT TO KONAN
        """,
      "line 2: this clearance sets the level, the course or the speed twice",
    ),
    (
      """
        aircraft FL310 090 280
        0:00 controller 1 CLIMB TO FL350
        0:10 controller 2 SQUAWK 7000, WHEN READY DESCEND TO FL200
        """,
      "line 3: {unclear_part}",
    ),
    (
      """
        aircraft FL310 090 280
        0:00 controller 1 CLIMB TO FL350
        0:05 controller 2 DESCENT TO FL200
        0:10 pilot 2 WILCO
        0:20 pilot 1 WILCO
        """,
      "line 3: {unclear_part}",
    ),
    (
      """
        aircraft FL310 090 280
        0:00 controller 1 EXPECT FL200
        0:05 controller 2 REDUCE SPEED TO 260 KT
        0:10 controller 3 SQUAWK 7000, reduce to 250 kt
        """,
      "line 4: {unclear_part}",
    ),
    (
      """
        0:00 controller 1 CLIMB TO FL350
        0:10 controller 1 DISREGARD.
        0:20 pilot 1 WILCO
        """,
      "line 2: {keyword_not_alone}",
    ),
    (
      """
        0:00 controller 1 SQUAWK 7000
        0:10 pilot 1 WILCO
        0:20 controller 2 RESEND POSITION REPORT
        0:30 controller 1 please resend
        """,
      "line 4: {keyword_not_alone}",
    ),
    (
      """
        aircraft FL310 090 280
        0:00 controller 1 CLIMB TO FL350
        0:05 controller 2 SQUAWK 7000 # later, DESCEND TO FL200
        0:10 pilot 2 WILCO
        """,
      "line 3: {note_in_message}",
    ),
    (
      """
        # Lesson #one
        0:00 controller 1 CLIMB TO FL350 #2 IN SEQUENCE
        0:05 controller 2 SQUAWK 7000 #check
        """,
      "line 3: {note_in_message}",
    ),
  )
  expect play(script) == CommandResult { exit_code: 2, stderr: "datalink: {complaint}\n" }
}

test "text that only resembles a mistake is still played" {
  script = """
    0:00 controller 1 DESCENT TO FL200
    0:01 controller 2 RING\u{7}
    0:02 pilot 1 WILCO
    0:03 controller 3 DISREGARD
    0:04 controller 3 DISREGARD THE ATIS
    0:05 controller 3 RESENDING
    0:06 controller 3 resend
    0:07 pilot 3 WILCO
    """
  transcript = """
      0:00  #1   controller  DESCENT TO FL200 (reply before 1:00)
      0:01  #2   controller  RING\u{fffd} (not sent: the encoder raised ValueError: a cockpit display can't show U+0007)
      0:02  #1   pilot       WILCO (accepted)
      0:02  #1   aircraft    CARRIES OUT DESCENT TO FL200
      0:03  #3   controller  DISREGARD (ignored: no clearance has this number)
      0:04  #3   controller  DISREGARD THE ATIS (reply before 1:04)
      0:05  #3   controller  RESENDING (not sent: its number is already used)
      0:06  #3   controller  RESEND (reply before 1:06)
      0:07  #3   pilot       WILCO (accepted)
      0:07  #3   aircraft    CARRIES OUT DISREGARD THE ATIS

    [x] #1   accepted    DESCENT TO FL200
    [ ] #2   not sent    RING\u{fffd}
    [x] #3   accepted    DISREGARD THE ATIS
    The aircraft carried out 2 of 3 clearances.
    """
  expect play(script) == played(transcript, lost_messages: 1)
}

test "parts that only resemble a mistake are still played" {
  script = """
    aircraft FL310 090 280
    0:00 controller 1 CLIMB TO FL350, EXPECT FL370
    0:05 controller 2 REPORT TOP OF DESCENT, YOU ARE #2 IN SEQUENCE
    0:10 controller 3 SWITCH TO FLOW CONTROL, PROCEED DIRECT TO KONAN, INCREASE SPEED TO 300 KT
    0:20 pilot 3 WILCO
    0:25 pilot 2 WILCO
    0:30 pilot 1 WILCO
    """
  transcript = """
      0:00  #1   controller  CLIMB TO FL350, EXPECT FL370 (reply before 1:00)
      0:05  #2   controller  REPORT TOP OF DESCENT, YOU ARE #2 IN SEQUENCE (reply before 1:05)
      0:10  #3   controller  SWITCH TO FLOW CONTROL, PROCEED DIRECT TO KONAN, INCREASE SPEED TO 300 KT (reply before 1:10)
      0:20  #3   pilot       WILCO (accepted)
      0:20  #3   aircraft    CARRIES OUT SWITCH TO FLOW CONTROL, PROCEED DIRECT TO KONAN, INCREASE SPEED TO 300 KT
      0:20  #3   aircraft    NOW FL310, DIRECT KONAN, 300 KT
      0:25  #2   pilot       WILCO (accepted)
      0:25  #2   aircraft    CARRIES OUT REPORT TOP OF DESCENT, YOU ARE #2 IN SEQUENCE
      0:30  #1   pilot       WILCO (accepted)
      0:30  #1   aircraft    CARRIES OUT CLIMB TO FL350, EXPECT FL370
      0:30  #1   aircraft    NOW FL350, DIRECT KONAN, 300 KT

    [x] #1   accepted    CLIMB TO FL350, EXPECT FL370
    [x] #2   accepted    REPORT TOP OF DESCENT, YOU ARE #2 IN SEQUENCE
    [x] #3   accepted    SWITCH TO FLOW CONTROL, PROCEED DIRECT TO KONAN, INCREASE SPEED TO 300 KT
    The aircraft carried out 3 of 3 clearances.
    It ends at FL350, DIRECT KONAN, 300 KT.
    """
  expect play(script) == played(transcript)
}

test "a misspelled part that gets through sets and replaces nothing" {
  script = """
    aircraft FL310 090 280
    0:00 controller 1 CLIMB TO FL350
    0:05 controller 2 MAINTIAN FL200
    0:06 controller 3 DESCENT TO FL 200, FLY HEADING 270
    0:10 pilot 2 WILCO
    0:15 pilot 3 WILCO
    0:20 pilot 1 WILCO
    """
  transcript = """
      0:00  #1   controller  CLIMB TO FL350 (reply before 1:00)
      0:05  #2   controller  MAINTIAN FL200 (reply before 1:05)
      0:06  #3   controller  DESCENT TO FL 200, FLY HEADING 270 (reply before 1:06)
      0:10  #2   pilot       WILCO (accepted)
      0:10  #2   aircraft    CARRIES OUT MAINTIAN FL200
      0:15  #3   pilot       WILCO (accepted)
      0:15  #3   aircraft    CARRIES OUT DESCENT TO FL 200, FLY HEADING 270
      0:15  #3   aircraft    NOW FL310, HEADING 270, 280 KT
      0:20  #1   pilot       WILCO (accepted)
      0:20  #1   aircraft    CARRIES OUT CLIMB TO FL350
      0:20  #1   aircraft    NOW FL350, HEADING 270, 280 KT

    [x] #1   accepted    CLIMB TO FL350
    [x] #2   accepted    MAINTIAN FL200
    [x] #3   accepted    DESCENT TO FL 200, FLY HEADING 270
    The aircraft carried out 3 of 3 clearances.
    It ends at FL350, HEADING 270, 280 KT.
    """
  expect play(script) == played(transcript)
}
