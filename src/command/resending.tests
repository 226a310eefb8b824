// The whole command, on scenarios in which the controller resends a clearance.
import server/scenarios
import ../encoder { Encoder }
import ../encoder_helpers { KeepsProcess }
import ../main { play, play_with_frames, played }

with scenarios
with Encoder = KeepsProcess {}

test "a RESEND gives a fresh window, and its clearance is carried out once" {
  script = """
    0:00 controller 1 CLIMB TO FL350
    0:50 controller 1 RESEND
    1:49 pilot 1 WILCO
    1:49 pilot 1 WILCO
    """
  transcript = """
      0:00  #1   controller  CLIMB TO FL350 (reply before 1:00)
      0:50  #1   controller  RESEND (reply before 1:50)
      1:49  #1   pilot       WILCO (accepted)
      1:49  #1   aircraft    CARRIES OUT CLIMB TO FL350
      1:49  #1   pilot       WILCO (ignored: already accepted)

    [x] #1   accepted    CLIMB TO FL350
    The aircraft carried out 1 of 1 clearance.
    """
  expect play(script) == played(transcript)
}

test "a dialogue can be resent again and again, and times out at its last deadline" {
  script = """
    windows 0:20 0:30
    0:00 controller 2 CONTACT MAASTRICHT 132.085
    0:15 controller 2 resend
    0:15 controller 3 SQUAWK 4321
    0:34 controller 2 Resend
    0:34 controller 1 REPORT POSITION
    0:54 pilot 2 WILCO
    """
  transcript = """
      0:00  #2   controller  CONTACT MAASTRICHT 132.085 (reply before 0:20)
      0:15  #2   controller  RESEND (reply before 0:35)
      0:15  #3   controller  SQUAWK 4321 (reply before 0:35)
      0:34  #2   controller  RESEND (reply before 0:54)
      0:34  #1   controller  REPORT POSITION (reply before 0:54)
      0:35  #3   clock       TIMED OUT
      0:54  #1   clock       TIMED OUT
      0:54  #2   clock       TIMED OUT
      0:54  #2   pilot       WILCO (ignored: already timed out)

    [ ] #2   timed out   CONTACT MAASTRICHT 132.085
    [ ] #3   timed out   SQUAWK 4321
    [ ] #1   timed out   REPORT POSITION
    The aircraft carried out 0 of 3 clearances.
    """
  expect play(script) == played(transcript)
}

test "neither a RESEND nor a STANDBY takes back the time that the other gave" {
  script = """
    0:00 controller 1 CLIMB
    0:00 controller 2 SQUAWK
    0:10 pilot 1 STANDBY
    0:50 controller 1 RESEND
    0:50 controller 2 RESEND
    1:40 controller 2 RESEND
    2:30 controller 1 RESEND
    2:30 controller 2 RESEND
    2:40 pilot 1 STANDBY
    2:40 pilot 2 STANDBY
    3:29 pilot 2 WILCO
    """
  transcript = """
      0:00  #1   controller  CLIMB (reply before 1:00)
      0:00  #2   controller  SQUAWK (reply before 1:00)
      0:10  #1   pilot       STANDBY (reply before 3:00)
      0:50  #1   controller  RESEND (reply before 3:00)
      0:50  #2   controller  RESEND (reply before 1:50)
      1:40  #2   controller  RESEND (reply before 2:40)
      2:30  #1   controller  RESEND (reply before 3:30)
      2:30  #2   controller  RESEND (reply before 3:30)
      2:40  #1   pilot       STANDBY (no change: already standing by)
      2:40  #2   pilot       STANDBY (reply before 3:30)
      3:29  #2   pilot       WILCO (accepted)
      3:29  #2   aircraft    CARRIES OUT SQUAWK
      3:30  #1   clock       TIMED OUT

    [ ] #1   timed out   CLIMB
    [x] #2   accepted    SQUAWK
    The aircraft carried out 1 of 2 clearances.
    """
  expect play(script) == played(transcript)
}

test "a STANDBY outlasts an early RESEND, and adds no time to a late one" {
  script = """
    0:00 controller 1 CLIMB TO FL350
    0:00 controller 2 SQUAWK 7000
    0:00 controller 3 REPORT POSITION
    0:10 pilot 1 STANDBY
    0:50 controller 1 RESEND
    0:50 controller 2 RESEND
    1:00 pilot 3 STANDBY
    1:40 controller 2 RESEND
    2:30 controller 2 RESEND
    2:40 pilot 1 STANDBY
    2:40 pilot 2 STANDBY
    2:59 pilot 1 WILCO
    3:30 pilot 2 WILCO
    """
  transcript = """
      0:00  #1   controller  CLIMB TO FL350 (reply before 1:00)
      0:00  #2   controller  SQUAWK 7000 (reply before 1:00)
      0:00  #3   controller  REPORT POSITION (reply before 1:00)
      0:10  #1   pilot       STANDBY (reply before 3:00)
      0:50  #1   controller  RESEND (reply before 3:00)
      0:50  #2   controller  RESEND (reply before 1:50)
      1:00  #3   clock       TIMED OUT
      1:00  #3   pilot       STANDBY (ignored: already timed out)
      1:40  #2   controller  RESEND (reply before 2:40)
      2:30  #2   controller  RESEND (reply before 3:30)
      2:40  #1   pilot       STANDBY (no change: already standing by)
      2:40  #2   pilot       STANDBY (reply before 3:30)
      2:59  #1   pilot       WILCO (accepted)
      2:59  #1   aircraft    CARRIES OUT CLIMB TO FL350
      3:30  #2   clock       TIMED OUT
      3:30  #2   pilot       WILCO (ignored: already timed out)

    [x] #1   accepted    CLIMB TO FL350
    [ ] #2   timed out   SQUAWK 7000
    [ ] #3   timed out   REPORT POSITION
    The aircraft carried out 1 of 3 clearances.
    """
  expect play(script) == played(transcript)
}

test "a RESEND is ignored before its clearance, and at the deadline" {
  script = """
    0:00 controller 1 RESEND
    0:00 controller 1 CLIMB TO FL350
    0:00 controller 1 RESEND
    0:30 controller 2 RESEND POSITION REPORT
    1:00 controller 1 RESEND
    1:10 pilot 1 WILCO
    1:20 pilot 2 WILCO
    """
  transcript = """
      0:00  #1   controller  RESEND (ignored: no clearance has this number)
      0:00  #1   controller  CLIMB TO FL350 (reply before 1:00)
      0:00  #1   controller  RESEND (reply before 1:00)
      0:30  #2   controller  RESEND POSITION REPORT (reply before 1:30)
      1:00  #1   clock       TIMED OUT
      1:00  #1   controller  RESEND (ignored: already timed out)
      1:10  #1   pilot       WILCO (ignored: already timed out)
      1:20  #2   pilot       WILCO (accepted)
      1:20  #2   aircraft    CARRIES OUT RESEND POSITION REPORT

    [ ] #1   timed out   CLIMB TO FL350
    [x] #2   accepted    RESEND POSITION REPORT
    The aircraft carried out 1 of 2 clearances.
    """
  expect play(script) == played(transcript)
}

test "a RESEND doesn't reopen a closed dialogue" {
  script = """
    0:00 controller 1 CLIMB TO FL350
    0:00 controller 2 SQUAWK 4321
    0:00 controller 3 REPORT POSITION
    0:00 controller 4 RING\u{7}
    0:10 pilot 1 WILCO
    0:10 pilot 2 UNABLE
    0:10 controller 3 DISREGARD
    0:20 controller 1 RESEND
    0:20 controller 2 RESEND
    0:20 controller 3 RESEND
    0:20 controller 4 RESEND
    0:30 pilot 2 WILCO
    """
  transcript = """
      0:00  #1   controller  CLIMB TO FL350 (reply before 1:00)
      0:00  #2   controller  SQUAWK 4321 (reply before 1:00)
      0:00  #3   controller  REPORT POSITION (reply before 1:00)
      0:00  #4   controller  RING\u{fffd} (not sent: the encoder raised ValueError: a cockpit display can't show U+0007)
      0:10  #1   pilot       WILCO (accepted)
      0:10  #1   aircraft    CARRIES OUT CLIMB TO FL350
      0:10  #2   pilot       UNABLE (refused)
      0:10  #3   controller  DISREGARD (withdrawn)
      0:20  #1   controller  RESEND (ignored: already accepted)
      0:20  #2   controller  RESEND (ignored: already refused)
      0:20  #3   controller  RESEND (ignored: already withdrawn)
      0:20  #4   controller  RESEND (ignored: the clearance wasn't sent)
      0:30  #2   pilot       WILCO (ignored: already refused)

    [x] #1   accepted    CLIMB TO FL350
    [ ] #2   refused     SQUAWK 4321
    [ ] #3   withdrawn   REPORT POSITION
    [ ] #4   not sent    RING\u{fffd}
    The aircraft carried out 1 of 4 clearances.
    """
  expect play(script) == played(transcript, lost_messages: 1)
}

test "a resent clearance replaces nothing, and can still be replaced or withdrawn" {
  script = """
    aircraft FL310 090 280
    0:00 controller 1 CLIMB TO FL350
    0:00 controller 2 FLY HEADING 270
    0:00 controller 3 MAINTAIN 250 KT
    0:40 controller 1 RESEND
    0:40 controller 2 RESEND
    0:40 controller 3 RESEND
    1:10 controller 4 DESCEND TO FL200
    1:15 controller 1 RESEND
    1:20 controller 2 DISREGARD
    1:25 pilot 4 WILCO
    1:30 pilot 1 WILCO
    1:35 pilot 3 WILCO
    """
  transcript = """
      0:00  #1   controller  CLIMB TO FL350 (reply before 1:00)
      0:00  #2   controller  FLY HEADING 270 (reply before 1:00)
      0:00  #3   controller  MAINTAIN 250 KT (reply before 1:00)
      0:40  #1   controller  RESEND (reply before 1:40)
      0:40  #2   controller  RESEND (reply before 1:40)
      0:40  #3   controller  RESEND (reply before 1:40)
      1:10  #4   controller  DESCEND TO FL200 (reply before 2:10)
      1:10  #1   controller  REPLACED BY #4
      1:15  #1   controller  RESEND (ignored: already replaced)
      1:20  #2   controller  DISREGARD (withdrawn)
      1:25  #4   pilot       WILCO (accepted)
      1:25  #4   aircraft    CARRIES OUT DESCEND TO FL200
      1:25  #4   aircraft    NOW FL200, HEADING 090, 280 KT
      1:30  #1   pilot       WILCO (ignored: already replaced)
      1:35  #3   pilot       WILCO (accepted)
      1:35  #3   aircraft    CARRIES OUT MAINTAIN 250 KT
      1:35  #3   aircraft    NOW FL200, HEADING 090, 250 KT

    [ ] #1   replaced    CLIMB TO FL350
    [ ] #2   withdrawn   FLY HEADING 270
    [x] #3   accepted    MAINTAIN 250 KT
    [x] #4   accepted    DESCEND TO FL200
    The aircraft carried out 2 of 4 clearances.
    It ends at FL200, HEADING 090, 250 KT.
    """
  expect play(script) == played(transcript)
}

test "a RESEND is packed as its clearance, unless it's ignored" {
  script = """
    0:00 controller 1 SQUAWK 4321
    0:30 controller 1 RESEND
    1:10 pilot 1 UNABLE
    1:20 controller 1 RESEND
    1:20 controller 9 RESEND
    1:30 controller 2 SQUAWK 7000
    """
  transcript = """
      0:00  #1   radio       0000000000000153515541574b2034333231312071dd
      0:00  #1   controller  SQUAWK 4321 (reply before 1:00)
      0:30  #1   radio       0000010000000153515541574b20343332319f48e04c
      0:30  #1   controller  RESEND (reply before 1:30)
      1:10  #1   radio       020002000000010734ada1
      1:10  #1   pilot       UNABLE (refused)
      1:20  #1   controller  RESEND (ignored: already refused)
      1:20  #9   controller  RESEND (ignored: no clearance has this number)
      1:30  #2   radio       0000030000000253515541574b20373030303ab4547c
      1:30  #2   controller  SQUAWK 7000 (reply before 2:30)
      2:30  #2   clock       TIMED OUT

    [ ] #1   refused     SQUAWK 4321
    [ ] #2   timed out   SQUAWK 7000
    The aircraft carried out 0 of 2 clearances.
    """
  expect play_with_frames(script) == played(transcript)
}
