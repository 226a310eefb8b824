// The whole command, on scenarios with an `aircraft` line, where clearances can replace others.
import server/scenarios
import ../encoder { Encoder }
import ../encoder_helpers { KeepsProcess }
import ../main { play, played }

with scenarios
with Encoder = KeepsProcess {}

test "levels, headings and speeds are shown with three digits" {
  expect play("{each("", "# Nothing yet.\n")}aircraft FL005 009 080") == played(
    "\nThe aircraft carried out 0 of 0 clearances.\nIt ends at FL005, HEADING 009, 080 KT."
  )
}

test "only a clearance that's carried out changes what the aircraft flies" {
  script = """
    aircraft FL310 090 280
    0:00 controller 1 CLIMB TO FL350
    0:05 controller 1 DESCEND TO FL200
    0:10 controller 2 DESCEND TO FL210, CALL\u{7} ME
    0:20 pilot 1 WILCO
    0:30 controller 3 TURN RIGHT HEADING 120
    1:30 controller 4 PROCEED DIRECT TO DVR
    1:35 controller 4 DISREGARD
    1:40 pilot 4 WILCO
    1:45 controller 1 DISREGARD
    1:50 controller 2 DISREGARD
    """
  transcript = """
      0:00  #1   controller  CLIMB TO FL350 (reply before 1:00)
      0:05  #1   controller  DESCEND TO FL200 (not sent: its number is already used)
      0:10  #2   controller  DESCEND TO FL210, CALL\u{fffd} ME (not sent: the encoder raised ValueError: a cockpit display can't show U+0007)
      0:20  #1   pilot       WILCO (accepted)
      0:20  #1   aircraft    CARRIES OUT CLIMB TO FL350
      0:20  #1   aircraft    NOW FL350, HEADING 090, 280 KT
      0:30  #3   controller  TURN RIGHT HEADING 120 (reply before 1:30)
      1:30  #3   clock       TIMED OUT
      1:30  #4   controller  PROCEED DIRECT TO DVR (reply before 2:30)
      1:35  #4   controller  DISREGARD (withdrawn)
      1:40  #4   pilot       WILCO (ignored: already withdrawn)
      1:45  #1   controller  DISREGARD (ignored: already accepted)
      1:50  #2   controller  DISREGARD (ignored: the clearance wasn't sent)

    [x] #1   accepted    CLIMB TO FL350
    [ ] #2   not sent    DESCEND TO FL210, CALL\u{fffd} ME
    [ ] #3   timed out   TURN RIGHT HEADING 120
    [ ] #4   withdrawn   PROCEED DIRECT TO DVR
    The aircraft carried out 1 of 4 clearances.
    It ends at FL350, HEADING 090, 280 KT.
    """
  expect play(script) == played(transcript, lost_messages: 1)
}

test "a slow WILCO doesn't carry out a clearance that's been replaced" {
  script = """
    aircraft FL310 090 280
    0:00 controller 1 CLIMB TO FL350
    0:10 pilot 1 STANDBY
    1:30 controller 2 DESCEND TO FL200
    1:40 pilot 2 WILCO
    1:50 pilot 1 WILCO
    2:00 controller 3 TURN LEFT HEADING 005
    2:05 controller 4 CONTACT LONDON 127.425
    2:10 pilot 4 WILCO
    2:20 pilot 3 WILCO
    2:30 controller 5 proceed direct to konan,reduce speed to 250 kt , SQUAWK 7000
    2:40 pilot 5 WILCO
    """
  transcript = """
      0:00  #1   controller  CLIMB TO FL350 (reply before 1:00)
      0:10  #1   pilot       STANDBY (reply before 3:00)
      1:30  #2   controller  DESCEND TO FL200 (reply before 2:30)
      1:30  #1   controller  REPLACED BY #2
      1:40  #2   pilot       WILCO (accepted)
      1:40  #2   aircraft    CARRIES OUT DESCEND TO FL200
      1:40  #2   aircraft    NOW FL200, HEADING 090, 280 KT
      1:50  #1   pilot       WILCO (ignored: already replaced)
      2:00  #3   controller  TURN LEFT HEADING 005 (reply before 3:00)
      2:05  #4   controller  CONTACT LONDON 127.425 (reply before 3:05)
      2:10  #4   pilot       WILCO (accepted)
      2:10  #4   aircraft    CARRIES OUT CONTACT LONDON 127.425
      2:20  #3   pilot       WILCO (accepted)
      2:20  #3   aircraft    CARRIES OUT TURN LEFT HEADING 005
      2:20  #3   aircraft    NOW FL200, HEADING 005, 280 KT
      2:30  #5   controller  proceed direct to konan,reduce speed to 250 kt , SQUAWK 7000 (reply before 3:30)
      2:40  #5   pilot       WILCO (accepted)
      2:40  #5   aircraft    CARRIES OUT proceed direct to konan,reduce speed to 250 kt , SQUAWK 7000
      2:40  #5   aircraft    NOW FL200, DIRECT KONAN, 250 KT

    [ ] #1   replaced    CLIMB TO FL350
    [x] #2   accepted    DESCEND TO FL200
    [x] #3   accepted    TURN LEFT HEADING 005
    [x] #4   accepted    CONTACT LONDON 127.425
    [x] #5   accepted    proceed direct to konan,reduce speed to 250 kt , SQUAWK 7000
    The aircraft carried out 4 of 5 clearances.
    It ends at FL200, DIRECT KONAN, 250 KT.
    """
  expect play(script) == played(transcript)
}

test "one clearance replaces several, and they stay replaced if it's refused" {
  script = """
    windows 0:30 1:00
    AIRCRAFT fl080 360 220
    0:00 controller 9 CLIMB TO FL120, FLY HEADING 180
    0:01 controller 3 MAINTAIN 240 KT
    0:02 controller 5 EXPECT FL200
    0:05 controller 7 MAINTAIN FL100, INCREASE SPEED TO 250 KT
    0:10 pilot 7 UNABLE
    0:11 pilot 9 WILCO
    0:12 pilot 3 STANDBY
    """
  transcript = """
      0:00  #9   controller  CLIMB TO FL120, FLY HEADING 180 (reply before 0:30)
      0:01  #3   controller  MAINTAIN 240 KT (reply before 0:31)
      0:02  #5   controller  EXPECT FL200 (reply before 0:32)
      0:05  #7   controller  MAINTAIN FL100, INCREASE SPEED TO 250 KT (reply before 0:35)
      0:05  #3   controller  REPLACED BY #7
      0:05  #9   controller  REPLACED BY #7
      0:10  #7   pilot       UNABLE (refused)
      0:11  #9   pilot       WILCO (ignored: already replaced)
      0:12  #3   pilot       STANDBY (ignored: already replaced)
      0:32  #5   clock       TIMED OUT

    [ ] #9   replaced    CLIMB TO FL120, FLY HEADING 180
    [ ] #3   replaced    MAINTAIN 240 KT
    [ ] #5   timed out   EXPECT FL200
    [ ] #7   refused     MAINTAIN FL100, INCREASE SPEED TO 250 KT
    The aircraft carried out 0 of 4 clearances.
    It ends at FL080, HEADING 360, 220 KT.
    """
  expect play(script) == played(transcript)
}
