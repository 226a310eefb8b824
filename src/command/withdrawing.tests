// The whole command, on scenarios in which the controller withdraws a clearance.
import server/scenarios
import ../encoder { Encoder }
import ../encoder_helpers { KeepsProcess }
import ../main { play, play_with_frames, played }

with scenarios
with Encoder = KeepsProcess {}

test "a DISREGARD withdraws an open dialogue, and is otherwise ignored" {
  script = """
    0:00 controller 1 CLIMB TO FL350
    0:05 controller 2 WHEN READY DESCEND TO FL200
    0:10 controller 3 disregard
    0:15 controller 3 DISREGARD THE ATIS
    0:20 pilot 2 STANDBY
    0:30 pilot 1 WILCO
    1:15 controller 3 DISREGARD
    2:00 controller 2 Disregard
    2:00 pilot 2 WILCO
    2:10 controller 2 DISREGARD
    2:20 controller 2 SQUAWK 7000
    """
  transcript = """
      0:00  #1   controller  CLIMB TO FL350 (reply before 1:00)
      0:05  #2   controller  WHEN READY DESCEND TO FL200 (reply before 1:05)
      0:10  #3   controller  DISREGARD (ignored: no clearance has this number)
      0:15  #3   controller  DISREGARD THE ATIS (reply before 1:15)
      0:20  #2   pilot       STANDBY (reply before 3:05)
      0:30  #1   pilot       WILCO (accepted)
      0:30  #1   aircraft    CARRIES OUT CLIMB TO FL350
      1:15  #3   clock       TIMED OUT
      1:15  #3   controller  DISREGARD (ignored: already timed out)
      2:00  #2   controller  DISREGARD (withdrawn)
      2:00  #2   pilot       WILCO (ignored: already withdrawn)
      2:10  #2   controller  DISREGARD (ignored: already withdrawn)
      2:20  #2   controller  SQUAWK 7000 (not sent: its number is already used)

    [x] #1   accepted    CLIMB TO FL350
    [ ] #2   withdrawn   WHEN READY DESCEND TO FL200
    [ ] #3   timed out   DISREGARD THE ATIS
    The aircraft carried out 1 of 3 clearances.
    """
  expect play(script) == played(transcript)
}

test "a DISREGARD is packed as a clearance, even if it's ignored" {
  script = """
    aircraft FL310 090 280
    0:00 controller 1 MAINTAIN FL310
    0:05 controller 2 CLIMB TO FL330
    0:10 controller 2 disregard
    0:15 controller 8 DISREGARD
    """
  transcript = """
      0:00  #1   radio       000000000000014d41494e5441494e20464c333130dbd7ab76
      0:00  #1   controller  MAINTAIN FL310 (reply before 1:00)
      0:05  #2   radio       00000100000002434c494d4220544f20464c3333301a4a3b2c
      0:05  #2   controller  CLIMB TO FL330 (reply before 1:05)
      0:05  #1   controller  REPLACED BY #2
      0:10  #2   radio       00000200000002444953524547415244f14364cb
      0:10  #2   controller  DISREGARD (withdrawn)
      0:15  #8   radio       000003000000084449535245474152447b6e1574
      0:15  #8   controller  DISREGARD (ignored: no clearance has this number)

    [ ] #1   replaced    MAINTAIN FL310
    [ ] #2   withdrawn   CLIMB TO FL330
    The aircraft carried out 0 of 2 clearances.
    It ends at FL310, HEADING 090, 280 KT.
    """
  expect play_with_frames(script) == played(transcript)
}
