windows 1:00 3:00

# A prompt WILCO, and a refusal that can't be taken back.
0:00 controller 1 CLIMB TO FL350
0:15 pilot 1 WILCO
0:20 controller 2 TURN LEFT HEADING 270
0:35 pilot 2 UNABLE
0:40 pilot 2 WILCO

# Only the first STANDBY buys time.
1:00 controller 3 DESCEND TO FL240
1:45 pilot 3 STANDBY
2:30 pilot 3 STANDBY
3:50 pilot 3 WILCO

# One reply is late, and one never comes.
4:00 controller 4 PROCEED DIRECT TO KONAN
4:30 controller 5 CONTACT LONDON 127.425
5:05 pilot 4 WILCO
