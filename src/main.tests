// These tests run the real main, and the real Python library, on a simulated machine.
import server/scenarios { CommandResult, run_command }

const lesson: [u8] = embed "../scenarios/lesson.txt"

fn with_tool(scene: fn()) {
  scenarios.run(main, autostart: false, files: [("lesson.txt", lesson.utf8_lossy())], scene)
}

fn lines(texts: [Str]) -> Text { texts.join("\n") + "\n" }

test "the sample lesson" with scenarios {
  with_tool(() => {
    expect run_command("lesson.txt") == CommandResult {
      stdout: lines([
        "  0:00  #1   controller  CLIMB TO FL350 (reply before 1:00)",
        "  0:15  #1   pilot       WILCO (accepted)",
        "  0:15  #1   aircraft    CARRIES OUT CLIMB TO FL350",
        "  0:20  #2   controller  TURN LEFT HEADING 270 (reply before 1:20)",
        "  0:35  #2   pilot       UNABLE (refused)",
        "  0:40  #2   pilot       WILCO (ignored: already refused)",
        "  1:00  #3   controller  DESCEND TO FL240 (reply before 2:00)",
        "  1:45  #3   pilot       STANDBY (reply before 4:00)",
        "  2:30  #3   pilot       STANDBY (no change: already standing by)",
        "  3:50  #3   pilot       WILCO (accepted)",
        "  3:50  #3   aircraft    CARRIES OUT DESCEND TO FL240",
        "  4:00  #4   controller  PROCEED DIRECT TO KONAN (reply before 5:00)",
        "  4:30  #5   controller  CONTACT LONDON 127.425 (reply before 5:30)",
        "  5:00  #4   clock       TIMED OUT",
        "  5:05  #4   pilot       WILCO (ignored: already timed out)",
        "  5:30  #5   clock       TIMED OUT",
        "",
        "[x] #1   accepted    CLIMB TO FL350",
        "[ ] #2   refused     TURN LEFT HEADING 270",
        "[x] #3   accepted    DESCEND TO FL240",
        "[ ] #4   timed out   PROCEED DIRECT TO KONAN",
        "[ ] #5   timed out   CONTACT LONDON 127.425",
        "The aircraft carried out 2 of 5 clearances.",
      ]),
    }
  })
}

test "stray and lost messages are shown, and the session goes on" with scenarios {
  input = lines([
    "0:00 pilot 1 WILCO",
    "0:01 controller 1 CLIMB",
    "0:02 controller 1 DESCEND",
    "0:03 controller 2 TURN\u{1b}[2J",
    "0:04 pilot 2 WILCO",
    "0:05 pilot 1 WILCO",
  ])
  with_tool(() => {
    expect run_command("-", input: input) == CommandResult {
      exit_code: 1,
      stdout: lines([
        "  0:00  #1   pilot       WILCO (ignored: no clearance has this number)",
        "  0:01  #1   controller  CLIMB (reply before 1:01)",
        "  0:02  #1   controller  DESCEND (not sent: its number is already used)",
        "  0:03  #2   controller  TURN\u{fffd}[2J (not sent: the encoder raised ValueError: a cockpit display can't show U+001B)",
        "  0:04  #2   pilot       WILCO (ignored: the clearance wasn't sent)",
        "  0:05  #1   pilot       WILCO (accepted)",
        "  0:05  #1   aircraft    CARRIES OUT CLIMB",
        "",
        "[x] #1   accepted    CLIMB",
        "[ ] #2   not sent    TURN\u{fffd}[2J",
        "The aircraft carried out 1 of 2 clearances.",
      ]),
      stderr: "datalink: messages lost in the encoder: 1\n",
    }
  })
}

test "--frames shows what the radio carries" with scenarios {
  with_tool(() => {
    result = run_command("--frames -", input: "0:00 controller 7 CLIMB\n0:05 pilot 7 UNABLE\n")
    expect result.stdout.starts_with(lines([
      "  0:00  #7   radio       00000000000007434c494d420a0f9470",
      "  0:00  #7   controller  CLIMB (reply before 1:00)",
      "  0:05  #7   radio       02000100000007a9f77244",
      "  0:05  #7   pilot       UNABLE (refused)",
    ]))
  })
}

test "an empty scenario has an empty transcript" with scenarios {
  with_tool(() => {
    expect run_command("-", input: "")
      == CommandResult { stdout: "\nThe aircraft carried out 0 of 0 clearances.\n" }
  })
}

test "nothing is played if the scenario is missing or has a mistake" with scenarios {
  with_tool(() => {
    expect run_command("x")
      == CommandResult { exit_code: 2, stderr: "datalink: \"x\": no such file or folder\n" }
    expect run_command("-", input: "0:10 controller 1 CLIMB\n0:05 pilot 1 WILCO\n")
      == CommandResult {
        exit_code: 2,
        stderr: "datalink: line 2: this time is earlier than the one before it\n",
      }
  })
}

test "a DISREGARD withdraws an open dialogue, and is otherwise ignored" with scenarios {
  input = lines([
    "0:00 controller 1 CLIMB TO FL350",
    "0:05 controller 2 WHEN READY DESCEND TO FL200",
    "0:10 controller 3 disregard",
    "0:15 controller 3 DISREGARD THE ATIS",
    "0:20 pilot 2 STANDBY",
    "0:30 pilot 1 WILCO",
    "1:15 controller 3 DISREGARD",
    "2:00 controller 2 Disregard",
    "2:00 pilot 2 WILCO",
    "2:10 controller 2 DISREGARD",
    "2:20 controller 2 SQUAWK 7000",
  ])
  with_tool(() => {
    expect run_command("-", input: input) == CommandResult {
      stdout: lines([
        "  0:00  #1   controller  CLIMB TO FL350 (reply before 1:00)",
        "  0:05  #2   controller  WHEN READY DESCEND TO FL200 (reply before 1:05)",
        "  0:10  #3   controller  DISREGARD (ignored: no clearance has this number)",
        "  0:15  #3   controller  DISREGARD THE ATIS (reply before 1:15)",
        "  0:20  #2   pilot       STANDBY (reply before 3:05)",
        "  0:30  #1   pilot       WILCO (accepted)",
        "  0:30  #1   aircraft    CARRIES OUT CLIMB TO FL350",
        "  1:15  #3   clock       TIMED OUT",
        "  1:15  #3   controller  DISREGARD (ignored: already timed out)",
        "  2:00  #2   controller  DISREGARD (withdrawn)",
        "  2:00  #2   pilot       WILCO (ignored: already withdrawn)",
        "  2:10  #2   controller  DISREGARD (ignored: already withdrawn)",
        "  2:20  #2   controller  SQUAWK 7000 (not sent: its number is already used)",
        "",
        "[x] #1   accepted    CLIMB TO FL350",
        "[ ] #2   withdrawn   WHEN READY DESCEND TO FL200",
        "[ ] #3   timed out   DISREGARD THE ATIS",
        "The aircraft carried out 1 of 3 clearances.",
      ]),
    }
  })
}

test "nothing is played if the `aircraft` line or a clearance's part has a mistake" with scenarios {
  (input, complaint) = each(
    (
      "aircraft FL310 090 280\n0:00 controller 1 CLIMB TO FL350\n0:10 controller 2 SQUAWK 7000, WHEN READY DESCEND TO FL200\n",
      "line 3: a part of this clearance looks like a level, a course or a speed, but fits none of their forms",
    ),
    (
      "aircraft FL310 090 280\n0:00 controller 1 FLY HEADING 270, PROCEED DIRECT TO KONAN\n",
      "line 2: this clearance sets the level, the course or the speed twice",
    ),
    (
      "aircraft FL310 361 280\n0:00 controller 1 CLIMB TO FL350\n",
      "line 1: expected a level, a heading from 001 to 360 and a speed, as in `aircraft FL310 090 280`",
    ),
  )
  with_tool(() => {
    expect run_command("-", input: input)
      == CommandResult { exit_code: 2, stderr: "datalink: {complaint}\n" }
  })
}

test "only a clearance that's carried out changes what the aircraft flies" with scenarios {
  input = lines([
    "aircraft FL310 090 280",
    "0:00 controller 1 CLIMB TO FL350",
    "0:05 controller 1 DESCEND TO FL200",
    "0:10 controller 2 DESCEND TO FL210, CALL\u{7} ME",
    "0:20 pilot 1 WILCO",
    "0:30 controller 3 TURN RIGHT HEADING 120",
    "1:30 controller 4 PROCEED DIRECT TO DVR",
    "1:35 controller 4 DISREGARD",
    "1:40 pilot 4 WILCO",
    "1:45 controller 1 DISREGARD",
    "1:50 controller 2 DISREGARD",
  ])
  with_tool(() => {
    expect run_command("-", input: input) == CommandResult {
      exit_code: 1,
      stdout: lines([
        "  0:00  #1   controller  CLIMB TO FL350 (reply before 1:00)",
        "  0:05  #1   controller  DESCEND TO FL200 (not sent: its number is already used)",
        "  0:10  #2   controller  DESCEND TO FL210, CALL\u{fffd} ME (not sent: the encoder raised ValueError: a cockpit display can't show U+0007)",
        "  0:20  #1   pilot       WILCO (accepted)",
        "  0:20  #1   aircraft    CARRIES OUT CLIMB TO FL350",
        "  0:20  #1   aircraft    NOW FL350, HEADING 090, 280 KT",
        "  0:30  #3   controller  TURN RIGHT HEADING 120 (reply before 1:30)",
        "  1:30  #3   clock       TIMED OUT",
        "  1:30  #4   controller  PROCEED DIRECT TO DVR (reply before 2:30)",
        "  1:35  #4   controller  DISREGARD (withdrawn)",
        "  1:40  #4   pilot       WILCO (ignored: already withdrawn)",
        "  1:45  #1   controller  DISREGARD (ignored: already accepted)",
        "  1:50  #2   controller  DISREGARD (ignored: the clearance wasn't sent)",
        "",
        "[x] #1   accepted    CLIMB TO FL350",
        "[ ] #2   not sent    DESCEND TO FL210, CALL\u{fffd} ME",
        "[ ] #3   timed out   TURN RIGHT HEADING 120",
        "[ ] #4   withdrawn   PROCEED DIRECT TO DVR",
        "The aircraft carried out 1 of 4 clearances.",
        "It ends at FL350, HEADING 090, 280 KT.",
      ]),
      stderr: "datalink: messages lost in the encoder: 1\n",
    }
  })
}

test "levels, headings and speeds are shown with three digits" with scenarios {
  with_tool(() => {
    expect run_command("-", input: "aircraft FL005 009 080\n") == CommandResult {
      stdout: "\nThe aircraft carried out 0 of 0 clearances.\nIt ends at FL005, HEADING 009, 080 KT.\n",
    }
  })
}
