// These tests run the real main, and the real Python library, on a simulated machine. So do those
// in command/, which has a file for each other subject and uses the helpers here.
import server/scenarios { CommandResult, run_command }
import ./encoder_helpers { KeepsProcess, start_new_process }

const lesson: [u8] = embed "../scenarios/lesson.txt"

with scenarios
with Encoder = KeepsProcess {}

// Runs the command on a machine that has one file, lesson.txt.
pub fn run_tool(arguments: Str, input: Str = "", lesson_file: [u8] = []) -> CommandResult {
  var result = CommandResult {}
  scenarios.run(main, autostart: false, files: [("lesson.txt", lesson_file)], () => {
    result = run_command(arguments, input: input)
  })

  result
}

// Plays a scenario from standard input.
pub fn play(script: Str) -> CommandResult { run_tool("-", input: "{script}\n") }

pub fn play_with_frames(script: Str) -> CommandResult {
  start_new_process()
  run_tool("--frames -", input: "{script}\n")
}

// What the command gives for a scenario that it plays to the end.
pub fn played(transcript: Str, lost_messages: Int = 0) -> CommandResult {
  stdout = "{transcript}\n"
  if lost_messages == 0 { return CommandResult { stdout } }
  stderr = "datalink: messages lost in the encoder: {lost_messages}\n"
  CommandResult { exit_code: 1, stdout, stderr }
}

test "the sample lesson" {
  transcript = """
      0:00  #1   controller  CLIMB TO FL350 (reply before 1:00)
      0:15  #1   pilot       WILCO (accepted)
      0:15  #1   aircraft    CARRIES OUT CLIMB TO FL350
      0:20  #2   controller  TURN LEFT HEADING 270 (reply before 1:20)
      0:35  #2   pilot       UNABLE (refused)
      0:40  #2   pilot       WILCO (ignored: already refused)
      1:00  #3   controller  DESCEND TO FL240 (reply before 2:00)
      1:45  #3   pilot       STANDBY (reply before 4:00)
      2:30  #3   pilot       STANDBY (no change: already standing by)
      3:50  #3   pilot       WILCO (accepted)
      3:50  #3   aircraft    CARRIES OUT DESCEND TO FL240
      4:00  #4   controller  PROCEED DIRECT TO KONAN (reply before 5:00)
      4:30  #5   controller  CONTACT LONDON 127.425 (reply before 5:30)
      5:00  #4   clock       TIMED OUT
      5:05  #4   pilot       WILCO (ignored: already timed out)
      5:30  #5   clock       TIMED OUT

    [x] #1   accepted    CLIMB TO FL350
    [ ] #2   refused     TURN LEFT HEADING 270
    [x] #3   accepted    DESCEND TO FL240
    [ ] #4   timed out   PROCEED DIRECT TO KONAN
    [ ] #5   timed out   CONTACT LONDON 127.425
    The aircraft carried out 2 of 5 clearances.
    """
  expect run_tool("lesson.txt", lesson_file: lesson) == played(transcript)
}

test "a file may mix line ends, cases and spacing" {
  file = [
    "\u{feff}# Lesson\r\n",
    "Windows 0:30 1:00\r",
    "0:00\tController  1  Squawk   7000\u{b}",
    "0:01 controller 2 REPORT POSITION\u{c}",
    "  # note\u{85}",
    "0:05 PILOT 1 Wilco \u{2028}",
    "0:06 pilot 2 unable\u{2029}",
    "0:07 pilot 3 standby",
  ].join("")
  transcript = """
      0:00  #1   controller  Squawk 7000 (reply before 0:30)
      0:01  #2   controller  REPORT POSITION (reply before 0:31)
      0:05  #1   pilot       WILCO (accepted)
      0:05  #1   aircraft    CARRIES OUT Squawk 7000
      0:06  #2   pilot       UNABLE (refused)
      0:07  #3   pilot       STANDBY (ignored: no clearance has this number)

    [x] #1   accepted    Squawk 7000
    [ ] #2   refused     REPORT POSITION
    The aircraft carried out 1 of 2 clearances.
    """
  expect run_tool("lesson.txt", lesson_file: file) == played(transcript)
}

test "the largest time and number widen their columns" {
  script = """
    0:00 controller 0 SQUAWK 7000
    71582788:15 controller 4294967295 REPORT POSITION
    71582788:15 pilot 4294967295 STANDBY
    """
  transcript = """
      0:00  #0   controller  SQUAWK 7000 (reply before 1:00)
      1:00  #0   clock       TIMED OUT
    71582788:15  #4294967295 controller  REPORT POSITION (reply before 71582789:15)
    71582788:15  #4294967295 pilot       STANDBY (reply before 71582791:15)
    71582791:15  #4294967295 clock       TIMED OUT

    [ ] #0   timed out   SQUAWK 7000
    [ ] #4294967295 timed out   REPORT POSITION
    The aircraft carried out 0 of 2 clearances.
    """
  expect play(script) == played(transcript)
}

test "stray and lost messages are shown, and the session goes on" {
  script = """
    0:00 pilot 1 WILCO
    0:01 controller 1 CLIMB
    0:02 controller 1 DESCEND
    0:03 controller 2 TURN\u{1b}[2J
    0:04 pilot 2 WILCO
    0:05 pilot 1 WILCO
    """
  transcript = """
      0:00  #1   pilot       WILCO (ignored: no clearance has this number)
      0:01  #1   controller  CLIMB (reply before 1:01)
      0:02  #1   controller  DESCEND (not sent: its number is already used)
      0:03  #2   controller  TURN\u{fffd}[2J (not sent: the encoder raised ValueError: a cockpit display can't show U+001B)
      0:04  #2   pilot       WILCO (ignored: the clearance wasn't sent)
      0:05  #1   pilot       WILCO (accepted)
      0:05  #1   aircraft    CARRIES OUT CLIMB

    [x] #1   accepted    CLIMB
    [ ] #2   not sent    TURN\u{fffd}[2J
    The aircraft carried out 1 of 2 clearances.
    """
  expect play(script) == played(transcript, lost_messages: 1)
}

test "--frames shows what the radio carries" {
  transcript = """
      0:00  #7   radio       00000000000007434c494d420a0f9470
      0:00  #7   controller  CLIMB (reply before 1:00)
      0:05  #7   radio       02000100000007a9f77244
      0:05  #7   pilot       UNABLE (refused)

    [ ] #7   refused     CLIMB
    The aircraft carried out 0 of 1 clearance.
    """
  expect play_with_frames("0:00 controller 7 CLIMB\n0:05 pilot 7 UNABLE") == played(transcript)
}

test "an empty scenario has an empty transcript" {
  expect run_tool("-", input: "") == played("\nThe aircraft carried out 0 of 0 clearances.")
}

test "a scenario that can't be read is reported" {
  expect run_tool("x")
    == CommandResult { exit_code: 2, stderr: "datalink: \"x\": no such file or folder\n" }
}
