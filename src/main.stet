// datalink [--frames] SCENARIO
//
// Plays a scenario of controller-pilot datalink messages, and prints its transcript.
import cli
import io
import tasks
import ./aircraft { Aircraft, SimulatedAircraft }
import ./encoder { Encoder }
import ./events { Transcript }
import ./radio
import ./rehearsal
import ./scenario
import ./transcript { Printer }

// Plays a scenario of datalink clearances, and shows which ones the aircraft carried out.
data Options {
  file: cli.FileOrDash,  // the scenario, or - for standard input
  frames: Bool,          // also show each frame that the radio carries, in hex
}

Options is cli.Cli { file as "SCENARIO" }

// The aircraft is only told to act by the function that's proved to require a WILCO.
claim never uses Aircraft except [rehearsal.receive]

// That function trusts the time that it's given, so it's only reached from the one that's proved to
// follow the script.
claim never uses Aircraft except [rehearsal.play]

// The encoder is only reached in sending a message, where its faults are contained. Opening or
// closing a handle would count too, and a fault in either would end the program.
claim never uses Encoder except [radio.send_clearance, radio.send_reply]

// A return would wait for the library's process to end, though it has nothing to save and may hang.
fn main() -> u8 { tasks.quit(run()) }

fn run() -> u8 {
  options = cli.read<Options>("datalink") catch e { return cli.report(e) }
  contents = io.reader_or_stdin(options.file.path()).read_all() catch e {
    return io.report(2, "datalink: {e}")
  }

  script = scenario.parse(contents) catch e {
    return io.report(2, "datalink: line {e.line_number}: {e.problem.message}")
  }

  var printer = Printer.new(shows_frames: options.frames)
  var plane = SimulatedAircraft.new(script.start)
  session = with Transcript = edit printer, Aircraft = edit plane { rehearsal.play(script) }
  transcript.print_summary(session, plane)

  if printer.lost_messages == 0 { return 0 }
  io.report(1, "datalink: messages lost in the encoder: {printer.lost_messages}")
}
