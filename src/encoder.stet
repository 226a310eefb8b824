// The Python encoding library, which runs in a process of its own. encoder.py answers the port.
import glue
import tasks
import ./messages { MessageNumber, Reply }

pub type Frame = List<u8>
pub type Sender = controller | pilot

// Stet can't interrupt a call or end the library's process, so that has to end itself. A restart
// relies on the order of these five times, two of which are set in encoder.py.
//
//   2 ms  _ANSWER_SECONDS  A process exits this long after `stop`, which is time for it to answer.
//                          If it exited first, the call would be logged as a panic.
//  15 ms  exit_pause       By now it has usually gone, so `load` starts a new one.
//    5 s  message_limit    A call for a message gives up, and the restart begins.
//    8 s  _STUCK_SECONDS   The kernel ends a process that's been in one call, or loading, for this
//                          long. Such a process may be unable to hear `stop`.
//   10 s  restart_limit    `stop` and `load` give up, so they outlast any process that's stuck.
const exit_pause = 15ms
const message_limit = 5s
const restart_limit = 10s

// The library's own session stays in Python, and keeps nothing about the dialogues. Stet holds no
// handle to it, since a fault in opening or closing one would end the program.
pub port Encoder {
  // Ends the library's process just after it answers, even if an earlier call is still running.
  stop() within restart_limit

  // Starts a process if there's none, and waits until it has loaded the library. One that's been
  // stopped never answers this, and ends at once.
  load() within restart_limit

  // The library packs the controller's words as a clearance, and the pilot's as a reply.
  pack(sender: Sender, number: MessageNumber, words: Str) within message_limit
    -> ok(Frame) | failed(glue.LibraryError)

  // `sent` is the reply that was packed into the frame. The library isn't shown it.
  unpack_reply(frame: [u8], sent: Reply) within message_limit
    -> ok(Reply) | failed(glue.LibraryError)
    // A decoded reply has the message number and the response that the pilot is known to have sent.
    // Any looser test would let a faulty library turn an UNABLE into a WILCO.
    guarded claim if result is :ok(decoded) { decoded == sent }
}

// Replaces the library's process, and waits for the new one to load. Loading isn't left to the next
// message, which has less time for it. If it can't be done, that message starts a process itself.
pub fn restart() {
  // If the process dies instead of answering, that's as good as stopping.
  _ = survives(() => { _ = Encoder.stop() })
  _ = tasks.sleep(exit_pause)

  // If the old process has outlasted the pause, the first load only ends it.
  for _ in 0..2 {
    if survives(() => { _ = Encoder.load() }) { return }
  }
}

// Returns false if the library's process ends during the call, which makes it panic.
fn survives(call: concurrent fn()) -> Bool {
  tasks.isolated(call) catch tasks.StopReport(_) { return false }
  true
}
