// The Python encoding library, which runs in a process of its own. encoder.py answers the port.
import glue
import ./messages { Clearance, Reply }

pub type Frame = List<u8>

// The library's own session stays in Python, and keeps nothing about the dialogues. Stet holds no
// handle to it, since a fault in opening or closing one would end the program.
pub port Encoder {
  // Ends the library's process just after it answers, even if an earlier call is still running.
  // This and `load` wait longer than a stuck process can last.
  stop() within 10s

  // Starts a process if there's none, and waits until it has loaded the library. One that's been
  // stopped never answers this, and ends at once.
  load() within 10s

  pack_clearance(clearance: Clearance) within 5s -> ok(Frame) | failed(glue.LibraryError)

  pack_reply(reply: Reply) within 5s -> ok(Frame) | failed(glue.LibraryError)

  // `sent` is the reply that was packed into the frame. The library isn't shown it.
  unpack_reply(frame: [u8], sent: Reply) within 5s -> ok(Reply) | failed(glue.LibraryError)
    // A decoded reply has the message number and the response that the pilot is known to have sent.
    // Any looser test would let a faulty library turn an UNABLE into a WILCO.
    guarded claim if result is :ok(decoded) { decoded == sent }
}
