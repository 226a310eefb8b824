// The Python encoding library, which runs in a process of its own. encoder.py answers the port.
import glue
import ./messages { Clearance, Reply }

pub type Frame = List<u8>

// Holds the library's own object. It keeps nothing about the dialogues, which a crash would lose.
pub foreign type Session

pub port Encoder {
  // This calls nothing in the library, since a fault here couldn't be contained.
  Session.open() -> Session

  // Drops the library's object, and loads the library again. If a call is still running, this waits
  // until it returns or its process is ended.
  reset(session: Session) within 5s

  pack_clearance(session: Session, clearance: Clearance) within 5s
    -> ok(Frame) | failed(glue.LibraryError)

  pack_reply(session: Session, reply: Reply) within 5s -> ok(Frame) | failed(glue.LibraryError)

  // `sent` is the reply that was packed into the frame. The library isn't shown it.
  unpack_reply(session: Session, frame: [u8], sent: Reply) within 5s
    -> ok(Reply) | failed(glue.LibraryError)
    // A decoded reply has the message number and the response that the pilot is known to have sent.
    // Any looser test would let a faulty library turn an UNABLE into a WILCO.
    guarded claim if result is :ok(decoded) { decoded == sent }
}
