// The simulated radio. It carries each message as a frame, and keeps the encoder's faults from
// reaching the rest of the session.
import runtime
import tasks
import ./encoder { Encoder, Frame, Sender }
import ./messages { Clearance, MessageNumber, Reply }

// Why a message was lost.
pub type Fault = crashed | garbled | no_answer | raised(message: Text)

pub data Received { frame: Frame, reply: Reply }

pub fn send_clearance(clearance: Clearance) -> Frame {
  with_second_try(() => pack(:controller, clearance.number, clearance.text))
}

// Packs the pilot's reply, and unpacks it at the controller's end.
pub fn send_reply(reply: Reply) -> Received {
  // A reply arrives as it was sent, or not at all.
  claim if succeeds { result.reply == reply }

  with_second_try(() => {
    frame = pack(:pilot, reply.number, reply.response.word)
    decoded = unpack_reply(frame, reply)
    Received { frame, reply: decoded }
  })
}

fn pack(sender: Sender, number: MessageNumber, words: Str) -> Frame {
  match Encoder.pack(sender, number, words) {
    :ok(frame) => frame
    :failed(error) => fail Fault.raised(error.message)
    :malformed => fail Fault.garbled
    :timed_out | :canceled => fail Fault.no_answer
  }
}

// Each operation's answer has a type of its own, so this can't share `pack`'s match. One operation
// for both would have to wrap its arguments and its answer, which slows every message.
fn unpack_reply(frame: [u8], sent: Reply) -> Reply {
  match Encoder.unpack_reply(frame, sent) {
    :ok(decoded) => decoded
    :failed(error) => fail Fault.raised(error.message)
    :malformed => fail Fault.garbled
    :timed_out | :canceled => fail Fault.no_answer
  }
}

// A fault that the message didn't cause shouldn't change the lesson, so it's tried once more.
fn with_second_try<R: Copy + Owned>(encode: concurrent fn() -> R fails Fault) -> R {
  try_once(encode) catch _ { try_once(encode) }
}

// Any fault may have left the library broken, so the next try starts afresh.
fn try_once<R: Copy + Owned>(encode: concurrent fn() -> R fails Fault) -> R {
  contained(encode) catch fault {
    encoder.restart()
    fail fault
  }
}

// The runtime's name for the kind of panic that a broken `guarded claim` causes. Stet's manual
// doesn't list it, so radio.tests would catch a change, as a garbled reply reported as a crash.
const broken_claim_kind: Str = "Ensures"

// A call of the encoder panics if its process dies, or if its answer breaks the guarded claim.
fn contained<R: Copy + Owned>(encode: concurrent fn() -> R fails Fault) -> R {
  tasks.isolated(encode) catch tasks.StopReport(_) {
    broke_claim = runtime.last_stop() is some(stop) and stop.kind == broken_claim_kind
    fail if broke_claim { Fault.garbled } else { Fault.crashed }
  }
}
