// What happens in a session, as the transcript is told of it.
import ./dialogue { Effect, Outcome }
import ./encoder { Frame }
import ./flight { Flight }
import ./messages { Clearance, Message, MessageNumber }
import ./radio { Fault }

pub type Event =
  | said(Message, Fate)  // There's one of these for each of the scenario's messages.
  | on_air(MessageNumber, Frame)
  | replaced(MessageNumber, newer: MessageNumber)
  | timed_out(MessageNumber)
  | carried_out(Clearance)
  | now_flying(MessageNumber, Flight)

// What became of a message. Only a clearance opens a dialogue or reuses a number, and only the
// others have an Effect. A lost clearance, UNABLE or DISREGARD can still close its dialogue.
pub type Fate =
  | opened(deadline: Int)
  | number_reused
  | handled(Effect)
  | lost(Fault, closed_as: Outcome?)

pub port Transcript {
  record(at: Int, event: Event)
}
