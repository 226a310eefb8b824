// What happens in a session, as the transcript is told of it.
import ./dialogue { Effect }
import ./encoder { Frame }
import ./flight { Flight }
import ./messages { Clearance, MessageNumber, Reply }
import ./radio { Fault }

pub type Event =
  | on_air(MessageNumber, Frame)
  | sent(Clearance, deadline: Int)
  | replaced(MessageNumber, newer: MessageNumber)
  | number_reused(Clearance)
  | clearance_lost(Clearance, Fault)
  | replied(Reply, Effect)
  | reply_lost(Reply, Fault, closed_dialogue: Bool)
  | disregarded(MessageNumber, Effect)
  | disregard_lost(MessageNumber, Fault, closed_dialogue: Bool)
  | resent(MessageNumber, Effect)
  | resend_lost(MessageNumber, Fault)
  | timed_out(MessageNumber)
  | carried_out(Clearance)
  | now_flying(MessageNumber, Flight)

pub port Transcript {
  record(at: Int, event: Event)
}
