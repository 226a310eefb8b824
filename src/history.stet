// What the transcript and the aircraft have been told in a session. This is only for claims.
import ./aircraft { Aircraft }
import ./events { Event, Transcript }
import ./messages { Clearance, Message }
import ./scenario { Step }

// A message as the transcript shows it. A reuse is a clearance whose number was already used.
pub data Entry { at: Int, message: Message, is_lost: Bool, is_reuse: Bool = false }

spec fn entry_for(at: Int, event: Event) -> Entry? {
  :said(message, fate) = event else return none
  Entry { at, message, is_lost: fate is :lost(_, _), is_reuse: fate is :number_reused }
}

// The messages that the transcript has been given so far.
pub spec fn shown() -> [Entry] {
  Transcript.record.calls.filter_map(call => entry_for(call.args.at, call.args.event))
}

// The clearances that the aircraft has been told to carry out so far.
pub spec fn flown() -> [Clearance] { Aircraft.carry_out.calls.map(call => call.args.clearance) }

// The entries are these steps, in the same order and at the same times.
pub spec fn follows(entries: [Entry], steps: [Step]) -> Bool {
  entries.size == steps.size and every index in 0..steps.size {
    entries[index].at == steps[index].at and entries[index].message == steps[index].message
  }
}
