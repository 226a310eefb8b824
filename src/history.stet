// What the transcript and the aircraft have been told in a session. This is only for claims.
import ./aircraft { Aircraft }
import ./events { Event, Transcript }
import ./messages { Clearance, Message }
import ./scenario { Step }

// A message as the transcript shows it. A reuse is a clearance whose number was already used.
pub data Entry { at: Int, message: Message, is_lost: Bool, is_reuse: Bool = false }

spec fn entry_for(at: Int, event: Event) -> Entry? {
  match event {
    :sent(clearance, _) => Entry { at, message: :clearance(clearance), is_lost: false }
    :number_reused(clearance) => Entry {
      at,
      message: :clearance(clearance),
      is_lost: false,
      is_reuse: true,
    }
    :clearance_lost(clearance, _) => Entry { at, message: :clearance(clearance), is_lost: true }
    :replied(reply, _) => Entry { at, message: :reply(reply), is_lost: false }
    :reply_lost(reply, _, _) => Entry { at, message: :reply(reply), is_lost: true }
    :disregarded(number, _) => Entry { at, message: :disregard(number), is_lost: false }
    :disregard_lost(number, _, _) => Entry { at, message: :disregard(number), is_lost: true }
    :resent(number, _) => Entry { at, message: :resend(number), is_lost: false }
    :resend_lost(number, _) => Entry { at, message: :resend(number), is_lost: true }
    :on_air(_, _) | :replaced(_, _) | :timed_out(_) | :carried_out(_) | :now_flying(_, _) => none
  }
}

// The messages that the transcript has been given so far.
pub spec fn shown() -> [Entry] {
  Transcript.record.calls.filter_map(call => entry_for(call.args.at, call.args.event))
}

// The clearances that the aircraft has been told to carry out so far.
pub spec fn flown() -> [Clearance] { Aircraft.carry_out.calls.map(call => call.args.clearance) }

// The entries are these steps, in the same order and at the same times.
pub spec fn follows(entries: [Entry], steps: [Step]) -> Bool {
  entries.size == steps.size and every index in 0..steps.size {
    entries[index].at == steps[index].at and entries[index].message == steps[index].message
  }
}
