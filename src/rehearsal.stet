// Plays a scenario on a simulated clock, so a session takes no real time.
import ./aircraft { Aircraft }
import ./dialogue { Dialogue, Seconds, Windows }
import ./dialogues { Dialogues }
import ./events { Transcript }
import ./messages { Clearance, Reply }
import ./radio { Radio }
import ./scenario { Scenario }

// Returns the session's dialogues, which are all closed by then.
pub fn play(script: Scenario, link: Radio) -> Dialogues {
  var session = Dialogues.new()
  for step in script.steps {
    run_clock(edit session, step.at)
    match step.message {
      :controller(clearance) => send(edit session, link, step.at, clearance, script.windows)
      :pilot(reply) => receive(edit session, link, step.at, reply)
    }
  }

  run_clock(edit session, Int.max_value())
  session
}

fn run_clock(edit session: Dialogues, until: Int) {
  while session.expire_next(until) is some(timer) {
    Transcript.record(timer.deadline, :timed_out(timer.number))
  }
}

fn send(
  edit session: Dialogues,
  link: Radio,
  now: Seconds,
  clearance: Clearance,
  windows: Windows,
) {
  if session.is_used(clearance.number) {
    Transcript.record(now, :number_reused(clearance))
    return
  }

  frame = link.send_clearance(clearance) catch fault {
    // The number is used up, so that a reply to this clearance can't be taken for another's.
    session.add(Dialogue.not_sent(clearance, now, windows))
    Transcript.record(now, :clearance_lost(clearance, fault))
    return
  }

  Transcript.record(now, :on_air(clearance.number, frame))
  opened = Dialogue.sent(clearance, now, windows)
  session.add(opened)
  deadline = opened.deadline() else panic("a new dialogue is open")
  Transcript.record(now, :sent(clearance, deadline))
}

fn receive(edit session: Dialogues, link: Radio, now: Seconds, scripted: Reply) {
  received = link.send_reply(scripted) catch fault {
    Transcript.record(now, :reply_lost(scripted, fault))
    return
  }

  reply = received.reply
  Transcript.record(now, :on_air(reply.number, received.frame))
  effect = session.answer(now, reply) else {
    Transcript.record(now, :unknown_number(reply))
    return
  }

  Transcript.record(now, :replied(reply, effect))
  if effect is :accepted {
    answered = session.by_number.get(reply.number) else panic("the reply had a dialogue")
    Aircraft.carry_out(answered.clearance)
    Transcript.record(now, :carried_out(answered.clearance))
  }
}
