// Plays a scenario on a simulated clock, so a session takes no real time.
import ./aircraft { Aircraft }
import ./dialogue { Dialogue, Seconds, Windows }
import ./dialogues { Dialogues }
import ./events { Transcript }
import ./history { Entry, follows, shown }
import ./messages { Clearance, MessageNumber, Reply }
import ./radio { Radio }
import ./scenario { Scenario }

// Returns the session's dialogues, which are all closed by then.
pub fn play(script: Scenario, link: Radio) -> Dialogues {
  // Nothing is carried out unless the script sends it, and has a WILCO for it in the longer window.
  claim before Aircraft.carry_out(clearance) {
    any sending in script.steps {
      sending.message == :controller(clearance) and any wilco in script.steps {
        wilco.message == :pilot(Reply { number: clearance.number, response: :wilco })
          and wilco.at < sending.at + script.windows.standby
      }
    }
  }

  // Nothing is carried out twice.
  claim before Aircraft.carry_out(clearance) {
    every Aircraft.carry_out(earlier) returned _ { earlier.number != clearance.number }
  }

  // The transcript shows each of the script's messages once, in order and at its time.
  claim follows(shown(), script.steps)

  claim aircraft_agrees(result)

  claim every _, ended in result.by_number { ended.status is :closed(_) }

  var session = Dialogues.new()
  for index, step in script.steps {
    invariant follows(shown(), script.steps[..index])
    invariant is_scripted(session, script)
    invariant aircraft_agrees(session)

    run_clock(edit session, step.at)
    prove aircraft_agrees(session)
    match step.message {
      :controller(clearance) => send(edit session, link, step.at, clearance, script.windows)
      :pilot(reply) => receive(edit session, link, step.at, reply)
    }
  }

  run_clock(edit session, Int.max_value())
  session
}

// Every dialogue is for a clearance in the script, and has the script's time and windows.
spec fn is_scripted(session: Dialogues, script: Scenario) -> Bool {
  every _, known in session.by_number {
    known.windows == script.windows and any step in script.steps {
      step.at == known.sent_at and step.message == :controller(known.clearance)
    }
  }
}

// The aircraft has carried out the accepted clearances, and no others.
spec fn aircraft_agrees(session: Dialogues) -> Bool {
  (every Aircraft.carry_out(clearance) returned _ {
    session.by_number.get(clearance.number)?.status == :closed(:accepted)
  })
    and every _, known in session.by_number {
      known.status != :closed(:accepted) or Aircraft.carry_out(known.clearance) called
    }
}

fn run_clock(edit session: Dialogues, until: Int) {
  claim shown().size == 0
  claim only_timed_out(old session, session, until)
  claim every _, known in session.by_number {
    known.status is :closed(_) or known.is_open_at(until)
  }

  while session.expire_next(until) is some(timer) {
    invariant shown().size == 0
    invariant only_timed_out(old session, session, until)

    Transcript.record(timer.deadline, :timed_out(timer.number))
  }
}

// All that has changed is that some dialogues, whose windows ran out by `now`, have timed out.
spec fn only_timed_out(earlier: Dialogues, later: Dialogues, now: Int) -> Bool {
  every number: MessageNumber {
    later.by_number.get(number) == earlier.by_number.get(number)
      or (earlier.by_number.get(number) is some(was)
        and later.by_number.get(number) is some(known)
        and known.is_same_sending(was)
        and was.status is not :closed(_)
        and not was.is_open_at(now)
        and known.status == :closed(:timed_out))
  }
}

fn send(
  edit session: Dialogues,
  link: Radio,
  now: Seconds,
  clearance: Clearance,
  windows: Windows,
) {
  claim shown()
    == [Entry { at: now, message: :controller(clearance), is_lost: Radio.send_clearance failed _ }]

  if session.is_used(clearance.number) {
    Transcript.record(now, :number_reused(clearance))
    return
  }

  frame = link.send_clearance(clearance) catch fault {
    // The number is used up, so that a reply to this clearance can't be taken for another's.
    session.add(Dialogue.not_sent(clearance, now, windows))
    Transcript.record(now, :clearance_lost(clearance, fault))
    return
  }

  Transcript.record(now, :on_air(clearance.number, frame))
  opened = Dialogue.sent(clearance, now, windows)
  session.add(opened)
  deadline = opened.deadline() else panic("a new dialogue is open")
  Transcript.record(now, :sent(clearance, deadline))
}

fn receive(edit session: Dialogues, link: Radio, now: Seconds, scripted: Reply) {
  // Only a WILCO in its open window has a clearance carried out.
  claim before Aircraft.carry_out(clearance) {
    scripted.response is :wilco
      and clearance.number == scripted.number
      and (old session).is_open_at(scripted.number, now)
  }

  claim shown()
    == [Entry { at: now, message: :pilot(scripted), is_lost: Radio.send_reply failed _ }]

  received = link.send_reply(scripted) catch fault {
    Transcript.record(now, :reply_lost(scripted, fault))
    return
  }

  reply = received.reply
  Transcript.record(now, :on_air(reply.number, received.frame))
  effect = session.answer(now, reply) else {
    Transcript.record(now, :unknown_number(reply))
    return
  }

  Transcript.record(now, :replied(reply, effect))
  if effect is :accepted {
    answered = session.by_number.get(reply.number) else panic("the reply had a dialogue")
    Aircraft.carry_out(answered.clearance)
    Transcript.record(now, :carried_out(answered.clearance))
  }
}
