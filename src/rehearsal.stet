// Plays a scenario on a simulated clock, so a session takes no real time.
part proofs/rehearsal

import ./aircraft { Aircraft }
import ./dialogue { Dialogue, Outcome, Seconds, Status, Windows }
import ./dialogues { Dialogues }
import ./events { Transcript }
import ./history { Entry, flown, follows, shown }
import ./messages { Clearance, MessageNumber, Reply, disregard_word }
import ./radio
import ./rules
import ./scenario { Scenario }

// Returns the session's dialogues, which are all closed by then.
pub fn play(script: Scenario) -> Dialogues {
  // A clearance is only carried out on a WILCO in time, which is the last message shown so far.
  claim before Aircraft.carry_out(clearance) {
    any sent in 0..shown().size {
      rules.is_accepted(shown(), script.windows, clearance, sent, shown().size - 1)
    }
  }

  // The messages shown by then are the start of the script.
  claim before Aircraft.carry_out(_) {
    shown().size <= script.steps.size and follows(shown(), script.steps[..shown().size])
  }

  claim before Aircraft.carry_out(_) { rules.shows_reuse(shown()) }

  // Nothing that the pilot has refused is carried out. This reads the script, so no fault of the
  // encoder can excuse it.
  claim before Aircraft.carry_out(clearance) {
    not rules.has_refused(script.steps[..shown().size], clearance.number)
  }

  // Nor is anything that the controller has withdrawn.
  claim before Aircraft.carry_out(clearance) {
    not rules.has_withdrawn(script.steps[..shown().size], clearance.number)
  }

  // An older clearance never overrides a newer one. This says nothing of how they're replaced.
  claim before Aircraft.carry_out(clearance) { rules.is_newest(clearance, flown(), script.steps) }

  // A WILCO that arrives in time does get its clearance carried out.
  claim every clearance: Clearance, sent: Int, wilco: Int {
    if rules.is_accepted(shown(), script.windows, clearance, sent, wilco) { flown().has(clearance) }
  }

  // Nothing is carried out twice.
  claim before Aircraft.carry_out(clearance) {
    every earlier in flown() { earlier.number != clearance.number }
  }

  // The transcript shows each of the script's messages once, in order and at its time.
  claim follows(shown(), script.steps)

  claim only_radio_loses()
  claim rules.shows_reuse(shown())

  // Every dialogue ends as the rules say, given which of those messages were lost.
  claim keeps_rules(result, shown(), script.windows, Int.max_value())

  claim aircraft_agrees(result, flown())

  claim every _, ended in result.by_number { ended.status is :closed(_) }

  var session = Dialogues.new()
  for index, step in script.steps {
    invariant follows(shown(), script.steps[..index])
    invariant keeps_rules(session, shown(), script.windows, last_time(shown()))
    invariant aircraft_agrees(session, flown())
    invariant only_radio_loses()
    invariant rules.shows_reuse(shown())
    invariant open_are_newest(session, flown(), script.steps)

    spec entries = shown()
    spec done = flown()
    spec before_clock = session
    run_clock(edit session, step.at)
    proof clock_keeps_rules(before_clock, session, entries, script.windows, step.at)
    proof clock_keeps_agreement(before_clock, session, done, step.at)
    proof clock_keeps_newest(before_clock, session, done, script.steps, step.at)
    proof in_order(entries, script.steps, index)
    proof if step.message is :reply(reply) {
      wilco_is_accepted(session, entries, script.windows, step.at, reply)
      message_shows_reuse(
        session,
        entries,
        Entry { at: step.at, message: step.message, is_lost: false },
        script.windows,
      )
    }

    spec before_message = session
    match step.message {
      :clearance(clearance) => send(edit session, step.at, clearance, script.windows)
      :disregard(number) => withdraw(edit session, step.at, number)
      :resend(number) => resend(edit session, step.at, number)
      :reply(reply) => receive(edit session, step.at, reply)
    }

    spec entry = shown()[index]
    prove shown() == entries + [entry]
    proof message_keeps_agreement(before_message, session, done, entry)
    prove flown() == done + to_fly(before_message, entry)
    proof message_keeps_rules(before_message, session, entries, entry, script.windows)
    proof message_shows_reuse(before_message, entries, entry, script.windows)
    proof used_are_earlier(before_message, entries, script, index)
    proof message_keeps_newest(before_message, session, done, script.steps, index, entry)
  }

  spec before_clock = session
  run_clock(edit session, Int.max_value())
  proof clock_keeps_rules(before_clock, session, shown(), script.windows, Int.max_value())
  proof clock_keeps_agreement(before_clock, session, flown(), Int.max_value())
  proof accepted_are_flown(session, shown(), script, flown())
  session
}

// No message is shown as lost unless the radio has failed.
spec fn only_radio_loses() -> Bool {
  radio.send_clearance failed _
    or radio.send_reply failed _
    or every entry in shown() { not entry.is_lost }
}

// The session has a dialogue for each number's first clearance, in the state that the rules give it
// at `now`, and no others.
spec fn keeps_rules(session: Dialogues, entries: [Entry], windows: Windows, now: Int) -> Bool {
  opaque

  every number: MessageNumber {
    keeps_rules_for(session.by_number.get(number), entries, windows, number, now)
  }
}

spec fn keeps_rules_for(
  found: Dialogue?,
  entries: [Entry],
  windows: Windows,
  number: MessageNumber,
  now: Int,
) -> Bool {
  known = found else return rules.sending(entries, number) is none
  rules.sending(entries, number) is some(sent)
    and sent.message == :clearance(known.clearance)
    and sent.at == known.sent_at
    and known.windows == windows
    and rules.status_at(entries, windows, number, now) == known.status
    and known.last_sent_at <= now
    and if known.deadline() is some(due) {
      due == rules.deadline(sent.at, rules.after_sending(entries, number), windows, number)
    }
}

// The aircraft has carried out the accepted clearances, and no others.
spec fn aircraft_agrees(session: Dialogues, done: [Clearance]) -> Bool {
  opaque

  (every clearance in done {
    session.by_number.get(clearance.number) is some(known)
      and known.clearance == clearance
      and known.status == :closed(:accepted)
  })
    and every _, known in session.by_number {
      known.status != :closed(:accepted) or done.has(known.clearance)
    }
}

fn run_clock(edit session: Dialogues, until: Int) {
  // A timeout is only shown at the second in which its dialogue's window ran out.
  claim before Transcript.record(at, event) {
    event is :timed_out(number)
      and at <= until
      and (old session).is_open_at(number, at - 1)
      and not (old session).is_open_at(number, at)
  }

  claim shown().size == 0
  claim only_timed_out(old session, session, until)
  claim none_overdue(session, until)

  while session.expire_next(until) is some(timer) {
    invariant only_timed_out(old session, session, until)

    Transcript.record(timer.deadline, :timed_out(timer.number))
  }
}

// All that has changed is that some dialogues, whose windows ran out by `now`, have timed out.
spec fn only_timed_out(earlier: Dialogues, later: Dialogues, now: Int) -> Bool {
  opaque

  every number: MessageNumber {
    later.by_number.get(number) == earlier.by_number.get(number)
      or (earlier.by_number.get(number) is some(was)
        and later.by_number.get(number) is some(known)
        and known.is_same_sending(was)
        and was.status is not :closed(_)
        and not was.is_open_at(now)
        and known.status == :closed(:timed_out))
  }
}

spec fn none_overdue(session: Dialogues, now: Int) -> Bool {
  every _, known in session.by_number { known.status is :closed(_) or known.is_open_at(now) }
}

fn send(edit session: Dialogues, now: Seconds, clearance: Clearance, windows: Windows) {
  claim shown() == [
    Entry {
      at: now,
      message: :clearance(clearance),
      is_lost: radio.send_clearance failed _,
      is_reuse: (old session).is_used(clearance.number),
    },
  ]
  claim if none_overdue(old session, now) { took_in(old session, session, shown()[0]) }
  claim (old session).is_used(clearance.number)
    or session.by_number.get(clearance.number)?.windows == windows

  if session.is_used(clearance.number) {
    Transcript.record(now, :said(:clearance(clearance), :number_reused))
    return
  }

  frame = radio.send_clearance(clearance) catch fault {
    // The number is used up, so that a reply to this clearance can't be taken for another's.
    session.add(Dialogue.not_sent(clearance, now, windows))
    Transcript.record(now, :said(:clearance(clearance), :lost(fault, closed_as: :not_sent)))
    return
  }

  Transcript.record(now, :on_air(clearance.number, frame))
  replaced = session.replace(now, clearance.changes)
  opened = Dialogue.sent(clearance, now, windows)
  session.add(opened)
  deadline = opened.deadline() else panic("a new dialogue is open")
  Transcript.record(now, :said(:clearance(clearance), :opened(deadline)))
  for older in replaced { Transcript.record(now, :replaced(older, clearance.number)) }
}

fn withdraw(edit session: Dialogues, now: Seconds, number: MessageNumber) {
  claim shown()
    == [Entry { at: now, message: :disregard(number), is_lost: radio.send_clearance failed _ }]
  claim if none_overdue(old session, now) { took_in(old session, session, shown()[0]) }

  // The controller has withdrawn it, whether or not the pilot hears of it.
  effect = session.withdraw(now, number)
  frame = radio.send_clearance(Clearance { number, text: disregard_word }) catch fault {
    closed_as: Outcome? = if effect is :withdrawn { :withdrawn } else { none }
    Transcript.record(now, :said(:disregard(number), :lost(fault, closed_as)))
    return
  }

  Transcript.record(now, :on_air(number, frame))
  Transcript.record(now, :said(:disregard(number), :handled(effect)))
}

fn resend(edit session: Dialogues, now: Seconds, number: MessageNumber) {
  claim shown()
    == [Entry { at: now, message: :resend(number), is_lost: radio.send_clearance failed _ }]
  claim if none_overdue(old session, now) { took_in(old session, session, shown()[0]) }

  // It changes no dialogue but the one that it names, and none at all if that's closed.
  claim every other: MessageNumber {
    was = (old session).by_number.get(other)
    session.by_number.get(other) == was
      or (other == number and was?.status is some(:waiting | :standing_by))
  }

  // The radio is given the clearance of an open dialogue, and nothing else.
  claim before radio.send_clearance(clearance) {
    (old session).by_number.get(number) is some(known)
      and known.status is not :closed(_)
      and known.clearance == clearance
  }

  claim if (old session).is_open_at(number, now) { radio.send_clearance called }

  // Nothing is packed for a RESEND that's ignored, and one that's lost changes nothing.
  if session.by_number.get(number) is some(known) and known.status is not :closed(_) {
    frame = radio.send_clearance(known.clearance) catch fault {
      Transcript.record(now, :said(:resend(number), :lost(fault, closed_as: none)))
      return
    }

    Transcript.record(now, :on_air(number, frame))
  }

  Transcript.record(now, :said(:resend(number), :handled(session.resend(now, number))))
}

fn receive(edit session: Dialogues, now: Seconds, scripted: Reply) {
  // Only a WILCO in its open window has a clearance carried out.
  claim before Aircraft.carry_out(clearance) {
    scripted.response is :wilco
      and clearance.number == scripted.number
      and (old session).is_open_at(scripted.number, now)
  }

  claim before Aircraft.carry_out(clearance) {
    shown() == [Entry { at: now, message: :reply(scripted), is_lost: false }]
      and flown().size == 0
      and (old session).by_number.get(scripted.number)?.clearance == clearance
  }

  claim shown()
    == [Entry { at: now, message: :reply(scripted), is_lost: radio.send_reply failed _ }]
  claim if none_overdue(old session, now) { took_in(old session, session, shown()[0]) }
  claim flown() == to_fly(old session, shown()[0])

  received = radio.send_reply(scripted) catch fault {
    // The pilot has refused, whether or not the controller hears of it.
    is_refused = scripted.response is :unable and session.answer(now, scripted) == :refused
    closed_as: Outcome? = if is_refused { :refused } else { none }
    Transcript.record(now, :said(:reply(scripted), :lost(fault, closed_as)))
    return
  }

  reply = received.reply
  Transcript.record(now, :on_air(reply.number, received.frame))
  effect = session.answer(now, reply)
  Transcript.record(now, :said(:reply(reply), :handled(effect)))
  if effect is :accepted {
    answered = session.by_number.get(reply.number) else panic("the reply had a dialogue")
    Aircraft.carry_out(answered.clearance)
    Transcript.record(now, :carried_out(answered.clearance))
    if not answered.clearance.changes.is_empty() and Aircraft.flying() is some(flight) {
      Transcript.record(now, :now_flying(reply.number, flight))
    }
  }
}
