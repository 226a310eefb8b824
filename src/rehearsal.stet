// Plays a scenario on a simulated clock, so a session takes no real time.
//
// This file has the code and its claims. Every spec function of this module that those claims name
// is in terms/rehearsal.stet. proofs/rehearsal.stet only says why they hold, and can be skipped.
part terms/rehearsal, proofs/rehearsal

import ./aircraft { Aircraft }
import ./dialogue { Dialogue, Outcome, Seconds, Status, Windows }
import ./dialogues { Dialogues }
import ./events { Transcript }
import ./history { Entry, flown, follows, shown }
import ./messages { Clearance, Message, MessageNumber, Reply, disregard_word }
import ./radio
import ./rules
import ./scenario { Scenario }

// Returns the session's dialogues, which are all closed by then.
pub fn play(script: Scenario) -> Dialogues {
  // What the aircraft carries out.

  // A clearance is only carried out on a WILCO in time, which is the last message shown so far.
  claim before Aircraft.carry_out(clearance) {
    any sent in 0..shown().size {
      rules.is_accepted(shown(), script.windows, clearance, sent, shown().size - 1)
    }
  }

  // A WILCO that arrives in time does get its clearance carried out.
  claim every clearance: Clearance, sent: Int, wilco: Int {
    if rules.is_accepted(shown(), script.windows, clearance, sent, wilco) { flown().has(clearance) }
  }

  // Nothing is carried out twice.
  claim before Aircraft.carry_out(clearance) {
    every earlier in flown() { earlier.number != clearance.number }
  }

  // Nothing that the pilot has refused is carried out. This reads the script, so no fault of the
  // encoder can excuse it.
  claim before Aircraft.carry_out(clearance) {
    not rules.has_refused(script.steps[..shown().size], clearance.number)
  }

  // Nor is anything that the controller has withdrawn.
  claim before Aircraft.carry_out(clearance) {
    not rules.has_withdrawn(script.steps[..shown().size], clearance.number)
  }

  // An older clearance never overrides a newer one. This says nothing of how they're replaced.
  claim before Aircraft.carry_out(clearance) { rules.is_newest(clearance, flown(), script.steps) }

  // How the dialogues end.

  // Every dialogue ends as the rules say, given which messages were lost.
  claim keeps_rules(result, shown(), script.windows, Int.max_value())

  // Those that end as accepted are exactly those that the aircraft carried out.
  claim aircraft_agrees(result, flown())

  // None is left open.
  claim every _, ended in result.by_number { ended.status is :closed(_) }

  // What the transcript is given. The rules above read that, so it has to be true to the script.

  // It shows each of the script's messages once, in order and at its time.
  claim follows(shown(), script.steps)

  // It shows none as lost unless the radio has failed.
  claim only_radio_loses()

  // It shows a clearance as reusing a number exactly when an earlier one had that number.
  claim rules.shows_reuse(shown())

  // Whenever the aircraft acts, the messages shown so far are the start of the script.
  claim before Aircraft.carry_out(_) {
    shown().size <= script.steps.size and follows(shown(), script.steps[..shown().size])
  }

  // The reuses among those are shown rightly too.
  claim before Aircraft.carry_out(_) { rules.shows_reuse(shown()) }

  var session = Dialogues.new()
  for index, step in script.steps {
    invariant has_played(progress(session), script, index) and only_radio_loses()

    spec before_clock = progress(session)
    run_clock(edit session, step.at)
    proof clock_readies_step(before_clock, session, script, index)

    spec before_message = progress(session)
    play_message(edit session, step.at, step.message, script.windows)
    proof message_plays_step(before_message, progress(session), script, index)
  }

  spec before_clock = progress(session)
  run_clock(edit session, Int.max_value())
  proof clock_ends_session(before_clock, session, script)
  session
}

fn play_message(edit session: Dialogues, now: Seconds, message: Message, windows: Windows) {
  match message {
    :clearance(clearance) => send(edit session, now, clearance, windows)
    :disregard(number) => withdraw(edit session, now, number)
    :resend(number) => resend(edit session, now, number)
    :reply(reply) => receive(edit session, now, reply)
  }
}

fn run_clock(edit session: Dialogues, until: Int) {
  // A timeout is only shown at the second in which its dialogue's window ran out.
  claim before Transcript.record(at, event) {
    event is :timed_out(number)
      and at <= until
      and (old session).is_open_at(number, at - 1)
      and not (old session).is_open_at(number, at)
  }

  claim shown().size == 0
  claim only_timed_out(old session, session, until)
  claim none_overdue(session, until)

  while session.expire_next(until) is some(timer) {
    invariant only_timed_out(old session, session, until)

    Transcript.record(timer.deadline, :timed_out(timer.number))
  }
}

fn send(edit session: Dialogues, now: Seconds, clearance: Clearance, windows: Windows) {
  claim shown() == [
    Entry {
      at: now,
      message: :clearance(clearance),
      is_lost: radio.send_clearance failed _,
      is_reuse: (old session).is_used(clearance.number),
    },
  ]
  claim if none_overdue(old session, now) { took_in(old session, session, shown()[0]) }
  claim (old session).is_used(clearance.number)
    or session.by_number.get(clearance.number)?.windows == windows

  if session.is_used(clearance.number) {
    Transcript.record(now, :said(:clearance(clearance), :number_reused))
    return
  }

  frame = radio.send_clearance(clearance) catch fault {
    // The number is used up, so that a reply to this clearance can't be taken for another's.
    session.add(Dialogue.not_sent(clearance, now, windows))
    Transcript.record(now, :said(:clearance(clearance), :lost(fault, closed_as: :not_sent)))
    return
  }

  Transcript.record(now, :on_air(clearance.number, frame))
  replaced = session.replace(now, clearance.changes)
  opened = Dialogue.sent(clearance, now, windows)
  session.add(opened)
  deadline = opened.deadline() else panic("a new dialogue is open")
  Transcript.record(now, :said(:clearance(clearance), :opened(deadline)))
  for older in replaced { Transcript.record(now, :replaced(older, clearance.number)) }
}

fn withdraw(edit session: Dialogues, now: Seconds, number: MessageNumber) {
  claim shown()
    == [Entry { at: now, message: :disregard(number), is_lost: radio.send_clearance failed _ }]
  claim if none_overdue(old session, now) { took_in(old session, session, shown()[0]) }

  // The controller has withdrawn it, whether or not the pilot hears of it.
  effect = session.withdraw(now, number)
  frame = radio.send_clearance(Clearance { number, text: disregard_word }) catch fault {
    closed_as: Outcome? = if effect is :withdrawn { :withdrawn } else { none }
    Transcript.record(now, :said(:disregard(number), :lost(fault, closed_as)))
    return
  }

  Transcript.record(now, :on_air(number, frame))
  Transcript.record(now, :said(:disregard(number), :handled(effect)))
}

fn resend(edit session: Dialogues, now: Seconds, number: MessageNumber) {
  claim shown()
    == [Entry { at: now, message: :resend(number), is_lost: radio.send_clearance failed _ }]
  claim if none_overdue(old session, now) { took_in(old session, session, shown()[0]) }

  // It changes no dialogue but the one that it names, and none at all if that's closed.
  claim every other: MessageNumber {
    was = (old session).by_number.get(other)
    session.by_number.get(other) == was
      or (other == number and was?.status is some(:waiting | :standing_by))
  }

  // The radio is given the clearance of an open dialogue, and nothing else.
  claim before radio.send_clearance(clearance) {
    (old session).by_number.get(number) is some(known)
      and known.status is not :closed(_)
      and known.clearance == clearance
  }

  claim if (old session).is_open_at(number, now) { radio.send_clearance called }

  // Nothing is packed for a RESEND that's ignored, and one that's lost changes nothing.
  if session.by_number.get(number) is some(known) and known.status is not :closed(_) {
    frame = radio.send_clearance(known.clearance) catch fault {
      Transcript.record(now, :said(:resend(number), :lost(fault, closed_as: none)))
      return
    }

    Transcript.record(now, :on_air(number, frame))
  }

  Transcript.record(now, :said(:resend(number), :handled(session.resend(now, number))))
}

fn receive(edit session: Dialogues, now: Seconds, scripted: Reply) {
  // Only a WILCO in its open window has a clearance carried out.
  claim before Aircraft.carry_out(clearance) {
    scripted.response is :wilco
      and clearance.number == scripted.number
      and (old session).is_open_at(scripted.number, now)
  }

  claim before Aircraft.carry_out(clearance) {
    shown() == [Entry { at: now, message: :reply(scripted), is_lost: false }]
      and flown().size == 0
      and (old session).by_number.get(scripted.number)?.clearance == clearance
  }

  claim shown()
    == [Entry { at: now, message: :reply(scripted), is_lost: radio.send_reply failed _ }]
  claim if none_overdue(old session, now) { took_in(old session, session, shown()[0]) }
  claim flown() == to_fly(old session, shown()[0])

  received = radio.send_reply(scripted) catch fault {
    // The pilot has refused, whether or not the controller hears of it.
    is_refused = scripted.response is :unable and session.answer(now, scripted) == :refused
    closed_as: Outcome? = if is_refused { :refused } else { none }
    Transcript.record(now, :said(:reply(scripted), :lost(fault, closed_as)))
    return
  }

  reply = received.reply
  Transcript.record(now, :on_air(reply.number, received.frame))
  effect = session.answer(now, reply)
  Transcript.record(now, :said(:reply(reply), :handled(effect)))
  if effect is :accepted {
    answered = session.by_number.get(reply.number) else panic("the reply had a dialogue")
    Aircraft.carry_out(answered.clearance)
    Transcript.record(now, :carried_out(answered.clearance))
    if not answered.clearance.changes.is_empty() and Aircraft.flying() is some(flight) {
      Transcript.record(now, :now_flying(reply.number, flight))
    }
  }
}
