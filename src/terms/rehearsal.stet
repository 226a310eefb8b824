// The spec functions that the claims in rehearsal.stet name. They're part of what's claimed.
part of rehearsal

// No message is shown as lost unless the radio has failed.
spec fn only_radio_loses() -> Bool {
  radio.send_clearance failed _
    or radio.send_reply failed _
    or every entry in shown() { not entry.is_lost }
}

// The session has a dialogue for each number's first clearance, in the state that the rules give it
// at `now`, and no others.
spec fn keeps_rules(session: Dialogues, entries: [Entry], windows: Windows, now: Int) -> Bool {
  opaque

  every number: MessageNumber {
    keeps_rules_for(session.by_number.get(number), entries, windows, number, now)
  }
}

spec fn keeps_rules_for(
  found: Dialogue?,
  entries: [Entry],
  windows: Windows,
  number: MessageNumber,
  now: Int,
) -> Bool {
  known = found else return rules.sending(entries, number) is none
  rules.sending(entries, number) is some(sent)
    and sent.message == :clearance(known.clearance)
    and sent.at == known.sent_at
    and known.windows == windows
    and rules.status_at(entries, windows, number, now) == known.status
    and known.last_sent_at <= now
    and if known.deadline() is some(due) {
      due == rules.deadline(sent.at, rules.after_sending(entries, number), windows, number)
    }
}

// The aircraft has carried out the accepted clearances, and no others.
spec fn aircraft_agrees(session: Dialogues, done: [Clearance]) -> Bool {
  opaque

  (every clearance in done {
    session.by_number.get(clearance.number) is some(known)
      and known.clearance == clearance
      and known.status == :closed(:accepted)
  })
    and every _, known in session.by_number {
      known.status != :closed(:accepted) or done.has(known.clearance)
    }
}

// All that has changed is that some dialogues, whose windows ran out by `now`, have timed out.
spec fn only_timed_out(earlier: Dialogues, later: Dialogues, now: Int) -> Bool {
  opaque

  every number: MessageNumber {
    later.by_number.get(number) == earlier.by_number.get(number)
      or (earlier.by_number.get(number) is some(was)
        and later.by_number.get(number) is some(known)
        and known.is_same_sending(was)
        and was.status is not :closed(_)
        and not was.is_open_at(now)
        and known.status == :closed(:timed_out))
  }
}

// No dialogue is still waiting after its window has run out.
spec fn none_overdue(session: Dialogues, now: Int) -> Bool {
  every _, known in session.by_number { known.status is :closed(_) or known.is_open_at(now) }
}

// All that has changed is what this message does.
spec fn took_in(earlier: Dialogues, later: Dialogues, entry: Entry) -> Bool {
  opaque

  every number: MessageNumber {
    was = earlier.by_number.get(number)
    later.by_number.get(number)?.status == next_status(was, entry, number)
      and if later.by_number.get(number) is some(known) {
        match was {
          some(same) => known.clearance == same.clearance
            and known.sent_at == same.sent_at
            and known.windows == same.windows
            and known.last_sent_at == next_sending(same, entry)
          none => entry.message == :clearance(known.clearance)
            and entry.at == known.sent_at
            and entry.at == known.last_sent_at
        }
      }
  }
}

// What one message does to a dialogue that isn't overdue.
spec fn next_status(was: Dialogue?, entry: Entry, number: MessageNumber) -> Status? {
  known = was else {
    if not rules.is_clearance(entry, number) { return none }
    return if entry.is_lost { :closed(:not_sent) } else { :waiting }
  }

  if known.status is :closed(_) { return known.status }
  if rules.ending(entry, known.clearance) is some(outcome) { return :closed(outcome) }
  if rules.is_reply(entry, number, :standby) { return :standing_by }
  known.status
}

// When a dialogue that isn't overdue was last sent, after one more message.
spec fn next_sending(was: Dialogue, entry: Entry) -> Int {
  is_resent = was.status is not :closed(_) and rules.is_resend(entry, was.clearance.number)
  if is_resent { entry.at } else { was.last_sent_at }
}

// The clearance that this message has carried out, if any.
spec fn to_fly(session: Dialogues, entry: Entry) -> [Clearance] {
  :reply(reply) = entry.message else return []
  known = session.by_number.get(reply.number) else return []
  is_accepted = reply.response is :wilco and not entry.is_lost and known.is_open_at(entry.at)
  if is_accepted { [known.clearance] } else { [] }
}
