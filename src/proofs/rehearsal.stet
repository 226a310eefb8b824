// Why a session that takes one message at a time agrees with rules that read them all at once.
part of rehearsal

spec fn last_time(entries: [Entry]) -> Int { entries.last()?.at else 0 }

// What one message does to a dialogue that isn't overdue.
spec fn next_status(status: Status?, entry: Entry, number: MessageNumber) -> Status? {
  known = status else {
    if not rules.is_clearance(entry, number) { return none }
    return if entry.is_lost { :closed(:not_sent) } else { :waiting }
  }

  if known is :closed(_) { return known }
  if rules.is_reply(entry, number, :wilco) { return :closed(:accepted) }
  if rules.is_reply(entry, number, :unable) { return :closed(:refused) }
  if rules.is_reply(entry, number, :standby) { return :standing_by }
  known
}

// All that has changed is what this message does.
spec fn took_in(earlier: Dialogues, later: Dialogues, entry: Entry) -> Bool {
  opaque

  every number: MessageNumber {
    was = earlier.by_number.get(number)
    later.by_number.get(number)?.status == next_status(was?.status, entry, number)
      and if later.by_number.get(number) is some(known) {
        match was {
          some(same) => known.is_same_sending(same)
          none => entry.message == :controller(known.clearance) and entry.at == known.sent_at
        }
      }
  }
}

proof fn time_passes(
  was: Dialogue?,
  known: Dialogue?,
  entries: [Entry],
  windows: Windows,
  number: MessageNumber,
  now: Int,
) {
  require last_time(entries) <= now
  require keeps_rules_for(was, entries, windows, number, last_time(entries))
  require known == was
    or (was is some(a)
      and known is some(b)
      and b.is_same_sending(a)
      and a.status is not :closed(_)
      and not a.is_open_at(now)
      and b.status == :closed(:timed_out))
  require if known is some(b) { b.status is :closed(_) or b.is_open_at(now) }
  claim keeps_rules_for(known, entries, windows, number, now)

  unfold rules.status_at(entries, windows, number, now)
  unfold rules.status_at(entries, windows, number, last_time(entries))
}

proof fn clock_keeps_rules(
  earlier: Dialogues,
  later: Dialogues,
  entries: [Entry],
  windows: Windows,
  now: Int,
) {
  require last_time(entries) <= now, keeps_rules(earlier, entries, windows, last_time(entries))
  require only_timed_out(earlier, later, now), none_overdue(later, now)
  claim keeps_rules(later, entries, windows, now)

  unfold keeps_rules(earlier, entries, windows, last_time(entries))
  unfold keeps_rules(later, entries, windows, now)
  prove every number: MessageNumber {
    keeps_rules_for(later.by_number.get(number), entries, windows, number, now)
  } by {
    time_passes(
      earlier.by_number.get(number),
      later.by_number.get(number),
      entries,
      windows,
      number,
      now,
    )
  }
}

// This is where the order of time matters.
proof fn one_more(entries: [Entry], entry: Entry, windows: Windows, number: MessageNumber) {
  require every other in entries { other.at <= entry.at }
  claim rules.sending(entries + [entry], number)
    == if rules.sending(entries, number) is none and rules.is_clearance(entry, number) {
      some(entry)
    } else {
      rules.sending(entries, number)
    }

  claim rules.status_at(entries + [entry], windows, number, entry.at)
    == next_status(rules.status_at(entries, windows, number, entry.at), entry, number)
  claim (rules.status_at(entries, windows, number, entry.at) is none)
    == (rules.sending(entries, number) is none)

  unfold rules.status_at(entries + [entry], windows, number, entry.at)
  unfold rules.status_at(entries, windows, number, entry.at)
  prove rules.after_sending(entries + [entry], number)
    == if rules.sending(entries, number) is none {
      []
    } else {
      rules.after_sending(entries, number) + [entry]
    }
}

proof fn message_keeps_rules(
  earlier: Dialogues,
  later: Dialogues,
  entries: [Entry],
  entry: Entry,
  windows: Windows,
) {
  require every other in entries { other.at <= entry.at }
  require keeps_rules(earlier, entries, windows, entry.at), took_in(earlier, later, entry)
  require if entry.message is :controller(clearance) {
    earlier.is_used(clearance.number) or later.by_number.get(clearance.number)?.windows == windows
  }

  claim keeps_rules(later, entries + [entry], windows, entry.at)

  unfold keeps_rules(earlier, entries, windows, entry.at)
  unfold keeps_rules(later, entries + [entry], windows, entry.at)
  prove every number: MessageNumber {
    keeps_rules_for(later.by_number.get(number), entries + [entry], windows, number, entry.at)
  } by {
    one_more(entries, entry, windows, number)
    prove keeps_rules_for(earlier.by_number.get(number), entries, windows, number, entry.at)
  }
}

proof fn in_order(entries: [Entry], steps: [scenario.Step], index: Int) {
  require 0 <= index < steps.size, scenario.is_in_order(steps), follows(entries, steps[..index])
  claim every other in entries { other.at <= steps[index].at }
}

proof fn wilco_is_accepted(
  session: Dialogues,
  entries: [Entry],
  windows: Windows,
  now: Seconds,
  reply: Reply,
) {
  require keeps_rules(session, entries, windows, now), every other in entries { other.at <= now }
  claim if reply.response is :wilco
      and session.by_number.get(reply.number) is some(known)
      and known.is_open_at(now) {
    any sent in 0..entries.size + 1 {
      rules.is_accepted(
        entries + [Entry { at: now, message: :pilot(reply), is_lost: false }],
        windows,
        known.clearance,
        sent,
        entries.size,
      )
    }
  }

  if reply.response is :wilco
      and session.by_number.get(reply.number) is some(known)
      and known.is_open_at(now) {
    unfold keeps_rules(session, entries, windows, now)
    prove keeps_rules_for(known, entries, windows, reply.number, now)
    open_accepts(entries, windows, known, now)
  }
}

proof fn open_accepts(entries: [Entry], windows: Windows, known: Dialogue, now: Seconds) {
  spec number = known.clearance.number
  spec all = entries
    + [Entry { at: now, message: :pilot(Reply { number, response: :wilco }), is_lost: false }]

  require keeps_rules_for(known, entries, windows, number, now), known.is_open_at(now)
  require every other in entries { other.at <= now }

  claim entries.find_where(entry => rules.is_clearance(entry, number)) is some(sent)
    and rules.is_accepted(all, windows, known.clearance, sent, entries.size)

  unfold rules.status_at(entries, windows, number, now)
  if entries.find_where(entry => rules.is_clearance(entry, number)) is some(sent) {
    unfold rules.is_accepted(all, windows, known.clearance, sent, entries.size)
    later = rules.after_sending(entries, number)
    prove every index in sent + 1..entries.size { all[index] == later[index - sent - 1] }
    prove every index in 0..later.size { later[index] == all[index + sent + 1] }
  }
}

// The clearance that this message has carried out, if any.
spec fn to_fly(session: Dialogues, entry: Entry) -> [Clearance] {
  :pilot(reply) = entry.message else return []
  known = session.by_number.get(reply.number) else return []
  is_accepted = reply.response is :wilco and not entry.is_lost and known.is_open_at(entry.at)
  if is_accepted { [known.clearance] } else { [] }
}

proof fn clock_keeps_agreement(earlier: Dialogues, later: Dialogues, done: [Clearance], now: Int) {
  require aircraft_agrees(earlier, done), only_timed_out(earlier, later, now)
  claim aircraft_agrees(later, done)
  claim every clearance in done {
    later.by_number.get(clearance.number)?.status == :closed(:accepted)
  }

  unfold aircraft_agrees(earlier, done)
  unfold aircraft_agrees(later, done)
  unfold only_timed_out(earlier, later, now)
}

proof fn message_keeps_agreement(
  earlier: Dialogues,
  later: Dialogues,
  done: [Clearance],
  entry: Entry,
) {
  require aircraft_agrees(earlier, done),
    none_overdue(earlier, entry.at),
    took_in(earlier, later, entry)
  claim aircraft_agrees(later, done + to_fly(earlier, entry))

  unfold aircraft_agrees(earlier, done)
  unfold aircraft_agrees(later, done + to_fly(earlier, entry))
  unfold took_in(earlier, later, entry)
}

// The two wordings of the rules agree that this clearance is accepted.
proof fn accepted_status(
  entries: [Entry],
  windows: Windows,
  clearance: Clearance,
  sent: Int,
  wilco: Int,
  now: Int,
) {
  spec number = clearance.number

  require rules.is_accepted(entries, windows, clearance, sent, wilco)
  require every later in 0..entries.size {
    every earlier in 0..later { entries[earlier].at <= entries[later].at }
  }

  claim rules.sending(entries, number)?.message == :controller(clearance)
  claim rules.status_at(entries, windows, number, now) == :closed(:accepted)

  unfold rules.is_accepted(entries, windows, clearance, sent, wilco)
  unfold rules.status_at(entries, windows, number, now)
  prove entries.find_where(entry => rules.is_clearance(entry, number)) == sent
  later = rules.after_sending(entries, number)
  prove every index in sent + 1..entries.size { entries[index] == later[index - sent - 1] }
  prove every index in 0..later.size { later[index] == entries[index + sent + 1] }
  prove later[wilco - sent - 1] == entries[wilco]
}

proof fn accepted_are_flown(
  session: Dialogues,
  entries: [Entry],
  script: Scenario,
  done: [Clearance],
) {
  spec end = Int.max_value()

  require follows(entries, script.steps), aircraft_agrees(session, done)
  require keeps_rules(session, entries, script.windows, end)

  claim every clearance: Clearance, sent: Int, wilco: Int {
    if rules.is_accepted(entries, script.windows, clearance, sent, wilco) { done.has(clearance) }
  } by {
    accepted_status(entries, script.windows, clearance, sent, wilco, end)
    unfold keeps_rules(session, entries, script.windows, end)
    unfold aircraft_agrees(session, done)
    prove keeps_rules_for(
      session.by_number.get(clearance.number),
      entries,
      script.windows,
      clearance.number,
      end,
    )
  }
}
