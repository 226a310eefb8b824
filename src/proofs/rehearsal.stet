// Why a session that takes one message at a time agrees with rules that read them all at once.
// No claim in rehearsal.stet names a spec function from here.
part of rehearsal

// A session at some moment, with what the transcript and the aircraft have been told by then.
spec data Progress { session: Dialogues, entries: List<Entry>, done: List<Clearance> }

spec fn progress(session: Dialogues) -> Progress {
  Progress { session, entries: shown(), done: flown() }
}

// The first `count` steps have been played by the rules, and the clock has run to `now`.
spec fn has_reached(state: Progress, script: Scenario, count: Int, now: Int) -> Bool {
  0 <= count <= script.steps.size
    and follows(state.entries, script.steps[..count])
    and keeps_rules(state.session, state.entries, script.windows, now)
    and aircraft_agrees(state.session, state.done)
    and rules.shows_reuse(state.entries)
    and open_are_newest(state.session, state.done, script.steps)
}

spec fn has_played(state: Progress, script: Scenario, count: Int) -> Bool {
  has_reached(state, script, count, last_time(state.entries))
}

// `play` cites the next three lemmas, and they cite the rest.

proof fn clock_readies_step(earlier: Progress, later: Dialogues, script: Scenario, index: Int) {
  require 0 <= index < script.steps.size, has_played(earlier, script, index)
  require only_timed_out(earlier.session, later, script.steps[index].at)
  require none_overdue(later, script.steps[index].at)

  spec step = script.steps[index]
  spec entry = Entry { at: step.at, message: step.message, is_lost: false }
  claim has_reached(Progress { ..earlier, session: later }, script, index, step.at)

  // The rest is for the moment at which the aircraft acts, which is partway through the step.
  claim every clearance in earlier.done {
    later.by_number.get(clearance.number)?.status == :closed(:accepted)
  }

  claim if step.message is :reply(_) { rules.shows_reuse(earlier.entries + [entry]) }
  claim if step.message is :reply(reply) {
    accepts_if_open(later, earlier.entries, script.windows, step.at, reply)
  }

  clock_keeps_rules(earlier.session, later, earlier.entries, script.windows, step.at)
  clock_keeps_newest(earlier.session, later, earlier.done, script.steps, step.at)
  if step.message is :reply(reply) {
    wilco_is_accepted(later, earlier.entries, script.windows, step.at, reply)
  }
}

proof fn message_plays_step(earlier: Progress, later: Progress, script: Scenario, index: Int) {
  require 0 <= index < script.steps.size, index < later.entries.size

  spec step = script.steps[index]
  spec entry = later.entries[index]

  require has_reached(earlier, script, index, step.at), none_overdue(earlier.session, step.at)
  require later.entries == earlier.entries + [entry],
    entry.at == step.at,
    entry.message == step.message
  require later.done == earlier.done + to_fly(earlier.session, entry)
  require took_in(earlier.session, later.session, entry)
  require entry.is_reuse
    == (entry.message is :clearance(clearance) and earlier.session.is_used(clearance.number))
  require if entry.message is :clearance(clearance) {
    entry.is_reuse or later.session.by_number.get(clearance.number)?.windows == script.windows
  }

  claim has_played(later, script, index + 1)

  message_keeps_agreement(earlier.session, later.session, earlier.done, entry)
  message_keeps_rules(earlier.session, later.session, earlier.entries, entry, script.windows)
  used_are_earlier(earlier.session, earlier.entries, script, index)
  message_keeps_newest(earlier.session, later.session, earlier.done, script.steps, index, entry)
}

proof fn clock_ends_session(earlier: Progress, later: Dialogues, script: Scenario) {
  spec end = Int.max_value()

  require has_played(earlier, script, script.steps.size)
  require only_timed_out(earlier.session, later, end), none_overdue(later, end)

  claim keeps_rules(later, earlier.entries, script.windows, end)
  claim aircraft_agrees(later, earlier.done)
  claim every clearance: Clearance, sent: Int, wilco: Int {
    if rules.is_accepted(earlier.entries, script.windows, clearance, sent, wilco) {
      earlier.done.has(clearance)
    }
  }

  accepted_are_flown(later, earlier.entries, script, earlier.done)
}

spec fn last_time(entries: [Entry]) -> Int { entries.last()?.at else 0 }

proof fn clock_keeps_rules(
  earlier: Dialogues,
  later: Dialogues,
  entries: [Entry],
  windows: Windows,
  now: Int,
) {
  require last_time(entries) <= now, keeps_rules(earlier, entries, windows, last_time(entries))
  require only_timed_out(earlier, later, now), none_overdue(later, now)
  claim keeps_rules(later, entries, windows, now)
}

// This needs the order of time, or a STANDBY could revive a dialogue that has timed out.
proof fn message_keeps_rules(
  earlier: Dialogues,
  later: Dialogues,
  entries: [Entry],
  entry: Entry,
  windows: Windows,
) {
  require every other in entries { other.at <= entry.at }
  require keeps_rules(earlier, entries, windows, entry.at), took_in(earlier, later, entry)
  require if entry.message is :clearance(clearance) {
    earlier.is_used(clearance.number) or later.by_number.get(clearance.number)?.windows == windows
  }

  claim keeps_rules(later, entries + [entry], windows, entry.at)

  unfold keeps_rules(earlier, entries, windows, entry.at)
}

spec fn is_in_time_order(entries: [Entry]) -> Bool {
  every later in 0..entries.size {
    every earlier in 0..later { entries[earlier].at <= entries[later].at }
  }
}

// With no gap, every STANDBY and RESEND was in time, so the deadline ends the latest window.
proof fn deadline_ends_windows(
  sent_at: Int,
  later: [Entry],
  windows: Windows,
  number: MessageNumber,
  now: Int,
) {
  require rules.never_lapses(sent_at, later, windows, number)
  claim (now < rules.deadline(sent_at, later, windows, number))
    == rules.is_in_a_window(sent_at, later, windows, number, now)

  if later.last() is some(last) {
    deadline_ends_windows(sent_at, later[..later.size - 1], windows, number, last.at)
    deadline_ends_windows(sent_at, later[..later.size - 1], windows, number, now)
  }
}

// After a gap, every message is late, so the deadline stays behind them.
proof fn in_time_never_lapses(
  sent_at: Int,
  later: [Entry],
  windows: Windows,
  number: MessageNumber,
) {
  require is_in_time_order(later)
  require if later.last() is some(last) {
    last.at < rules.deadline(sent_at, later, windows, number)
  }

  claim rules.never_lapses(sent_at, later, windows, number)

  if later.last() is some(last) {
    in_time_never_lapses(sent_at, later[..later.size - 1], windows, number)
  }
}

// The messages before a gap are in time, whatever follows them.
proof fn unlapsed_are_in_time(
  sent_at: Int,
  later: [Entry],
  windows: Windows,
  number: MessageNumber,
  count: Int,
) {
  require 0 <= count <= later.size, rules.never_lapses(sent_at, later[..count], windows, number)
  claim every index in 0..count {
    later[index].at < rules.deadline(sent_at, later, windows, number)
  }

  decreases later.size

  if later.last() is some(last) {
    spec rest = later[..later.size - 1]
    if count < later.size {
      unlapsed_are_in_time(sent_at, rest, windows, number, count)
    } else {
      deadline_ends_windows(sent_at, rest, windows, number, last.at)
      unlapsed_are_in_time(sent_at, rest, windows, number, count - 1)
    }
  }
}

// If this reply is a WILCO in time, the rules call its clearance accepted once it's shown.
spec fn accepts_if_open(
  session: Dialogues,
  entries: [Entry],
  windows: Windows,
  now: Seconds,
  reply: Reply,
) -> Bool {
  if reply.response is :wilco
      and session.by_number.get(reply.number) is some(known)
      and known.is_open_at(now) {
    any sent in 0..entries.size + 1 {
      rules.is_accepted(
        entries + [Entry { at: now, message: :reply(reply), is_lost: false }],
        windows,
        known.clearance,
        sent,
        entries.size,
      )
    }
  }
}

// The rules' two wordings agree in one direction here, and in the other in `accepted_are_flown`.
proof fn wilco_is_accepted(
  session: Dialogues,
  entries: [Entry],
  windows: Windows,
  now: Seconds,
  reply: Reply,
) {
  require keeps_rules(session, entries, windows, now), every other in entries { other.at <= now }
  require is_in_time_order(entries)
  claim accepts_if_open(session, entries, windows, now, reply)

  if reply.response is :wilco
      and session.by_number.get(reply.number) is some(known)
      and known.is_open_at(now)
      and entries.find_where(entry => rules.is_clearance(entry, reply.number)) is some(sent) {
    spec wilco = Entry { at: now, message: :reply(reply), is_lost: false }
    spec later = entries[sent + 1..]
    prove now < rules.deadline(entries[sent].at, later, windows, reply.number)
    prove (later + [wilco])[..later.size] == later
    in_time_never_lapses(entries[sent].at, later + [wilco], windows, reply.number)
    prove (entries + [wilco])[sent + 1..entries.size + 1] == later + [wilco]
    prove rules.is_accepted(entries + [wilco], windows, known.clearance, sent, entries.size)
  }
}

proof fn message_keeps_agreement(
  earlier: Dialogues,
  later: Dialogues,
  done: [Clearance],
  entry: Entry,
) {
  require aircraft_agrees(earlier, done),
    none_overdue(earlier, entry.at),
    took_in(earlier, later, entry)
  claim aircraft_agrees(later, done + to_fly(earlier, entry))
}

proof fn accepted_are_flown(
  session: Dialogues,
  entries: [Entry],
  script: Scenario,
  done: [Clearance],
) {
  spec end = Int.max_value()

  require follows(entries, script.steps), aircraft_agrees(session, done)
  require keeps_rules(session, entries, script.windows, end)

  claim every clearance: Clearance, sent: Int, wilco: Int {
    if rules.is_accepted(entries, script.windows, clearance, sent, wilco) { done.has(clearance) }
  } by {
    spec later = entries[sent + 1..]
    unlapsed_are_in_time(entries[sent].at, later, script.windows, clearance.number, wilco - sent)

    // This is where the rules' two wordings meet.
    prove rules.status_at(entries, script.windows, clearance.number, end) == :closed(:accepted)
  }
}

// Any clearance that could still be carried out is newer than those that it would override.
spec fn open_are_newest(session: Dialogues, done: [Clearance], steps: [scenario.Step]) -> Bool {
  every _, known in session.by_number {
    known.status is :closed(_) or rules.is_newest(known.clearance, done, steps)
  }
}

proof fn clock_keeps_newest(
  earlier: Dialogues,
  later: Dialogues,
  done: [Clearance],
  steps: [scenario.Step],
  now: Int,
) {
  require open_are_newest(earlier, done, steps), only_timed_out(earlier, later, now)
  claim open_are_newest(later, done, steps)
}

proof fn used_are_earlier(session: Dialogues, entries: [Entry], script: Scenario, index: Int) {
  require 0 <= index < script.steps.size, follows(entries, script.steps[..index])
  require keeps_rules(session, entries, script.windows, script.steps[index].at)
  claim every number: MessageNumber {
    session.is_used(number) == (rules.place(script.steps, number) < index)
  }
}

// A new dialogue is newer than all that's been done, and an accepted one shares no item with
// another that's open.
proof fn message_keeps_newest(
  earlier: Dialogues,
  later: Dialogues,
  done: [Clearance],
  steps: [scenario.Step],
  index: Int,
  entry: Entry,
) {
  require every number: MessageNumber {
    earlier.is_used(number) == (rules.place(steps, number) < index)
  }

  require aircraft_agrees(earlier, done),
    open_are_newest(earlier, done, steps),
    took_in(earlier, later, entry)
  claim open_are_newest(later, done + to_fly(earlier, entry), steps)
}
