// The rules of SPEC.md and NOTES.md, as what a list of messages makes of one message number. This
// is only for claims. It keeps no table or timers, and calls none of the code that it judges.
import ./dialogue { Outcome, Status, Windows }
import ./history { Entry }
import ./messages { Clearance, MessageNumber, Reply, Response }
import ./scenario { Step }

// The first clearance with this number. Any later one reuses the number, and doesn't count.
pub spec fn sending(entries: [Entry], number: MessageNumber) -> Entry? {
  entries.first_where(entry => is_clearance(entry, number))
}

// The messages after that clearance, since a reply from before it can't be an answer to it.
pub spec fn after_sending(entries: [Entry], number: MessageNumber) -> [Entry] {
  position = entries.find_where(entry => is_clearance(entry, number)) else return []
  entries[position + 1..]
}

// The first second at which a reply is late. Only a STANDBY or a RESEND that's in time moves it.
pub spec fn deadline(sent_at: Int, later: [Entry], windows: Windows, number: MessageNumber) -> Int {
  last = later.last() else return sent_at + windows.normal
  due = deadline(sent_at, later[..later.size - 1], windows, number)
  if last.at >= due { return due }
  if is_reply(last, number, :standby) { return max(due, sent_at + windows.standby) }
  if is_resend(last, number) { max(due, last.at + windows.normal) } else { due }
}

// Where the dialogue stands at `now`, or none if no clearance has had its number.
pub spec fn status_at(
  entries: [Entry],
  windows: Windows,
  number: MessageNumber,
  now: Int,
) -> Status? {
  opaque

  sent = try sending(entries, number)
  :clearance(clearance) = sent.message else return none
  if sent.is_lost { return :closed(:not_sent) }

  later = after_sending(entries, number)
  due = deadline(sent.at, later, windows, number)
  closing = later.first_where(entry => ending(entry, clearance) is not none)
  if closing is some(closer) and closer.at < due and ending(closer, clearance) is some(outcome) {
    return :closed(outcome)
  }

  if now >= due { return :closed(:timed_out) }
  if later.any(entry => is_reply(entry, number, :standby)) { :standing_by } else { :waiting }
}

// How a message ends this clearance's dialogue, if that's still open. A DISREGARD counts even if
// it's lost.
pub spec fn ending(entry: Entry, clearance: Clearance) -> Outcome? {
  if is_reply(entry, clearance.number, :wilco) { return :accepted }
  if is_reply(entry, clearance.number, :unable) { return :refused }
  if entry.message == :disregard(clearance.number) { return :withdrawn }
  if replaces(entry, clearance) { :replaced } else { none }
}

// The entry is a clearance that was sent, and sets any of the same items.
pub spec fn replaces(entry: Entry, older: Clearance) -> Bool {
  entry.message is :clearance(newer)
    and not entry.is_lost
    and not entry.is_reuse
    and newer.changes.overlaps(older.changes)
}

// A clearance is shown as a reuse exactly when an earlier one had its number.
pub spec fn shows_reuse(entries: [Entry]) -> Bool {
  opaque

  every index in 0..entries.size {
    entries[index].is_reuse
      == (entries[index].message is :clearance(clearance)
        and any earlier in 0..index { is_clearance(entries[earlier], clearance.number) })
  }
}

pub spec fn is_clearance(entry: Entry, number: MessageNumber) -> Bool {
  entry.message is :clearance(clearance) and clearance.number == number
}

// A reply that was lost counts for nothing, unless it's an UNABLE.
pub spec fn is_reply(entry: Entry, number: MessageNumber, response: Response) -> Bool {
  entry.message == :reply(Reply { number, response }) and (response is :unable or not entry.is_lost)
}

// A RESEND that was lost counts for nothing.
pub spec fn is_resend(entry: Entry, number: MessageNumber) -> Bool {
  entry.message == :resend(number) and not entry.is_lost
}

// `now` is in the clearance's first window, or in one that a STANDBY or a RESEND in `later` asks
// for.
pub spec fn is_in_a_window(
  sent_at: Int,
  later: [Entry],
  windows: Windows,
  number: MessageNumber,
  now: Int,
) -> Bool {
  now < sent_at + windows.normal or any entry in later {
    (is_reply(entry, number, :standby) and now < sent_at + windows.standby)
      or (is_resend(entry, number) and now < entry.at + windows.normal)
  }
}

// Each message in `later` came within a window that was open before it, so there's been no gap.
pub spec fn never_lapses(
  sent_at: Int,
  later: [Entry],
  windows: Windows,
  number: MessageNumber,
) -> Bool {
  opaque

  every index in 0..later.size {
    is_in_a_window(sent_at, later[..index], windows, number, later[index].at)
  }
}

// The pilot accepts `clearance`, which is at position `sent`, by a WILCO at position `wilco`. This
// is worded apart from `status_at`, so that a slip in either one fails the proof.
pub spec fn is_accepted(
  entries: [Entry],
  windows: Windows,
  clearance: Clearance,
  sent: Int,
  wilco: Int,
) -> Bool {
  opaque

  if not (0 <= sent < wilco < entries.size) { return false }
  number = clearance.number
  entries[sent].message == :clearance(clearance)
    and not entries[sent].is_lost
    and (every index in 0..sent { not is_clearance(entries[index], number) })
    and is_reply(entries[wilco], number, :wilco)
    and (every index in sent..wilco { not is_reply(entries[index], number, :unable) })
    and (every index in sent..wilco { entries[index].message != :disregard(number) })
    and (every index in sent + 1..wilco { not replaces(entries[index], clearance) })
    and never_lapses(entries[sent].at, entries[sent + 1..wilco + 1], windows, number)
}

// The script has an UNABLE for this number, at any time after a clearance that has it.
pub spec fn has_refused(steps: [Step], number: MessageNumber) -> Bool {
  any unable in 0..steps.size {
    steps[unable].message == :reply(Reply { number, response: :unable }) and any sent in 0..unable {
      steps[sent].message is :clearance(clearance) and clearance.number == number
    }
  }
}

// The script has a DISREGARD for this number, at any time after a clearance that has it.
pub spec fn has_withdrawn(steps: [Step], number: MessageNumber) -> Bool {
  any disregard in 0..steps.size {
    steps[disregard].message == :disregard(number) and any sent in 0..disregard {
      steps[sent].message is :clearance(clearance) and clearance.number == number
    }
  }
}

// Where the script first has a clearance with this number, or its end if it has none.
pub spec fn place(steps: [Step], number: MessageNumber) -> Int {
  steps.find_where(step => step.message is :clearance(clearance) and clearance.number == number)
    else steps.size
}

// Of the clearances in `done`, all that share an item with this one were sent before it.
pub spec fn is_newest(clearance: Clearance, done: [Clearance], steps: [Step]) -> Bool {
  every other in done {
    if other.changes.overlaps(clearance.changes) {
      place(steps, other.number) < place(steps, clearance.number)
    }
  }
}
