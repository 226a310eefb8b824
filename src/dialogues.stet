// All of a session's dialogues, by message number, and the timers that close them.
import ./dialogue { Dialogue, Effect, Seconds, Status, Windows }
import ./flight { Changes, Item }
import ./messages { MessageNumber, Reply }

pub data Timer { deadline: Int, number: MessageNumber }

fn rings_before(a: Timer, b: Timer) -> Bool {
  a.deadline < b.deadline or (a.deadline == b.deadline and a.number < b.number)
}

pub type Dialogues {
  pub readonly by_number: Map<MessageNumber, Dialogue> = Map(),
  // A timer stays here after its dialogue is closed or extended, and is ignored when it rings.
  timers: Heap<Timer> = Heap(),
  // The last clearance that was sent for each item. Any earlier one is closed.
  last_sent: Map<Item, MessageNumber> = Map(),
}
  claim every number, dialogue in @by_number { dialogue.clearance.number == number }

  // Every open dialogue has a timer for its deadline.
  claim every number, dialogue in @by_number {
    if dialogue.deadline() is some(deadline) { @timers.items().has(Timer { deadline, number }) }
  }

  // Every timer has a dialogue, so running the clock can't end the session with a panic.
  claim every timer in @timers.items() { @by_number.has(timer.number) }
  claim is_heap(@timers.items(), rings_before)

  // An open dialogue is the last sent for each of its items, so no two of them set the same one.
  claim every number, dialogue in @by_number {
    every item: Item {
      if dialogue.status is not :closed(_) and dialogue.clearance.changes.sets(item) {
        @last_sent.get(item) == number
      }
    }
  }

  claim every item, number in @last_sent {
    @by_number.get(number) is some(dialogue) and dialogue.clearance.changes.sets(item)
  }

  // A number is never given to another dialogue, and a closed one never changes.
  claim every method {
    every number, earlier in old @by_number {
      @by_number.get(number) is some(later)
        and later.clearance == earlier.clearance
        and later.sent_at == earlier.sent_at
        and later.windows == earlier.windows
        and (earlier.status is not :closed(_) or later == earlier)
    }
  }

pub fn Dialogues.new() -> Dialogues { Dialogues {} }

pub fn Dialogues.is_used(self, number: MessageNumber) -> Bool { @by_number.has(number) }

pub fn Dialogues.add(edit self, dialogue: Dialogue) {
  proved require not @is_used(dialogue.clearance.number)
  proved require dialogue.status is :closed(_) or every _, other in @by_number {
    other.status is :closed(_) or not other.clearance.changes.overlaps(dialogue.clearance.changes)
  }

  claim @by_number.get(dialogue.clearance.number) == dialogue
  claim @only_changed(dialogue.clearance.number, old @by_number)

  number = dialogue.clearance.number
  @by_number[number] = dialogue
  if dialogue.deadline() is some(deadline) {
    @timers.push(Timer { deadline, number }, rings_before)
    for item in Item.all {
      if dialogue.clearance.changes.sets(item) { @last_sent[item] = number }
    }
  }
}

// Closes each open dialogue that sets any of the same items. Returns their numbers, lowest first.
pub fn Dialogues.replace(edit self, now: Seconds, changes: Changes) -> List<MessageNumber> {
  claim every number: MessageNumber {
    if (old @by_number).get(number) is some(was)
        and was.status is not :closed(_)
        and was.clearance.changes.overlaps(changes) {
      @by_number.get(number)?.status
          == :closed(if was.is_open_at(now) { :replaced } else { :timed_out })
        and result.has(number) == was.is_open_at(now)
    } else {
      @by_number.get(number) == (old @by_number).get(number) and not result.has(number)
    }
  }

  var replaced = List<MessageNumber>()
  for item, number in @last_sent {
    invariant identical(@last_sent, old @last_sent) and identical(@timers, old @timers)
    invariant every other: MessageNumber {
      if (old @by_number).get(other) is some(was)
          and was.status is not :closed(_)
          and Item.all.any(
            seen => not _rest.has(seen) and changes.sets(seen) and was.clearance.changes.sets(seen)
          ) {
        @by_number.get(other) is some(known)
          and known.is_same_sending(was)
          and known.status == :closed(if was.is_open_at(now) { :replaced } else { :timed_out })
          and replaced.has(other) == was.is_open_at(now)
      } else {
        @by_number.get(other) == (old @by_number).get(other) and not replaced.has(other)
      }
    }

    if not changes.sets(item) { continue }
    edit dialogue = @by_number.get(number) else panic("a dialogue is never removed")
    if dialogue.replace(now) { replaced.push(number) }
  }

  replaced.sort()
  replaced
}

pub fn Dialogues.answer(edit self, now: Seconds, reply: Reply) -> Effect {
  claim (result == :accepted)
    == (reply.response is :wilco and (old self).is_open_at(reply.number, now))
  claim if (old self).is_open_at(reply.number, now) {
    @by_number.get(reply.number)?.status == match reply.response {
      :wilco => Status.closed(:accepted)
      :unable => Status.closed(:refused)
      :standby => Status.standing_by
    }
  }

  claim @only_changed(reply.number, old @by_number)

  edit dialogue = @by_number.get(reply.number) else return :unknown_number
  effect = dialogue.answer(now, reply.response)
  if effect is :extended(deadline) {
    @timers.push(Timer { deadline, number: reply.number }, rings_before)
  }

  effect
}

pub fn Dialogues.resend(edit self, now: Seconds, number: MessageNumber) -> Effect {
  claim @only_changed(number, old @by_number)

  edit dialogue = @by_number.get(number) else return :unknown_number
  effect = dialogue.resend(now)
  if effect is :extended(deadline) { @timers.push(Timer { deadline, number }, rings_before) }
  effect
}

pub fn Dialogues.withdraw(edit self, now: Seconds, number: MessageNumber) -> Effect {
  claim (result == :withdrawn) == (old self).is_open_at(number, now)
  claim if result == :withdrawn { @by_number.get(number)?.status == :closed(:withdrawn) }
  claim @only_changed(number, old @by_number)

  edit dialogue = @by_number.get(number) else return :unknown_number
  dialogue.withdraw(now)
}

// Times out the dialogue whose window ran out first, and returns its timer. Returns none once no
// window has run out by `now`.
pub fn Dialogues.expire_next(edit self, now: Int) -> Timer? {
  claim never panics

  // No dialogue is left waiting past its deadline.
  claim if result is none {
    identical(@by_number, old @by_number) and every _, dialogue in @by_number {
      dialogue.status is :closed(_) or dialogue.is_open_at(now)
    }
  }

  // None is timed out early, or at any time but its own deadline.
  claim if result is some(timer) {
    timer.deadline <= now
      and (old self).is_open_at(timer.number, timer.deadline - 1)
      and not (old self).is_open_at(timer.number, timer.deadline)
      and @by_number.get(timer.number)?.status == :closed(:timed_out)
      and @only_changed(timer.number, old @by_number)
  }

  while @timers.peek() is some(next) and next.deadline <= now {
    timer = @timers.pop(rings_before) else panic("the heap had a first timer")
    edit dialogue = @by_number.get(timer.number) else panic("a dialogue is never removed")
    if dialogue.deadline() == timer.deadline {
      dialogue.expire(timer.deadline)
      return timer
    }
  }

  none
}

pub spec fn Dialogues.is_open_at(self, number: MessageNumber, now: Int) -> Bool {
  @by_number.get(number) is some(dialogue) and dialogue.is_open_at(now)
}

spec fn Dialogues.only_changed(
  self,
  number: MessageNumber,
  earlier: Map<MessageNumber, Dialogue>,
) -> Bool {
  every other: MessageNumber {
    other == number or @by_number.get(other) == earlier.get(other)
  }
}
