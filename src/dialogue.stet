// The rules for one clearance and its replies. Times are seconds since the session began.
import ./messages { Clearance, Response }

// A time or a length that a scenario gives. A deadline is the sum of two, so it's an Int.
pub type Seconds = u32

// How long the pilot has to close a dialogue. The normal window is counted from when the clearance
// was last sent, and a STANDBY's from when it was first sent.
pub data Windows { normal: Seconds, standby: Seconds } where 0 < normal < standby

pub type Outcome = accepted | refused | withdrawn | replaced | timed_out | not_sent
pub type Status = waiting | standing_by | closed(Outcome)

// What a reply, a DISREGARD or a RESEND did to its dialogue.
pub type Effect =
  | accepted
  | refused
  | withdrawn
  | extended(deadline: Int)
  | already_extended
  | already_closed(Outcome)
  | unknown_number  // No clearance has had its number, so it has no dialogue.

pub type Dialogue {
  pub readonly clearance: Clearance,
  pub readonly sent_at: Seconds,
  pub readonly last_sent_at: Seconds,  // Only a RESEND moves this.
  pub readonly windows: Windows,
  pub readonly status: Status,
}
  // A closed dialogue never changes.
  claim every method {
    if old @status is :closed(_) { self == old self }
  }
  claim every method {
    @clearance == old @clearance and @sent_at == old @sent_at and @windows == old @windows
  }

pub fn Dialogue.sent(take clearance: Clearance, at: Seconds, windows: Windows) -> Dialogue {
  claim every now: Int { result.is_open_at(now) == (now < at + windows.normal) }

  Dialogue { clearance, sent_at: at, last_sent_at: at, windows, status: :waiting }
}

// The record of a clearance that never reached the aircraft.
pub fn Dialogue.not_sent(take clearance: Clearance, at: Seconds, windows: Windows) -> Dialogue {
  claim every now: Int { not result.is_open_at(now) }

  Dialogue { clearance, sent_at: at, last_sent_at: at, windows, status: :closed(:not_sent) }
}

// Returns the first second at which a reply is late, or none if the dialogue is closed.
pub fn Dialogue.deadline(self) -> Int? {
  normal = Int(@last_sent_at) + @windows.normal
  match @status {
    :waiting => normal
    :standing_by => max(normal, Int(@sent_at) + @windows.standby)
    :closed(_) => none
  }
}

// The spec's "while its window is open", for claims. It shares no code with what they check.
pub spec fn Dialogue.is_open_at(self, now: Int) -> Bool {
  (@status is not :closed(_) and now - @last_sent_at < @windows.normal)
    or (@status is :standing_by and now - @sent_at < @windows.standby)
}

// Two dialogues differ in their status at most.
pub spec fn Dialogue.is_same_sending(self, other: Dialogue) -> Bool {
  @clearance == other.clearance
    and @sent_at == other.sent_at
    and @last_sent_at == other.last_sent_at
    and @windows == other.windows
}

// Closes the dialogue if its window has run out.
pub fn Dialogue.expire(edit self, now: Int) {
  claim if old @status is :closed(_) or (old self).is_open_at(now) {
    self == old self
  } else {
    @status == :closed(:timed_out)
  }

  if @deadline() is some(deadline) and now >= deadline { @status = :closed(:timed_out) }
}

pub fn Dialogue.answer(edit self, now: Seconds, response: Response) -> Effect {
  spec is_in_time = (old self).is_open_at(now)
  claim (result is :accepted) == (is_in_time and response is :wilco)
  claim if is_in_time {
    match response {
      :wilco => @status == :closed(:accepted)
      :unable => @status == :closed(:refused)
      :standby => @status == :standing_by
    }
  } else {
    old @status is :closed(_) or @status == :closed(:timed_out)
  }

  claim @is_same_sending(old self)

  // A STANDBY never costs the pilot time.
  claim if response is :standby {
    every later: Int {
      if later >= now and (old self).is_open_at(later) { @is_open_at(later) }
    }
  }

  // A late reply is turned away here, even if no timer has closed the dialogue yet.
  @expire(now)
  if @status is :closed(outcome) { return :already_closed(outcome) }

  match response {
    :wilco => {
      @status = :closed(:accepted)
      :accepted
    }
    :unable => {
      @status = :closed(:refused)
      :refused
    }
    :standby if @status is :standing_by => :already_extended
    :standby => {
      @status = :standing_by
      :extended(@deadline() else panic("the dialogue is open"))
    }
  }
}

// Starts the normal window again. A STANDBY's deadline still counts, if that's later.
pub fn Dialogue.resend(edit self, now: Seconds) -> Effect {
  spec is_in_time = (old self).is_open_at(now)

  // It gives a fresh window and no more, and never costs the pilot time.
  claim if is_in_time and now >= old @last_sent_at {
    every later: Int {
      @is_open_at(later) == (later < now + @windows.normal or (old self).is_open_at(later))
    }
  }

  // It doesn't give the pilot another STANDBY, or revive a dialogue whose window has run out.
  claim if is_in_time { @status == old @status } else { @status is :closed(_) }

  @expire(now)
  if @status is :closed(outcome) { return :already_closed(outcome) }
  @last_sent_at = now
  :extended(@deadline() else panic("the dialogue is open"))
}

pub fn Dialogue.withdraw(edit self, now: Seconds) -> Effect {
  @expire(now)
  if @status is :closed(outcome) { return :already_closed(outcome) }
  @status = :closed(:withdrawn)
  :withdrawn
}

// Returns false if the dialogue is no longer open.
pub fn Dialogue.replace(edit self, now: Seconds) -> Bool {
  @expire(now)
  if @status is :closed(_) { return false }
  @status = :closed(:replaced)
  true
}
