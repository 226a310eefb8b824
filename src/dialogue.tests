const climb = Clearance { number: 1, text: "CLIMB" }

// Sent at 10, so it's due at 70, or at 190 after a STANDBY.
fn sent_at_10() -> Dialogue {
  Dialogue.sent(climb, 10, Windows { normal: 60, standby: 180 })
}

test "a WILCO is accepted until the second before the deadline" {
  var dialogue = sent_at_10()
  expect dialogue.answer(each(10, 69), :wilco) == :accepted
  expect dialogue.deadline() is none
}

test "any reply at the deadline or after it is late" {
  var dialogue = sent_at_10()
  expect dialogue.answer(each(70, 71, u32.max_value()), each(Response.all))
    == :already_closed(:timed_out)
}

test "nothing undoes an UNABLE" {
  var dialogue = sent_at_10()
  expect dialogue.answer(20, :unable) == :refused
  expect dialogue.answer(each(20, 500), each(Response.all)) == :already_closed(:refused)
}

test "a STANDBY counts from the send, and a second one changes nothing" {
  var dialogue = sent_at_10()
  expect dialogue.answer(69, :standby) == :extended(190)
  expect dialogue.answer(189, :standby) == :already_extended
  expect dialogue.deadline() == 190

  var too_slow = copy dialogue
  expect dialogue.answer(189, :wilco) == :accepted
  expect too_slow.answer(190, :wilco) == :already_closed(:timed_out)
}

test "silence times out at the deadline" {
  var dialogue = sent_at_10()
  dialogue.expire(69)
  expect dialogue.status == :waiting
  dialogue.expire(70)
  expect dialogue.status == :closed(:timed_out)
}

test "a clearance that wasn't sent can't be accepted" {
  var dialogue = Dialogue.not_sent(climb, 10, Windows { normal: 60, standby: 180 })
  expect dialogue.answer(11, :wilco) == :already_closed(:not_sent)
}

test "a deadline may be past the last time that a scenario can give" {
  last = u32.max_value()
  var dialogue = Dialogue.sent(climb, last, Windows { normal: last - 1, standby: last })
  expect dialogue.answer(last, :standby) == :extended(2 * Int(last))
}

test "a dialogue can be withdrawn until the second before its deadline, and nothing undoes that" {
  var dialogue = sent_at_10(), too_slow = sent_at_10()
  expect dialogue.withdraw(69) == :withdrawn
  expect dialogue.answer(69, each(Response.all)) == :already_closed(:withdrawn)
  expect too_slow.withdraw(70) == :already_closed(:timed_out)
}

test "each RESEND in time gives a fresh window" {
  var dialogue = sent_at_10()
  for at in [69, 128, 187, 246] { expect dialogue.resend(u32(at)) == :extended(at + 60) }

  var too_slow = copy dialogue
  expect dialogue.answer(305, :wilco) == :accepted
  expect too_slow.resend(306) == :already_closed(:timed_out)
}

test "a RESEND doesn't take back the time that a STANDBY gave, or allow a second STANDBY" {
  var dialogue = sent_at_10()
  expect dialogue.answer(20, :standby) == :extended(190)
  expect dialogue.resend(each(20, 129, 130)) == :extended(190)
  expect dialogue.resend(131) == :extended(191)
  expect dialogue.answer(140, :standby) == :already_extended
  expect dialogue.deadline() == 191
}

test "a STANDBY after a RESEND counts from the first send, and never costs time" {
  var early = sent_at_10(), late = sent_at_10()
  _ = early.resend(60)
  expect early.answer(119, :standby) == :extended(190)

  for at in [60, 110, 160] { _ = late.resend(u32(at)) }
  expect late.answer(each(160, 190, 219), :standby) == :extended(220)
}

test "a RESEND's deadline may be past the last time that a scenario can give" {
  last = u32.max_value()
  var dialogue = Dialogue.sent(climb, last - 1, Windows { normal: last - 1, standby: last })
  expect dialogue.resend(last) == :extended(2 * Int(last) - 1)
}
